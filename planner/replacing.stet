// A new record that has a deleted one's key is a replacement, and can't be inserted until that one
// has gone. That doesn't fit the planner's stages, so these writes are ordered one by one.

part of planner

// A record whose insert or delete has to wait for another's, and the required link that makes it.
// There's no link if it's a replacement that waits for its key.
pub data Wait { record: Size, hop: Hop? }

// Inserts each replacement, after just the writes that it waits for.
fn Script.insert_replacements(edit self) fails Obstacle {
  proved require @is_valid(), @rows == @stored, @steps.is_empty()
  claim if succeeds { @continues(old self) and @has_room() }
  claim if @is_plain() { succeeds and @steps.is_empty() }
  claim @stored == old @stored and @wanted == old @wanted and @keys == old @keys
  claim if fails {
    fails :no_order(waits) and is_deadlock(@stored, @wanted, @keys, waits)
  }

  replaced = replaced_records(@stored, @wanted, @keys)
  var replacements = List<Int>()
  for record, earlier in replaced {
    invariant every each in 0..record { replaced[each] is none or replacements.has(each) }

    if earlier is not none { replacements.push(record) }
  }

  if replacements.is_empty() { return }
  prove not @is_plain()
  referrers = referrers_of_deleted(@stored, @wanted)
  order = @order_of_writes(replaced, referrers, replacements)
  var end = 0
  for at, record in replacements {
    invariant every each in replacements[..at] { order.positions[each] < end }

    end = max(end, order.positions[record] + 1)
  }

  for at, record in order.records[..end] {
    invariant @continues(old self) and has_unique_keys(@rows, @keys) and @has_got_to(order, at)

    if @wanted[record] is some(links) and @stored[record] is none {
      prove every slot, link in links { not link.is_required or holds(@rows, link) } by {
        prove if link.is_required and link.target is some(target) and @stored[target] is none {
          waits_for(@stored, @wanted, @keys, Wait { record, hop: Hop { record, slot } }, target)
        }
      }

      prove every other, row in @rows { row is none or @keys[other] != @keys[record] } by {
        prove if replaces(@stored, @wanted, @keys, record, other) {
          waits_for(@stored, @wanted, @keys, Wait { record, hop: none }, other)
        }
      }

      @insert(record, links)
    } else if @wanted[record] is none and @stored[record] is not none {
      @delete_early(order, record, referrers[record])
    }
  }
}

// An order for all the inserts and deletes, in which the replacements come as early as they can.
fn Script.order_of_writes(
  self,
  replaced: [Size?],
  referrers: [List<Hop>],
  replacements: [Int],
) -> Order fails Obstacle {
  proved require @is_valid(), replaced.size == @stored.size, referrers.size == @stored.size
  proved require every record in 0..@stored.size {
    is_what_it_replaces(@stored, @wanted, @keys, replaced[record], record)
      and are_referrers(@stored, @wanted, record, referrers[record])
  }

  claim if succeeds { meets_waits(@stored, @wanted, @keys, result) }
  claim if fails {
    fails :no_order(waits) and is_deadlock(@stored, @wanted, @keys, waits)
  }

  waits =
    List.filled_by(@stored.size, record => @waits_of(record, referrers[record], replaced[record]))
  match ordering.sort(waits, :are_loops, urgent: replacements) {
    :order(order) => order
    :loop(hops) => {
      prove every hop in hops {
        every other: Size {
          if ordering.leads_to(waits, :are_loops, hop, other) {
            waits_for(@stored, @wanted, @keys, @explain(hop, referrers[hop.record]), other)
          }
        }
      }

      fail :no_order(hops.map(hop => @explain(hop, referrers[hop.record])))
    }
  }
}

// For each record, the deleted one that it replaces, if any.
fn replaced_records(stored: [Row], wanted: [Row], keys: [Size]) -> List<Size?> {
  proved require stored.size == keys.size, wanted.size == keys.size
  claim has_unique_keys(stored, keys) and has_unique_keys(wanted, keys)
  claim result.size == keys.size and every record, earlier in result {
    is_what_it_replaces(stored, wanted, keys, earlier, record)
  }

  before = holders_of_keys(stored, keys)
  after = holders_of_keys(wanted, keys)
  List.filled_by(keys.size, record => {
    key = keys[record]
    if after[key] == record and before[key] != record { before[key] } else { none }
  })
}

// For each key, the record that has it, if any.
fn holders_of_keys(rows: [Row], keys: [Size]) -> List<Size?> {
  proved require rows.size == keys.size
  claim result.size == keys.size and are_holders(result, rows, keys)

  var holders = List<Size?>.filled(keys.size, none)
  for record, row in rows {
    if row is none { continue }
    if holders[keys[record]] is not none { panic("two records that exist never share a key") }
    holders[keys[record]] = record
  }

  holders
}

// For each deleted record, the stored links that lead to it from other records.
fn referrers_of_deleted(stored: [Row], wanted: [Row]) -> List<List<Hop>> {
  proved require stored.size == wanted.size, is_sound(stored)
  claim result.size == stored.size
    and every record, hops in result { are_referrers(stored, wanted, record, hops) }

  var referrers = List.filled(stored.size, List<Hop>())
  for record, row in stored {
    links = row else continue
    for slot, link in links {
      invariant lists_referrers(stored, wanted, referrers, record, slot)

      if link.target is some(target) and target != record and wanted[target] is none {
        referrers[target].push(Hop { record, slot })
      }
    }
  }

  referrers
}

// Links to the records whose writes should come before this one's. A wait that's optional can be
// broken, at the cost of another update. A replacement's wait for its key is its last, so that the
// delete comes right before the insert if it can.
fn Script.waits_of(self, record: Size, referrers: [Hop], replaced: Size?) -> Links {
  links = @wanted[record]
    else return referrers.map(hop => Link { target: @needed_to_let_go(hop), is_required: true })
      + referrers.map(hop => Link { target: hop.record, is_required: false })

  // A stored record can be updated in parts, so it never has to wait for all its targets.
  is_new = @stored[record] is none
  links.map(link => Link { target: @new_target(link), is_required: is_new and link.is_required })
    + [Link { target: replaced, is_required: true }]
}

// The record that has to be written before a stored link can leave its target. A required link
// can't be emptied, so it either goes with its own record or moves straight to its wanted target.
fn Script.needed_to_let_go(self, hop: Hop) -> Size? {
  if not (try @stored[hop.record])[hop.slot].is_required { return none }
  links = @wanted[hop.record] else return hop.record
  @new_target(links[hop.slot])
}

fn Script.new_target(self, link: Link) -> Size? {
  target = try link.target
  if @stored[target] is none { target } else { none }
}

// Finds the link behind one of the required waits that `waits_of` lists.
fn Script.explain(self, wait: Hop, referrers: [Hop]) -> Wait {
  record = wait.record
  links = @wanted[record] else return Wait { record, hop: referrers[wait.slot] }
  Wait { record, hop: if wait.slot < links.size { wait } else { none } }
}

// Deletes a record, once any links that still lead to it have been moved or emptied.
fn Script.delete_early(edit self, order: Order, record: Size, referrers: [Hop]) {
  proved require @is_valid(), not @is_plain(), has_unique_keys(@rows, @keys)
  proved require is_only_in(@stored, @wanted, record),
    are_referrers(@stored, @wanted, record, referrers)
  proved require meets_waits(@stored, @wanted, @keys, order),
    @has_got_to(order, order.positions[record])
  claim @continues(old self) and has_unique_keys(@rows, @keys)
  claim @has_got_to(order, order.positions[record] + 1)

  for at, hop in referrers {
    invariant @continues(old self) and has_unique_keys(@rows, @keys)
    invariant @has_got_to(order, order.positions[record])
    invariant every earlier in referrers[..at] {
      not (link_at(@rows, earlier) is some(link) and link.target == record)
    }

    if @rows[hop.record] is some(links) and links[hop.slot].target == record {
      moved = List.filled_by(links.size, slot => {
        @next_link(order, Hop { record: hop.record, slot }, links[slot])
      })

      @write(hop.record, moved)
    }
  }

  prove every other, row in @rows {
    if other != record and row is some(links) {
      every slot, link in links {
        not holds_back(@stored, @wanted, Hop { record: other, slot }, record)
          or link.target != record
      }
    }
  }

  prove every other, row in @rows {
    if other != record and row is some(links) {
      every link in links { link.target != record }
    }
  }

  @write(record, none)
}

// A link becomes what's wanted if its target is there. If not, it stays as it is, unless its
// present target will be deleted before the link can move or go with its own record.
fn Script.next_link(self, order: Order, hop: Hop, link: Link) -> Link {
  proved require @is_valid(),
    link_at(@rows, hop) == link,
    meets_waits(@stored, @wanted, @keys, order)
  claim holds(@rows, result) and result.is_required == link.is_required
  claim result == link or result.target is none or result == link_at(@wanted, hop)

  var awaited = hop.record
  if @wanted[hop.record] is some(links) {
    awaited = links[hop.slot].target else return links[hop.slot]
    if @rows[awaited] is not none { return links[hop.slot] }
  }

  target = link.target else return link
  goes_first = @wanted[target] is none and order.positions[target] < order.positions[awaited]
  prove if goes_first and link.is_required {
    waits_for(@stored, @wanted, @keys, Wait { record: target, hop }, awaited)
  }

  if goes_first { Link { ..link, target: none } } else { link }
}
