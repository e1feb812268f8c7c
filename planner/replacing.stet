// A new record that has a deleted one's key is a replacement, and can't be inserted until that one
// has gone. That doesn't fit the planner's phases, so these writes are ordered one by one.

part of planner

// Inserts each replacement, after just the writes that it waits for.
fn Script.insert_replacements(edit self) fails Obstacle {
  proved require @is_valid(), @rows == @stored, @steps.is_empty()
  claim if succeeds { @continues(old self) and @has_room() }
  claim if @is_plain() { succeeds and @steps.is_empty() }
  claim @stored == old @stored and @wanted == old @wanted and @keys == old @keys
  claim if fails {
    fails :no_order(needs) and is_deadlock(@stored, @wanted, @keys, needs)
  }

  replaced = replaced_records(@stored, @wanted, @keys)
  var replacements = List<Int>()
  for record, earlier in replaced {
    invariant every each in 0..record { replaced[each] is none or replacements.has(each) }

    if earlier is not none { replacements.push(record) }
  }

  if replacements.is_empty() { return }
  prove not @is_plain()
  referrers = referrers_of_deleted(@stored, @wanted)
  order = @order_of_writes(replaced, referrers, replacements)
  var end = 0
  for at, record in replacements {
    invariant every each in replacements[..at] { order.positions[each] < end }

    end = max(end, order.positions[record] + 1)
  }

  for at, record in order.records[..end] {
    invariant @continues(old self) and has_unique_keys(@rows, @keys) and @has_got_to(order, at)

    if @wanted[record] is some(links) and @stored[record] is none {
      prove every slot, link in links { not link.is_required or holds(@rows, link) } by {
        prove if link.is_required and link.target is some(target) and @stored[target] is none {
          must_wait(@stored, @wanted, @keys, Need {
            waiter: record,
            giver: target,
            gift: :target(Hop { record, slot }),
          })
        }
      }

      prove every other, row in @rows { row is none or @keys[other] != @keys[record] } by {
        prove if replaces(@stored, @wanted, @keys, record, other) {
          must_wait(@stored, @wanted, @keys, Need { waiter: record, giver: other, gift: :key })
        }
      }

      @insert(record, links)
    } else if @wanted[record] is none and @stored[record] is not none {
      @delete_early(order, record, referrers[record])
    }
  }
}

// An order for all the inserts and deletes, in which the replacements come as early as they can.
fn Script.order_of_writes(
  self,
  replaced: [Size?],
  referrers: [List<Hop>],
  replacements: [Int],
) -> Order fails Obstacle {
  proved require @is_valid(), replaced.size == @stored.size, referrers.size == @stored.size
  proved require every record in 0..@stored.size {
    is_what_it_replaces(@stored, @wanted, @keys, replaced[record], record)
      and are_referrers(@stored, @wanted, record, referrers[record])
  }

  claim if succeeds { meets_needs(@stored, @wanted, @keys, result) }
  claim if fails {
    fails :no_order(needs) and is_deadlock(@stored, @wanted, @keys, needs)
  }

  // Each record's needs are together, from its start, and it has a link for each in the same order.
  var needs = List<Need>(), starts = List<Size>(), links = List<Links>()
  for record in 0..@stored.size {
    invariant links.size == record and @are_links_for(needs, starts, links)
    invariant every need: Need {
      if need.waiter < record and must_wait(@stored, @wanted, @keys, need) {
        links[need.waiter].has(Link { target: need.giver, is_required: true })
      }
    }

    start = needs.size
    @add_needs(edit needs, record, referrers[record], replaced[record])
    starts.push(start)
    links.push(@as_links(needs[start..]))
  }

  match ordering.sort(links, :are_loops, urgent: replacements) {
    :order(order) => order
    :loop(hops) => fail :no_order(hops.map(hop => needs[starts[hop.record] + hop.slot]))
  }
}

// The sort takes each need for a link to its giver, which is required if the need is binding.
fn Script.as_links(self, needs: [Need]) -> Links {
  needs.map(need => Link { target: need.giver, is_required: @is_binding(need) })
}

// Adds the needs whose givers should be written before a record is. A replacement's need for its
// key is its last, so that the delete comes right before the insert if it can.
fn Script.add_needs(self, edit needs: List<Need>, waiter: Size, referrers: [Hop], replaced: Size?) {
  proved require @is_valid(), waiter < @stored.size
  proved require are_referrers(@stored, @wanted, waiter, referrers)
  proved require is_what_it_replaces(@stored, @wanted, @keys, replaced, waiter)
  spec start = (old needs).size
  claim (old needs).is_prefix_of(needs) and every need in needs[start..] {
    need.waiter == waiter
      and (is_link_need(@stored, @wanted, need) or must_wait(@stored, @wanted, @keys, need))
  }

  claim start <= needs.size and every need: Need {
    if need.waiter == waiter and must_wait(@stored, @wanted, @keys, need) {
      needs[start..].has(need)
    }
  }

  needs.append(referrers.filter_map(hop => @need_to_let_go(waiter, hop)))
  add_link_needs(edit needs, @stored, @wanted, waiter, referrers)
  if replaced is some(giver) { needs.push(Need { waiter, giver, gift: :key }) }
}

// What has to be written before a stored link can leave a deleted record. A required link can't be
// emptied, so it either goes with its own record or moves straight to its wanted target.
fn Script.need_to_let_go(self, waiter: Size, hop: Hop) -> Need? {
  if not (try @stored[hop.record])[hop.slot].is_required { return none }
  links = @wanted[hop.record] else return Need { waiter, giver: hop.record, gift: :unlink(hop) }
  giver = try links[hop.slot].target
  if @stored[giver] is none { Need { waiter, giver, gift: :target(hop) } } else { none }
}

// Whether the waiter has to come after the giver. Any other need can be met out of order, at the
// cost of another update.
fn Script.is_binding(self, need: Need) -> Bool {
  claim if is_link_need(@stored, @wanted, need) or must_wait(@stored, @wanted, @keys, need) {
    result == must_wait(@stored, @wanted, @keys, need)
  }

  match need.gift {
    // A stored record can be updated in parts, so it never has to wait for all its targets.
    :target(hop) if hop.record == need.waiter => @stored[hop.record] is none
      and @wanted[hop.record] is some(links)
      and links[hop.slot].is_required

    // An optional link can be emptied early, and a kept record's link can be moved early.
    :unlink(hop) => @wanted[hop.record] is none
      and @stored[hop.record] is some(links)
      and links[hop.slot].is_required
    :target(_) | :values(_) | :key => true
  }
}

// Deletes a record, once any links that still lead to it have been moved or emptied.
fn Script.delete_early(edit self, order: Order, record: Size, referrers: [Hop]) {
  proved require @is_valid(), not @is_plain(), has_unique_keys(@rows, @keys)
  proved require is_only_in(@stored, @wanted, record),
    are_referrers(@stored, @wanted, record, referrers)
  proved require meets_needs(@stored, @wanted, @keys, order),
    @has_got_to(order, order.positions[record])
  claim @continues(old self) and has_unique_keys(@rows, @keys)
  claim @has_got_to(order, order.positions[record] + 1)

  for at, hop in referrers {
    invariant @continues(old self) and has_unique_keys(@rows, @keys)
    invariant @has_got_to(order, order.positions[record])
    invariant every earlier in referrers[..at] {
      not (link_at(@rows, earlier) is some(link) and link.target == record)
    }

    if @rows[hop.record] is some(links) and links[hop.slot].target == record {
      moved = List.filled_by(links.size, slot => {
        @next_link(order, Hop { record: hop.record, slot }, links[slot])
      })

      @write(hop.record, moved)
    }
  }

  prove every other, row in @rows {
    if other != record and row is some(links) {
      every slot, link in links {
        not holds_back(@stored, @wanted, Hop { record: other, slot }, record)
          or link.target != record
      }
    }
  }

  prove every other, row in @rows {
    if other != record and row is some(links) {
      every link in links { link.target != record }
    }
  }

  @write(record, none)
}

// A link becomes what's wanted if its target is there. If not, it stays as it is, unless its
// present target will be deleted before the link can move or go with its own record.
fn Script.next_link(self, order: Order, hop: Hop, link: Link) -> Link {
  proved require @is_valid(),
    link_at(@rows, hop) == link,
    meets_needs(@stored, @wanted, @keys, order)
  claim holds(@rows, result) and result.is_required == link.is_required
  claim result == link or result.target is none or result == link_at(@wanted, hop)

  var awaited = hop.record
  if @wanted[hop.record] is some(links) {
    awaited = links[hop.slot].target else return links[hop.slot]
    if @rows[awaited] is not none { return links[hop.slot] }
  }

  target = link.target else return link
  goes_first = @wanted[target] is none and order.positions[target] < order.positions[awaited]
  prove if goes_first and link.is_required {
    gift: Gift = if @wanted[hop.record] is none { :unlink(hop) } else { :target(hop) }
    must_wait(@stored, @wanted, @keys, Need { waiter: target, giver: awaited, gift })
  }

  if goes_first { Link { ..link, target: none } } else { link }
}
