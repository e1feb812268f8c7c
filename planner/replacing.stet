// A new record that has a deleted one's key is a replacement, and can't be inserted until that one
// has gone. That doesn't fit the planner's stages, so these writes are ordered one by one.

part of planner

// A record whose insert or delete has to wait for another's, and the required link that makes it.
// There's no link if it's a replacement that waits for its key.
pub data Wait { record: Size, hop: Hop? }

// Inserts each replacement, after just the writes that it waits for.
fn Script.insert_replacements(edit self) fails Obstacle {
  replaced = replaced_records(@stored, @wanted, @keys)
  var replacements = List<Int>()
  for record, earlier in replaced {
    if earlier is not none { replacements.push(record) }
  }

  if replacements.is_empty() { return }
  referrers = referrers_of_deleted(@stored, @wanted)
  waits =
    List.filled_by(@stored.size, record => @waits_of(record, referrers[record], replaced[record]))
  order = match ordering.sort(waits, :are_loops, urgent: replacements) {
    :order(order) => order
    :loop(hops) => fail :no_order(hops.map(hop => @explain(hop, referrers[hop.record])))
  }

  var end = 0
  for record in replacements { end = max(end, order.positions[record] + 1) }
  for record in order.records[..end] {
    if @wanted[record] is some(links) and @stored[record] is none {
      @insert(record, links)
    } else if @wanted[record] is none and @stored[record] is not none {
      @delete_early(order, record, referrers[record])
    }
  }
}

// For each record, the deleted one that it replaces, if any.
fn replaced_records(stored: [Row], wanted: [Row], keys: [Size]) -> List<Size?> {
  before = holders_of_keys(stored, keys)
  after = holders_of_keys(wanted, keys)
  List.filled_by(keys.size, record => {
    key = keys[record]
    if after[key] == record and before[key] != record { before[key] } else { none }
  })
}

// For each key, the record that has it, if any.
fn holders_of_keys(rows: [Row], keys: [Size]) -> List<Size?> {
  var holders = List<Size?>.filled(keys.size, none)
  for record, row in rows {
    if row is none { continue }
    if holders[keys[record]] is not none { panic("two records that exist never share a key") }
    holders[keys[record]] = record
  }

  holders
}

// For each deleted record, the stored links that lead to it from other records.
fn referrers_of_deleted(stored: [Row], wanted: [Row]) -> List<List<Hop>> {
  var referrers = List.filled(stored.size, List<Hop>())
  for record, row in stored {
    links = row else continue
    for slot, link in links {
      if link.target is some(target) and target != record and wanted[target] is none {
        referrers[target].push(Hop { record, slot })
      }
    }
  }

  referrers
}

// Links to the records whose writes should come before this one's. A wait that's optional can be
// broken, at the cost of another update. A replacement's wait for its key is its last, so that the
// delete comes right before the insert if it can.
fn Script.waits_of(self, record: Size, referrers: [Hop], replaced: Size?) -> Links {
  links = @wanted[record]
    else return referrers.map(hop => Link { target: @needed_to_let_go(hop), is_required: true })
      + referrers.map(hop => Link { target: hop.record, is_required: false })

  // A stored record can be updated in parts, so it never has to wait for all its targets.
  is_new = @stored[record] is none
  links.map(link => Link { target: @new_target(link), is_required: is_new and link.is_required })
    + [Link { target: replaced, is_required: true }]
}

// The record that has to be written before a stored link can leave its target. A required link
// can't be emptied, so it either goes with its own record or moves straight to its wanted target.
fn Script.needed_to_let_go(self, hop: Hop) -> Size? {
  if not (try @stored[hop.record])[hop.slot].is_required { return none }
  links = @wanted[hop.record] else return hop.record
  @new_target(links[hop.slot])
}

fn Script.new_target(self, link: Link) -> Size? {
  target = try link.target
  if @stored[target] is none { target } else { none }
}

// Finds the link behind one of the required waits that `waits_of` lists.
fn Script.explain(self, wait: Hop, referrers: [Hop]) -> Wait {
  record = wait.record
  links = @wanted[record] else return Wait { record, hop: referrers[wait.slot] }
  Wait { record, hop: if wait.slot < links.size { wait } else { none } }
}

// Deletes a record, once any links that still lead to it have been moved or emptied.
fn Script.delete_early(edit self, order: Order, record: Size, referrers: [Hop]) {
  for hop in referrers {
    if @rows[hop.record] is some(links) and links[hop.slot].target == record {
      moved = List.filled_by(links.size, slot => {
        @next_link(order, Hop { record: hop.record, slot }, links[slot])
      })

      @write(hop.record, moved)
    }
  }

  @write(record, none)
}

// A link becomes what's wanted if its target is there. If not, it stays as it is, unless its
// present target will be deleted before the link can move or go with its own record.
fn Script.next_link(self, order: Order, hop: Hop, link: Link) -> Link {
  var awaited = hop.record
  if @wanted[hop.record] is some(links) {
    awaited = links[hop.slot].target else return links[hop.slot]
    if @rows[awaited] is not none { return links[hop.slot] }
  }

  target = link.target else return link
  goes_first = @wanted[target] is none and order.positions[target] < order.positions[awaited]
  if goes_first { Link { ..link, target: none } } else { link }
}
