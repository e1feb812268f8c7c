// What records need of each other before they can be written. Both ways of ordering a save that has
// to wait for something start from these, and both report a loop of them if there's no order.

part of planner

// What one record, the giver, has to do before another can be written as it's wanted.
pub data Need { waiter: Size, giver: Size, gift: Gift }

pub type Gift =
  | target(Hop)   // Be inserted, since this link is to lead to it.
  | unlink(Hop)   // Take this link of its own off the waiter, which is deleted.
  | values(Size)  // Give up its values in this set.
  | key           // Be deleted, since the waiter replaces it.

// The link that a need is about, if it's about one.
pub fn Need.hop(self) -> Hop? {
  if @gift is :target(hop) | :unlink(hop) { hop } else { none }
}

// Adds what a record needs because of links. A deleted one needs its referrers to let go of it, and
// any other needs its new targets.
fn add_link_needs(
  edit needs: List<Need>,
  stored: [Row],
  wanted: [Row],
  waiter: Size,
  referrers: [Hop],
) {
  proved require stored.size == wanted.size, is_sound(wanted)
  proved require are_referrers(stored, wanted, waiter, referrers)
  spec start = (old needs).size
  claim (old needs).is_prefix_of(needs) and every need: Need {
    needs[start..].has(need) == (need.waiter == waiter and is_link_need(stored, wanted, need))
  }

  links = wanted[waiter] else {
    for hop in referrers {
      needs.push(Need { waiter, giver: hop.record, gift: :unlink(hop) })
    }

    return
  }

  for slot, link in links {
    invariant (old needs).is_prefix_of(needs) and every need: Need {
      is_passed = need.waiter == waiter and need.gift is :target(hop) and hop.slot < slot
      needs[start..].has(need) == (is_passed and is_link_need(stored, wanted, need))
    }

    if link.target is some(giver) and stored[giver] is none {
      needs.push(Need { waiter, giver, gift: :target(Hop { record: waiter, slot }) })
    }
  }
}

// For each record, the deleted one that it replaces, if any.
fn replaced_records(stored: [Row], wanted: [Row], keys: [Size]) -> List<Size?> {
  proved require stored.size == keys.size, wanted.size == keys.size
  claim has_unique_keys(stored, keys) and has_unique_keys(wanted, keys)
  claim result.size == keys.size and every record, earlier in result {
    is_what_it_replaces(stored, wanted, keys, earlier, record)
  }

  before = holders_of_keys(stored, keys)
  after = holders_of_keys(wanted, keys)
  List.filled_by(keys.size, record => {
    key = keys[record]
    if after[key] == record and before[key] != record { before[key] } else { none }
  })
}

// For each key, the record that has it, if any.
fn holders_of_keys(rows: [Row], keys: [Size]) -> List<Size?> {
  proved require rows.size == keys.size
  claim result.size == keys.size and are_holders(result, rows, keys)

  var holders = List<Size?>.filled(keys.size, none)
  for record, row in rows {
    if row is none { continue }
    if holders[keys[record]] is not none { panic("two records that exist never share a key") }
    holders[keys[record]] = record
  }

  holders
}

// For each deleted record, the stored links that lead to it from other records.
fn referrers_of_deleted(stored: [Row], wanted: [Row]) -> List<List<Hop>> {
  proved require stored.size == wanted.size, is_sound(stored)
  claim result.size == stored.size
    and every record, hops in result { are_referrers(stored, wanted, record, hops) }

  var referrers = List.filled(stored.size, List<Hop>())
  for record, row in stored {
    links = row else continue
    for slot, link in links {
      invariant lists_referrers(stored, wanted, referrers, record, slot)

      if link.target is some(target) and target != record and wanted[target] is none {
        referrers[target].push(Hop { record, slot })
      }
    }
  }

  referrers
}
