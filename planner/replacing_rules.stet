// The terms that the claims about replacements are stated in. None of this is compiled.

part of planner

// The first record is new, and has the key of the second, which is deleted.
pub spec fn replaces(stored: [Row], wanted: [Row], keys: [Size], record: Int, other: Int) -> Bool {
  is_only_in(wanted, stored, record)
    and is_only_in(stored, wanted, other)
    and max(record, other) < keys.size
    and keys[record] == keys[other]
}

pub spec fn replaces_nothing(stored: [Row], wanted: [Row], keys: [Size]) -> Bool {
  opaque

  every record in 0..stored.size {
    every other in 0..stored.size { not replaces(stored, wanted, keys, record, other) }
  }
}

// Whether the waiter can't be inserted or deleted until the giver has been. A new record waits for
// its key to be free, and for the new records that it requires. A deleted one waits for each
// required link to it to go with its own record, or to have a new target to move to.
pub spec fn must_wait(stored: [Row], wanted: [Row], keys: [Size], need: Need) -> Bool {
  (waiter, giver) = (need.waiter, need.giver)
  match need.gift {
    :key => replaces(stored, wanted, keys, waiter, giver)
    :target(hop) if hop.record == waiter =>
      requires(wanted, stored, hop, giver) and is_only_in(wanted, stored, giver)
    :target(hop) => pins(stored, wanted, hop, waiter)
      and link_at(wanted, hop) is some(link)
      and link.target == giver
      and is_only_in(wanted, stored, giver)
    :unlink(hop) => pins(stored, wanted, hop, waiter)
      and hop.record == giver
      and is_only_in(stored, wanted, giver)
    :values(_) => false
  }
}

// The hop is another record's stored link to a deleted one, and is required.
pub spec fn pins(stored: [Row], wanted: [Row], hop: Hop, record: Size) -> Bool {
  is_only_in(stored, wanted, record)
    and hop.record != record
    and link_at(stored, hop) == Link { target: record, is_required: true }
}

pub spec fn link_at(rows: [Row], hop: Hop) -> Link? {
  if hop.record >= rows.size { return none }
  links = try rows[hop.record]
  if hop.slot < links.size { links[hop.slot] } else { none }
}

// The needs form a loop of inserts and deletes, each of which has to wait for the next.
pub spec fn is_deadlock(stored: [Row], wanted: [Row], keys: [Size], needs: [Need]) -> Bool {
  form_a_loop(needs) and every need in needs { must_wait(stored, wanted, keys, need) }
}

// The hops are just the stored links that lead to a deleted record from others.
spec fn are_referrers(stored: [Row], wanted: [Row], record: Size, hops: [Hop]) -> Bool {
  (every hop in hops { holds_back(stored, wanted, hop, record) })
    and every hop: Hop { not holds_back(stored, wanted, hop, record) or hops.has(hop) }
}

spec fn holds_back(stored: [Row], wanted: [Row], hop: Hop, record: Size) -> Bool {
  is_only_in(stored, wanted, record)
    and hop.record != record
    and link_at(stored, hop) is some(link)
    and link.target == record
}

// The need is a record's for a new target of its own link, or a deleted one's for a referrer to let
// go of it.
spec fn is_link_need(stored: [Row], wanted: [Row], need: Need) -> Bool {
  match need.gift {
    :target(hop) => hop.record == need.waiter
      and link_at(wanted, hop) is some(link)
      and link.target == need.giver
      and is_only_in(wanted, stored, need.giver)
    :unlink(hop) => hop.record == need.giver and holds_back(stored, wanted, hop, need.waiter)
    :values(_) | :key => false
  }
}

// Each of a record's links stands for one of its needs, and is required just if it must wait.
spec fn Script.are_links_for(self, needs: [Need], starts: [Size], links: [Links]) -> Bool {
  starts.size == links.size and every waiter, own in links {
    every slot, link in own {
      needs.get(starts[waiter] + slot) is some(need)
        and need.waiter == waiter
        and link.target == need.giver
        and link.is_required == must_wait(@stored, @wanted, @keys, need)
    }
  }
}

// Of the new and the deleted records, just those before this position have been written.
spec fn Script.has_got_to(self, order: Order, position: Int) -> Bool {
  every record, row in @rows {
    (row is none)
      == if order.positions[record] < position {
        @wanted[record] is none
      } else {
        @stored[record] is none
      }
  }
}

// Each record comes after all that it has to wait for.
spec fn meets_needs(stored: [Row], wanted: [Row], keys: [Size], order: Order) -> Bool {
  has_each_once(order, stored.size) and every need: Need {
    not must_wait(stored, wanted, keys, need)
      or order.positions[need.giver] < order.positions[need.waiter]
  }
}

// `earlier` is the one record that this one replaces, or none if there's none.
spec fn is_what_it_replaces(
  stored: [Row],
  wanted: [Row],
  keys: [Size],
  earlier: Size?,
  record: Int,
) -> Bool {
  every other: Size {
    replaces(stored, wanted, keys, record, other) == (earlier == other)
  }
}

// Each record that exists is the holder of its key, and no other is.
spec fn are_holders(holders: [Size?], rows: [Row], keys: [Size]) -> Bool {
  (every record, row in rows {
    row is none or (keys[record] < holders.size and holders[keys[record]] == record)
  })
    and every key, holder in holders {
      if holder is some(record) {
        record < rows.size and rows[record] is not none and keys[record] == key
      }
    }
}

// The lists have just the links that come before this record's slot.
spec fn lists_referrers(
  stored: [Row],
  wanted: [Row],
  lists: [List<Hop>],
  record: Int,
  slot: Int,
) -> Bool {
  lists.size == stored.size and every target, hops in lists {
    (every hop in hops { holds_back(stored, wanted, hop, target) }) and every hop: Hop {
      is_passed = hop.record < record or (hop.record == record and hop.slot < slot)
      if is_passed and holds_back(stored, wanted, hop, target) { hops.has(hop) }
    }
  }
}
