// The terms that the claims about replacements are stated in. None of this is compiled.

part of planner

// The first record is new, and has the key of the second, which is deleted.
pub spec fn replaces(stored: [Row], wanted: [Row], keys: [Size], record: Int, other: Int) -> Bool {
  is_only_in(wanted, stored, record)
    and is_only_in(stored, wanted, other)
    and max(record, other) < keys.size
    and keys[record] == keys[other]
}

pub spec fn replaces_nothing(stored: [Row], wanted: [Row], keys: [Size]) -> Bool {
  opaque

  every record in 0..stored.size {
    every other in 0..stored.size { not replaces(stored, wanted, keys, record, other) }
  }
}

// Why a record can't be inserted or deleted until another has been. A new one waits for its key to
// be free, and for the new records that it requires. A deleted one waits for each required link to
// it to go with its own record, or to have a new target to move to.
pub spec fn waits_for(stored: [Row], wanted: [Row], keys: [Size], wait: Wait, other: Size) -> Bool {
  hop = wait.hop else return replaces(stored, wanted, keys, wait.record, other)
  if hop.record == wait.record {
    return requires(wanted, stored, hop, other) and is_only_in(wanted, stored, other)
  }

  is_only_in(stored, wanted, wait.record)
    and link_at(stored, hop) == Link { target: wait.record, is_required: true }
    and if link_at(wanted, hop) is some(link) {
      link.target == other and is_only_in(wanted, stored, other)
    } else {
      other == hop.record and is_only_in(stored, wanted, other)
    }
}

pub spec fn link_at(rows: [Row], hop: Hop) -> Link? {
  if hop.record >= rows.size { return none }
  links = try rows[hop.record]
  if hop.slot < links.size { links[hop.slot] } else { none }
}

// Each record waits for the next, and the last for the first.
pub spec fn is_deadlock(stored: [Row], wanted: [Row], keys: [Size], waits: [Wait]) -> Bool {
  waits.size > 0
    and waits_for(stored, wanted, keys, waits[waits.size - 1], waits[0].record)
    and every at in 1..waits.size {
      waits_for(stored, wanted, keys, waits[at - 1], waits[at].record)
    }
}

// The hops are just the stored links that lead to a deleted record from others.
spec fn are_referrers(stored: [Row], wanted: [Row], record: Size, hops: [Hop]) -> Bool {
  (every hop in hops { holds_back(stored, wanted, hop, record) })
    and every hop: Hop { not holds_back(stored, wanted, hop, record) or hops.has(hop) }
}

spec fn holds_back(stored: [Row], wanted: [Row], hop: Hop, record: Size) -> Bool {
  is_only_in(stored, wanted, record)
    and hop.record != record
    and link_at(stored, hop) is some(link)
    and link.target == record
}

// Of the new and the deleted records, just those before this position have been written.
spec fn Script.has_got_to(self, order: Order, position: Int) -> Bool {
  every record, row in @rows {
    (row is none)
      == if order.positions[record] < position {
        @wanted[record] is none
      } else {
        @stored[record] is none
      }
  }
}

// Each record comes after all that it waits for.
spec fn meets_waits(stored: [Row], wanted: [Row], keys: [Size], order: Order) -> Bool {
  has_each_once(order, stored.size) and every wait: Wait {
    every other: Size {
      not waits_for(stored, wanted, keys, wait, other)
        or order.positions[other] < order.positions[wait.record]
    }
  }
}

// `earlier` is the one record that this one replaces, or none if there's none.
spec fn is_what_it_replaces(
  stored: [Row],
  wanted: [Row],
  keys: [Size],
  earlier: Size?,
  record: Int,
) -> Bool {
  every other: Size {
    replaces(stored, wanted, keys, record, other) == (earlier == other)
  }
}

// Each record that exists is the holder of its key, and no other is.
spec fn are_holders(holders: [Size?], rows: [Row], keys: [Size]) -> Bool {
  (every record, row in rows {
    row is none or (keys[record] < holders.size and holders[keys[record]] == record)
  })
    and every key, holder in holders {
      if holder is some(record) {
        record < rows.size and rows[record] is not none and keys[record] == key
      }
    }
}

// The lists have just the links that come before this record's slot.
spec fn lists_referrers(
  stored: [Row],
  wanted: [Row],
  lists: [List<Hop>],
  record: Int,
  slot: Int,
) -> Bool {
  lists.size == stored.size and every target, hops in lists {
    (every hop in hops { holds_back(stored, wanted, hop, target) }) and every hop: Hop {
      is_passed = hop.record < record or (hop.record == record and hop.slot < slot)
      if is_passed and holds_back(stored, wanted, hop, target) { hops.has(hop) }
    }
  }
}
