// The terms that the claims about unique sets are stated in. None of this is compiled.

part of planner

// No step mixes a set's old and new values. And if no two rows clash at the start, none do after
// any step.
pub spec fn keeps_sets_unique(
  stored: [Row],
  wanted: [Row],
  uniques: Uniques,
  steps: [Step],
) -> Bool {
  (every step in steps {
    every set in 0..(uniques.holdings.get(step.record) else []).size {
      standing(stored, wanted, uniques, step, set) is not :mixed
    }
  })
    and if uniques.starts_without_clash() {
      every at in 0..steps.size { has_no_clash(stored, wanted, uniques, steps[..at + 1]) }
    }
}

pub spec fn has_no_clash(stored: [Row], wanted: [Row], uniques: Uniques, done: [Step]) -> Bool {
  every first: Seat {
    every second: Seat {
      values = values_after(stored, wanted, uniques, done, first)
      first == second
        or values is none
        or values != values_after(stored, wanted, uniques, done, second)
    }
  }
}

// The values that a record's row has in a set, after some steps.
pub spec fn values_after(
  stored: [Row],
  wanted: [Row],
  uniques: Uniques,
  steps: [Step],
  seat: Seat,
) -> Size? {
  last = steps.last() else return uniques.holding(seat).stored
  if last.record == seat.record { return values_left(stored, wanted, uniques, last, seat.set) }
  values_after(stored, wanted, uniques, steps[..steps.size - 1], seat)
}

pub spec fn values_left(
  stored: [Row],
  wanted: [Row],
  uniques: Uniques,
  step: Step,
  set: Size,
) -> Size? {
  holding = uniques.holding(Seat { record: step.record, set })
  match standing(stored, wanted, uniques, step, set) {
    :as_wanted => holding.wanted
    :as_stored => holding.stored
    :deleted | :parked | :mixed => none
  }
}

// Whatever an early update parks, a later write of that record makes as it's wanted, or deletes.
pub spec fn clears_stages(wanted: [Row], steps: [Step]) -> Bool {
  passes_stages_on(wanted, steps)
    and every record in 0..wanted.size { stages_after(steps, record).is_empty() }
}

pub spec fn passes_stages_on(wanted: [Row], steps: [Step]) -> Bool {
  every at, step in steps {
    step.found == stages_after(steps[..at], step.record)
      and (step.found.is_empty()
        or step.left is not none
        or wanted.get(step.record) == some(step.after))
  }
}

pub spec fn stages_after(steps: [Step], record: Int) -> [Stage] {
  last = steps.last() else return []
  if last.record == record {
    last.left else []
  } else {
    stages_after(steps[..steps.size - 1], record)
  }
}

proof fn only_early_steps_leave_stages(steps: [Step]) {
  require every step in steps { step.left is none }
  claim every record: Int { stages_after(steps, record).is_empty() }

  if steps.size > 0 { only_early_steps_leave_stages(steps[..steps.size - 1]) }
}

// The needs form a loop that no emptying or parking can break.
pub spec fn is_firm_loop(
  stored: [Row],
  wanted: [Row],
  keys: [Size],
  uniques: Uniques,
  needs: [Need],
) -> Bool {
  form_a_loop(needs) and every need in needs { is_firm(stored, wanted, keys, uniques, need) }
}

// The need is for a required link, a key, or the values of a set in which nothing can be parked.
pub spec fn is_firm(
  stored: [Row],
  wanted: [Row],
  keys: [Size],
  uniques: Uniques,
  need: Need,
) -> Bool {
  (waiter, giver) = (need.waiter, need.giver)
  match need.gift {
    :target(hop) => hop.record == waiter
      and stored.get(giver) is some(none)
      and link_at(wanted, hop) == Link { target: giver, is_required: true }
    :unlink(hop) => hop.record == giver
      and wanted.get(waiter) is some(none)
      and link_at(stored, hop) == Link { target: waiter, is_required: true }
    :values(set) => {
      taker = uniques.holding(Seat { record: waiter, set })
      taker.wanted is some(value)
        and taker.stored != value
        and uniques.holding(Seat { record: giver, set }).stored == value
        and uniques.tables.get(giver) is some(table)
        and uniques.layouts.get(table) is some(layout)
        and layout.sets.get(set) is some(columns)
        and every column in columns { layout.spots.get(column) is some(none) }
    }
    :key => replaces(stored, wanted, keys, waiter, giver)
  }
}
