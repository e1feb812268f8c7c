// Checks what a plan does to unique sets, on every call for a schema that has any.

part of planner

// Panics unless each step leaves its sets whole or parked, and makes no two rows clash.
fn audit_sets(stored: [Row], wanted: [Row], uniques: Uniques, steps: [Step]) {
  claim keeps_sets_unique(stored, wanted, uniques, steps)

  var ledger = Ledger(uniques)
  for at, step in steps {
    invariant keeps_sets_unique(stored, wanted, uniques, steps[..at])
    invariant not uniques.starts_without_clash() or ledger.stale.is_empty()
    invariant every seat: Seat {
      ledger.values.get(seat) == values_after(stored, wanted, uniques, steps[..at], seat)
    }

    for set, holding in uniques.holdings[step.record] {
      invariant not uniques.starts_without_clash() or ledger.stale.is_empty()
      invariant every earlier in 0..set {
        standing(stored, wanted, uniques, step, earlier) is not :mixed
      }

      invariant every seat: Seat {
        ledger.values.get(seat)
          == if seat.record == step.record and seat.set < set {
            values_left(stored, wanted, uniques, step, seat.set)
          } else {
            values_after(stored, wanted, uniques, steps[..at], seat)
          }
      }

      ledger.give(
        Seat { record: step.record, set },
        match standing(stored, wanted, uniques, step, set) {
          :deleted | :parked => none
          :as_wanted => holding.wanted
          :as_stored => holding.stored
          :mixed => panic("a set's changed fields go in one write, unless one is parked")
        },
      )
    }

    prove every seat: Seat {
      ledger.values.get(seat) == values_after(stored, wanted, uniques, steps[..at + 1], seat)
    }
  }
}

// How a step leaves one of its record's sets. This is read off the step's own links and stages, so
// it shares nothing with the schedule.
pub type Standing = deleted | parked | as_wanted | as_stored | mixed

pub fn standing(stored: [Row], wanted: [Row], uniques: Uniques, step: Step, set: Size) -> Standing {
  if step.after is none { return :deleted }
  record = step.record
  if record >= min(stored.size, wanted.size) { return :mixed }
  edits = uniques.edits.get(record) else return :mixed
  table = uniques.tables.get(record) else return :mixed
  columns = uniques.layouts.get(table)?.sets.get(set) else return :mixed
  (was, goal) = (stored[record], wanted[record])
  if columns.any(column => stage_left(step, was, goal, edits, column) is :parked(_)) {
    return :parked
  }

  if goal is not none
      and columns.all(column => stage_left(step, was, goal, edits, column) is :same | :wanted) {
    return :as_wanted
  }

  is_stored = columns.all(column => stage_left(step, was, goal, edits, column) is :same | :stored)
  if was is not none and is_stored { :as_stored } else { :mixed }
}

// The stage that a step leaves a column at. There's none for a link that was made up, or for a
// spare number that wasn't chosen.
fn stage_left(step: Step, was: Row, goal: Row, edits: [Bool], column: Size) -> Stage? {
  links = try step.after
  if links.get(column) is some(link) {
    if link.target is none and not link.is_required { return :parked(:null) }
    is_stored = was is some(before) and before.get(column) == link
    is_wanted = goal is some(after) and after.get(column) == link
    if is_stored {
      return if is_wanted { :same } else { :stored }
    }

    return if is_wanted { :wanted } else { none }
  }

  plain = column - links.size
  is_last = was is none or step.after == goal
  stage: Stage = if step.left is some(stages) {
    try stages.get(plain)
  } else if is_last {
    :wanted
  } else {
    :stored
  }

  if stage is :parked(stand_in) {
    return if stand_in is :unchosen { none } else { stage }
  }

  if not (try edits.get(plain)) { :same } else if stage is :wanted { :wanted } else { :stored }
}

// Panics unless each step starts from the stages that its record was left at, and none are left.
fn audit_stages(wanted: [Row], steps: [Step]) {
  claim clears_stages(wanted, steps)

  var stages = List.filled(wanted.size, Stages())
  for at, step in steps {
    invariant passes_stages_on(wanted, steps[..at]) and stages.size == wanted.size
    invariant every record, left in stages { left == stages_after(steps[..at], record) }

    if step.found != stages[step.record] {
      panic("a step finds its record as the last one left it")
    }

    if step.left is none and not step.found.is_empty() and step.after != wanted[step.record] {
      panic("only a record's last write ends its stages")
    }

    stages[step.record] = step.left else []
  }

  if not stages.all(left => left.is_empty()) { panic("no parked value outlasts a save") }
}

// Panics unless the needs form a loop, in which nothing can be emptied or parked.
fn audit_loop(stored: [Row], wanted: [Row], keys: [Size], uniques: Uniques, needs: [Need]) {
  claim is_firm_loop(stored, wanted, keys, uniques, needs)

  if needs.is_empty() { panic("a loop has needs") }
  for at, need in needs {
    invariant every earlier in 0..at {
      is_firm(stored, wanted, keys, uniques, needs[earlier])
        and needs[earlier].giver
          == needs[if earlier + 1 < needs.size { earlier + 1 } else { 0 }].waiter
    }

    (waiter, giver) = (need.waiter, need.giver)
    is_real = match need.gift {
      :target(hop) =>
        hop.record == waiter and stored[giver] is none and is_required(wanted, hop, giver)
      :unlink(hop) =>
        hop.record == giver and wanted[waiter] is none and is_required(stored, hop, waiter)
      :values(set) => {
        layout = uniques.layout(giver)
        uniques.holdings[waiter][set].taken() is some(value)
          and uniques.holdings[giver][set].stored == value
          and layout.sets[set].all(column => layout.spots[column] is none)
      }
      :key => {
        keys[waiter] == keys[giver]
          and (stored[waiter] is none and wanted[waiter] is not none)
          and (stored[giver] is not none and wanted[giver] is none)
      }
    }

    next = needs[if at + 1 < needs.size { at + 1 } else { 0 }]
    if not is_real or next.waiter != giver { panic("a refusal names a loop that can't be broken") }
  }
}

fn is_required(rows: [Row], hop: Hop, target: Size) -> Bool {
  rows[hop.record] is some(links) and links[hop.slot] == Link { target, is_required: true }
}
