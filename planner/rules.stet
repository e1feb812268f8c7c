// The terms that the planner's claims are stated in. None of this is compiled.

part of planner

// The database after some steps.
pub spec fn replay(start: [Row], steps: [Step]) -> [Row] {
  claim result.size == start.size

  last = steps.last() else return start
  rows = replay(start, steps[..steps.size - 1])
  if last.record < rows.size { rows.with_item_at(last.record, last.after) } else { rows }
}

// No link leads to a missing record, and no required link is empty.
pub spec fn is_sound(rows: [Row]) -> Bool {
  every row in rows { can_refer(rows, row) }
}

pub spec fn can_refer(rows: [Row], row: Row) -> Bool {
  links = row else return true
  every link in links { holds(rows, link) }
}

pub spec fn holds(rows: [Row], link: Link) -> Bool {
  target = link.target else return not link.is_required
  target < rows.size and rows[target] is not none
}

pub spec fn is_broken(rows: [Row], hop: Hop) -> Bool {
  hop.record < rows.size
    and rows[hop.record] is some(links)
    and hop.slot < links.size
    and not holds(rows, links[hop.slot])
}

// Each step finds its record as it expects to, refers only to records that were there before it,
// and leaves the database sound.
pub spec fn is_safe(start: [Row], steps: [Step]) -> Bool {
  every at, step in steps {
    step.record < start.size
      and step.before == replay(start, steps[..at])[step.record]
      and can_refer(replay(start, steps[..at]), step.after)
      and is_sound(replay(start, steps[..at + 1]))
  }
}

pub spec fn is_reached(start: [Row], done: [Step], record: Int) -> Bool {
  0 <= record < start.size
    and (start[record] is not none or any step in done { step.record == record })
}

pub spec fn comes_after_its_targets(start: [Row], done: [Step], step: Step) -> Bool {
  (step.before is none or is_reached(start, done, step.record))
    and if step.after is some(links) {
      every link in links {
        if link.target is some(target) {
          is_reached(start, done, target)
        } else {
          not link.is_required
        }
      }
    }
}

// The phases of a save are its inserts, its updates and its deletes, which are 0, 1 and 2.
pub spec fn phase_of(step: Step) -> Int {
  if step.before is none { 0 } else if step.after is not none { 1 } else { 2 }
}

// Inserts come first, then updates, then deletes, and no record has two of a kind.
pub spec fn is_phased(steps: [Step]) -> Bool {
  every later in 0..steps.size {
    every earlier in 0..later { may_precede(steps[earlier], steps[later]) }
  }
}

pub spec fn may_precede(earlier: Step, later: Step) -> Bool {
  phase_of(earlier) < phase_of(later)
    or (phase_of(earlier) == phase_of(later) and earlier.record != later.record)
}

// A step touches only a record that has changed, inserts it only if it's new, deletes it only if
// it's unwanted, and makes up no link.
pub spec fn is_called_for(
  step: Step,
  stored: [Row],
  wanted: [Row],
  has_new_values: [Bool],
) -> Bool {
  record = step.record
  if record >= min(stored.size, min(wanted.size, has_new_values.size)) { return false }
  if stored[record] == wanted[record] and not has_new_values[record] { return false }
  if step.before is none and stored[record] is not none { return false }
  written = step.after else return wanted[record] is none and step.before is not none
  is_between(stored[record], wanted[record], written)
}

// A step changes its record's links, its values, or the stages of its plain columns.
pub spec fn is_of_use(step: Step, has_new_values: [Bool]) -> Bool {
  step.before != step.after
    or has_new_values.get(step.record) == true
    or step.found != (step.left else [])
}

// Each record that has changes has a step that leaves it as it's wanted, values and all.
pub spec fn completes_changes(
  stored: [Row],
  wanted: [Row],
  has_new_values: [Bool],
  steps: [Step],
) -> Bool {
  stored.size == wanted.size
    and has_new_values.size == wanted.size
    and every record, row in wanted {
      if row != stored[record] or (row is not none and has_new_values[record]) {
        any step in steps { completes(step, record, row) }
      }
    }
}

pub spec fn completes(step: Step, record: Int, row: Row) -> Bool {
  step.record == record and step.after == row and step.left is none
}

// Each record is somewhere on the way from how it's stored to how it's wanted.
spec fn are_under_way(stored: [Row], wanted: [Row], rows: [Row]) -> Bool {
  rows.size == stored.size and wanted.size == stored.size and every record, row in rows {
    if row is some(links) {
      is_between(stored[record], wanted[record], links)
    } else {
      stored[record] is none or wanted[record] is none
    }
  }
}

// Each link is empty, or is the record's own, either as it's stored or as it's wanted.
pub spec fn is_between(stored: Row, wanted: Row, written: Links) -> Bool {
  links = (wanted else stored) else return false
  written.size == links.size and every slot, link in written {
    link.is_required == links[slot].is_required
      and (link.target is none
        or link.target == links[slot].target
        or (stored is some(before) and slot < before.size and link.target == before[slot].target))
  }
}

// A record that's kept has the same references, wherever they lead.
pub spec fn have_same_slots(stored: [Row], wanted: [Row]) -> Bool {
  stored.size == wanted.size and every record, row in stored {
    if row is some(before) and wanted[record] is some(after) {
      before.size == after.size
        and every slot, link in before { link.is_required == after[slot].is_required }
    }
  }
}

pub spec fn is_only_in(rows: [Row], others: [Row], record: Int) -> Bool {
  0 <= record < min(rows.size, others.size) and rows[record] is not none and others[record] is none
}

// No two records that exist share a key.
pub spec fn has_unique_keys(rows: [Row], keys: [Size]) -> Bool {
  keys.size == rows.size and every record, row in rows {
    every other, rival in rows {
      row is none or rival is none or record == other or keys[record] != keys[other]
    }
  }
}

pub spec fn keeps_keys_unique(start: [Row], keys: [Size], steps: [Step]) -> Bool {
  every at in 0..steps.size { has_unique_keys(replay(start, steps[..at + 1]), keys) }
}

// The order has every record once.
spec fn has_each_once(order: Order, size: Int) -> Bool {
  order.positions.size == size
    and (every at, record in order.records { record < size and order.positions[record] == at })
    and every record, at in order.positions {
      at < order.records.size and order.records[at] == record
    }
}

// Each need's giver has the next need, and the last's has the first.
pub spec fn form_a_loop(needs: [Need]) -> Bool {
  needs.size > 0 and every at, need in needs {
    need.giver == needs[if at + 1 < needs.size { at + 1 } else { 0 }].waiter
  }
}

// The hops are a loop of required links, among records that are in `rows` and not in `others`.
pub spec fn is_loop_in(rows: [Row], others: [Row], hops: [Hop]) -> Bool {
  hops.size > 0
    and requires(rows, others, hops[hops.size - 1], hops[0].record)
    and every at in 1..hops.size { requires(rows, others, hops[at - 1], hops[at].record) }
}

pub spec fn requires(rows: [Row], others: [Row], hop: Hop, target: Size) -> Bool {
  hop.record < min(rows.size, others.size)
    and others[hop.record] is none
    and rows[hop.record] is some(links)
    and hop.slot < links.size
    and links[hop.slot].is_required
    and links[hop.slot].target == target
}

// The records that are in `rows` and not in `others` come after all that they require, except
// perhaps themselves.
spec fn puts_targets_first(order: Order, rows: [Row], others: [Row], allows_self: Bool) -> Bool {
  has_each_once(order, rows.size) and others.size == rows.size and every record, row in rows {
    if row is some(links) and others[record] is none {
      every link in links {
        if link.is_required
            and link.target is some(target)
            and not (allows_self and target == record) {
          target < rows.size and order.positions[target] < order.positions[record]
        }
      }
    }
  }
}

// Positions fall at each hop, so the hops can't come back to where they began.
proof fn order_rules_out_loop(order: Order, rows: [Row], others: [Row], hops: [Hop]) {
  require puts_targets_first(order, rows, others, false)
  claim not is_loop_in(rows, others, hops)

  if is_loop_in(rows, others, hops) { positions_fall(order, rows, others, hops, hops.size - 1) }
}

proof fn positions_fall(order: Order, rows: [Row], others: [Row], hops: [Hop], at: Int) {
  require puts_targets_first(order, rows, others, false), is_loop_in(rows, others, hops)
  require 0 <= at < hops.size
  claim hops[at].record < rows.size and hops[0].record < rows.size
  claim order.positions[hops[at].record] <= order.positions[hops[0].record]

  if at > 0 { positions_fall(order, rows, others, hops, at - 1) }
}

proof fn only_steps_change_rows(start: [Row], steps: [Step], record: Int) {
  require 0 <= record < start.size
  claim replay(start, steps)[record] == start[record] or any step in steps {
    step.record == record and step.after == replay(start, steps)[record]
  }

  if steps.size > 0 {
    only_steps_change_rows(start, steps[..steps.size - 1], record)
  }
}
