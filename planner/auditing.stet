// The schedule is a search, and none of it is proved. So its answers are checked here on every
// call, before any write is handed out, and the planner's claims are proved of whatever gets
// through.

part of planner

// Panics unless the steps lead to the wanted rows, with valid keys and links after each.
fn audit_links(stored: [Row], wanted: [Row], has_new_values: [Bool], keys: [Size], steps: [Step]) {
  proved require have_same_slots(stored, wanted), is_sound(stored), is_sound(wanted)
  proved require has_new_values.size == stored.size, keys.size == stored.size
  claim is_safe(stored, steps) and replay(stored, steps) == wanted
  claim keeps_keys_unique(stored, keys, steps)
  claim every step in steps {
    is_called_for(step, stored, wanted, has_new_values) and is_of_use(step, has_new_values)
  }

  claim completes_changes(stored, wanted, has_new_values, steps)

  replaced = replaced_records(stored, wanted, keys)
  referrers = referrers_of_deleted(stored, wanted)
  var rows = copy stored, is_done = List.filled(stored.size, false)
  for at, step in steps {
    invariant rows == replay(stored, steps[..at]) and is_safe(stored, steps[..at])

    // Only a stored link can lead to a deleted record, so a delete need only look at those.
    invariant is_sound(rows) and are_under_way(stored, wanted, rows)
    invariant has_unique_keys(rows, keys) and keeps_keys_unique(stored, keys, steps[..at])
    invariant every earlier in steps[..at] {
      is_called_for(earlier, stored, wanted, has_new_values) and is_of_use(earlier, has_new_values)
    }

    invariant is_done.size == stored.size and every record, has_ended in is_done {
      not has_ended or any earlier in steps[..at] { completes(earlier, record, wanted[record]) }
    }

    record = step.record
    if step.before != rows[record] { panic("a step finds its record as the last one left it") }
    audit_step(stored, wanted, has_new_values, step)
    audit_neighbors(stored, wanted, keys, rows, step, replaced[record], referrers[record])
    rows[record] = step.after
    if step.left is none and step.after == wanted[record] { is_done[record] = true }
  }

  for record, row in wanted {
    has_change = row != stored[record] or (row is not none and has_new_values[record])
    if rows[record] != row or (has_change and not is_done[record]) {
      panic("every record ends as it's wanted")
    }
  }
}

// The checks that only concern a step's own record.
fn audit_step(stored: [Row], wanted: [Row], has_new_values: [Bool], step: Step) {
  claim is_called_for(step, stored, wanted, has_new_values) and is_of_use(step, has_new_values)

  (was, goal) = (stored[step.record], wanted[step.record])
  has_new = has_new_values[step.record]
  if was == goal and not has_new { panic("only a record with changes is written") }
  if step.before is none and was is not none { panic("only a new record is inserted") }
  if step.before == step.after and step.found == (step.left else []) and not has_new {
    panic("every step changes something")
  }

  written = step.after else {
    if goal is not none or step.before is none { panic("only an unwanted row is deleted") }
    return
  }

  links = (goal else was) else panic("only a record that exists is written")
  if written.size != links.size { panic("a row keeps its slots") }
  for slot, link in written {
    is_own = link.target == links[slot].target
      or (was is some(before) and link.target == before[slot].target)
    if link.is_required != links[slot].is_required or not (is_own or link.target is none) {
      panic("no link is made up")
    }
  }
}

// The checks that concern the other rows.
fn audit_neighbors(
  stored: [Row],
  wanted: [Row],
  keys: [Size],
  rows: [Row],
  step: Step,
  replaced: Size?,
  referrers: [Hop],
) {
  proved require have_same_slots(stored, wanted), is_sound(wanted), has_unique_keys(wanted, keys)
  proved require are_under_way(stored, wanted, rows), is_sound(rows), has_unique_keys(rows, keys)
  proved require step.record < rows.size, step.before == rows[step.record]
  proved require step.before is not none
    or (stored[step.record] is none and wanted[step.record] is not none)
  proved require step.after is not none or is_only_in(stored, wanted, step.record)
  proved require is_what_it_replaces(stored, wanted, keys, replaced, step.record)
  proved require are_referrers(stored, wanted, step.record, referrers)
  spec next = rows.with_item_at(step.record, step.after)
  claim can_refer(rows, step.after) and is_sound(next) and has_unique_keys(next, keys)

  if step.after is some(links) {
    for link in links {
      is_valid = if link.target is some(target) {
        rows[target] is not none
      } else {
        not link.is_required
      }

      if not is_valid { panic("no step leaves a broken link") }
    }

    if replaced is some(earlier) and rows[earlier] is not none {
      panic("a key is free before it's taken")
    }
  } else {
    for hop in referrers {
      if rows[hop.record] is some(links) and links[hop.slot].target == step.record {
        panic("nothing refers to a row when it's deleted")
      }
    }

    prove every other, row in rows {
      if other != step.record and row is some(links) {
        every slot, link in links {
          link.target != step.record
            or holds_back(stored, wanted, Hop { record: other, slot }, step.record)
        }
      }
    }
  }
}
