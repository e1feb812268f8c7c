// Orders a save in phases: after any replacements come all the inserts, then all the updates, and
// then all the deletes.

part of planner

// The steps of a save in which no unique set holds anything up.
fn in_phases(
  stored: [Row],
  wanted: [Row],
  has_new_values: [Bool],
  keys: [Size],
  new_order: Order,
  deleted_order: Order,
) -> List<Step> fails Obstacle {
  proved require have_same_slots(stored, wanted), is_sound(stored), is_sound(wanted)
  proved require has_new_values.size == stored.size, keys.size == stored.size
  proved require puts_targets_first(new_order, wanted, stored, false)
  proved require puts_targets_first(deleted_order, stored, wanted, true)
  claim if succeeds { is_safe(stored, result) and replay(stored, result) == wanted }
  claim if succeeds { keeps_keys_unique(stored, keys, result) }
  claim if succeeds { completes_changes(stored, wanted, has_new_values, result) }
  claim if succeeds { clears_stages(wanted, result) }
  claim if succeeds {
    every step in result {
      is_called_for(step, stored, wanted, has_new_values) and is_of_use(step, has_new_values)
    }
  }

  claim if replaces_nothing(stored, wanted, keys) { succeeds and is_phased(result) }
  claim if fails {
    fails :no_order(needs) and is_deadlock(stored, wanted, keys, needs)
  }

  var script = Script { stored, wanted, has_new_values, keys, rows: copy stored }
  script.insert_replacements()
  script.insert_new(new_order)
  script.update_kept()
  script.unlink_deleted(deleted_order)
  script.delete(deleted_order)
  prove every record in 0..stored.size {
    wanted[record] == stored[record]
      or any step in script.steps { step.record == record and step.after == wanted[record] }
  } by {
    only_steps_change_rows(stored, script.steps, record)
  }

  prove every at, step in script.steps {
    stages_after(script.steps[..at], step.record).is_empty()
  } by {
    only_early_steps_leave_stages(script.steps[..at])
  }

  proof only_early_steps_leave_stages(script.steps)
  script.steps
}

fn Script.insert_new(edit self, order: Order) {
  proved require @is_valid(), @has_room(), puts_targets_first(order, @wanted, @stored, false)
  proved require not @is_plain() or @steps.is_empty()
  claim @continues(old self) and has_unique_keys(@rows, @keys)
  claim not @is_plain() or every step in @steps { phase_of(step) == 0 }
  claim every record, row in @rows { row is not none or @wanted[record] is none }

  for at, record in order.records {
    invariant @continues(old self) and @has_room()
    invariant not @is_plain()
      or every step in @steps { phase_of(step) == 0 and order.positions[step.record] < at }

    invariant every other, row in @rows {
      row is not none or @wanted[other] is none or order.positions[other] >= at
    }

    if @wanted[record] is some(links) and @rows[record] is none { @insert(record, links) }
  }
}

fn Script.update_kept(edit self) {
  proved require @is_valid(), has_unique_keys(@rows, @keys)
  proved require not @is_plain() or every step in @steps { phase_of(step) == 0 }
  proved require every record, row in @rows { row is not none or @wanted[record] is none }
  claim @continues(old self) and has_unique_keys(@rows, @keys)
  claim not @is_plain()
    or every step in @steps { phase_of(step) < 2 and @wanted[step.record] is not none }

  claim every record, row in @wanted { row is none or @rows[record] == row }
  claim every record, row in @wanted {
    if row is not none and @has_new_values[record] and @stored[record] == row {
      any step in @steps { step.record == record and step.after == row }
    }
  }

  for record in 0..@rows.size {
    invariant @continues(old self) and has_unique_keys(@rows, @keys)
    invariant not @is_plain() or every step in @steps {
      @wanted[step.record] is not none
        and (phase_of(step) == 0 or (phase_of(step) == 1 and step.record < record))
    }

    // The records so far are as they're wanted, except that the deleted ones may still be there.
    invariant every other, row in @rows {
      row
        == if other < record { @wanted[other] else (old @rows)[other] } else { (old @rows)[other] }
    }

    // New values go with the update that completes a record's links, which may have been made
    // already.
    row = @wanted[record]
    needs_values = @has_new_values[record] and @stored[record] == row
    if row is not none and (@rows[record] != row or needs_values) { @write(record, row) }
  }
}

// Empties the links whose targets will be deleted before the records that hold them.
fn Script.unlink_deleted(edit self, order: Order) {
  proved require @is_valid(), has_unique_keys(@rows, @keys)
  proved require puts_targets_first(order, @stored, @wanted, true)
  proved require every record, row in @wanted { row is none or @rows[record] == row }
  proved require not @is_plain()
    or every step in @steps { phase_of(step) < 2 and @wanted[step.record] is not none }

  claim @continues(old self) and has_unique_keys(@rows, @keys)
  claim not @is_plain() or every step in @steps { phase_of(step) < 2 }
  claim every record in 0..@rows.size { @is_ready(order, record) }

  for record in 0..@rows.size {
    invariant @continues(old self) and has_unique_keys(@rows, @keys)
    invariant not @is_plain() or every step in @steps {
      phase_of(step) < 2 and (@wanted[step.record] is not none or step.record < record)
    }

    invariant every other in 0..record { @is_ready(order, other) }
    invariant every other in record..@rows.size { @rows[other] == (old @rows)[other] }

    if @wanted[record] is none and @rows[record] is some(links) {
      unlinked = emptied(links, target => order.positions[target] > order.positions[record])
      if unlinked != links { @write(record, unlinked) }
    }
  }
}

// Whether a record is as it's wanted, or else refers to nothing that's deleted before it is.
spec fn Script.is_ready(self, order: Order, record: Int) -> Bool {
  links = @rows[record] else return @wanted[record] is none
  if @wanted[record] is not none { return @rows[record] == @wanted[record] }
  @stored[record] is not none and every link in links {
    if link.target is some(target) {
      target < order.positions.size and order.positions[target] <= order.positions[record]
    }
  }
}

fn Script.delete(edit self, order: Order) {
  proved require @is_valid(), puts_targets_first(order, @stored, @wanted, true)
  proved require every record in 0..@rows.size { @is_ready(order, record) }
  proved require has_unique_keys(@rows, @keys)
  proved require not @is_plain() or every step in @steps { phase_of(step) < 2 }
  claim @continues(old self) and @rows == @wanted

  for at, record in reverse order.records {
    invariant @continues(old self) and has_unique_keys(@rows, @keys)
    invariant not @is_plain()
      or every step in @steps { phase_of(step) < 2 or @rows[step.record] is none }

    invariant every other in 0..@rows.size {
      @is_ready(order, other) and if order.positions[other] >= at { @rows[other] == @wanted[other] }
    }

    if @wanted[record] is none and @rows[record] is not none { @write(record, none) }
  }
}
