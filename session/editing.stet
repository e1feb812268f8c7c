// Changes, deletes and reverts records. References may be broken along the way, and are
// only checked when the writes are planned.

part of session

// Sets a field. If it's a reference, the value is its target's key, or null.
pub fn Session.set(edit self, record: Record, field: Str, value: Value) fails Rejected {
  claim if succeeds { @only_sets(old self, record, field) } else { @only_reserves(old self) }
  claim if succeeds and @table_of(record.index).slot_of(field) is none {
    identical(@get(record, field), value)
  }

  @check_editable(record)
  table = @table_of(record.index)
  if table.key_position(field) is not none {
    if @get(record, field) != value { fail rejected_field(table, field, :fixed_key) }

    // If the field is a reference, the same value may mean another record by now, or none.
    current = @target(record, field) else return
    meant = @holder(current.index, :wanted) else fail rejected_field(table, field, :fixed_key)
    return @link(record, field, Record { index: meant })
  }

  if table.slot_of(field) is some(slot) {
    target = @target_of_value(@entries[record.index].table, field, value, :wanted)
    @set_link(Hop { record: record.index, slot }, target)
  } else {
    @check_spelling(@entries[record.index].table, field)
    @wanted_image(record.index).values[field] = value
  }
}

// Makes a reference lead to a record, which needn't have a key yet.
pub fn Session.link(edit self, record: Record, field: Str, target: Record) fails Rejected {
  claim if succeeds {
    @only_sets(old self, record, field) and @target(record, field) == target
  }

  claim if fails { identical(self, old self) }

  @check_editable(record)
  slot = @slot_for_link(@entries[record.index].table, field, target)
  if @table_of(record.index).key_position(field) is not none {
    @check_key_reference(record, field, target.index)
  }

  @set_link(Hop { record: record.index, slot }, target.index)
}

// Deletes a record. Whatever refers to it has to be deleted or changed before the writes are
// planned.
pub fn Session.delete(edit self, record: Record) fails Rejected {
  claim if succeeds {
    @only_edits(old self, record)
      and (old @entries)[record.index].wanted is not none
      and @entries[record.index].state is :deleted
  }

  claim if fails { identical(self, old self) }

  @check_editable(record)
  @remove_record(record.index)
}

// Drops a record's pending changes, and no other record's. A stored one is again as it was last
// loaded or saved, even if it has been deleted since, and a new one is deleted.
//
// A deleted record can't come back while a new one has its key, so revert that one first.
pub fn Session.revert(edit self, record: Record) fails Rejected {
  spec was = (old @entries)[record.index]

  // It has nothing left to write, and every other record is as it was.
  claim if succeeds {
    @only_edits(old self, record) and not @entries[record.index].is_pending()
  }

  claim if fails or not was.is_pending() { identical(self, old self) }
  claim if succeeds and was.is_pending() {
    now = @entries[record.index]
    identical(now.wanted, was.stored)
      and now.state == if was.stored is none { State.deleted } else { State.editable }
  }

  // It never brings back a record whose key another has. Otherwise only an absent one is rejected.
  claim fails
    == (was.wanted is none and (was.stored is none or is_key_wanted(old @entries, record.index)))

  match @status(record) {
    :unchanged | :not_loaded => {}
    :new => @delete(record)
    :changed => @restore_record(record.index)
    :deleted => {
      if @is_key_taken(record.index) {
        fail Rejected { subject: @name(record), reason: :duplicate_key }
      }

      @restore_record(record.index)
    }
    :absent => fail Rejected { subject: @name(record), reason: :no_such_record }
  }
}

// Until a record is loaded its references are unknown, so its writes couldn't be ordered.
fn Session.check_editable(self, record: Record) fails Rejected {
  entry = @entries[record.index]
  if entry.wanted is none {
    fail Rejected { subject: @name(record), reason: :no_such_record }
  }

  if entry.state is :key_alone {
    fail Rejected { subject: @name(record), reason: :not_loaded }
  }
}

// The slot of a reference, which has to be one that can lead to this target.
fn Session.slot_for_link(self, table: Size, field: Str, target: Record) -> Size fails Rejected {
  declared = @schema.tables.value_at(table)
  slot = declared.slot_of(field) else fail rejected_field(declared, field, :not_a_reference)
  if declared.references[slot].to != @table_of(target.index).name {
    fail rejected_field(declared, field, :wrong_table)
  }

  slot
}
