// What a write has to say, for the claims in writes.stet and saving.stet. None of this is
// compiled.

part of session

// The write does what the step does, to the step's record, and to no other row.
spec fn Session.carries_out(self, step: Step, write: Write<Planned>) -> Bool {
  if step.record >= @entries.size { return false }
  record = Record { index: step.record }
  table = @table_of(step.record)
  match write {
    :insert(insert) => {
      has_key = @entries[step.record].key is not none
      key_size = if has_key { table.key_names().size } else { 0 }
      step.before is none
        and step.after is not none
        and insert.record == record
        and insert.table == table.name
        and insert.fields.size >= key_size
        and (if has_key {
          insert.generated_key is none and @is_whole_key(step.record, insert.fields[..key_size])
        } else {
          table.key is :generated(field) and insert.generated_key == field
        })
        and @are_changes(step, insert.fields[key_size..])
    }
    :update(update) => {
      step.before is not none
        and step.after is not none
        and update.record == record
        and update.table == table.name
        and @is_whole_key(step.record, update.key)
        and @are_changes(step, update.fields)
    }
    :delete(delete) => {
      step.after is none
        and delete.record == record
        and delete.table == table.name
        and @is_whole_key(step.record, delete.key)
    }
  }
}

// Each of the key's fields is there, with the record's own value for it.
spec fn Session.is_whole_key(self, index: Size, fields: [(Text, Planned)]) -> Bool {
  if index >= @entries.size { return false }
  names = @table_of(index).key_names()
  key = @entries[index].key else [KeyPart.key_of(index)]
  fields.size == names.size
    and key.size == names.size
    and every position, (field, planned) in fields {
      field == names[position] and identical(planned, meaning_of(@entries, key[position]))
    }
}

// The fields are the step's plain values and then its references, and nothing else.
spec fn Session.are_changes(self, step: Step, fields: [(Text, Planned)]) -> Bool {
  if step.record >= @entries.size { return false }
  links = @changed_links(step, @table_of(step.record).references.size)
  fields.size >= links.size
    and @are_changed_values(step, fields[..fields.size - links.size])
    and identical(fields[fields.size - links.size..], links)
}

spec fn Session.are_changed_values(self, step: Step, fields: [(Text, Planned)]) -> Bool {
  (every (field, planned) in fields {
    @changed_value(step, field) is some(value) and identical(planned, Planned.known(value))
  })
    and every field: Text {
      if @changed_value(step, field) is not none {
        any (name, _) in fields { name == field }
      }
    }
}

// A new record's values all go in its insert. A stored one's go in the update that completes its
// links, if its row doesn't have them by then. An early update writes just the plain fields of sets
// whose stages call for another value.
spec fn Session.changed_value(self, step: Step, field: Text) -> Value? {
  entry = try @entries.get(step.record)
  value = if step.left is some(stages) {
    if not @schema.plain_unique[entry.table].has(field) { return none }
    @staged_value(step.record, stages, field)
  } else {
    wanted = try entry.wanted
    is_due = if entry.stored is none { step.before is none } else { step.after == wanted.links }
    if is_due { wanted.values.get(field) } else { none }
  }

  if identical(value, @staged_value(step.record, step.found, field)) { none } else { value }
}

// A field that has no stage is as it's stored.
spec fn Session.staged_value(self, index: Size, stages: Stages, field: Str) -> Value? {
  entry = try @entries.get(index)
  if @schema.plain_unique[entry.table].find(field) is some(column) and column < stages.size {
    if stages[column] is :wanted { return (try entry.wanted).values.get(field) }
    if stages[column] is :parked(:spare(number)) { return :int(number) }
    if stages[column] is :parked(:null) { return :null }
  }

  (try entry.stored).values.get(field)
}

// The references that a step changes among the first few, apart from those in the key. Each gets
// the key of its target.
spec fn Session.changed_links(self, step: Step, count: Int) -> [(Text, Planned)] {
  if count <= 0 or step.record >= @entries.size { return [] }
  earlier = @changed_links(step, count - 1)
  table = @table_of(step.record)
  reference = table.references.get(count - 1) else return earlier
  link = (step.after else []).get(count - 1) else return earlier
  is_same = (step.before else []).get(count - 1) is some(before) and before.target == link.target
  if is_same or table.key_position(reference.field) is not none { return earlier }
  target = link.target else return earlier + [(reference.field, Planned.known(:null))]
  earlier + [(reference.field, meaning_of(@entries, :key_of(target)))]
}

// The two writes are the same, except that the second's values are unwrapped.
spec fn is_unwrapped(planned: Write<Planned>, write: Write<Value>) -> Bool {
  match planned {
    :insert(a) => write is :insert(b)
      and a.record == b.record
      and a.table == b.table
      and a.generated_key == b.generated_key
      and are_unwrapped(a.fields, b.fields)
    :update(a) => write is :update(b)
      and a.record == b.record
      and a.table == b.table
      and are_unwrapped(a.key, b.key)
      and are_unwrapped(a.fields, b.fields)
    :delete(a) => write is :delete(b)
      and a.record == b.record
      and a.table == b.table
      and are_unwrapped(a.key, b.key)
  }
}

spec fn are_unwrapped(planned: [(Text, Planned)], fields: [Field]) -> Bool {
  fields.size == planned.size and every at, (field, value) in fields {
    planned[at].0 == field and identical(planned[at].1, Planned.known(value))
  }
}
