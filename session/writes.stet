// Puts each of the planner's steps in terms of tables, keys and fields.

part of session

fn Session.write_for(self, step: Step) -> Write<Planned> {
  claim @carries_out(step, result)
  claim if @can_write(step) { awaits_no_key(result) }

  record = Record { index: step.record }
  table = @table_of(step.record)
  after = step.after
    else return :delete(Delete { record, table: table.name, key: @key_fields(step.record) })

  var fields = @values_to_write(step)
  spec values = fields
  for slot, reference in table.references {
    invariant identical(fields, values + @changed_links(step, slot))
    invariant if @can_write(step) { are_known(fields) }

    is_same = step.before is some(before) and before[slot].target == after[slot].target
    if is_same or table.key_position(reference.field) is not none { continue }
    planned = after[slot].target.map(target => @planned_value(:key_of(target))) else :known(:null)
    fields.push((reference.field, planned))
  }

  prove identical(fields[..values.size], values)
  prove @are_changes(step, fields)
  if step.before is not none {
    return :update(Update { record, table: table.name, key: @key_fields(step.record), fields })
  }

  if @entries[step.record].key is none and table.key is :generated(field) {
    return :insert(Insert { record, table: table.name, fields, generated_key: field })
  }

  var keyed = @key_fields(step.record)
  spec key = keyed
  spec changes = fields
  keyed.append(fields)
  prove identical(keyed[..key.size], key) and identical(keyed[key.size..], changes)
  :insert(Insert { record, table: table.name, fields: keyed, generated_key: none })
}

fn Session.key_fields(self, index: Size) -> List<(Text, Planned)> {
  proved require index < @entries.size
  claim @is_whole_key(index, result)

  match @table_of(index).key {
    :generated(name) => [(name, @planned_value(:key_of(index)))]
    :supplied(names) => {
      key = @entries[index].key else panic("only a generated key can be missing")
      List.filled_by(names.size, at => (copy names[at], @planned_value(key[at])))
    }
  }
}

// The plain fields that a step writes. A new record's all go in its insert, so an update that fills
// its references has none. A stored record's go in its last update, apart from those of its sets
// that an early one writes.
fn Session.values_to_write(self, step: Step) -> List<(Text, Planned)> {
  claim @are_changed_values(step, result)

  entry = @entries[step.record]
  if step.left is some(stages) {
    return @schema.plain_unique[entry.table].filter_map(field => {
      @change(step, field, try @value_at(step.record, stages, field))
    })
  }

  wanted = entry.wanted else return []
  is_due = if entry.stored is none { step.before is none } else { step.after == wanted.links }
  if not is_due { return [] }
  wanted.values.filter_map((field, value) => @change(step, field, value))
}

// A field and its value, unless the step finds that there already.
fn Session.change(self, step: Step, field: Str, value: Value) -> (Text, Planned)? {
  claim (result is none) == identical(@staged_value(step.record, step.found, field), value)
  claim if result is some((name, planned)) {
    name == field and identical(planned, Planned.known(value))
  }

  is_same = @value_at(step.record, step.found, field) is some(held) and held.is_same_as(value)
  if is_same { none } else { (field, Planned.known(value)) }
}

// What a record's row has in a plain field, when the plain fields of its sets are at these stages.
fn Session.value_at(self, index: Size, stages: Stages, field: Str) -> Value? {
  claim identical(result, @staged_value(index, stages, field))

  entry = @entries[index]
  column = if stages.is_empty() { none } else { @schema.plain_unique[entry.table].find(field) }
  match column.map(at => stages[at]) else Stage.stored {
    :same | :stored => (try entry.stored).values.get(field)
    :wanted => (try entry.wanted).values.get(field)
    :parked(:null) => Value.null
    :parked(:spare(number)) => Value.int(number)
    :parked(:unchosen) => panic("a spare number is chosen before its step is made")
  }
}
