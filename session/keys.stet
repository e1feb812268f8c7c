// Finds records by their keys.

part of session

// Whether a key is given for what the database holds, or for what the caller wants it to hold. A
// deleted record keeps its key on the first side until it's saved, and loses it on the other at
// once.
type Side = stored | wanted

// Returns the record that has this key, unless the session doesn't know of it or it was deleted.
pub fn Session.find(self, table_name: Str, key: [Value]) -> Record? fails Rejected {
  index = try @holder(try @find_first(@table_with_key(table_name, key), key), :wanted)
  if @entries[index].wanted is none { none } else { Record { index } }
}

fn Session.table_with_key(self, name: Str, key: [Value]) -> Size fails Rejected {
  table = @table_named(name)
  if @schema.tables.value_at(table).key_fields().size != key.size {
    fail Rejected { subject: name, reason: :wrong_key_size }
  }

  table
}

// The first entry that had a key.
// allow(may-not-terminate): each level is another table, since a schema has no loop of keys.
fn Session.find_first(self, table: Size, values: [Value]) -> Size? {
  var key = Key()
  for position, field in @schema.tables.value_at(table).key_fields() {
    key.push(
      if @target_table(table, field) is some(to) {
        :key_of(try @find_first(to, [values[position]]))
      } else {
        try KeyPart.of_value(values[position])
      }
    )
  }

  @by_key.firsts.get((table, key))
}

// The entry that another's key means now, if it means any.
// allow(may-not-terminate): each level is another table, since a schema has no loop of keys.
fn Session.holder(self, index: Size, side: Side) -> Size? {
  claim if result is some(found) {
    have_same_key(@entries, found, index) and can_be_meant(@entries, found, side)
  }

  holders = @holders_of(index)
  if side is :stored and holders.first_where(at => @entries[at].stored is not none) is some(row) {
    return row
  }

  holders.first_where(holder => {
    @entries[holder].state is not :deleted and (side is :wanted or @could_be_stored(holder))
  })
}

// A new record can't be what a row means if its key refers to other records than the row's does, as
// with a replacement's own lines or tags.
// allow(may-not-terminate): each level is another table, since a schema has no loop of keys.
fn Session.could_be_stored(self, index: Size) -> Bool {
  image = @entries[index].wanted else return true
  table = @table_of(index)
  table.key_fields().all(field => {
    slot = table.slot_of(field) else return true
    image.links[slot].target is some(target) and @holder(target, :stored) == target
  })
}

// The entries that have the same key as this one, apart from some that are gone.
fn Session.holders_of(self, index: Size) -> List<Size> {
  first = @entries[index].first
  @holders.get(first) else [first]
}

// Whether this record or another with its key is stored, even if it's deleted.
fn Session.is_key_stored(self, index: Size) -> Bool {
  @holders_of(index).any(holder => @entries[holder].stored is not none)
}

// Whether another record with this one's key is to exist.
fn Session.is_key_taken(self, index: Size) -> Bool {
  @holders_of(index).any(holder => holder != index and @entries[holder].wanted is not none)
}

// The key that an entry's own comes from, as its first entry, if its own is just a reference.
fn Entry.key_above(self) -> Size? {
  if @key is some([:key_of(first)]) { first } else { none }
}

// All the keys that an entry's own comes from, nearest first. For a theme whose key is its profile,
// those are the keys of that profile and of its user. They end, since a schema has no loop of keys.
fn Session.keys_above(self, index: Size) -> KeysAbove { KeysAbove { entries: @entries, at: index } }

type KeysAbove { entries: [Entry], at: Size }

KeysAbove is Iterator {
  fn next(edit self) -> Size? {
    @at = try @entries[@at].key_above()
    @at
  }
}

// Returns the entry that a key means, and reserves one if there's none.
fn Session.entry_for(edit self, table: Size, take key: Key, side: Side) -> Size {
  proved require table < @schema.tables.size
    and is_key_of(@schema.tables.value_at(table), key, @entries.size)
  claim @only_reserves(old self)
  claim can_be_meant(@entries, result, side)
    and @entries[result].table == table
    and @entries[result].key == old key

  index = @entries.size
  first = @by_key.get_or_add(table, key, index)
  if first != index {
    if @holder(first, side) is some(holder) { return holder }
    @holders[first] = @holders_of(first).filter(holder => not @entries[holder].is_gone()) + [index]
  }

  @entries.push(Entry { table, key, first })
  index
}

// The same, given the values of the key's fields.
// allow(may-not-terminate): each level is another table, since a schema has no loop of keys.
fn Session.entry_for_values(edit self, table: Size, values: [Value], side: Side) -> Size
    fails Rejected {
  claim @only_reserves(old self)
  claim if succeeds { can_be_meant(@entries, result, side) }

  fields = @schema.tables.value_at(table).key_fields()
  var key = Key()
  for position, field in fields { key.push(@key_part(table, field, values[position], side)) }

  @entry_for(table, key, side)
}

// What a value means in a field that's part of a key.
fn Session.key_part(edit self, table: Size, field: Str, value: Value, side: Side) -> KeyPart
    fails Rejected {
  claim @only_reserves(old self)
  claim if succeeds and result is :key_of(target) {
    target < @entries.size and @schema.tables.value_at(table).slot_of(field) is not none
  }

  if @schema.tables.value_at(table).slot_of(field) is none {
    return @plain_part(table, field, value)
  }

  :key_of(@entries[@target_for(table, field, value, side)].first)
}

fn Session.plain_part(self, table: Size, field: Str, value: Value) -> KeyPart fails Rejected {
  KeyPart.of_value(value) else fail rejected_field(@schema.tables.value_at(table), field, :bad_key)
}

// The entry that a value means in a field that's a reference.
fn Session.target_for(edit self, table: Size, field: Str, value: Value, side: Side) -> Size
    fails Rejected {
  claim @only_reserves(old self)
  claim if succeeds { can_be_meant(@entries, result, side) }

  _ = @plain_part(table, field, value)
  @entry_for_values(
    @target_table(table, field) else panic("the field is a reference"),
    [value],
    side,
  )
}

// The table that a field refers to, if it's a reference.
fn Session.target_table(self, table: Size, field: Str) -> Size? {
  declared = @schema.tables.value_at(table)
  @schema.tables.position(declared.references[try declared.slot_of(field)].to)
}

// The value of a key's part, or the record whose generated key it waits for.
// allow(deep-input): each level is another table, since a schema has no loop of keys.
fn Session.planned_value(self, part: KeyPart) -> Planned {
  claim identical(result, meaning_of(@entries, part))
  claim terminates
  decreases if part is :key_of(entry) { entry + 1 } else { 0 }

  match part {
    :bool(flag) => :known(:bool(flag))
    :int(number) => :known(:int(number))
    :text(text) => :known(:text(text))
    :bytes(bytes) => :known(:bytes(bytes))
    :key_of(index) => {
      key = @entries[index].key else return :key_of(Record { index })
      @planned_value(key[0])
    }
  }
}

fn Session.known_value(self, part: KeyPart) -> Value? {
  if @planned_value(part) is :known(value) { value } else { none }
}
