// Says how each table's records are identified, which of their fields refer to other records, and
// which have to be unique. Other fields needn't be declared.

// A field that holds the key of a record in the table `to`.
pub data Reference { field: Text, to: Text, is_required: Bool }

// A reference that may never be null.
pub fn Reference.required(field: Str, to: Str) -> Reference {
  Reference { field, to, is_required: true }
}

// A reference that may be null, so a loop can be broken there.
pub fn Reference.optional(field: Str, to: Str) -> Reference {
  Reference { field, to, is_required: false }
}

// The database makes a generated key, unless the new record comes with one. A supplied key may have
// several fields, and they may be required references, as in a table that joins two others.
pub type PrimaryKey = generated(Text) | supplied(List<Text>)

// Lets a plain field of a unique set hold a stand-in for part of a save, so that another row can
// take its values. The stand-in is null if there's no `first_spare`.
pub data Parking { field: Text, first_spare: Int? }

pub fn Parking.at_null(field: Str) -> Parking { Parking { field, first_spare: none } }

// The spare numbers count down from this one. No row outside the session may use them.
pub fn Parking.at_spares(field: Str, from: Int) -> Parking { Parking { field, first_spare: from } }

// No two rows may agree in every field of a `unique` set, unless one of those is null.
pub data Table {
  name: Text,
  key: PrimaryKey,
  references: List<Reference> = [],
  unique: List<List<Text>> = [],
  parking: List<Parking> = [],
}

pub fn Table.key_fields(self) -> List<Text> {
  claim result == @key_names()

  match @key {
    :generated(field) => [field]
    :supplied(fields) => fields
  }
}

pub spec fn Table.key_names(self) -> [Text] {
  match @key {
    :generated(field) => [field]
    :supplied(fields) => fields
  }
}

// The position of a field in the table's key, if it's part of it.
pub fn Table.key_position(self, field: Str) -> Size? {
  claim if result is some(position) {
    position < @key_names().size and @key_names()[position] == field
  } else {
    every name in @key_names() { name != field }
  }

  match @key {
    :generated(name) => if name == field { 0 } else { none }
    :supplied(names) => names.find_where(name => name == field)
  }
}

// The position of a field among the table's references, if it's one of them.
pub fn Table.slot_of(self, field: Str) -> Size? {
  claim if result is some(slot) {
    slot < @references.size and @references[slot].field == field
  } else {
    every reference in @references { reference.field != field }
  }

  @references.find_where(reference => reference.field == field)
}

// The fields of the unique sets that are neither references nor part of the key, each once.
fn Table.plain_unique_fields(self) -> List<Text> {
  var fields = List<Text>()
  for set in @unique {
    for field in set {
      if @slot_of(field) is none and @key_position(field) is none { _ = fields.push_unique(field) }
    }
  }

  fields
}

pub table SchemaFault   | explanation: Str {
  repeated_table        | "is declared twice"
  no_key                | "has no key field"
  repeated_field        | "is declared twice"
  unknown_target        | "refers to a table that isn't declared"
  composite_target      | "refers to a table whose key has several fields"
  optional_key          | "is part of the key, so it can't be an optional reference"
  generated_reference   | "is generated, so it can't be a reference"
  key_defined_by_itself | "has a key that refers to a loop of other keys"
  empty_set             | "has a unique set with no fields"
  not_parkable          | "isn't a plain field of a unique set, so it can't be declared as parked"
  two_spellings         | "differs only in case from another of the table's fields"
}

pub data BadSchema { table_name: Text, field: Text? = none, fault: SchemaFault }

pub BadSchema is Shown {
  fn text(self) -> Text {
    place = if @field is some(field) { "{@table_name}.{field}" } else { @table_name }
    "{place} {@fault.explanation}"
  }
}

// Tables that have been checked against each other.
pub type Schema {
  pub readonly tables: Map<Text, Table>,
  // For each table, in the same order, the plain fields of its unique sets.
  pub readonly plain_unique: List<List<Text>>,
  // For each table, how it spells each field that it declares, by that name in lower case.
  spellings: List<Map<Text, Text>>,
}
  claim @plain_unique.size == @tables.size
  claim every _, table in @tables { table.has_sound_key() }

// The key has some fields, which all differ, and none of them is an optional reference.
pub spec fn Table.has_sound_key(self) -> Bool {
  @key_names().size > 0
    and (every position, field in @key_names() { @key_position(field) == position })
    and every reference in @references {
      reference.is_required or @key_position(reference.field) is none
    }
}

pub fn Schema.new(tables: [Table]) -> Schema fails BadSchema {
  var declared = Map<Text, Table>()
  for table in tables {
    invariant every _, earlier in declared { earlier.key_names().size > 0 }

    if declared.put(table.name, table) is not none {
      fail BadSchema { table_name: table.name, fault: :repeated_table }
    }

    if table.key_fields().is_empty() { fail BadSchema { table_name: table.name, fault: :no_key } }
  }

  for _, table in declared { check_fields(declared, table) }
  for _, table in declared {
    check_sets(table)
    if has_endless_key(declared, table) {
      fail BadSchema { table_name: table.name, fault: :key_defined_by_itself }
    }
  }

  plain_unique = declared.map((_, table) => table.plain_unique_fields())
  var spellings = List<Map<Text, Text>>()
  for _, table in declared { spellings.push(spellings_of(table)) }
  Schema { tables: declared, plain_unique, spellings }
}

pub fn Schema.has_sets(self) -> Bool {
  claim result == any _, table in @tables { not table.unique.is_empty() }

  @tables.any((_, table) => not table.unique.is_empty())
}

// Whether a name differs only in the case of A to Z from one that a table declares. A database may
// take it for that field, while the session would check nothing about it.
pub fn Schema.is_respelling(self, table: Size, field: Str) -> Bool {
  @spellings[table].get(field.lower_ascii()) is some(declared) and declared != field
}

fn spellings_of(table: Table) -> Map<Text, Text> fails BadSchema {
  var spellings = Map<Text, Text>()
  references = table.references.map(reference => copy reference.field)
  for field in table.key_fields() + references + table.unique.flat_map(set => set) {
    if spellings.get_or_insert(field.lower_ascii(), field) != field {
      fail BadSchema { table_name: table.name, field, fault: :two_spellings }
    }
  }

  spellings
}

fn check_fields(tables: Map<Text, Table>, table: Table) fails BadSchema {
  claim if succeeds and table.key_names().size > 0 { table.has_sound_key() }

  for at, field in table.key_fields() {
    if table.key_position(field) != at {
      fail BadSchema { table_name: table.name, field, fault: :repeated_field }
    }
  }

  for slot, reference in table.references {
    if fault_in_reference(tables, table, slot) is some(fault) {
      fail BadSchema { table_name: table.name, field: reference.field, fault }
    }
  }
}

fn fault_in_reference(tables: Map<Text, Table>, table: Table, slot: Size) -> SchemaFault? {
  reference = table.references[slot]
  if table.slot_of(reference.field) != slot { return :repeated_field }
  target = tables.get(reference.to) else return :unknown_target
  if target.key_fields().size > 1 { return :composite_target }
  if table.key_position(reference.field) is none { return none }
  if table.key is :generated(_) { return :generated_reference }
  if reference.is_required { none } else { :optional_key }
}

fn check_sets(table: Table) fails BadSchema {
  for set in table.unique {
    if set.is_empty() { fail BadSchema { table_name: table.name, fault: :empty_set } }
    check_each_once(table, set)
  }

  parked = table.parking.map(parking => copy parking.field)
  check_each_once(table, parked)
  plain = table.plain_unique_fields()
  if parked.first_where(field => not plain.has(field)) is some(field) {
    fail BadSchema { table_name: table.name, field, fault: :not_parkable }
  }
}

fn check_each_once(table: Table, fields: [Text]) fails BadSchema {
  for at, field in fields {
    if fields[..at].has(field) {
      fail BadSchema { table_name: table.name, field, fault: :repeated_field }
    }
  }
}

// A key that's a reference takes its value from its target's key, so that chain has to end.
fn has_endless_key(tables: Map<Text, Table>, start: Table) -> Bool {
  var name = copy start.name
  for _ in 0..tables.size {
    table = tables[name]
    slot = table.slot_of(table.key_fields()[0]) else return false
    name = table.references[slot].to
  }

  true
}
