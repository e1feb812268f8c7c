// A strict little database for any schema, which tests its constraints after every write.

import unitofwork { Field, Table, Value, Write }

// A value as the database keeps it. A float is kept as its bits, so that `==` is exact.
pub type Cell = null | bool(Bool) | int(Int) | float(u64) | text(Text) | bytes(List<u8>)

pub fn Cell.of(value: Value) -> Cell {
  match value {
    :null => :null
    :bool(flag) => :bool(flag)
    :int(number) => :int(number)
    :float(number) => :float(number.bits())
    :text(text) => :text(text)
    :bytes(bytes) => :bytes(bytes)
  }
}

pub fn Cell.value(self) -> Value {
  match self {
    :null => :null
    :bool(flag) => :bool(flag)
    :int(number) => :int(number)
    :float(bits) => :float(F64.from_bits(bits))
    :text(text) => :text(text)
    :bytes(bytes) => :bytes(bytes)
  }
}

pub type Row = Map<Text, Cell>

// A row's table, and the values of its key.
pub type RowId = (Text, List<Cell>)

pub fn fields_of(row: Row) -> List<Field> { row.map((field, cell) => (copy field, cell.value())) }

fn row_of(fields: [Field]) -> Row {
  row = Map.of(fields, ((field, value)) => (copy field, Cell.of(value)))
  expect row.size == fields.size
  row
}

pub fn key_names(table: Table) -> List<Text> {
  match table.key {
    :generated(name) => [name]
    :supplied(names) => names
  }
}

pub data Database {
  tables: List<Table>,
  rows: Map<RowId, Row> = Map(),
  next_key: Int = 100,
  // Whether it prefers to generate a key that a deleted row had.
  reuses_keys: Bool = false,
  deleted: List<RowId> = [],
  // For some tables, a key that it prefers to any other whenever no row has it.
  favorite_keys: Map<Text, Cell> = Map(),
}

fn Database.generate_key(edit self, table: Str) -> Cell {
  if @favorite_keys.get(table) is some(key) and not @rows.has((table, [key])) { return key }
  freed = @deleted.last_where(id => id.0 == table and not @rows.has(id))
  if @reuses_keys and freed is some(id) { return id.1[0] }
  @next_key += 1
  :int(@next_key - 1)
}

pub fn Database.table(self, name: Str) -> read Table {
  @tables.first_where(table => table.name == name) else panic("{name} isn't a table")
}

pub fn Database.id_of(self, table: Str, row: Row) -> RowId {
  (table, key_names(@table(table)).map(name => copy row[name]))
}

// The row that an update or a delete is for, which it has to name by just its whole key.
fn Database.named_by(self, table: Str, key: [Field]) -> RowId {
  expect key.map(((field, _)) => copy field) == key_names(@table(table))
  @id_of(table, row_of(key))
}

pub fn Database.perform(edit self, write: Write<Value>) -> Value? {
  var generated: Value? = none
  match write {
    :insert(insert) => {
      var row = row_of(insert.fields)
      if insert.generated_key is some(field) {
        expect @table(insert.table).key == :generated(field) and not row.has(field)
        key = @generate_key(insert.table)
        row[field] = key
        generated = key.value()
      }

      id = @id_of(insert.table, row)
      expect not id.1.has(:null) and @rows.put(id, row) is none
    }
    :update(update) => {
      edit row = @rows[@named_by(update.table, update.key)]
      expect not update.fields.is_empty()
      for field, cell in row_of(update.fields) {
        expect update.key.all(((name, _)) => name != field)
        row[field] = cell
      }
    }
    :delete(delete) => {
      id = @named_by(delete.table, delete.key)
      expect @rows.swap_remove(id) is not none
      @deleted.push(id)
    }
  }

  for id, row in @rows {
    expect @has_targets(@table(id.0), row) and not @clashes(id, row)
  }

  generated
}

// Whether a row agrees with any but the one that has this id, in all of a unique set.
pub fn Database.clashes(self, id: RowId, row: Row) -> Bool {
  @table(id.0).unique.any(set => @rows.any((other_id, other) => {
    other_id.0 == id.0 and other_id != id and set.all(field => {
      row.get(field) is some(cell) and cell is not :null and other.get(field) == cell
    })
  }))
}

// Whether each of a row's references leads to a row, or is optional and null.
pub fn Database.has_targets(self, table: Table, row: Row) -> Bool {
  table.references.all(reference => {
    cell = row[reference.field]
    if cell is :null { not reference.is_required } else { @rows.has((reference.to, [cell])) }
  })
}
