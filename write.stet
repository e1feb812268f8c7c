// The writes that a session hands out. Their values are `Planned` in a plan, where some keys don't
// exist yet, and plain `Value`s during a save.

import ./session { Record }
import ./value { Value }

pub type Write<V: Owned> = insert(Insert<V>) | update(Update<V>) | delete(Delete<V>)

// If `generated_key` names a field, the database has to make its value, and it isn't among
// `fields`.
pub data Insert<V: Owned> {
  record: Record,
  table: Text,
  fields: List<(Text, V)>,
  generated_key: Text?,
}

// `fields` has only those that change, and is never empty.
pub data Update<V: Owned> {
  record: Record,
  table: Text,
  key: List<(Text, V)>,
  fields: List<(Text, V)>,
}

pub data Delete<V: Owned> { record: Record, table: Text, key: List<(Text, V)> }

// A value, or the key that an earlier insert will generate for a record.
pub type Planned = known(Value) | key_of(Record)

pub Planned is Shown {
  fn text(self) -> Text {
    match self {
      :known(value) => "{value}"
      :key_of(record) => "{record}"
    }
  }
}

// This is for people to read, and isn't SQL.
pub Write<V: Owned + Shown> is Shown {
  fn text(self) -> Text {
    match self {
      :insert(insert) => {
        generating = if insert.generated_key is some(field) { " -> {field}" } else { "" }
        "insert {insert.table} ({listed(insert.fields)}){generating}"
      }
      :update(update) => "update {update.table} ({listed(update.key)}) set {listed(update.fields)}"
      :delete(delete) => "delete {delete.table} ({listed(delete.key)})"
    }
  }
}

fn listed<V: Owned + Shown>(fields: [(Text, V)]) -> Text {
  fields.map(((field, value)) => "{field} = {value}").join(", ")
}
