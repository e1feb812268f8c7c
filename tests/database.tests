// A strict little database, which tests its constraints after every write. Its two tables have the
// same fields: a key `id`, a number `n`, a required reference `must` and an optional one `may`.

import unitofwork { Field, Reference, Schema, Table, Value, Write }

// `auto` generates its keys and `named` doesn't. `must` leads to an `auto`, and `may` to a `named`.
pub fn schema() -> Schema {
  references = [Reference.required("must", "auto"), Reference.optional("may", "named")]
  Schema([
    Table { name: "auto", key: :generated("id"), references },
    Table { name: "named", key: :supplied(["id"]), references },
  ])
}

pub type Row = Map<Text, Value>
pub data Database { rows: Map<(Text, Int), Row> = Map(), next_key: Int = 100 }

pub fn Database.perform(edit self, write: Write<Value>) -> Value? {
  var generated: Value? = none
  match write {
    :insert(insert) => {
      var row = Map.of_pairs(insert.fields)
      if insert.generated_key is some(field) {
        expect not row.has(field)
        row[field] = :int(@next_key)
        generated = Value.int(@next_key)
        @next_key += 1
      }

      expect @rows.put((insert.table, number(row["id"])), row) is none
    }
    :update(update) => {
      edit row = @rows[(update.table, id_in(update.key))]
      expect not update.fields.is_empty()
      for (field, value) in update.fields {
        expect field != "id" and row[field] != value
        row[field] = value
      }
    }
    :delete(delete) => expect @rows.swap_remove((delete.table, id_in(delete.key))) is not none
  }

  for _, row in @rows {
    expect @rows.has(("auto", number(row["must"])))
    expect row["may"] is :null or @rows.has(("named", number(row["may"])))
  }

  generated
}

pub fn number(value: Value) -> Int {
  :int(n) = value else panic("{value} isn't a number")
  n
}

fn id_in(key: [Field]) -> Int {
  [("id", id)] = key else panic("the key is the id alone")
  number(id)
}
