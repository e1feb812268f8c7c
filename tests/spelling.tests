// Many databases ignore case in names, so a field mustn't get past the checks by another spelling.

import random
import unitofwork { BadSchema, Field, Reference, Rejected, Schema, Session, Table, Value }

import ./support/common { planned }
import ./support/forum { forum }
import ./support/store { load_customer }

test "a key, a reference or a unique field is rejected in another case, and other names aren't" {
  var session = forum()
  order = session.load("order", [("id", :int(1)), ("customer", :null)])
  expect session.set(order, "Customer", :int(1)) fails Rejected { subject: "order.Customer", .. }
  expect session.set(order, "ID", :int(20)) fails Rejected {
    subject: "order.ID",
    reason: :wrong_case,
  }

  expect session.create("customer", [("Email", :text("ann@x"))]) fails Rejected(e)
    and e.subject == "customer.Email"
  expect session.load("order", [
    ("id", :int(2)),
    ("customer", :null),
    ("CUSTOMER", :int(1)),
  ]) fails Rejected { subject: "order.CUSTOMER", .. }
  expect planned(session) == []

  session.set(order, "Note", :text("rush"))
  expect planned(session) == ["update order (id = 1) set Note = 'rush'"]
}

test "two spellings of a name that isn't declared are two fields" {
  var session = forum()
  customer = load_customer(edit session, 7, "b")
  session.set(customer, "Note", :text("x"))
  session.set(customer, "note", :text("y"))
  expect planned(session) == ["update customer (id = 7) set Note = 'x', note = 'y'"]
}

test "a table can't spell one field in two ways" {
  expect Schema([
    Table { name: "order", key: :generated("id") },
    Table {
      name: "line",
      key: :generated("id"),
      references: [Reference.required("order", "order")],
      unique: [["Order", "pos"]],
    },
  ]) fails BadSchema { table_name: "line", field: some("Order"), fault: :two_spellings }
}

// Each list has the spellings of one column. Only the case of A to Z is ignored.
const columns: List<List<Text>> = [
  ["id", "ID", "Id"],
  ["boss", "Boss", "bosS"],
  ["Zip_2", "zip_2", "ZIP_2"],
  ["éa", "éA"],
  ["Éa", "ÉA"],
  ["a["],
  ["a\{"],
]

fn is_respelling(name: Text, declared: [Text]) -> Bool {
  declared.any(other => other != name and columns.any(each => each.has(name) and each.has(other)))
}

fn any_name(edit rng: random.Rng) -> Text {
  rng.choice(columns.flat_map(spellings => spellings)) else panic("there are names")
}

// Gives a field to a table, each time in a session that has loaded one row of it.
fn give(table: Table, row: [Field], name: Str, call: Int) -> Text {
  var session = Session(Schema([Table { name: "other", key: :generated("ID") }, table]))
  record = session.load(table.name, row)
  field: Field = (name, :int(2))
  fields = row.filter(((other, _)) => other != name) + [field]
  if call == 2 { session.delete(record) }
  {
    match call {
      0 => session.set(record, name, :int(1))
      1 => _ = session.load(table.name, fields)
      else => _ = session.create(table.name, fields)
    }
  } catch Rejected(e) {
    expect session.plan().size == if call == 2 { 1 } else { 0 }
    return "{e.subject} is rejected"
  }

  "accepted"
}

test "whatever a table declares, just the other spellings of that are turned down" {
  var rng = random.new(1), bad_schemas = 0, rejections = 0
  for _ in 0..300 {
    declared = List.filled_by(4, _ => any_name(edit rng))
    if declared[0] == declared[1] or declared[0] == declared[2] { continue }
    table = Table {
      name: "t",
      key: if rng.below(2) == 0 { :generated(declared[0]) } else { :supplied(copy declared[..2]) },
      references: [Reference.required(declared[2], "other")],
      unique: [[declared[3]]],
    }

    names = table.key_fields() + declared[2..]
    if names.any(name => is_respelling(name, names)) {
      expect Schema([Table { name: "other", key: :generated("ID") }, table]) fails BadSchema(e)
        and e.field is some(field)
        and is_respelling(field, names)
      bad_schemas += 1
      continue
    }

    row = Set.of(names).keys().map(name => (copy name, Value.int(1)))
    for name in columns.flat_map(spellings => spellings) {
      expected = if is_respelling(name, names) { "t.{name} is rejected" } else { "accepted" }
      for call in 0..3 { expect give(table, row, name, call) == expected }
      if expected != "accepted" { rejections += 1 }
    }
  }

  expect bad_schemas >= 50 and rejections >= 50
}
