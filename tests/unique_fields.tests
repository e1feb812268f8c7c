// Unique sets, and the saves that hand their values from one record to another.

import unitofwork { Parking, Record, Reference, Rejected, Schema, Session, Table, Value }

import ./shop { planned, refusal }

// A session that has loaded two customers, and the first one's profile, order and three lines.
fn store(can_park_email: Bool = false) -> Session {
  references: List<Reference> = [Reference.required("customer", "customer")]
  var session = Session(Schema([
    Table {
      name: "customer",
      key: :generated("id"),
      unique: [["email"]],
      parking: if can_park_email { [Parking.at_null("email")] } else { [] },
    },
    Table { name: "profile", key: :generated("id"), references, unique: [["customer"]] },
    Table { name: "order", key: :generated("id"), references },
    Table {
      name: "line",
      key: :generated("id"),
      references: [Reference.required("order", "order")],
      unique: [["order", "pos"]],
      parking: [Parking.at_spares("pos", from: -1)],
    },
  ]))

  _ = load_customer(edit session, 1, "ann@x")
  _ = load_customer(edit session, 2, "bo@x")
  _ = session.load("profile", [("id", :int(1)), ("customer", :int(1))])
  _ = session.load("order", [("id", :int(1)), ("customer", :int(1))])
  for id in 1..=3 { _ = load_line(edit session, id, order: 1, pos: id) }
  session
}

fn load_customer(edit session: Session, id: Int, email: Str) -> Record {
  session.load("customer", [("id", :int(id)), ("email", :text(email))])
}

fn load_line(edit session: Session, id: Int, order: Int, pos: Int) -> Record {
  session.load("line", [("id", :int(id)), ("order", :int(order)), ("pos", :int(pos))])
}

fn row(session: Session, table: Str, id: Int) -> Record {
  session.find(table, [:int(id)]) else panic("{table} {id} is loaded")
}

fn set_email(edit session: Session, id: Int, email: Str) {
  session.set(row(session, "customer", id), "email", :text(email))
}

test "a loaded row has to give every field of its table's sets, each time" {
  var session = store()
  expect session.load("customer", [("id", :int(each(1, 3)))]) fails Rejected {
    subject: "customer.email",
    reason: :missing_field,
  }

  expect session.find("customer", [:int(3)]) is none
  _ = session.load("customer", [("id", :int(3)), ("email", :null)])
  expect planned(session) == []
}

test "a set's plain field that's left out of a new record is null" {
  var session = store()
  first = session.create("customer", [])
  _ = session.create("customer", [("name", :text("Di"))])
  expect session.get(first, "email") == :null
  expect planned(session)
    == ["insert customer (email = null) -> id", "insert customer (name = 'Di', email = null) -> id"]
}

test "a new record that would clash with a stored one is refused, and both are named" {
  var session = store()
  second = session.create("profile", [("customer", :int(1))])
  expect session.save(_ => panic("no write is handed out")) fails :clash(clash)
    and clash.records == (row(session, "profile", 1), second)
    and clash.fields == ["customer"]

  expect refusal(session) == "profile 1 and new profile {second} would have the same customer"
}

test "rows may clash as they're loaded, but no record may join them" {
  var session = store()
  third = load_customer(edit session, 3, "bo@x")
  expect planned(session) == []
  session.set(third, "name", :text("Cy"))
  expect planned(session) == ["update customer (id = 3) set name = 'Cy'"]
  set_email(edit session, 1, "bo@x")
  expect refusal(session) == "customer 1 and customer 2 would have the same email"
  set_email(edit session, 1, "ann@x")
  expect planned(session).size == 1
}

test "references clash if they lead to the same record, even one with no key yet" {
  var session = store()
  _ = load_customer(edit session, 3, "bo@x")
  for _ in 0..2 { _ = session.create("customer", []) }
  order = session.create("order", [("customer", :int(2))])
  first = session.create("line", [("pos", :int(1))], links: [("order", order)])
  second = session.create("line", [("pos", :int(1))], links: [("order", order)])
  expect refusal(session)
    == "new line {first} and new line {second} would have the same order and pos"

  session.link(second, "order", session.create("order", [("customer", :int(2))]))
  expect session.plan().size == 6 and session.plan().all(write => write is :insert(_))
}

test "values compare exactly, floats by their bits, and nulls never clash" {
  nan = Value.float(0.0 / 0.0)
  (first, second, is_clash) = each(
    (nan, nan, true),
    (Value.bytes(['a']), Value.bytes(['a']), true),
    (Value.float(0.0), Value.float(-0.0), false),
    (Value.int(0), Value.float(0.0), false),
    (Value.text("a"), Value.text("A"), false),
    (Value.text("a"), Value.bytes(['a']), false),
    (Value.null, Value.null, false),
  )

  var session = store()
  for email in [first, second] { _ = session.create("customer", [("email", email)]) }
  expect (refusal(session) != "accepted") == is_clash
}

test "a set may have key fields, which are known even of a record that isn't loaded" {
  var session =
    Session(Schema([Table { name: "seat", key: :supplied(["row", "guest"]), unique: [["guest"]] }]))

  _ = session.assume_stored("seat", [:int(1), :text("ann")])
  _ = session.create("seat", [("row", :int(1)), ("guest", :text("bo"))])
  expect planned(session).size == 1
  _ = session.create("seat", [("row", :int(2)), ("guest", :text("ann"))])
  expect refusal(session) == "seat 1, 'ann' and seat 2, 'ann' would have the same guest"
}
