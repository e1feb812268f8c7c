// Unique sets, and the saves that hand their values from one record to another.

import unitofwork { Record, Rejected, Schema, Session, Table, Value }

import ./support/common { Log, planned, refusal, row }
import ./support/store { load_customer, load_line, move_line, store }

fn set_email(edit session: Session, id: Int, email: Str) {
  session.set(row(session, "customer", id), "email", :text(email))
}

// Deletes customer 1, and gives her email, profile and order to a new one.
fn renew_ann(edit session: Session) -> Record {
  session.delete(row(session, "customer", 1))
  ann = session.create("customer", [("email", :text("ann@x"))])
  for table in ["profile", "order"] { session.link(row(session, table, 1), "customer", ann) }
  ann
}

test "a loaded row has to give every field of its table's sets, each time" {
  var session = store()
  expect session.load("customer", [("id", :int(each(1, 3)))]) fails Rejected {
    subject: "customer.email",
    reason: :missing_field,
  }

  expect session.find("customer", [:int(3)]) is none
  _ = session.load("customer", [("id", :int(3)), ("email", :null)])
  expect planned(session) == []
}

test "a set's plain field that's left out of a new record is null" {
  var session = store()
  first = session.create("customer", [])
  _ = session.create("customer", [("name", :text("Di"))])
  expect session.get(first, "email") == :null
  expect planned(session)
    == ["insert customer (email = null) -> id", "insert customer (name = 'Di', email = null) -> id"]
}

test "a new record that would clash with a stored one is refused, and both are named" {
  var session = store()
  second = session.create("profile", [("customer", :int(1))])
  expect session.save(_ => panic("no write is handed out")) fails :clash(clash)
    and clash.records == (row(session, "profile", 1), second)
    and clash.fields == ["customer"]

  expect refusal(session) == "profile 1 and new profile {second} would have the same customer"
}

test "rows may clash as they're loaded, but no record may join them" {
  var session = store()
  third = load_customer(edit session, 3, "bo@x")
  expect planned(session) == []
  session.set(third, "name", :text("Cy"))
  expect planned(session) == ["update customer (id = 3) set name = 'Cy'"]
  set_email(edit session, 1, "bo@x")
  expect refusal(session) == "customer 1 and customer 2 would have the same email"
  set_email(edit session, 1, "ann@x")
  expect planned(session).size == 1
}

test "references clash if they lead to the same record, even one with no key yet" {
  var session = store()
  _ = load_customer(edit session, 3, "bo@x")
  for _ in 0..2 { _ = session.create("customer", []) }
  order = session.create("order", [("customer", :int(2))])
  first = session.create("line", [("pos", :int(1))], links: [("order", order)])
  second = session.create("line", [("pos", :int(1))], links: [("order", order)])
  expect refusal(session)
    == "new line {first} and new line {second} would have the same order and pos"

  session.link(second, "order", session.create("order", [("customer", :int(2))]))
  expect session.plan().size == 6 and session.plan().all(write => write is :insert(_))
}

test "values compare exactly, floats by their bits, and nulls never clash" {
  nan = Value.float(0.0 / 0.0)
  (first, second, is_clash) = each(
    (nan, nan, true),
    (Value.bytes(['a']), Value.bytes(['a']), true),
    (Value.float(0.0), Value.float(-0.0), false),
    (Value.int(0), Value.float(0.0), false),
    (Value.text("a"), Value.text("A"), false),
    (Value.text("a"), Value.bytes(['a']), false),
    (Value.null, Value.null, false),
  )

  var session = store()
  for email in [first, second] { _ = session.create("customer", [("email", email)]) }
  expect (refusal(session) != "accepted") == is_clash
}

test "a set may have key fields, which are known even of a record that isn't loaded" {
  var session =
    Session(Schema([Table { name: "seat", key: :supplied(["row", "guest"]), unique: [["guest"]] }]))

  _ = session.assume_stored("seat", [:int(1), :text("ann")])
  _ = session.create("seat", [("row", :int(1)), ("guest", :text("bo"))])
  expect planned(session).size == 1
  _ = session.create("seat", [("row", :int(2)), ("guest", :text("ann"))])
  expect refusal(session) == "seat 1, 'ann' and seat 2, 'ann' would have the same guest"
}

test "a record is deleted before another takes its values" {
  var session = store()
  _ = session.create("profile", [("customer", :int(1))])
  session.delete(row(session, "profile", 1))
  expect planned(session) == ["delete profile (id = 1)", "insert profile (customer = 1) -> id"]
}

test "a record is updated before another takes its values, and so is each stale one that has them" {
  var session = store()
  _ = session.create("customer", [("email", :text("bo@x"))])
  set_email(edit session, 2, "bo@y")
  expect planned(session)
    == ["update customer (id = 2) set email = 'bo@y'", "insert customer (email = 'bo@x') -> id"]

  session.delete(load_customer(edit session, 3, "bo@x"))
  expect planned(session)[1..]
    == ["delete customer (id = 3)", "insert customer (email = 'bo@x') -> id"]
}

test "an update goes between a delete and its replacement if their values call for it" {
  var session = store()
  session.delete(row(session, "customer", 2))
  _ = session.create("customer", [("id", :int(2)), ("email", :text("ann@x"))])
  set_email(edit session, 1, "bo@x")
  expect planned(session) == [
    "delete customer (id = 2)",
    "update customer (id = 1) set email = 'bo@x'",
    "insert customer (id = 2, email = 'ann@x')",
  ]
}

test "a chain is written from its free end, with no extra update" {
  var session = store()
  _ = session.create("line", [("order", :int(1)), ("pos", :int(1))])
  for id in 1..=3 { move_line(edit session, id, id + 1) }
  expect planned(session) == [
    "update line (id = 3) set pos = 4",
    "update line (id = 2) set pos = 3",
    "update line (id = 1) set pos = 2",
    "insert line (pos = 1, order = 1) -> id",
  ]
}

test "if no values are handed over, inserts still come first, then updates, then deletes" {
  var session = store()
  session.delete(row(session, "line", 1))
  move_line(edit session, 2, 5)
  _ = session.create("line", [("order", :int(1)), ("pos", :int(4))])
  expect planned(session) == [
    "insert line (pos = 4, order = 1) -> id",
    "update line (id = 2) set pos = 5",
    "delete line (id = 1)",
  ]
}

test "a swap of values that can't be parked is refused" {
  var session = store()
  set_email(edit session, 1, "bo@x")
  set_email(edit session, 2, "ann@x")
  expect session.save(_ => panic("no write is handed out")) fails :no_order([_, _], [])
  expect refusal(session)
    == "unique fields leave no order for the writes: customer 2 (email), customer 1 (email)"
}

test "and so is a loop that runs through such values and required references" {
  var session = store()
  ann = renew_ann(edit session)
  expect refusal(session)
    == "unique fields leave no order for the writes: new customer {ann} (email), customer 1 (email), profile 1 (customer)"
}

test "a field with no change of its own is parked while the rest of its set moves" {
  var session = store()
  _ = session.load("order", [("id", :int(2)), ("customer", :int(2))])
  session.set(load_line(edit session, 4, pos: :int(1), order: 2), "order", :int(1))
  session.set(row(session, "line", 1), "order", :int(2))
  expect planned(session) == [
    "update line (id = 1) set pos = -1",
    "update line (id = 4) set order = 1",
    "update line (id = 1) set pos = 1, order = 2",
  ]
}

test "a field can be parked at null" {
  var session = store(can_park_email: true)
  set_email(edit session, 1, "bo@x")
  set_email(edit session, 2, "ann@x")
  expect planned(session) == [
    "update customer (id = 1) set email = null",
    "update customer (id = 2) set email = 'ann@x'",
    "update customer (id = 1) set email = 'bo@x'",
  ]
}

test "a deleted record is parked until its referrers have moved to the one that takes its values" {
  var session = store(can_park_email: true)
  ann = renew_ann(edit session)
  expect planned(session) == [
    "update customer (id = 1) set email = null",
    "insert customer (email = 'ann@x') -> id",
    "update order (id = 1) set customer = {ann}",
    "update profile (id = 1) set customer = {ann}",
    "delete customer (id = 1)",
  ]

  var log = Log { next_key: 9 }
  _ = log.save(session)
  expect log.writes == planned(session).map(write => write.replace("{ann}", "9"))
}
