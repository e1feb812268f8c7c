// Unique sets, and the saves that hand their values from one record to another.

import unitofwork { Parking, Record, Reference, Rejected, Schema, Session, Table }

import ./shop { planned }

// A session that has loaded two customers, and the first one's profile, order and three lines.
fn store(can_park_email: Bool = false) -> Session {
  references: List<Reference> = [Reference.required("customer", "customer")]
  var session = Session(Schema([
    Table {
      name: "customer",
      key: :generated("id"),
      unique: [["email"]],
      parking: if can_park_email { [Parking.at_null("email")] } else { [] },
    },
    Table { name: "profile", key: :generated("id"), references, unique: [["customer"]] },
    Table { name: "order", key: :generated("id"), references },
    Table {
      name: "line",
      key: :generated("id"),
      references: [Reference.required("order", "order")],
      unique: [["order", "pos"]],
      parking: [Parking.at_spares("pos", from: -1)],
    },
  ]))

  _ = load_customer(edit session, 1, "ann@x")
  _ = load_customer(edit session, 2, "bo@x")
  _ = session.load("profile", [("id", :int(1)), ("customer", :int(1))])
  _ = session.load("order", [("id", :int(1)), ("customer", :int(1))])
  for id in 1..=3 { _ = load_line(edit session, id, order: 1, pos: id) }
  session
}

fn load_customer(edit session: Session, id: Int, email: Str) -> Record {
  session.load("customer", [("id", :int(id)), ("email", :text(email))])
}

fn load_line(edit session: Session, id: Int, order: Int, pos: Int) -> Record {
  session.load("line", [("id", :int(id)), ("order", :int(order)), ("pos", :int(pos))])
}

test "a loaded row has to give every field of its table's sets, each time" {
  var session = store()
  expect session.load("customer", [("id", :int(each(1, 3)))]) fails Rejected {
    subject: "customer.email",
    reason: :missing_field,
  }

  expect session.find("customer", [:int(3)]) is none
  _ = session.load("customer", [("id", :int(3)), ("email", :null)])
  expect planned(session) == []
}

test "a set's plain field that's left out of a new record is null" {
  var session = store()
  first = session.create("customer", [])
  _ = session.create("customer", [("name", :text("Di"))])
  expect session.get(first, "email") == :null
  expect planned(session)
    == ["insert customer (email = null) -> id", "insert customer (name = 'Di', email = null) -> id"]
}
