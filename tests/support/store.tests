// A schema of customers, orders and lines, which has unique sets.

import unitofwork { Parking, Record, Reference, Schema, Session, Table, Value }

import ./common { row }

// The forum has these too. `customer` is an order's reference to its customer.
pub fn sales_tables(customer: Reference, can_park_email: Bool = false) -> List<Table> {
  [
    Table {
      name: "customer",
      key: :generated("id"),
      unique: [["email"]],
      parking: if can_park_email { [Parking.at_null("email")] } else { [] },
    },
    Table { name: "order", key: :generated("id"), references: [customer] },
    Table {
      name: "line",
      key: :generated("id"),
      references: [Reference.required("order", "order")],
      unique: [["order", "pos"]],
      parking: [Parking.at_spares("pos", from: -1)],
    },
  ]
}

// A session that has loaded two customers, and the first one's profile, order and three lines.
pub fn store(can_park_email: Bool = false) -> Session {
  customer = Reference.required("customer", "customer")
  profile = Table {
    name: "profile",
    key: :generated("id"),
    references: [customer],
    unique: [["customer"]],
  }

  var session = Session(Schema(sales_tables(customer, can_park_email) + [profile]))
  _ = load_customer(edit session, 1, "ann@x")
  _ = load_customer(edit session, 2, "bo@x")
  for table in ["profile", "order"] {
    _ = session.load(table, [("id", :int(1)), ("customer", :int(1))])
  }

  for id in 1..=3 { _ = load_line(edit session, id, pos: :int(id)) }
  session
}

pub fn load_customer(edit session: Session, id: Int, email: Str) -> Record {
  session.load("customer", [("id", :int(id)), ("email", :text(email))])
}

pub fn load_line(edit session: Session, id: Int, pos: Value, order: Int = 1) -> Record {
  session.load("line", [("id", :int(id)), ("order", :int(order)), ("pos", pos)])
}

pub fn move_line(edit session: Session, id: Int, pos: Int) {
  session.set(row(session, "line", id), "pos", :int(pos))
}
