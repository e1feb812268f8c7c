// A second schema for tests to share, which has unique sets, and keys that refer to supplied ones.

import unitofwork { Parking, Record, Reference, Schema, Session, Table }

pub fn forum() -> Session {
  of_user: List<Reference> = [Reference.required("user", "user")]
  Session(Schema([
    Table { name: "customer", key: :generated("id"), unique: [["email"]] },
    Table {
      name: "order",
      key: :generated("id"),
      references: [Reference.optional("customer", "customer")],
    },
    Table {
      name: "line",
      key: :generated("id"),
      references: [Reference.required("order", "order")],
      unique: [["order", "pos"]],
      parking: [Parking.at_spares("pos", from: -1)],
    },
    Table { name: "user", key: :supplied(["name"]) },
    Table { name: "post", key: :generated("id"), references: of_user },
    Table { name: "profile", key: :supplied(["user"]), references: of_user },
    Table { name: "tag", key: :supplied(["user", "word"]), references: of_user },
    Table {
      name: "badge",
      key: :generated("id"),
      references: [Reference.required("profile", "profile")],
    },
    Table {
      name: "employee",
      key: :generated("id"),
      references: [Reference.required("boss", "employee")],
    },
  ]))
}

pub fn load_user(edit session: Session, name: Str) -> Record {
  session.load("user", [("name", :text(name))])
}

pub fn create_user(edit session: Session, name: Str) -> Record {
  session.create("user", [("name", :text(name))])
}
