// A schema with keys that refer to supplied ones, beside the store's customers, orders and lines.

import unitofwork { Record, Reference, Schema, Session, Table }

import ./store { sales_tables }

pub fn forum() -> Session {
  of_user: List<Reference> = [Reference.required("user", "user")]
  tables: List<Table> = [
    Table { name: "user", key: :supplied(["name"]) },
    Table { name: "post", key: :generated("id"), references: of_user },
    Table { name: "profile", key: :supplied(["user"]), references: of_user },
    Table { name: "tag", key: :supplied(["user", "word"]), references: of_user },
    Table {
      name: "badge",
      key: :generated("id"),
      references: [Reference.required("profile", "profile")],
    },
    Table {
      name: "employee",
      key: :generated("id"),
      references: [Reference.required("boss", "employee")],
    },
  ]

  Session(Schema(sales_tables(Reference.optional("customer", "customer")) + tables))
}

pub fn load_user(edit session: Session, name: Str) -> Record {
  session.load("user", [("name", :text(name))])
}

pub fn create_user(edit session: Session, name: Str) -> Record {
  session.create("user", [("name", :text(name))])
}
