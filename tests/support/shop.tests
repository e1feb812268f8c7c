// A schema with every kind of key, loops of references, and no unique sets.

import unitofwork { Record, Reference, Rejected, Schema, Session, Table }

pub fn shop() -> Session {
  Session(Schema([
    Table {
      name: "customer",
      key: :generated("id"),
      references: [Reference.optional("last_order", "order")],
    },
    Table {
      name: "order",
      key: :generated("id"),
      references: [Reference.required("customer", "customer")],
    },
    Table { name: "product", key: :supplied(["code"]) },
    Table {
      name: "line",
      key: :supplied(["order", "product"]),
      references: [Reference.required("order", "order"), Reference.required("product", "product")],
    },
    // A wallet shares its customer's key.
    Table {
      name: "wallet",
      key: :supplied(["customer"]),
      references: [Reference.required("customer", "customer")],
    },
    Table {
      name: "payment",
      key: :generated("id"),
      references: [Reference.required("wallet", "wallet")],
    },
    Table { name: "ring", key: :generated("id"), references: [Reference.required("next", "ring")] },
  ]))
}

pub fn load_customer(edit session: Session, id: Int, name: Str) -> Record fails Rejected {
  session.load("customer", [("id", :int(id)), ("name", :text(name)), ("last_order", :null)])
}

pub fn load_order(edit session: Session, id: Int, customer: Int) -> Record fails Rejected {
  session.load("order", [("id", :int(id)), ("customer", :int(customer))])
}
