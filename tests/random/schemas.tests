// The schemas that the random sessions run on.

import unitofwork { Parking, Reference, Table }

// Two tables that are full of loops, of both required and optional references.
pub fn tangle() -> List<Table> {
  references = [Reference.required("must", "auto"), Reference.optional("may", "named")]
  [
    Table { name: "auto", key: :generated("id"), references },
    Table { name: "named", key: :supplied(["id"]), references },
  ]
}

// Every kind of key. A card shares its wallet's key, which is its customer's. A table's key only
// refers to the tables above it.
pub fn market() -> List<Table> {
  customer = Reference.required("customer", "customer")
  card = Reference.optional("card", "card")
  [
    Table { name: "customer", key: :generated("id"), references: [card] },
    Table { name: "product", key: :supplied(["code"]) },
    Table { name: "wallet", key: :supplied(["customer"]), references: [card, customer] },
    Table {
      name: "card",
      key: :supplied(["wallet"]),
      references: [Reference.required("wallet", "wallet"), Reference.optional("gift", "product")],
    },
    Table {
      name: "wish",
      key: :supplied(["customer", "product"]),
      references: [Reference.required("product", "product"), card, customer],
    },
    Table {
      name: "visit",
      key: :supplied(["day", "card"]),
      references: [Reference.required("card", "card"), Reference.required("host", "customer")],
    },
  ]
}

// Unique sets of every kind of field. Each has one that may be null, so that any row can be made to
// fit.
pub fn library() -> List<Table> {
  references: List<Reference> = [
    Reference.required("shelf", "shelf"),
    Reference.optional("sequel", "book"),
  ]
  [
    Table { name: "shelf", key: :generated("id"), unique: [["n"], ["id", "x"]] },
    Table {
      name: "book",
      key: :generated("id"),
      references,
      unique: [["shelf", "n"], ["sequel"], ["x"]],
      parking: [Parking.at_spares("n", from: -1), Parking.at_null("x")],
    },
    Table {
      name: "label",
      key: :supplied(["shelf", "word"]),
      references,
      unique: [["shelf", "n"], ["word", "x"], ["n", "x"]],
      parking: [Parking.at_null("x")],
    },
  ]
}

// A chain of keys, with references to each of its links from plain fields and from other keys.
pub fn chain() -> List<Table> {
  user = Reference.required("user", "user")
  profile = Reference.required("profile", "profile")
  theme = Reference.optional("theme", "theme")
  [
    Table { name: "user", key: :supplied(["name"]) },
    Table { name: "profile", key: :supplied(["user"]), references: [theme, user] },
    Table { name: "theme", key: :supplied(["profile"]), references: [profile, theme] },
    Table { name: "vote", key: :supplied(["user", "profile"]), references: [user, profile] },
    Table { name: "badge", key: :generated("id"), references: [profile, theme] },
  ]
}
