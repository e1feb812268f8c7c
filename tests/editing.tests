// Creating, changing and deleting records.

import unitofwork { Rejected }

import ./support/shop { load_customer, load_order, shop }

test "a record is changed only while it differs from what was loaded" {
  var session = shop()
  ann = load_customer(edit session, 7, "Ann")
  session.set(ann, "name", :text("Anne"))
  expect session.status(ann) == :changed and session.get(ann, "name") == :text("Anne")
  session.set(ann, "name", :text("Ann"))
  expect session.status(ann) == :unchanged
  session.delete(ann)
  expect session.status(ann) == :deleted and session.get(ann, "name") is none
  expect session.find("customer", [:int(7)]) is none
}

test "new records can refer to each other before they have keys" {
  var session = shop()
  ann = session.create("customer", [("id", :null)])
  order = session.create("order", [], links: [("customer", ann)])
  session.link(ann, "last_order", order)
  expect session.target(ann, "last_order") == order and session.target(order, "customer") == ann
  expect session.get(order, "customer") is none and session.get(ann, "id") is none
  expect session.status(order) == :new and session.name(order) == "new order #1"
}

test "a reference can name a key before its record is created" {
  var session = shop()
  order = session.create("order", [("customer", :int(7))])
  ann = session.create("customer", [("id", :int(7))])
  expect session.target(order, "customer") == ann
}

test "loading again keeps the edits and the deletions" {
  var session = shop()
  ann = load_customer(edit session, 7, "Ann")
  bo = load_customer(edit session, 8, "Bo")
  session.set(ann, "name", :text("Anne"))
  session.set(ann, "last_order", :int(1))
  session.delete(bo)
  expect load_customer(edit session, 7, "Annie") == ann
    and load_customer(edit session, 8, "Bo") == bo
  expect session.get(ann, "name") == :text("Anne") and session.get(ann, "last_order") == :int(1)
  expect session.status(bo) == :deleted
}

test "two records can't have one key" {
  var session = shop()
  _ = load_order(edit session, 1, 7)
  expect session.create("order", [("id", :int(1))]) fails Rejected {
    subject: "order 1",
    reason: :duplicate_key,
  }

  expect session.create("customer", [("id", :int(7))]) fails Rejected { reason: :duplicate_key, .. }

  // Nor can the database hold a record that's new, or anything that refers to one.
  _ = session.create("customer", [("id", :int(8))])
  expect load_customer(edit session, 8, "Bo") fails Rejected { reason: :duplicate_key, .. }
  expect session.load("payment", [("id", :int(1)), ("wallet", :int(8))]) fails Rejected {
    subject: "customer 8",
    reason: :duplicate_key,
  }

  expect session.find("wallet", [:int(8)]) is none and session.find("payment", [:int(1)]) is none
}

test "a key can't be changed, but may be set to what it is" {
  var session = shop()
  ann = load_customer(edit session, 7, "Ann")
  bo = load_customer(edit session, 8, "Bo")
  wallet = session.create("wallet", [], links: [("customer", ann)])
  session.set(ann, "id", :int(7))
  session.link(wallet, "customer", ann)
  expect session.set(ann, "id", :int(9)) fails Rejected {
    subject: "customer.id",
    reason: :fixed_key,
  }

  expect session.set(wallet, "customer", :int(8)) fails Rejected { reason: :fixed_key, .. }
  expect session.link(wallet, "customer", bo) fails Rejected { reason: :fixed_key, .. }
  expect session.create("wallet", []) fails Rejected { reason: :missing_field, .. }
}

test "a rejection says what was wrong" {
  expect "{Rejected { subject: "customer.id", reason: :fixed_key }}"
    == "customer.id is part of the key, so it can't be changed"
}

test "a link has to fit the schema" {
  var session = shop()
  ann = load_customer(edit session, 7, "Ann")
  expect session.link(ann, "friend", ann) fails Rejected { reason: :not_a_reference, .. }
  expect session.link(ann, "last_order", ann) fails Rejected { reason: :wrong_table, .. }
  expect session.create("order", [("customer", :null)], links: [("customer", ann)]) fails Rejected {
    reason: :repeated_field,
    ..,
  }

  expect session.create("order", [], links: [("customer", ann), ("customer", ann)]) fails Rejected {
    reason: :repeated_field,
    ..,
  }
}

test "only a record that's loaded or new can be edited" {
  var session = shop()
  ann = session.assume_stored("customer", [:int(7)])
  expect session.delete(ann) fails Rejected { subject: "customer 7", reason: :not_loaded }
  expect session.set(ann, "name", :null) fails Rejected { reason: :not_loaded, .. }
  bo = session.create("customer", [])
  session.delete(bo)
  expect session.status(bo) == :absent
  expect session.set(bo, "name", :null) fails Rejected { reason: :no_such_record, .. }
  expect session.delete(bo) fails Rejected { reason: :no_such_record, .. }
}
