// Loading rows, and vouching for them.

import unitofwork { Rejected }

import ./support/common { planned }
import ./support/forum { create_user, forum }
import ./support/shop { load_customer, load_order, shop }

test "a loaded record can be found and read" {
  var session = shop()
  ann = load_customer(edit session, 7, "Ann")
  expect session.find("customer", [:int(7)]) == ann
  expect session.find("customer", [each(:int(8), :text("7"), :null)]) is none
  expect session.find("order", [:int(7)]) is none
  expect session.get(ann, "id") == :int(7) and session.get(ann, "name") == :text("Ann")
  expect session.get(ann, "last_order") == :null and session.get(ann, "age") is none
  expect session.status(ann) == :unchanged and session.name(ann) == "customer 7"
}

test "a reference leads to the same record before and after that is loaded" {
  var session = shop()
  order = load_order(edit session, 1, 7)
  ann = session.target(order, "customer") else panic("it has a customer")
  expect session.status(ann) == :not_loaded and session.get(ann, "id") == :int(7)
  expect session.get(ann, "last_order") is none
  expect load_customer(edit session, 7, "Ann") == ann
  expect session.assume_stored("customer", [:int(7)]) == ann
  expect session.status(ann) == :unchanged and session.get(order, "customer") == :int(7)
}

test "a key may be made of references" {
  var session = shop()
  line = session.load("line", [("product", :text("tea")), ("order", :int(1))])
  expect session.find("line", [:int(1), :text("tea")]) == line
  expect session.name(line) == "line 1, 'tea'"

  // The payment's wallet is stored, so that wallet's customer must be.
  _ = session.load("payment", [("id", :int(1)), ("wallet", :int(7))])
  expect session.find("customer", [:int(7)]) is not none
}

test "loading again takes the new values, and keeps the fields that it leaves out" {
  var session = shop()
  ann = load_customer(edit session, 7, "Ann")
  _ = session.load("customer", [("id", :int(7)), ("age", :int(30)), ("last_order", :int(1))])
  expect session.get(ann, "name") == :text("Ann") and session.get(ann, "age") == :int(30)
  expect session.get(ann, "last_order") == :int(1) and session.status(ann) == :unchanged
}

test "setting a field to what it is isn't an edit, so the next load changes it" {
  var session = forum()
  customer = session.load("customer", [("id", :int(7)), ("email", :text("a"))])
  session.set(customer, "email", :text("a"))
  _ = session.load("customer", [("id", :int(7)), ("email", :text("b"))])
  expect session.get(customer, "email") == :text("b") and planned(session) == []
}

test "a key that was seen in a reference stays stored when that row is loaded with another" {
  var session = forum()
  _ = session.load("post", [("id", :int(1)), ("user", :text("ann"))])
  _ = session.load("post", [("id", :int(1)), ("user", :text("bo"))])
  expect create_user(edit session, "ann") fails Rejected { reason: :duplicate_key, .. }
  ann = session.find("user", [:text("ann")]) else panic("she counts as stored")
  expect session.status(ann) == :not_loaded and planned(session) == []
}

test "a row that the database couldn't hold is rejected, and leaves nothing behind" {
  var session = shop()
  expect session.load("basket", []) fails Rejected { subject: "basket", reason: :unknown_table }
  expect session.load("order", [("customer", :int(7))]) fails Rejected {
    subject: "order.id",
    reason: :missing_field,
  }

  expect session.load("order", [("id", :int(1)), ("customer", :null)]) fails Rejected {
    subject: "order.customer",
    reason: :missing_field,
  }

  expect session.load("customer", [("id", :int(7))]) fails Rejected {
    subject: "customer.last_order",
    reason: :missing_field,
  }

  expect session.load("order", [
    ("id", each(:null, :float(1.0))),
    ("customer", :int(7)),
  ]) fails Rejected { subject: "order.id", reason: :bad_key }
  expect session.load("order", [("id", :int(1)), ("customer", :float(7.0))]) fails Rejected {
    subject: "order.customer",
    reason: :bad_key,
  }

  expect session.load("product", [("code", :int(1)), ("code", :int(2))]) fails Rejected {
    subject: "product.code",
    reason: :repeated_field,
  }

  expect session.find("line", [:int(1)]) fails Rejected { reason: :wrong_key_size, .. }
  expect session.find("customer", [:int(7)]) is none
}
