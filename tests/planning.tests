// Which writes a plan has, their order, and when it's refused.

import unitofwork { Member, Value }

import ./support/common { planned, refusal }
import ./support/forum { forum }
import ./support/shop { load_customer, load_order, shop }

test "only net changes are written" {
  var session = shop()
  ann = load_customer(edit session, 7, "Ann")
  session.set(ann, "name", :text("Anne"))
  session.set(ann, "name", :text("Ann"))
  bo = session.create("customer", [("name", :text("Bo"))])
  order = session.create("order", [], links: [("customer", bo)])
  session.link(bo, "last_order", order)
  session.delete(bo)
  session.delete(order)
  expect planned(session) == []

  session.set(ann, "age", :int(30))
  session.set(ann, "age", :int(31))
  expect planned(session) == ["update customer (id = 7) set age = 31"]
  session.delete(ann)
  expect planned(session) == ["delete customer (id = 7)"]
}

test "a loop is broken by filling its optional field afterward" {
  var session = shop()
  ann = session.create("customer", [("name", :text("Ann"))])
  order = session.create("order", [], links: [("customer", ann)])
  session.link(ann, "last_order", order)
  expect planned(session) == [
    "insert customer (name = 'Ann', last_order = null) -> id",
    "insert order (customer = #0) -> id",
    "update customer (id = #0) set last_order = #1",
  ]
}

test "a loop of deleted records is broken by emptying its optional field first" {
  var session = shop()
  ann = session.load("customer", [("id", :int(7)), ("last_order", :int(1))])
  session.delete(ann)
  session.delete(load_order(edit session, 1, 7))
  expect planned(session) == [
    "update customer (id = 7) set last_order = null",
    "delete order (id = 1)",
    "delete customer (id = 7)",
  ]
}

test "a key that's a reference waits for the key that it comes from" {
  var session = shop()
  payment = session.create("payment", [])
  ann = session.create("customer", [])
  session.link(payment, "wallet", session.create("wallet", [], links: [("customer", ann)]))
  expect planned(session) == [
    "insert customer (last_order = null) -> id",
    "insert wallet (customer = #1)",
    "insert payment (wallet = #1) -> id",
  ]
}

test "a loop of required references is refused, and its members are named" {
  var session = shop()
  outsider = session.create("ring", [])
  a = session.create("ring", [])
  b = session.create("ring", [("id", :int(5))], links: [("next", a)])
  session.link(a, "next", b)
  session.link(outsider, "next", a)
  expect session.plan() fails :new_loop([
    Member { name: "ring 5", field: "next", .. },
    Member { name: "new ring #1", field: "next", .. },
  ])
  expect refusal(session)
    == "new records require each other in a loop: ring 5 (next) -> new ring #1 (next) -> ring 5"

  session.link(a, "next", session.assume_stored("ring", [:int(1)]))
  expect planned(session).size == 3
}

test "a new record can't require itself, even if it brings its own key" {
  var session = forum()
  _ = session.create("employee", [("id", :int(1)), ("boss", :int(1))])
  expect refusal(session)
    == "new records require each other in a loop: employee 1 (boss) -> employee 1"
}

test "a loop of required references can't be deleted either" {
  var session = shop()
  session.delete(session.load("ring", [("id", :int(1)), ("next", :int(2))]))
  session.delete(session.load("ring", [("id", :int(2)), ("next", :int(1))]))
  expect refusal(session)
    == "deleted records require each other in a loop: ring 1 (next) -> ring 2 (next) -> ring 1"
}

test "a reference to a record that won't be there is refused" {
  var session = shop()
  order = load_order(edit session, 1, 7)
  session.delete(load_customer(edit session, 7, "Ann"))
  expect refusal(session)
    == "order 1 refers by customer to customer 7, which is deleted or isn't in the session"

  session.set(order, "customer", :null)
  expect refusal(session) == "order 1 requires a value for customer"
  session.set(order, "customer", :int(8))
  expect session.plan() fails :dangling_reference(_, "customer 8")
  _ = session.assume_stored("customer", [:int(8)])
  expect planned(session) == ["update order (id = 1) set customer = 8", "delete customer (id = 7)"]
}

test "a record that's known only by its key still keeps that key's target from being deleted" {
  var session = shop()
  _ = session.assume_stored("wallet", [:int(7)])
  session.delete(load_customer(edit session, 7, "Ann"))
  expect session.plan() fails :dangling_reference(Member { name: "wallet 7", .. }, "customer 7")
}

test "its other references only do so once it's loaded" {
  var session = forum()
  customer = session.load("customer", [("id", :int(7)), ("email", :null)])
  _ = session.assume_stored("order", [:int(2)])
  session.delete(customer)
  expect planned(session) == ["delete customer (id = 7)"]
  _ = load_order(edit session, 2, 7)
  expect session.plan() fails :dangling_reference(member, _)
    and (member.name, member.field) == ("order 2", "customer")
}

test "an update and a delete name their row by its whole key" {
  var session = shop()
  tea = session.load("line", [("product", :text("tea")), ("order", :int(1))])
  jam = session.load("line", [("product", :text("jam")), ("order", :int(1))])
  session.set(tea, "count", :int(2))
  session.delete(jam)
  expect planned(session) == [
    "update line (order = 1, product = 'tea') set count = 2",
    "delete line (order = 1, product = 'jam')",
  ]
}

test "a key of any kind is written as it was given" {
  code = each(Value.bool(true), :bool(false), :int(-7), :text("7"), :bytes([0, 255]))
  var session = shop()
  product = session.create("product", [("code", code)])
  _ = session.create("line", [("order", :int(1))], links: [("product", product)])
  _ = session.assume_stored("order", [:int(1)])
  [:insert(first), :insert(second)] = session.plan() else panic("there are two inserts")
  expect first.fields == [("code", :known(code))]
  expect second.fields == [("order", :known(:int(1))), ("product", :known(code))]
  expect session.get(product, "code") == code and session.find("product", [code]) == product
}

test "a NaN that stays a NaN isn't written, and a change from 0 to -0 is" {
  var session = shop()
  nan = Value.float(0.0 / 0.0)
  tea = session.load("product", [("code", :text("tea")), ("rating", nan), ("tax", :float(0.0))])
  session.set(tea, "rating", nan)
  expect session.status(tea) == :unchanged and planned(session) == []
  session.set(tea, "tax", :float(-0.0))
  [:update(update)] = session.plan() else panic("there's one update")
  expect update.fields is [("tax", :known(:float(tax)))] and tax.bits() == 1 << 63
}

test "an edit is measured against the latest load" {
  var session = shop()
  ann = load_customer(edit session, 7, "Ann")
  session.set(ann, "name", :text("Anne"))
  _ = load_customer(edit session, 7, "Annie")
  session.set(ann, "name", :text("Ann"))
  expect planned(session) == ["update customer (id = 7) set name = 'Ann'"]
  session.set(ann, "name", :text("Annie"))
  expect planned(session) == []
}

test "deletes are ordered by the references that were loaded last" {
  var session = shop()
  session.delete(session.load("ring", [("id", :int(1)), ("next", :int(2))]))
  session.delete(session.load("ring", [("id", :int(2)), ("next", :int(2))]))
  expect planned(session) == ["delete ring (id = 1)", "delete ring (id = 2)"]
  _ = session.load("ring", [("id", :int(1)), ("next", :int(1))])
  _ = session.load("ring", [("id", :int(2)), ("next", :int(1))])
  expect planned(session) == ["delete ring (id = 2)", "delete ring (id = 1)"]
}
