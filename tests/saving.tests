// Performing the writes, and taking in the keys that they generate.

import unitofwork { BadGeneratedKey, Session, Value }

import ./support/common { Log, fail_to_save, planned }
import ./support/shop { load_customer, shop }

fn with_a_loop() -> Session {
  var session = shop()
  ann = session.create("customer", [])
  order = session.create("order", [], links: [("customer", ann)])
  session.link(ann, "last_order", order)
  _ = session.create("line", [("product", :text("tea"))], links: [("order", order)])
  _ = session.create("product", [("code", :text("tea"))])
  session
}

test "generated keys go into the later writes, and into the saved session" {
  var log = Log {}
  saved = log.save(with_a_loop())
  expect log.writes == [
    "insert customer (last_order = null) -> id",
    "insert order (customer = 100) -> id",
    "insert product (code = 'tea')",
    "insert line (order = 101, product = 'tea')",
    "update customer (id = 100) set last_order = 101",
  ]

  line = saved.find("line", [:int(101), :text("tea")]) else panic("it was saved")
  expect saved.status(line) == :unchanged and saved.get(line, "order") == :int(101)
  expect planned(saved) == []
}

test "a saved session carries on with the same records" {
  var session = shop(), log = Log {}
  ann = session.create("customer", [("name", :text("Ann"))])
  session = log.save(session)
  expect load_customer(edit session, 100, "Ann") == ann
  session.set(ann, "name", :text("Anne"))
  expect planned(session) == ["update customer (id = 100) set name = 'Anne'"]
}

test "a refused session hands out no write at all" {
  var session = with_a_loop(), log = Log {}
  ring = session.create("ring", [])
  session.link(ring, "next", ring)
  expect log.save(session) fails :new_loop([_])
  expect log.writes == []
}

test "a write's failure stops the save, which can be tried again from the start" {
  session = with_a_loop()
  fail_to_save(session, after_writes: each(0..5))
  var retry = Log { next_key: 200 }
  _ = retry.save(session)
  expect retry.writes.size == 5
    and retry.writes[4] == "update customer (id = 200) set last_order = 201"
}

test "a generated key has to be reported, and has to be a new key" {
  var session = shop()
  _ = load_customer(edit session, 7, "Ann")
  _ = session.create("customer", [])
  expect session.save(_ => none) fails BadGeneratedKey { fault: :not_reported, .. }
  expect session.save(_ => Value.null) fails BadGeneratedKey { fault: :not_a_key, .. }
  expect session.save(_ => Value.int(7)) fails BadGeneratedKey {
    name: "new customer #1",
    fault: :in_use,
    ..,
  }
}

test "a generated key can't be that of any other record that's stored or going to be" {
  var session = shop()
  session.delete(load_customer(edit session, 1, "deleted by this save"))
  _ = session.assume_stored("customer", [:int(2)])
  _ = session.create("customer", [])
  _ = session.create("customer", [("id", :int(3))])
  id = each(1, 2, 3)
  expect session.save(_ => Value.int(id)) fails BadGeneratedKey { fault: :in_use, .. }
}

test "two records can't be given one key" {
  var session = shop()
  _ = session.create("customer", [])
  _ = session.create("customer", [])
  _ = session.save(_ => Value.int(7)) catch e {
    expect "{e}" == "the key generated for new customer #1 belongs to another record in the session"
    return
  }

  panic("the save went through")
}
