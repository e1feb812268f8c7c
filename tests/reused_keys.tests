// A Record stands for one record for good, whatever takes its key once it has no row.

import unitofwork { BadGeneratedKey, Rejected, Value }

import ./support/common { Log, fail_to_save, planned }
import ./support/office { load_document, office, replace_user }
import ./support/shop { load_customer, shop }

test "a deleted record doesn't come back when the database gives its key to another" {
  var session = office()
  mine = load_document(edit session, 1, "ann")
  session.delete(mine)
  session = session.save(_ => none)
  theirs = load_document(edit session, 1, "bo")
  expect theirs != mine and session.status(mine) == :absent
  expect session.delete(mine) fails Rejected { reason: :no_such_record, .. }
  expect planned(session) == []
}

test "nor does one that was never saved, and what referred to it still does" {
  var session = office()
  cy = session.create("user", [("login", :text("cy"))])
  tag = session.create("tag", [("user", :text("cy")), ("word", :text("x"))])
  session.delete(cy)
  other = match each(0..3) {
    0 => session.create("user", [("login", :text("cy"))])
    1 => session.load("user", [("login", :text("cy"))])
    else => session.assume_stored("user", [:text("cy")])
  }

  expect other != cy and session.status(cy) == :absent
  expect session.find("user", [:text("cy")]) == other
  expect session.find("tag", [:text("cy"), :text("x")]) == tag and session.target(tag, "user") == cy
  expect session.plan() fails :dangling_reference(_, "user 'cy'")
}

test "a reused key doesn't bring back the record that had it" {
  var session = shop()
  ann = load_customer(edit session, 7, "Ann")
  session.delete(ann)
  session = session.save(_ => none)
  bo = session.create("customer", [])
  session = session.save(_ => Value.int(7))
  expect session.find("customer", [:int(7)]) == bo and session.status(ann) == :absent
  _ = session.create("order", [], links: [("customer", ann)])
  expect session.plan() fails :dangling_reference(_, _)
}

test "a record that was deleted, and that someone else has put back, has to be loaded afresh" {
  var session = shop()
  ann = load_customer(edit session, 7, "Ann")
  session.delete(ann)
  session = session.save(_ => none)
  other = session.assume_stored("customer", [:int(7)])
  expect other != ann and session.status(ann) == :absent
  expect session.status(other) == :not_loaded and session.get(other, "name") is none
  expect session.delete(other) fails Rejected { reason: :not_loaded, .. }
}

test "a generated key may be one that the same save has freed" {
  var session = office()
  first = load_document(edit session, 1, "ann")
  session.delete(first)
  second = session.create("document", [], links: [("owner", replace_user(edit session, "ann"))])
  fail_to_save(session, after_writes: 2)
  var log = Log { next_key: 1 }
  session = log.save(session)
  expect log.writes == [
    "delete document (id = 1)",
    "delete user (login = 'ann')",
    "insert user (login = 'ann')",
    "insert document (owner = 'ann', reviewer = null) -> id",
  ]

  expect session.find("document", [:int(1)]) == second and session.status(first) == :absent
  expect load_document(edit session, 1, "ann") == second and planned(session) == []
}

test "but not one that a new record brings, that has been given out again, or that's freed later" {
  var session = office()
  session.delete(load_document(edit session, 1, "ann"))
  session.delete(load_document(edit session, 2, "bo"))
  annika = replace_user(edit session, "ann")
  _ = session.create("document", [], links: [("owner", annika)])
  (other, key) = each((some(Value.int(1)), 1), (Value.null, 1), (none, 2))
  if other is some(id) {
    _ = session.create("document", [("id", id)], links: [("owner", annika)])
  }

  expect session.save(_ => Value.int(key)) fails BadGeneratedKey { fault: :in_use, .. }
}
