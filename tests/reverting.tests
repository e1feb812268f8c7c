// Dropping one record's pending changes.

import unitofwork { Field, Rejected, Value }

import ./support/common { Log, fail_to_save, planned, refusal, row }
import ./support/office { office, replace_user, user }
import ./support/store { load_customer, store }

test "a changed record gets back its values and references, and the others keep their edits" {
  var session = store()
  (ann, order) = (row(session, "customer", 1), row(session, "order", 1))
  session.set(ann, "email", :text("ann@y"))
  session.set(ann, "phone", :text("555"))
  session.link(order, "customer", row(session, "customer", 2))
  session.revert(ann)
  expect session.status(ann) == :unchanged
  expect session.get(ann, "email") == Value.text("ann@x") and session.get(ann, "phone") is none
  expect planned(session) == ["update order (id = 1) set customer = 2"]
  session.revert(order)
  expect session.target(order, "customer") == ann and planned(session) == []
}

test "a deleted record comes back as the same record, without its earlier edits" {
  var session = store()
  (bo, order) = (row(session, "customer", 2), row(session, "order", 1))
  session.set(bo, "email", :text("bo@y"))
  session.link(order, "customer", bo)
  session.delete(order)
  expect refusal(session)
    == "line 1 refers by order to order 1, which is deleted or isn't in the session"
  session.revert(order)
  expect row(session, "order", 1) == order
  expect session.target(order, "customer") == row(session, "customer", 1)
  for id in 1..=2 {
    expect session.target(row(session, "line", id), "order") == order
  }

  expect planned(session) == ["update customer (id = 2) set email = 'bo@y'"]
  session.set(order, "note", :text("rush"))
  expect planned(session)
    == ["update customer (id = 2) set email = 'bo@y'", "update order (id = 1) set note = 'rush'"]
}

test "a new record is dropped for good, and what refers to it isn't" {
  var session = store()
  order = session.create("order", [("customer", :int(2))])
  line = session.create("line", [("pos", :int(1))], links: [("order", order)])
  session.revert(order)
  expect session.status(order) == :absent
  expect session.plan() fails :dangling_reference(member, _)
    and (member.record, member.field) == (line, "order")
  session.revert(line)
  expect planned(session) == []
  expect session.revert(each(order, line)) fails Rejected { reason: :no_such_record, .. }
}

test "a new record that was deleted can't be reverted" {
  var session = store()
  cy = session.create("customer", [("id", :int(3))])
  session.delete(cy)
  expect session.revert(cy) fails Rejected { subject: "customer 3", reason: :no_such_record }
  expect session.status(cy) == :absent and planned(session) == []
}

test "a record goes back to its latest load, even one that was made while it was deleted" {
  var session = store()
  ann = row(session, "customer", 1)
  session.set(ann, "email", :text("ann@y"))
  _ = load_customer(edit session, 1, "ann@z")
  expect session.get(ann, "email") == Value.text("ann@y")
  session.revert(ann)
  expect session.get(ann, "email") == Value.text("ann@z") and planned(session) == []

  session.delete(ann)
  _ = load_customer(edit session, 1, "ann@w")
  session.revert(ann)
  expect session.get(ann, "email") == Value.text("ann@w") and planned(session) == []
}

test "reverting half of a swap leaves a clash" {
  var session = store()
  (first, second) = (row(session, "line", 1), row(session, "line", 2))
  session.set(first, "pos", :int(2))
  session.set(second, "pos", :int(1))
  session.revert(first)
  for line in [first, second] { expect session.get(line, "pos") == Value.int(1) }
  expect refusal(session) == "line 1 and line 2 would have the same order and pos"
  session.revert(second)
  expect planned(session) == []
}

test "what has been saved isn't undone" {
  var session = store()
  line = row(session, "line", 2)
  cy = session.create("customer", [("email", :text("cy@x"))])
  session.delete(line)
  session = session.save(_ => Value.int(3))
  session.set(cy, "email", :text("cy@y"))
  session.revert(cy)
  expect row(session, "customer", 3) == cy and session.get(cy, "email") == Value.text("cy@x")
  expect session.revert(line) fails Rejected { subject: "line 2", reason: :no_such_record }
  expect planned(session) == []
}

test "a delete can still be reverted after a save that failed" {
  var session = store(), log = Log {}
  line = row(session, "line", 2)
  session.set(row(session, "customer", 2), "email", :text("bo@y"))
  session.delete(line)
  fail_to_save(session, after_writes: 1)
  session.revert(line)
  _ = log.save(session)
  expect log.writes == ["update customer (id = 2) set email = 'bo@y'"]
}

test "reverting does nothing to a record that has no changes, or is known only by its key" {
  var session = store()
  bo = row(session, "customer", 2)
  vouched = session.assume_stored("customer", [:int(9)])
  for record in [vouched, bo, bo] { session.revert(record) }
  expect session.status(vouched) == :not_loaded and session.status(bo) == :unchanged
  expect planned(session) == []
}

test "a replaced record can only be reverted once its replacement has been dropped" {
  var session = office()
  ann = user(session, "ann")
  annika = replace_user(edit session, "ann")
  expect session.revert(ann) fails Rejected { subject: "user 'ann'", reason: :duplicate_key }
  expect user(session, "ann") == annika
  expect planned(session) == ["delete user (login = 'ann')", "insert user (login = 'ann')"]

  session.revert(annika)
  expect planned(session) == ["delete user (login = 'ann')"]
  session.revert(ann)
  expect user(session, "ann") == ann and planned(session) == []
  expect session.get(ann, "state") == Value.text("locked") and session.status(annika) == :absent
}

test "a reverted record whose key refers to a replaced one still leads to the old one" {
  var session = office()
  ann = user(session, "ann")
  fields: List<Field> = [("user", :text("ann")), ("word", :text("x"))]
  tag = session.load("tag", fields)
  session.delete(tag)
  annika = replace_user(edit session, "ann")
  hers = session.create("tag", fields)
  expect session.revert(tag) fails Rejected { reason: :duplicate_key, .. }

  for record in [hers, tag] { session.revert(record) }
  expect session.find("tag", [:text("ann"), :text("x")]) == tag
  expect session.target(tag, "user") == ann
  expect session.plan() fails :dangling_reference(member, _) and member.record == tag
  for record in [annika, ann] { session.revert(record) }
  expect planned(session) == []
}
