// A Record stands for one record for good, whatever takes its key later.

import unitofwork { BadGeneratedKey, Field, Rejected, Value }

import ./support/common { Log, fail_to_save, planned, refusal }
import ./support/forum { create_user, forum, load_user }
import ./support/office { load_ann, load_document, office, replace_user, user }
import ./support/store { load_line }

test "a deleted record doesn't come back when the database gives its key to another" {
  var session = office()
  mine = load_document(edit session, 1, "ann")
  session.delete(mine)
  session = session.save(_ => none)
  theirs = load_document(edit session, 1, "bo")
  expect theirs != mine and session.status(mine) == :absent
  expect session.delete(mine) fails Rejected { reason: :no_such_record, .. }
  expect planned(session) == []
}

test "nor does one that was never saved, and what referred to it still does" {
  var session = office()
  cy = session.create("user", [("login", :text("cy"))])
  tag = session.create("tag", [("user", :text("cy")), ("word", :text("x"))])
  session.delete(cy)
  other = match each(0..3) {
    0 => session.create("user", [("login", :text("cy"))])
    1 => session.load("user", [("login", :text("cy"))])
    else => session.assume_stored("user", [:text("cy")])
  }

  expect other != cy and session.status(cy) == :absent
  expect session.find("user", [:text("cy")]) == other
  expect session.find("tag", [:text("cy"), :text("x")]) == tag and session.target(tag, "user") == cy
  expect session.plan() fails :dangling_reference(_, "user 'cy'")
}

test "a record that takes a deleted one's key is a fresh row" {
  var session = office()
  ann = user(session, "ann")
  session.delete(ann)
  annika = session.create("user", [("login", :text("ann")), ("name", :text("Annika"))])
  expect annika != ann and user(session, "ann") == annika
  expect session.status(ann) == :deleted and session.status(annika) == :new
  expect load_ann(edit session) == ann and session.assume_stored("user", [:text("ann")]) == ann
  expect session.status(ann) == :deleted and session.get(annika, "state") is none
  expect planned(session)
    == ["delete user (login = 'ann')", "insert user (login = 'ann', name = 'Annika')"]

  session = session.save(_ => none)
  expect session.status(ann) == :absent and session.status(annika) == :unchanged
  expect session.set(ann, "name", :null) fails Rejected { reason: :no_such_record, .. }
}

test "a required reference can neither stay with a replaced record nor move to its replacement" {
  var session = office()
  document = load_document(edit session, 1, "ann")
  annika = replace_user(edit session, "ann")
  expect refusal(session)
    == "document 1 refers by owner to user 'ann', which is deleted or isn't in the session"

  session.link(document, "owner", annika)
  expect refusal(session)
    == "required references leave no order in which to replace user 'ann': document 1 (owner)"

  session.set(document, "owner", :text("bo"))
  expect planned(session) == [
    "update document (id = 1) set owner = 'bo'",
    "delete user (login = 'ann')",
    "insert user (login = 'ann')",
  ]
}

test "an optional reference is emptied until the replacement is there, which may be created later" {
  var session = office()
  document =
    session.load("document", [("id", :int(2)), ("owner", :text("bo")), ("reviewer", :text("ann"))])
  session.delete(user(session, "ann"))
  session.set(document, "reviewer", :text("ann"))
  _ = session.create("user", [("login", :text("ann"))])
  expect planned(session) == [
    "update document (id = 2) set reviewer = null",
    "delete user (login = 'ann')",
    "insert user (login = 'ann')",
    "update document (id = 2) set reviewer = 'ann'",
  ]
}

test "records are deleted and inserted even if they look alike" {
  var session = office()
  session.delete(session.load("tag", [("user", :text("ann")), ("word", :text("x"))]))
  session.delete(user(session, "ann"))
  _ = session.create("user", [
    ("login", :text("ann")),
    ("name", :text("Ann")),
    ("state", :text("locked")),
  ])
  _ = session.create("tag", [("user", :text("ann")), ("word", :text("x"))])
  expect planned(session) == [
    "delete tag (user = 'ann', word = 'x')",
    "delete user (login = 'ann')",
    "insert user (login = 'ann', name = 'Ann', state = 'locked')",
    "insert tag (user = 'ann', word = 'x')",
  ]
}

test "an update goes between two replacements if it has to" {
  var session = office()
  document = load_document(edit session, 3, "bo")
  _ = replace_user(edit session, "bo")
  session.link(document, "owner", replace_user(edit session, "ann"))
  expect planned(session) == [
    "delete user (login = 'ann')",
    "insert user (login = 'ann')",
    "update document (id = 3) set owner = 'ann'",
    "delete user (login = 'bo')",
    "insert user (login = 'bo')",
  ]
}

test "deleting a replacement leaves just the first delete" {
  var session = office()
  session.delete(replace_user(edit session, "ann"))
  expect planned(session) == ["delete user (login = 'ann')"]
}

test "a row that's loaded after a replacement still refers to the old record" {
  var session = office()
  ann = user(session, "ann")
  annika = replace_user(edit session, "ann")
  document = load_document(edit session, 1, "ann")
  tag = session.assume_stored("tag", [:text("ann"), :text("x")])
  expect session.target(document, "owner") == ann and session.target(tag, "user") == ann
  session.set(document, "owner", :text("ann"))
  expect load_document(edit session, 1, "ann") == document
  expect session.target(document, "owner") == annika
}

test "a record whose key refers to a replaced one keeps that key until it's deleted too" {
  var session = office()
  fields: List<Field> = [("user", :text("ann")), ("word", :text("x"))]
  tag = session.load("tag", fields)
  _ = replace_user(edit session, "ann")
  expect session.find("tag", [:text("ann"), :text("x")]) == tag
  expect session.create("tag", fields) fails Rejected { reason: :duplicate_key, .. }
  expect session.set(tag, "user", :text("ann")) fails Rejected { reason: :fixed_key, .. }
}

test "the old record's tag can be loaded, to delete it, after the new one has been given the same" {
  var session = office()
  fields: List<Field> = [("user", :text("ann")), ("word", :text("x"))]
  _ = replace_user(edit session, "ann")
  hers = session.create("tag", fields)
  theirs = session.load("tag", fields)
  expect theirs != hers and session.find("tag", [:text("ann"), :text("x")]) == hers
  expect session.plan() fails :dangling_reference(member, _) and member.record == theirs
  session.delete(theirs)
  expect planned(session).size == 4
}

test "a stored record's values are written once, however many updates it takes" {
  var session = office()
  document = load_document(edit session, 1, "ann")
  session.set(document, "title", :text("Plans"))
  session.set(document, "owner", :text("bo"))
  session.link(document, "reviewer", replace_user(edit session, "ann"))
  expect planned(session) == [
    "update document (id = 1) set owner = 'bo'",
    "delete user (login = 'ann')",
    "insert user (login = 'ann')",
    "update document (id = 1) set title = 'Plans', reviewer = 'ann'",
  ]
}

test "a refusal names all that stands in the way of an order" {
  var session = office()
  first = load_document(edit session, 1, "ann")
  second = load_document(edit session, 2, "bo")
  session.link(second, "owner", replace_user(edit session, "ann"))
  session.link(first, "owner", replace_user(edit session, "bo"))
  expect session.save(_ => panic("no write is handed out")) fails :no_order([_, _], [_, _])
  expect refusal(session)
    == "required references leave no order in which to replace user 'ann' and user 'bo': document 2 (owner), document 1 (owner)"
}

test "a replacement that has no order is refused in the same words when lines swap too" {
  var session = forum()
  ann = load_user(edit session, "ann")
  post = session.load("post", [("id", :int(1)), ("user", :text("ann"))])
  session.delete(ann)
  session.link(post, "user", create_user(edit session, "ann"))
  refused = "required references leave no order in which to replace user 'ann': post 1 (user)"
  expect refusal(session) == refused

  for id in 1..=2 {
    session.set(load_line(edit session, id, pos: :int(id)), "pos", :int(3 - id))
  }

  expect refusal(session) == refused
  session.delete(post)
  expect planned(session) == [
    "delete post (id = 1)",
    "delete user (name = 'ann')",
    "insert user (name = 'ann')",
    "update line (id = 1) set pos = -1",
    "update line (id = 2) set pos = 1",
    "update line (id = 1) set pos = 2",
  ]
}

test "a generated key may be one that the same save has freed" {
  var session = office()
  first = load_document(edit session, 1, "ann")
  session.delete(first)
  second = session.create("document", [], links: [("owner", replace_user(edit session, "ann"))])
  fail_to_save(session, after_writes: 2)
  var log = Log { next_key: 1 }
  session = log.save(session)
  expect log.writes == [
    "delete document (id = 1)",
    "delete user (login = 'ann')",
    "insert user (login = 'ann')",
    "insert document (owner = 'ann', reviewer = null) -> id",
  ]

  expect session.find("document", [:int(1)]) == second and session.status(first) == :absent
  expect load_document(edit session, 1, "ann") == second and planned(session) == []
}

test "but not one that a new record brings, that has been given out again, or that's freed later" {
  var session = office()
  session.delete(load_document(edit session, 1, "ann"))
  session.delete(load_document(edit session, 2, "bo"))
  annika = replace_user(edit session, "ann")
  _ = session.create("document", [], links: [("owner", annika)])
  (other, key) = each((some(Value.int(1)), 1), (Value.null, 1), (none, 2))
  if other is some(id) {
    _ = session.create("document", [("id", id)], links: [("owner", annika)])
  }

  expect session.save(_ => Value.int(key)) fails BadGeneratedKey { fault: :in_use, .. }
}

test "a replaced record can only be reverted once its replacement has been dropped" {
  var session = office()
  ann = user(session, "ann")
  annika = replace_user(edit session, "ann")
  expect session.revert(ann) fails Rejected { subject: "user 'ann'", reason: :duplicate_key }
  expect user(session, "ann") == annika
  expect planned(session) == ["delete user (login = 'ann')", "insert user (login = 'ann')"]

  session.revert(annika)
  expect planned(session) == ["delete user (login = 'ann')"]
  session.revert(ann)
  expect user(session, "ann") == ann and planned(session) == []
  expect session.get(ann, "state") == Value.text("locked") and session.status(annika) == :absent
}

test "a reference that meant a replacement doesn't move to the record that's reverted" {
  var session = office()
  ann = user(session, "ann")
  document = load_document(edit session, 1, "bo")
  session.delete(ann)
  session.set(document, "owner", :text("ann"))
  session.revert(ann)
  expect user(session, "ann") == ann and session.target(document, "owner") != ann
  expect session.plan() fails :meant_replacement(member) and member.record == document
  expect session.create("user", [("login", :text("ann"))]) fails Rejected(e)
    and e.reason == :duplicate_key

  session.set(document, "owner", :text("ann"))
  expect planned(session) == ["update document (id = 1) set owner = 'ann'"]
}

test "a reverted record whose key refers to a replaced one still leads to the old one" {
  var session = office()
  ann = user(session, "ann")
  fields: List<Field> = [("user", :text("ann")), ("word", :text("x"))]
  tag = session.load("tag", fields)
  session.delete(tag)
  annika = replace_user(edit session, "ann")
  hers = session.create("tag", fields)
  expect session.revert(tag) fails Rejected { reason: :duplicate_key, .. }

  for record in [hers, tag] { session.revert(record) }
  expect session.find("tag", [:text("ann"), :text("x")]) == tag
  expect session.target(tag, "user") == ann
  expect session.plan() fails :dangling_reference(member, _) and member.record == tag
  for record in [annika, ann] { session.revert(record) }
  expect planned(session) == []
}
