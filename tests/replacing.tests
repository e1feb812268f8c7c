// Deleting a stored record and creating another with its key, in one save.

import unitofwork { Field, Rejected }

import ./support/common { planned, refusal }
import ./support/forum { create_user, forum, load_user }
import ./support/office { load_ann, load_document, office, replace_user, user }
import ./support/shop { load_customer, shop }
import ./support/store { load_line }

test "a record that takes a deleted one's key is a fresh row" {
  var session = office()
  ann = user(session, "ann")
  session.delete(ann)
  annika = session.create("user", [("login", :text("ann")), ("name", :text("Annika"))])
  expect annika != ann and user(session, "ann") == annika
  expect session.status(ann) == :deleted and session.status(annika) == :new
  expect load_ann(edit session) == ann and session.assume_stored("user", [:text("ann")]) == ann
  expect session.status(ann) == :deleted and session.get(annika, "state") is none
  expect planned(session)
    == ["delete user (login = 'ann')", "insert user (login = 'ann', name = 'Annika')"]

  session = session.save(_ => none)
  expect session.status(ann) == :absent and session.status(annika) == :unchanged
  expect session.set(ann, "name", :null) fails Rejected { reason: :no_such_record, .. }
}

test "a new record takes the place of a deleted one that had its key" {
  var session = shop()
  ann = load_customer(edit session, 7, "Ann")
  session.delete(ann)
  other = session.create("customer", [("id", :int(7))])
  expect session.status(ann) == :deleted and session.status(other) == :new
  expect session.get(other, "name") is none
}

test "loading a deleted record again doesn't put its values into the one that took its place" {
  var session = shop()
  session.delete(load_customer(edit session, 7, "Ann"))
  other = session.create("customer", [("id", :int(7)), ("name", :text("Ann"))])
  _ = session.load("customer", [
    ("id", :int(7)),
    ("name", :text("Annie")),
    ("password", :text("hers")),
    ("last_order", :int(1)),
  ])

  expect session.get(other, "password") is none
  expect session.get(other, "name") == :text("Ann") and session.get(other, "last_order") == :null
  expect planned(session)
    == ["delete customer (id = 7)", "insert customer (id = 7, name = 'Ann', last_order = null)"]
}

test "once a replacement is saved it follows loads" {
  var session = shop()
  session.delete(load_customer(edit session, 7, "Ann"))
  other = session.create("customer", [("id", :int(7)), ("name", :text(each("Ann", "Bo")))])
  session = session.save(_ => none)
  expect load_customer(edit session, 7, "Cy") == other
  expect session.get(other, "name") == :text("Cy") and planned(session) == []
}

test "deleting a replacement leaves just the first delete" {
  var session = office()
  session.delete(replace_user(edit session, "ann"))
  expect planned(session) == ["delete user (login = 'ann')"]
}

test "records are deleted and inserted even if they look alike" {
  var session = office()
  session.delete(session.load("tag", [("user", :text("ann")), ("word", :text("x"))]))
  session.delete(user(session, "ann"))
  _ = session.create("user", [
    ("login", :text("ann")),
    ("name", :text("Ann")),
    ("state", :text("locked")),
  ])
  _ = session.create("tag", [("user", :text("ann")), ("word", :text("x"))])
  expect planned(session) == [
    "delete tag (user = 'ann', word = 'x')",
    "delete user (login = 'ann')",
    "insert user (login = 'ann', name = 'Ann', state = 'locked')",
    "insert tag (user = 'ann', word = 'x')",
  ]
}

test "removing a joining record and adding it back is a delete and an insert" {
  var session = shop()
  session.delete(session.load("line", [("order", :int(1)), ("product", :text("tea"))]))
  _ = session.create("line", [("order", :int(1)), ("product", :text("tea"))])
  expect planned(session)
    == ["delete line (order = 1, product = 'tea')", "insert line (order = 1, product = 'tea')"]
}

test "a required reference can neither stay with a replaced record nor move to its replacement" {
  var session = office()
  document = load_document(edit session, 1, "ann")
  annika = replace_user(edit session, "ann")
  expect refusal(session)
    == "document 1 refers by owner to user 'ann', which is deleted or isn't in the session"

  session.link(document, "owner", annika)
  expect refusal(session)
    == "required references leave no order in which to replace user 'ann': document 1 (owner)"

  session.set(document, "owner", :text("bo"))
  expect planned(session) == [
    "update document (id = 1) set owner = 'bo'",
    "delete user (login = 'ann')",
    "insert user (login = 'ann')",
  ]
}

test "an optional reference is emptied until the replacement is there, which may be created later" {
  var session = office()
  document =
    session.load("document", [("id", :int(2)), ("owner", :text("bo")), ("reviewer", :text("ann"))])
  session.delete(user(session, "ann"))
  session.set(document, "reviewer", :text("ann"))
  _ = session.create("user", [("login", :text("ann"))])
  expect planned(session) == [
    "update document (id = 2) set reviewer = null",
    "delete user (login = 'ann')",
    "insert user (login = 'ann')",
    "update document (id = 2) set reviewer = 'ann'",
  ]
}

test "an update goes between two replacements if it has to" {
  var session = office()
  document = load_document(edit session, 3, "bo")
  _ = replace_user(edit session, "bo")
  session.link(document, "owner", replace_user(edit session, "ann"))
  expect planned(session) == [
    "delete user (login = 'ann')",
    "insert user (login = 'ann')",
    "update document (id = 3) set owner = 'ann'",
    "delete user (login = 'bo')",
    "insert user (login = 'bo')",
  ]
}

test "a stored record's values are written once, however many updates it takes" {
  var session = office()
  document = load_document(edit session, 1, "ann")
  session.set(document, "title", :text("Plans"))
  session.set(document, "owner", :text("bo"))
  session.link(document, "reviewer", replace_user(edit session, "ann"))
  expect planned(session) == [
    "update document (id = 1) set owner = 'bo'",
    "delete user (login = 'ann')",
    "insert user (login = 'ann')",
    "update document (id = 1) set title = 'Plans', reviewer = 'ann'",
  ]
}

test "a refusal names all that stands in the way of an order" {
  var session = office()
  first = load_document(edit session, 1, "ann")
  second = load_document(edit session, 2, "bo")
  session.link(second, "owner", replace_user(edit session, "ann"))
  session.link(first, "owner", replace_user(edit session, "bo"))
  expect session.save(_ => panic("no write is handed out")) fails :no_order([_, _], [_, _])
  expect refusal(session)
    == "required references leave no order in which to replace user 'ann' and user 'bo': document 2 (owner), document 1 (owner)"
}

test "a replacement that has no order is refused in the same words when lines swap too" {
  var session = forum()
  ann = load_user(edit session, "ann")
  post = session.load("post", [("id", :int(1)), ("user", :text("ann"))])
  session.delete(ann)
  session.link(post, "user", create_user(edit session, "ann"))
  refused = "required references leave no order in which to replace user 'ann': post 1 (user)"
  expect refusal(session) == refused

  for id in 1..=2 {
    session.set(load_line(edit session, id, pos: :int(id)), "pos", :int(3 - id))
  }

  expect refusal(session) == refused
  session.delete(post)
  expect planned(session) == [
    "delete post (id = 1)",
    "delete user (name = 'ann')",
    "insert user (name = 'ann')",
    "update line (id = 1) set pos = -1",
    "update line (id = 2) set pos = 1",
    "update line (id = 1) set pos = 2",
  ]
}

test "a row that's loaded after a replacement still refers to the old record" {
  var session = office()
  ann = user(session, "ann")
  annika = replace_user(edit session, "ann")
  document = load_document(edit session, 1, "ann")
  tag = session.assume_stored("tag", [:text("ann"), :text("x")])
  expect session.target(document, "owner") == ann and session.target(tag, "user") == ann
  session.set(document, "owner", :text("ann"))
  expect load_document(edit session, 1, "ann") == document
  expect session.target(document, "owner") == annika
}

test "a record whose key refers to a replaced one keeps that key until it's deleted too" {
  var session = office()
  fields: List<Field> = [("user", :text("ann")), ("word", :text("x"))]
  tag = session.load("tag", fields)
  _ = replace_user(edit session, "ann")
  expect session.find("tag", [:text("ann"), :text("x")]) == tag
  expect session.create("tag", fields) fails Rejected { reason: :duplicate_key, .. }
  expect session.set(tag, "user", :text("ann")) fails Rejected { reason: :fixed_key, .. }
}

test "the old record's tag can be loaded, to delete it, after the new one has been given the same" {
  var session = office()
  fields: List<Field> = [("user", :text("ann")), ("word", :text("x"))]
  _ = replace_user(edit session, "ann")
  hers = session.create("tag", fields)
  theirs = session.load("tag", fields)
  expect theirs != hers and session.find("tag", [:text("ann"), :text("x")]) == hers
  expect session.plan() fails :dangling_reference(member, _) and member.record == theirs
  session.delete(theirs)
  expect planned(session).size == 4
}
