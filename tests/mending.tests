// References that meant a replacement, once a revert has called that off.

import unitofwork { Field, Record, Rejected, Session }

import ./support/common { planned, refusal }
import ./support/forum { create_user, forum, load_user }
import ./support/office { load_document, office, user }

const tag_key: List<Field> = [("user", :text("ann")), ("word", :text("x"))]

fn create_red_tag(edit session: Session) -> Record {
  session.create("tag", tag_key + [("color", :text("red"))])
}

fn needs_setting(name: Str, field: Str) -> Text {
  "{name} can't be saved: its {field} meant a replacement and has to be set again"
}

test "a reference that meant a replacement doesn't move to the record that's reverted" {
  var session = office()
  ann = user(session, "ann")
  document = load_document(edit session, 1, "bo")
  session.delete(ann)
  session.set(document, "owner", :text("ann"))
  session.revert(ann)
  expect user(session, "ann") == ann and session.target(document, "owner") != ann
  expect session.plan() fails :meant_replacement(member) and member.record == document
  expect session.create("user", [("login", :text("ann"))]) fails Rejected(e)
    and e.reason == :duplicate_key

  session.set(document, "owner", :text("ann"))
  expect planned(session) == ["update document (id = 1) set owner = 'ann'"]
}

test "the refusal says to set it again, and that works in a new record's key too" {
  var session = forum()
  ann = load_user(edit session, "ann")
  post = session.load("post", [("id", :int(1)), ("user", :text("ann"))])
  session.delete(ann)
  session.set(post, "user", :text("ann"))
  tag = create_red_tag(edit session)
  session.revert(ann)
  expect refusal(session) == needs_setting("post 1", "user")
  session.set(post, "user", :text("ann"))
  expect refusal(session) == needs_setting("tag 'ann', 'x'", "user")

  expect session.set(tag, "user", :text("bo")) fails Rejected { reason: :fixed_key, .. }
  session.set(tag, "user", :text("ann"))
  expect session.find("tag", [:text("ann"), :text("x")]) == tag
  expect planned(session) == ["insert tag (user = 'ann', word = 'x', color = 'red')"]
  expect session.set(tag, "user", :text("bo")) fails Rejected { reason: :fixed_key, .. }
}

test "a key that led to a dropped replacement can be linked to the reverted record, and no other" {
  var session = forum()
  (ann, bo) = (load_user(edit session, "ann"), load_user(edit session, "bo"))
  session.delete(ann)
  annika = create_user(edit session, "ann")
  tag = session.create("tag", [("word", :text("x"))], links: [("user", annika)])
  for record in [annika, ann] { session.revert(record) }
  expect refusal(session) == needs_setting("tag 'ann', 'x'", "user")
  expect session.link(tag, "user", bo) fails Rejected { reason: :fixed_key, .. }
  session.link(tag, "user", ann)
  expect planned(session) == ["insert tag (user = 'ann', word = 'x')"]
}

test "but not while another record has the new one's key" {
  var session = forum()
  ann = load_user(edit session, "ann")
  session.delete(ann)
  tag = create_red_tag(edit session)
  stored = session.load("tag", tag_key)
  session.revert(ann)
  expect session.set(tag, "user", :text("ann")) fails Rejected { reason: :duplicate_key, .. }
  expect session.link(tag, "user", ann) fails Rejected { reason: :duplicate_key, .. }

  session.delete(stored)
  session.set(tag, "user", :text("ann"))
  expect session.load("tag", tag_key) == stored
  expect planned(session) == [
    "delete tag (user = 'ann', word = 'x')",
    "insert tag (user = 'ann', word = 'x', color = 'red')",
  ]

  expect session.revert(stored) fails Rejected { reason: :duplicate_key, .. }
}

test "a key that never meant a replacement can't be moved to another record" {
  var session = forum()
  is_stored = each(false, true)
  ann = if is_stored { load_user(edit session, "ann") } else { create_user(edit session, "ann") }
  tag = create_red_tag(edit session)
  session.delete(ann)
  other = if is_stored { create_user(edit session, "ann") } else { load_user(edit session, "ann") }
  expect session.plan() fails :dangling_reference(_, "user 'ann'")
  expect session.set(tag, "user", :text("ann")) fails Rejected { reason: :fixed_key, .. }
  expect session.link(tag, "user", other) fails Rejected { reason: :fixed_key, .. }
}

test "nor can one that led to a reverted new record, so its own record has to be created again" {
  var session = forum()
  key: List<Field> = [("user", :text("cy")), ("word", :text("x"))]
  cy = create_user(edit session, "cy")
  tag = session.create("tag", key)
  session.revert(cy)
  other = create_user(edit session, "cy")
  expect session.set(tag, "user", :text("cy")) fails Rejected { reason: :fixed_key, .. }
  expect session.link(tag, "user", other) fails Rejected { reason: :fixed_key, .. }
  expect refusal(session)
    == "tag 'cy', 'x' refers by user to user 'cy', which is deleted or isn't in the session"

  session.revert(tag)
  _ = session.create("tag", key)
  expect planned(session) == ["insert user (name = 'cy')", "insert tag (user = 'cy', word = 'x')"]
}

test "a dropped replacement is just a missing record until something has been reverted" {
  var session = forum()
  ann = load_user(edit session, "ann")
  session.delete(ann)
  _ = session.create("badge", [("profile", :text("ann"))])
  profile = session.create("profile", [("user", :text("ann"))])
  _ = session.load("profile", [("user", :text("ann"))])
  session.delete(profile)
  expect session.plan() fails :dangling_reference(member, _) and member.field == "profile"
  session.revert(ann)
  expect session.plan() fails :meant_replacement(member) and member.field == "profile"
}
