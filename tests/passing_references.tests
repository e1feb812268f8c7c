// A reference to a record whose key refers to another mustn't pass to that one's replacement.

import unitofwork { Record, Session }

import ./forum { create_user, forum, load_user }
import ./shop { planned, refusal }

fn create_badge(edit session: Session, user: Str = "bo") -> Record {
  session.create("badge", [("profile", :text(user))])
}

fn create_profile(edit session: Session, user: Str = "bo") -> Record {
  session.create("profile", [("user", :text(user))])
}

fn load_profile(edit session: Session) -> Record {
  session.load("profile", [("user", :text("bo"))])
}

const five_writes: List<Text> = [
  "delete profile (user = 'bo')",
  "delete user (name = 'bo')",
  "insert user (name = 'bo')",
  "insert profile (user = 'bo')",
  "insert badge (profile = 'bo') -> id",
]

test "a reference from before the delete stays with the old profile, until it's set again" {
  var session = forum()
  bo = load_user(edit session, "bo")
  badge = create_badge(edit session)
  session.delete(bo)
  _ = create_user(edit session, "bo")
  _ = create_profile(edit session)
  refused = "{session.name(badge)} refers by profile to profile 'bo', which is deleted or isn't in the session"
  expect refusal(session) == refused

  old_profile = load_profile(edit session)
  session.delete(old_profile)
  expect refusal(session) == refused and session.target(badge, "profile") == old_profile
  session.set(badge, "profile", :text("bo"))
  expect planned(session) == five_writes
}

test "one from after the delete means the new profile" {
  var session = forum()
  session.delete(load_user(edit session, "bo"))
  _ = create_badge(edit session)
  _ = create_user(edit session, "bo")
  _ = create_profile(edit session)
  session.delete(load_profile(edit session))
  expect planned(session) == five_writes
}

test "if nothing is deleted, a reference may come before its target and that one's own" {
  var session = forum()
  _ = create_badge(edit session, "cy")
  _ = create_profile(edit session, "cy")
  _ = create_user(edit session, "cy")
  expect planned(session) == [
    "insert user (name = 'cy')",
    "insert profile (user = 'cy')",
    "insert badge (profile = 'cy') -> id",
  ]
}

test "after a revert, references from before and after the delete both lead to his profile" {
  var session = forum()
  bo = load_user(edit session, "bo")
  earlier = each(0, 1)
  for _ in 0..earlier { _ = create_badge(edit session) }
  session.delete(bo)
  _ = create_badge(edit session)
  session.revert(bo)
  _ = load_profile(edit session)
  expect planned(session) == List.filled(earlier + 1, "insert badge (profile = 'bo') -> id")
}
