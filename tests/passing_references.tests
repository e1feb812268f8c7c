// A reference to a record whose key refers to another mustn't pass to that one's replacement.

import random
import unitofwork { Record, Reference, Rejected, Schema, Session, Table }

import ./support/common { planned, refusal }
import ./support/forum { create_user, forum, load_user }

fn create_badge(edit session: Session, user: Str = "bo") -> Record {
  session.create("badge", [("profile", :text(user))])
}

fn create_profile(edit session: Session, user: Str = "bo") -> Record {
  session.create("profile", [("user", :text(user))])
}

fn load_profile(edit session: Session) -> Record {
  session.load("profile", [("user", :text("bo"))])
}

const five_writes: List<Text> = [
  "delete profile (user = 'bo')",
  "delete user (name = 'bo')",
  "insert user (name = 'bo')",
  "insert profile (user = 'bo')",
  "insert badge (profile = 'bo') -> id",
]

test "a reference from before the delete stays with the old profile, until it's set again" {
  var session = forum()
  bo = load_user(edit session, "bo")
  badge = create_badge(edit session)
  session.delete(bo)
  _ = create_user(edit session, "bo")
  _ = create_profile(edit session)
  refused = "{session.name(badge)} refers by profile to profile 'bo', which is deleted or isn't in the session"
  expect refusal(session) == refused

  old_profile = load_profile(edit session)
  session.delete(old_profile)
  expect refusal(session) == refused and session.target(badge, "profile") == old_profile
  session.set(badge, "profile", :text("bo"))
  expect planned(session) == five_writes
}

test "it stays behind even if the deleted user was new" {
  var session = forum()
  cy = create_user(edit session, "cy")
  badge = create_badge(edit session, "cy")
  session.delete(cy)
  _ = create_user(edit session, "cy")
  _ = create_profile(edit session, "cy")
  expect session.plan() fails :dangling_reference(member, _)
    and (member.record, member.field) == (badge, "profile")

  session.set(badge, "profile", :text("cy"))
  expect planned(session) == [
    "insert user (name = 'cy')",
    "insert profile (user = 'cy')",
    "insert badge (profile = 'cy') -> id",
  ]
}

test "a reference from after the delete means the new profile" {
  var session = forum()
  session.delete(load_user(edit session, "bo"))
  _ = create_badge(edit session)
  _ = create_user(edit session, "bo")
  _ = create_profile(edit session)
  session.delete(load_profile(edit session))
  expect planned(session) == five_writes
}

test "if nothing is deleted, a reference may come before its target and that one's own" {
  var session = forum()
  _ = create_badge(edit session, "cy")
  _ = create_profile(edit session, "cy")
  _ = create_user(edit session, "cy")
  expect planned(session) == [
    "insert user (name = 'cy')",
    "insert profile (user = 'cy')",
    "insert badge (profile = 'cy') -> id",
  ]
}

test "after a revert, references from before and after the delete both lead to his profile" {
  var session = forum()
  bo = load_user(edit session, "bo")
  earlier = each(0, 1)
  for _ in 0..earlier { _ = create_badge(edit session) }
  session.delete(bo)
  _ = create_badge(edit session)
  session.revert(bo)
  _ = load_profile(edit session)
  expect planned(session) == List.filled(earlier + 1, "insert badge (profile = 'bo') -> id")
}

test "a reference that stayed behind is good again once the replacement is called off" {
  var session = forum()
  bo = load_user(edit session, "bo")
  earlier = create_badge(edit session)
  session.delete(bo)
  later = create_badge(edit session)
  (user, profile) = (create_user(edit session, "bo"), create_profile(edit session))
  expect session.target(later, "profile") == profile
    and session.target(earlier, "profile") != profile

  for record in [profile, user, bo] { session.revert(record) }
  old_profile = load_profile(edit session)
  expect session.target(earlier, "profile") == old_profile
  expect session.plan() fails :meant_replacement(member) and member.record == later
}

test "setting it again moves it even in a new record's key, before or after the profile is created" {
  var session = chain()
  user = session.load("user", [("id", :int(1))])
  theme = session.create("theme", [("id", :int(1))])
  session.delete(user)
  _ = session.create("user", [("id", :int(1))])
  is_early = each(false, true)
  if is_early { session.set(theme, "id", :int(1)) }
  profile = session.create("profile", [("id", :int(1))])
  expect (session.target(theme, "id") == profile) == is_early
  session.set(theme, "id", :int(1))
  expect session.target(theme, "id") == profile and planned(session).size == 4
}

// Each table's key is a reference to the one before.
const levels: List<Text> = ["user", "profile", "theme", "font"]

fn chain() -> Session {
  var tables = List.filled_by(levels.size, level => Table {
    name: levels[level],
    key: :supplied(["id"]),
    references: if level == 0 { [] } else { [Reference.required("id", levels[level - 1])] },
  })

  references = levels.map(level => Reference.optional(level, level))
  Session(Schema(tables + [Table { name: "badge", key: :generated("id"), references }]))
}

// Deletes the record at one level, after giving a badge the keys from there on. The records from
// there on are then created, and the old ones loaded and deleted or not, in any order.
fn replace_in_any_order(edit rng: random.Rng) {
  var session = chain()
  top = rng.below(levels.size - 1)
  badge = session.create("badge", levels[top..].map(level => (copy level, :int(1))))
  session.delete(session.load(levels[top], [("id", :int(1))]))

  var steps = levels[top..].flat_map(level => [(copy level, true), (copy level, false)])
  rng.shuffle(edit steps)
  for (level, creates) in steps {
    // A record that the session knows to be stored has to be deleted before its key is taken.
    is_known = session.find(level, [:int(1)]) is some(record) and session.status(record) is not :new
    if (is_known and creates) or (not creates and rng.below(2) == 0) {
      // A row can't be loaded beside a new record whose key leads to the same records as its own.
      old_one = session.load(level, [
        ("id", :int(1)),
      ]) catch Rejected { reason: :duplicate_key, .. } {
        expect not creates
        continue
      }

      if session.status(old_one) is not :deleted { session.delete(old_one) }
    }

    if creates { _ = session.create(level, [("id", :int(1))]) }
  }

  var above: Record? = none
  for level in levels[top..] {
    new_one = session.find(level, [:int(1)]) else panic("it was created")

    // One that was created too early belongs to the old record above it, and can't be saved.
    if above is not none and session.target(new_one, "id") != above {
      expect session.plan() fails :dangling_reference(_, _)
      return
    }

    above = new_one
    expect session.target(badge, level) != new_one
    expect session.plan() fails :dangling_reference(_, _)
    session.set(badge, level, :int(1))
    expect session.target(badge, level) == new_one
  }
}

test "a new record gets no referrer from a deleted one, in whatever order they're loaded" {
  var rng = random.new(1)
  for _ in 0..1000 { replace_in_any_order(edit rng) }
}
