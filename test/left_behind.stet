// Leaves very many references behind and mends as many, which would take minutes if one call's time
// grew with the session.

import unitofwork { Record, Reference, Schema, Session, Table }

const size = 100_000

fn main() {
  var session = Session(Schema([
    Table { name: "user", key: :supplied(["id"]) },
    Table {
      name: "profile",
      key: :supplied(["id"]),
      references: [Reference.required("id", "user")],
    },
    Table {
      name: "badge",
      key: :generated("id"),
      references: [Reference.required("profile", "profile")],
    },
  ]))

  // With a numeral among the keys, every load has to look for its twin.
  _ = session.load("user", [("id", :text("-1"))])
  users = List.filled_by(size, id => session.load("user", [("id", :int(id))]))
  earlier = List.filled_by(size, id => create_badge(edit session, id))
  crowd = List.filled_by(size, _ => create_badge(edit session, 0))
  for user in users { session.delete(user) }

  // One profile is created over and over, while a crowd of badges waits for the old one.
  for _ in 0..size { session.delete(session.create("profile", [("id", :int(0))])) }
  for id in 0..size {
    later = create_badge(edit session, id)
    profile = session.create("profile", [("id", :int(id))])
    if session.target(later, "profile") != profile { panic("a later badge stayed behind") }
    if session.target(earlier[id], "profile") == profile { panic("an earlier badge passed") }

    session.revert(users[id])
    session.set(profile, "id", :int(id))
    session.link(earlier[id], "profile", profile)
  }

  for badge in crowd { session.set(badge, "profile", :int(0)) }
  writes = session.plan().size
  if writes != 4 * size { panic("there were {writes} writes") }
}

fn create_badge(edit session: Session, profile: Int) -> Record {
  session.create("badge", [("profile", :int(profile))])
}
