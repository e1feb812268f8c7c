// A Record stands for one record for good, whatever takes its key later.

import unitofwork { Record, Reference, Rejected, Schema, Session, Table }

import ./shop { planned }

// A session that has loaded the users 'ann' and 'bo'.
fn office() -> Session {
  var session = Session(Schema([
    Table { name: "user", key: :supplied(["login"]) },
    Table {
      name: "document",
      key: :generated("id"),
      references: [Reference.required("owner", "user"), Reference.optional("reviewer", "user")],
    },
    Table {
      name: "tag",
      key: :supplied(["user", "word"]),
      references: [Reference.required("user", "user")],
    },
  ]))

  _ = load_ann(edit session)
  _ = session.load("user", [("login", :text("bo"))])
  session
}

fn load_ann(edit session: Session) -> Record {
  session.load("user", [
    ("login", :text("ann")),
    ("name", :text("Ann")),
    ("state", :text("locked")),
  ])
}

fn load_document(edit session: Session, id: Int, owner: Str) -> Record {
  session.load("document", [("id", :int(id)), ("owner", :text(owner)), ("reviewer", :null)])
}

test "a deleted record doesn't come back when the database gives its key to another" {
  var session = office()
  mine = load_document(edit session, 1, "ann")
  session.delete(mine)
  session = session.save(_ => none)
  theirs = load_document(edit session, 1, "bo")
  expect theirs != mine and session.status(mine) == :absent
  expect session.delete(mine) fails Rejected { reason: :no_such_record, .. }
  expect planned(session) == []
}

test "nor does one that was never saved, and what referred to it still does" {
  var session = office()
  cy = session.create("user", [("login", :text("cy"))])
  tag = session.create("tag", [("user", :text("cy")), ("word", :text("x"))])
  session.delete(cy)
  other = match each(0..3) {
    0 => session.create("user", [("login", :text("cy"))])
    1 => session.load("user", [("login", :text("cy"))])
    else => session.assume_stored("user", [:text("cy")])
  }

  expect other != cy and session.status(cy) == :absent
  expect session.find("user", [:text("cy")]) == other
  expect session.find("tag", [:text("cy"), :text("x")]) == tag and session.target(tag, "user") == cy
  expect session.plan() fails :dangling_reference(_, "user 'cy'")
}
