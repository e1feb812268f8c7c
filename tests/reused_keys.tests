// A Record stands for one record for good, whatever takes its key later.

import unitofwork { Record, Reference, Rejected, Schema, Session, Table }

import ./shop { planned }

// A session that has loaded the users 'ann' and 'bo'.
fn office() -> Session {
  var session = Session(Schema([
    Table { name: "user", key: :supplied(["login"]) },
    Table {
      name: "document",
      key: :generated("id"),
      references: [Reference.required("owner", "user"), Reference.optional("reviewer", "user")],
    },
    Table {
      name: "tag",
      key: :supplied(["user", "word"]),
      references: [Reference.required("user", "user")],
    },
  ]))

  _ = load_ann(edit session)
  _ = session.load("user", [("login", :text("bo"))])
  session
}

fn load_ann(edit session: Session) -> Record {
  session.load("user", [
    ("login", :text("ann")),
    ("name", :text("Ann")),
    ("state", :text("locked")),
  ])
}

fn load_document(edit session: Session, id: Int, owner: Str) -> Record {
  session.load("document", [("id", :int(id)), ("owner", :text(owner)), ("reviewer", :null)])
}

test "a deleted record doesn't come back when the database gives its key to another" {
  var session = office()
  mine = load_document(edit session, 1, "ann")
  session.delete(mine)
  session = session.save(_ => none)
  theirs = load_document(edit session, 1, "bo")
  expect theirs != mine and session.status(mine) == :absent
  expect session.delete(mine) fails Rejected { reason: :no_such_record, .. }
  expect planned(session) == []
}
