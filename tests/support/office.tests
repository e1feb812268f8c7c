// A schema of users who are known by their logins, and so can be replaced, and their documents and
// tags.

import unitofwork { Record, Reference, Schema, Session, Table }

// A session that has loaded the users 'ann' and 'bo'.
pub fn office() -> Session {
  var session = Session(Schema([
    Table { name: "user", key: :supplied(["login"]) },
    Table {
      name: "document",
      key: :generated("id"),
      references: [Reference.required("owner", "user"), Reference.optional("reviewer", "user")],
    },
    Table {
      name: "tag",
      key: :supplied(["user", "word"]),
      references: [Reference.required("user", "user")],
    },
  ]))

  _ = load_ann(edit session)
  _ = session.load("user", [("login", :text("bo"))])
  session
}

pub fn load_ann(edit session: Session) -> Record {
  session.load("user", [
    ("login", :text("ann")),
    ("name", :text("Ann")),
    ("state", :text("locked")),
  ])
}

pub fn load_document(edit session: Session, id: Int, owner: Str) -> Record {
  session.load("document", [("id", :int(id)), ("owner", :text(owner)), ("reviewer", :null)])
}

pub fn user(session: Session, login: Str) -> Record {
  session.find("user", [:text(login)]) else panic("{login} is a user")
}

// Deletes a user, and creates one with the same login.
pub fn replace_user(edit session: Session, login: Str) -> Record {
  session.delete(user(session, login))
  session.create("user", [("login", :text(login))])
}
