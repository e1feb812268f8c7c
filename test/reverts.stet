// Reverts very many records one by one, which would take minutes if a revert's time grew with the
// session.

import unitofwork { Record, Rejected, Schema, Session, Table }

const size = 200_000

fn main() {
  var session = Session(Schema([Table { name: "user", key: :supplied(["id"]), unique: [["n"]] }]))
  users = List.filled_by(size, id => session.load("user", [("id", :int(id)), ("n", :int(id))]))
  for user in users { session.set(user, "n", :int(-1)) }
  for user in users { session.revert(user) }
  if not session.plan().is_empty() { panic("a change is left") }

  // One key is reused very many times, and then every user is replaced.
  for user in users { session.delete(user) }
  for _ in 0..size {
    replacement = session.create("user", [("id", :int(0))])
    expect_no_revert(edit session, users[0])
    session.revert(replacement)
  }

  replacements = List.filled_by(size, id => session.create("user", [("id", :int(id))]))
  for id, user in users {
    expect_no_revert(edit session, user)
    session.revert(replacements[id])
    session.revert(user)
  }

  if not session.plan().is_empty() { panic("a delete or an insert is left") }
}

fn expect_no_revert(edit session: Session, user: Record) {
  session.revert(user) catch Rejected { reason: :duplicate_key, .. } { return }
  panic("a user came back beside its replacement")
}
