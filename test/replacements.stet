// Replaces very many records in one save, to show that planning stays roughly linear.

import unitofwork { Record, Reference, Schema, Session, Table }

const size = 100_000

fn main() {
  var session = Session(Schema([
    Table { name: "user", key: :supplied(["id"]) },
    Table {
      name: "document",
      key: :generated("id"),
      references: [Reference.required("owner", "user"), Reference.optional("reviewer", "user")],
    },
  ]))

  // Each document moves to the next user's replacement, and the last to the first's.
  users = List.filled_by(size, id => session.load("user", [("id", :int(id))]))
  documents = List.filled_by(size, id => {
    session.load("document", [("id", :int(id)), ("owner", :int(id)), ("reviewer", :int(size - 1))])
  })

  for id, user in users {
    session.delete(user)
    _ = session.create("user", [("id", :int(id))])
  }

  for id, document in documents {
    session.set(document, "owner", :int((id + 1) % size))
    session.set(document, "reviewer", :int(size - 1))
  }

  if members_in_the_way(session) != size { panic("the refusal didn't name every document") }

  // Without the last document there's an order, in which the users are replaced one by one. The
  // reviewer goes first, so each other document is updated twice.
  session.delete(documents[size - 1])
  writes = session.plan().size
  if writes != 2 * size + 2 * (size - 1) + 1 { panic("there were {writes} writes") }
  session = session.save(_ => none)

  // One key can be reused any number of times.
  for _ in 0..size { session.delete(session.create("user", [("id", :int(size))])) }
  if not session.plan().is_empty() { panic("there's something left to write") }
}

fn members_in_the_way(session: Session) -> Size {
  _ = session.plan() catch :no_order(members, _) { return members.size }
  0
}
