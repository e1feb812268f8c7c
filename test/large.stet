// Inserts and then deletes one very long loop, to show that neither time nor the stack runs out.

import unitofwork { Record, Reference, Schema, Session, Table, Value }

const size = 200_000

fn main() {
  references = [Reference.required("next", "node"), Reference.optional("other", "node")]
  var session = Session(Schema([Table { name: "node", key: :generated("id"), references }]))
  nodes = List.filled_by(size, n => session.create("node", [("n", :int(n))]))
  for n, node in nodes { session.link(node, "next", nodes[(n + 1) % size]) }
  if loop_size(session) != size { panic("the loop wasn't named in full") }

  // One optional link in the loop costs one more write each way.
  session.link(nodes[size - 1], "next", session.assume_stored("node", [:int(0)]))
  session.link(nodes[size - 1], "other", nodes[0])
  session = saved(session, size + 1)
  for node in nodes { session.delete(node) }
  _ = saved(session, size + 1)
}

fn loop_size(session: Session) -> Size {
  _ = session.plan() catch :new_loop(members) { return members.size }
  0
}

fn saved(session: Session, expected_writes: Size) -> Session {
  var writes = 0
  after = session.save(_ => {
    writes += 1
    Value.int(writes)
  })

  if writes != expected_writes { panic("there were {writes} writes") }
  after
}
