// Renumbers very many lines in one save, to show that planning stays roughly linear.

import unitofwork { Parking, Reference, Schema, Session, Table }

const size = 100_000

fn main() {
  expect_writes("shift", renumbered(true, n => n + 1, n => n), size)
  expect_writes("rotation", renumbered(true, n => (n + 1) % size, n => n), size + 1)
  expect_writes("reversal", renumbered(true, n => size - 1 - n, n => n), size + size / 2)

  // A chain of ranks, which can't be parked, makes one knot of all the swaps.
  expect_writes("knot", renumbered(true, n => size - 1 - n, n => n + 1), size + size / 2)

  // With nothing to park, the ranks and the positions have to move in opposite orders.
  expect_writes("crossing", renumbered(false, n => n - 1, n => n + 1), 2 * size - 1)
  if members_in_the_way(renumbered(false, n => (n + 1) % size, n => n)) != 2 * size {
    panic("the refusal didn't name every line's order and position")
  }

  expect_writes("merger", merger(), 3 * size + 1)
}

// Very many stale customers have the same email, and each one's order moves to a new customer who
// takes it.
fn merger() -> Session {
  var session = Session(Schema([
    Table {
      name: "customer",
      key: :generated("id"),
      unique: [["email"]],
      parking: [Parking.at_null("email")],
    },
    Table {
      name: "order",
      key: :generated("id"),
      references: [Reference.required("customer", "customer")],
    },
  ]))

  heir = session.create("customer", [("id", :int(size)), ("email", :text("ann@x"))])
  for id in 0..size {
    session.delete(session.load("customer", [("id", :int(id)), ("email", :text("ann@x"))]))
    session.link(
      session.load("order", [("id", :int(id)), ("customer", :int(id))]),
      "customer",
      heir,
    )
  }

  session
}

// A session in which each line has been given another position and rank.
fn renumbered(can_park: Bool, position: fn(Int) -> Int, rank: fn(Int) -> Int) -> Session {
  var session = Session(Schema([
    Table { name: "order", key: :generated("id") },
    Table {
      name: "line",
      key: :generated("id"),
      references: [Reference.required("order", "order")],
      unique: [["order", "pos"], ["rank"]],
      parking: if can_park { [Parking.at_spares("pos", from: -1)] } else { [] },
    },
  ]))

  for n in 0..size {
    line = session.load("line", [
      ("id", :int(n)),
      ("order", :int(1)),
      ("pos", :int(n)),
      ("rank", :int(n)),
    ])
    session.set(line, "pos", :int(position(n)))
    session.set(line, "rank", :int(rank(n)))
  }

  session
}

fn expect_writes(name: Str, session: Session, expected: Int) {
  var writes = 0
  saved = session.save(_ => {
    writes += 1
    none
  })

  if writes != expected or not saved.plan().is_empty() { panic("the {name} took {writes} writes") }
}

fn members_in_the_way(session: Session) -> Size {
  _ = session.plan() catch :no_order(members, _) { return members.size }
  0
}
