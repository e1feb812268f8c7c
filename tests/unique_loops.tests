// Loops of waits that run through several sets, or through sets and references.

import unitofwork { Parking, Reference, Schema, Session, Table }

import ./support/common { planned, refusal, row }
import ./support/desks { desks, edit_desk, load_desk, swap_desks }

test "an optional reference is parked at null without being declared so" {
  var session = desks([["guest"]])
  edit_desk(edit session, 1, [("guest", 2)])
  edit_desk(edit session, 2, [("guest", 1)])
  expect planned(session) == [
    "update desk (id = 1) set guest = null",
    "update desk (id = 2) set guest = 1",
    "update desk (id = 1) set guest = 2",
  ]
}

test "even if it has no change of its own" {
  var session = desks([["guest", "x"]])
  _ = session.load("desk", [
    ("id", :int(2)),
    ("owner", :int(2)),
    ("guest", :int(1)),
    ("x", :int(2)),
  ])
  session.set(row(session, "desk", 2), "x", :int(1))
  edit_desk(edit session, 1, [("x", 2), ("y", 7)])
  expect planned(session) == [
    "update desk (id = 2) set guest = null",
    "update desk (id = 1) set x = 2, y = 7",
    "update desk (id = 2) set x = 1, guest = 1",
  ]
}

test "a record's sets may go in different writes, unless they share a changed field" {
  is_tied = each(false, true)
  var session = desks(if is_tied { [["x"], ["y"], ["x", "y"]] } else { [["x"], ["y"]] })
  edit_desk(edit session, 1, [("x", 5), ("y", 2), ("z", 0)])
  edit_desk(edit session, 2, [("x", 1), ("y", 5)])
  if is_tied {
    expect refusal(session)
      == "unique fields leave no order for the writes: desk 2 (x), desk 1 (x), desk 1 (y), desk 2 (y)"
    return
  }

  expect planned(session) == [
    "update desk (id = 1) set x = 5",
    "update desk (id = 2) set x = 1, y = 5",
    "update desk (id = 1) set y = 2, z = 0",
  ]
}

test "a set's changed fields stay together when a replacement splits its record's update" {
  var session = desks([["owner", "x"]])
  _ = load_desk(edit session, 1)
  session.delete(row(session, "user", 1))
  _ = session.create("user", [("id", :int(1))])
  edit_desk(edit session, 1, [("owner", 2), ("guest", 1), ("x", 5), ("y", 5)])
  expect planned(session) == [
    "update desk (id = 1) set x = 5, owner = 2, guest = null",
    "delete user (id = 1)",
    "insert user (id = 1)",
    "update desk (id = 1) set y = 5, guest = 1",
  ]
}

test "a loop of new records is still broken at its optional reference" {
  var session = Session(Schema([
    Table {
      name: "node",
      key: :generated("id"),
      references: [Reference.optional("next", "node")],
      unique: [["x"]],
    },
  ]))

  session.delete(session.load("node", [("id", :int(1)), ("next", :null), ("x", :int(1))]))
  node = session.create("node", [("x", :int(1))])
  session.link(node, "next", node)
  expect planned(session) == [
    "delete node (id = 1)",
    "insert node (x = 1, next = null) -> id",
    "update node (id = #1) set next = #1",
  ]
}

test "one update parks all that a loop needs" {
  var session = desks([["x"], ["y"]], [Parking.at_spares("x", from: -1), Parking.at_null("y")])
  for field in ["x", "y"] { swap_desks(edit session, field, [(1, 2)]) }
  expect planned(session) == [
    "update desk (id = 1) set x = -1, y = null",
    "update desk (id = 2) set x = 1, y = 1",
    "update desk (id = 1) set x = 2, y = 2",
  ]
}

test "a loop is broken at the record that can give up all that's needed of it" {
  var session = desks([["x"], ["y"]], [Parking.at_spares("x", from: -1)])
  swap_desks(edit session, "x", [(1, 2)])
  edit_desk(edit session, 1, [("y", 3)])
  edit_desk(edit session, 2, [("y", 1)])
  edit_desk(edit session, 3, [("y", 9)])
  expect planned(session).size == 4
}

test "two loops that share a record cost no more than one update each" {
  var session =
    desks([["x"], ["y"]], [Parking.at_spares("x", from: -1), Parking.at_spares("y", from: -1)])
  for id in 1..=9 { edit_desk(edit session, id, [("x", id % 9 + 1)]) }
  for id in 9..=17 { edit_desk(edit session, id, [("y", (id - 8) % 9 + 9)]) }
  expect planned(session).size <= 17 + 2
}
