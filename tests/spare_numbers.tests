// Choosing the spare number that a field is parked at.

import random
import unitofwork { Parking, Schema, Session, Table, Value }

import ./support/common { Log, fail_to_save, planned, refusal, row }
import ./support/desks { desks, edit_desk, load_desk, swap_desks }
import ./support/forum { forum }
import ./support/store { load_line, move_line, store }

test "a swap parks one line, and a save that fails does so again" {
  var session = store()
  move_line(edit session, 1, 2)
  move_line(edit session, 2, 1)
  fail_to_save(session, after_writes: 1)
  var log = Log {}
  saved = log.save(session)
  expect log.writes == [
    "update line (id = 1) set pos = -1",
    "update line (id = 2) set pos = 1",
    "update line (id = 1) set pos = 2",
  ]

  expect saved.get(row(saved, "line", 1), "pos") == :int(2)
  expect saved.get(row(saved, "line", 2), "pos") == :int(1)
  expect planned(saved) == []

  move_line(edit session, 3, -1)
  expect planned(session) == [
    "update line (id = 1) set pos = -2",
    "update line (id = 2) set pos = 1",
    "update line (id = 1) set pos = 2",
    "update line (id = 3) set pos = -1",
  ]
}

fn parkings(session: Session) -> List<Text> {
  planned(session).filter(write => write.contains("x = -") or write.contains("y = -"))
}

test "each parking of a field takes its next spare number, and each save starts again" {
  var session =
    desks([["x"], ["y"]], [Parking.at_spares("x", from: -1), Parking.at_spares("y", from: -2)])
  session.delete(load_desk(edit session, -2))
  edit_desk(edit session, -3, [("x", 9), ("y", 9)])
  swap_desks(edit session, "x", [(1, 2), (3, 4)])
  swap_desks(edit session, "y", [(5, 6)])
  expect parkings(session) == [
    "update desk (id = 1) set x = -1",
    "update desk (id = 3) set x = -4",
    "update desk (id = 5) set y = -4",
  ]

  session = session.save(_ => none)
  swap_desks(edit session, "x", [(11, 12), (13, 14)])
  expect parkings(session)
    == ["update desk (id = 11) set x = -1", "update desk (id = 13) set x = -2"]
}

test "a save that runs out of spare numbers is refused" {
  var session = desks([["x"]], [Parking.at_spares("x", from: Int.min_value())])
  swap_desks(edit session, "x", [(1, 2)])
  expect planned(session).size == 3
  swap_desks(edit session, "x", [(3, 4)])
  expect refusal(session) == "unique fields leave no order for the writes: desk 3 (x)"
}

// A database compares 1 and 1.0 as numbers, so a spare number has to avoid both.
test "a line isn't parked at a number that another has as a float" {
  var session = forum()
  (third, spare) = each((-1.0, -2), (-1.5, -1))
  first = load_line(edit session, 1, :float(1.0))
  second = load_line(edit session, 2, :float(2.0))
  _ = load_line(edit session, 3, :float(third))
  session.set(first, "pos", :float(2.0))
  session.set(second, "pos", :float(1.0))
  expect planned(session) == [
    "update line (id = 1) set pos = {spare}",
    "update line (id = 2) set pos = 1",
    "update line (id = 1) set pos = 2",
  ]
}

// A value as a database compares it, if it's a number.
fn number_in(value: Value) -> F64? {
  match value {
    :int(number) => F64(number)
    :float(number) => number
    else => none
  }
}

// Mostly a number that's near the spare ones.
fn any_position(edit rng: random.Rng) -> Value {
  number = 1 - rng.below(6)
  match rng.below(8) {
    0 | 1 => :int(number)
    2..=4 => :float(F64(number))
    5 => :float(F64(number) - 0.5)
    6 => :text("{number}")
    else => :float(rng.choice([-0.0, 0.0 / 0.0, -F64.infinity(), -1e300]) else 0.0)
  }
}

test "a spare is the first number that no record has, as stored or as wanted, of either kind" {
  var rng = random.new(1)
  for _ in 0..1000 {
    parking: List<Parking> = [Parking.at_spares("pos", from: 0)]
    unique: List<List<Text>> = [["order", "pos"]]
    var session = Session(Schema([Table { name: "line", key: :generated("id"), unique, parking }]))
    (first, second) = (load_line(edit session, 1, :int(8)), load_line(edit session, 2, :int(9)))
    session.set(first, "pos", :int(9))
    session.set(second, "pos", :int(8))

    // Each of the other lines has an order of its own, and is kept, moved, deleted or new.
    var held = List<Value>()
    for id in 3..9 {
      (stored, wanted) = (any_position(edit rng), any_position(edit rng))
      fields: List<(Text, Value)> = [("id", :int(id)), ("order", :int(id)), ("pos", stored)]
      kind = rng.below(4)
      line = if kind == 0 { session.create("line", fields) } else { session.load("line", fields) }
      if kind == 1 { session.delete(line) }
      if kind == 2 { session.set(line, "pos", wanted) }
      held.append(if kind == 2 { [stored, wanted] } else { [stored] })
    }

    var spare = 0
    while held.any(value => number_in(value) == F64(spare)) { spare -= 1 }
    expect planned(session).has("update line (id = 1) set pos = {spare}")
  }
}
