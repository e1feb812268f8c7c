// A database compares 1 and 1.0 as numbers, so a spare number has to avoid both.

import random
import unitofwork { Parking, Schema, Session, Table, Value }

import ./support/common { planned }
import ./support/forum { forum }
import ./support/store { load_line }

test "a line isn't parked at a number that another has as a float" {
  var session = forum()
  (third, spare) = each((-1.0, -2), (-1.5, -1))
  first = load_line(edit session, 1, :float(1.0))
  second = load_line(edit session, 2, :float(2.0))
  _ = load_line(edit session, 3, :float(third))
  session.set(first, "pos", :float(2.0))
  session.set(second, "pos", :float(1.0))
  expect planned(session) == [
    "update line (id = 1) set pos = {spare}",
    "update line (id = 2) set pos = 1",
    "update line (id = 1) set pos = 2",
  ]
}

// A value as a database compares it, if it's a number.
fn number_in(value: Value) -> F64? {
  match value {
    :int(number) => F64(number)
    :float(number) => number
    else => none
  }
}

// Mostly a number that's near the spare ones.
fn any_position(edit rng: random.Rng) -> Value {
  number = 1 - rng.below(6)
  match rng.below(8) {
    0 | 1 => :int(number)
    2..=4 => :float(F64(number))
    5 => :float(F64(number) - 0.5)
    6 => :text("{number}")
    else => :float(rng.choice([-0.0, 0.0 / 0.0, -F64.infinity(), -1e300]) else 0.0)
  }
}

test "a spare is the first number that no record has, as stored or as wanted, of either kind" {
  var rng = random.new(1)
  for _ in 0..1000 {
    parking: List<Parking> = [Parking.at_spares("pos", from: 0)]
    unique: List<List<Text>> = [["order", "pos"]]
    var session = Session(Schema([Table { name: "line", key: :generated("id"), unique, parking }]))
    (first, second) = (load_line(edit session, 1, :int(8)), load_line(edit session, 2, :int(9)))
    session.set(first, "pos", :int(9))
    session.set(second, "pos", :int(8))

    // Each of the other lines has an order of its own, and is kept, moved, deleted or new.
    var held = List<Value>()
    for id in 3..9 {
      (stored, wanted) = (any_position(edit rng), any_position(edit rng))
      fields: List<(Text, Value)> = [("id", :int(id)), ("order", :int(id)), ("pos", stored)]
      kind = rng.below(4)
      line = if kind == 0 { session.create("line", fields) } else { session.load("line", fields) }
      if kind == 1 { session.delete(line) }
      if kind == 2 { session.set(line, "pos", wanted) }
      held.append(if kind == 2 { [stored, wanted] } else { [stored] })
    }

    var spare = 0
    while held.any(value => number_in(value) == F64(spare)) { spare -= 1 }
    expect planned(session).has("update line (id = 1) set pos = {spare}")
  }
}
