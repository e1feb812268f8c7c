// A database compares 1 and 1.0 as numbers, so a spare number has to avoid both.

import unitofwork { Record, Session, Value }

import ./forum { forum }
import ./shop { planned }

fn load_line(edit session: Session, id: Int, pos: Value) -> Record {
  session.load("line", [("id", :int(id)), ("order", :int(1)), ("pos", pos)])
}

test "a line isn't parked at a number that another has as a float" {
  var session = forum()
  (third, spare) = each((-1.0, -2), (-1.5, -1))
  first = load_line(edit session, 1, :float(1.0))
  second = load_line(edit session, 2, :float(2.0))
  _ = load_line(edit session, 3, :float(third))
  session.set(first, "pos", :float(2.0))
  session.set(second, "pos", :float(1.0))
  expect planned(session) == [
    "update line (id = 1) set pos = {spare}",
    "update line (id = 2) set pos = 1",
    "update line (id = 1) set pos = 2",
  ]
}
