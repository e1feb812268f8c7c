// A table of desks, whose unique sets and parking each test chooses.

import unitofwork { Parking, Record, Reference, Schema, Session, Table, Value }

// A session that has loaded the users 1, 2 and 3.
pub fn desks(unique: List<List<Text>>, parking: List<Parking> = []) -> Session {
  references: List<Reference> = [
    Reference.required("owner", "user"),
    Reference.optional("guest", "user"),
  ]
  var session = Session(Schema([
    Table { name: "user", key: :supplied(["id"]) },
    Table { name: "desk", key: :generated("id"), references, unique, parking },
  ]))

  for id in 1..=3 { _ = session.load("user", [("id", :int(id))]) }
  session
}

// Every field of the desk starts as its id.
pub fn load_desk(edit session: Session, id: Int) -> Record {
  fields: List<Text> = ["id", "owner", "guest", "x", "y"]
  session.load("desk", fields.map(field => (copy field, Value.int(id))))
}

pub fn edit_desk(edit session: Session, id: Int, fields: [(Text, Int)]) {
  desk = load_desk(edit session, id)
  for (field, number) in fields { session.set(desk, field, :int(number)) }
}

// Has each pair of desks swap the values of a field.
pub fn swap_desks(edit session: Session, field: Str, pairs: [(Int, Int)]) {
  for (a, b) in pairs {
    edit_desk(edit session, a, [(field, b)])
    edit_desk(edit session, b, [(field, a)])
  }
}
