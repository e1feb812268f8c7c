// Opens a new department, whose manager also works in it, and closes an old one.

import unitofwork { Reference, Schema, Session, Table, Value, Write }

// Stands in for a database. A real one would run a statement for each write, in one transaction.
type Printer { last_key: Int }

fn Printer.perform(edit self, write: Write<Value>) -> Value? {
  if write is :insert(insert) and insert.generated_key is not none {
    @last_key += 1
    Console.print("{write} = {@last_key}")
    return :int(@last_key)
  }

  Console.print("{write}")
  none
}

fn main() {
  var session = Session(Schema([
    Table {
      name: "department",
      key: :generated("id"),
      references: [Reference.optional("manager", "employee")],
    },
    Table {
      name: "employee",
      key: :generated("id"),
      references: [Reference.required("department", "department")],
    },
  ]))

  sales = session.load("department", [("id", :int(1)), ("manager", :null)])
  ann = session.load("employee", [("id", :int(2)), ("department", :int(1))])
  session.delete(sales)

  // Ann still works there, so this can't be saved yet.
  _ = session.plan() catch refusal { Console.print("refused: {refusal}") }

  bo = session.create("employee", [("name", :text("Bo"))])
  research = session.create("department", [("name", :text("Research"))], links: [("manager", bo)])
  session.link(bo, "department", research)
  session.link(ann, "department", research)

  var database = Printer { last_key: 100 }
  session = session.save(write => database.perform(write))
  Console.print("Bo is now {session.name(bo)}")
}
