// Many databases ignore case in names, so a field mustn't get past the checks by another spelling.

import unitofwork { BadSchema, Reference, Rejected, Schema, Table }

import ./forum { forum }
import ./shop { planned }

test "a key, a reference or a unique field is rejected in another case, and other names aren't" {
  var session = forum()
  order = session.load("order", [("id", :int(1)), ("customer", :null)])
  expect session.set(order, "Customer", :int(1)) fails Rejected { subject: "order.Customer", .. }
  expect session.set(order, "ID", :int(20)) fails Rejected { subject: "order.ID", .. }
  expect session.create("customer", [("Email", :text("ann@x"))]) fails Rejected(e)
    and e.subject == "customer.Email"
  expect session.load("order", [
    ("id", :int(2)),
    ("customer", :null),
    ("CUSTOMER", :int(1)),
  ]) fails Rejected { subject: "order.CUSTOMER", .. }
  expect planned(session) == []

  session.set(order, "Note", :text("rush"))
  expect planned(session) == ["update order (id = 1) set Note = 'rush'"]
}

test "a table can't spell one field in two ways" {
  expect Schema([
    Table { name: "order", key: :generated("id") },
    Table {
      name: "line",
      key: :generated("id"),
      references: [Reference.required("order", "order")],
      unique: [["Order", "pos"]],
    },
  ]) fails BadSchema { table_name: "line", field: some("Order"), .. }
}
