// A database may take 7 and '7' for one key, so a session mustn't know both as stored.

import unitofwork { Record, Rejected, Session, Value }

import ./forum { forum }
import ./shop { refusal }

fn load_customer(edit session: Session, id: Value) -> Record fails Rejected {
  session.load("customer", [("id", id), ("email", :null)])
}

fn load_order(edit session: Session, customer: Value) -> Record fails Rejected {
  session.load("order", [("id", :int(2)), ("customer", customer)])
}

test "a reference can't be loaded as text if its target's key is that number" {
  var session = forum()
  customer = load_customer(edit session, :int(7))
  expect load_order(edit session, :text("7")) fails Rejected(e)
    and e.subject == "order.customer ('7' and 7)"
  expect session.find("order", [:int(2)]) is none
  expect session.assume_stored("customer", [:text("7")]) fails Rejected(e)
    and e.subject == "customer.id ('7' and 7)"

  session.delete(customer)
  expect load_order(edit session, :text("7")) fails Rejected { .. }
  _ = load_order(edit session, :int(7))
  expect refusal(session)
    == "order 2 refers by customer to customer 7, which is deleted or isn't in the session"
}

test "nor the number after the text, though other look-alikes pass" {
  var session = forum()
  _ = load_order(edit session, :text("7"))
  expect load_customer(edit session, :int(7)) fails Rejected(e)
    and e.subject == "customer.id (7 and '7')"
  expect session.assume_stored("customer", [:int(8)])
    != session.assume_stored("customer", [:text("08")])
}
