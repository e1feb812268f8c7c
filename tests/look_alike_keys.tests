// A database may take 7 and '7' for one key, so a session mustn't know both as stored.

import random
import unitofwork { Field, Record, Reference, Rejected, Schema, Session, Table, Value }

import ./support/database { key_names }
import ./support/common { planned, refusal }
import ./support/forum { forum }
import ./support/store { load_customer }

fn load_order_for(edit session: Session, customer: Value) -> Record fails Rejected {
  session.load("order", [("id", :int(2)), ("customer", customer)])
}

test "a reference can't be loaded as text if its target's key is that number" {
  var session = forum()
  customer = load_customer(edit session, 7, "ann@x")
  expect load_order_for(edit session, :text("7")) fails Rejected(e)
    and e.subject == "order.customer ('7' and 7)"
  expect session.find("order", [:int(2)]) is none
  expect session.assume_stored("customer", [:text("7")]) fails Rejected(e)
    and e.subject == "customer.id ('7' and 7)"

  session.delete(customer)
  expect load_order_for(edit session, :text("7")) fails Rejected { reason: :number_and_text, .. }
  _ = load_order_for(edit session, :int(7))
  expect refusal(session)
    == "order 2 refers by customer to customer 7, which is deleted or isn't in the session"
}

test "nor the number after the text, though other look-alikes pass" {
  var session = forum()
  _ = load_order_for(edit session, :text("7"))
  expect load_customer(edit session, 7, "ann@x") fails Rejected(e)
    and e.subject == "customer.id (7 and '7')"
  expect session.assume_stored("customer", [:int(8)])
    != session.assume_stored("customer", [:text("08")])
}

test "a reference can be set to a number's text, which then means another record" {
  var session = forum()
  _ = load_customer(edit session, 7, "ann@x")
  order = session.load("order", [("id", :int(1)), ("customer", :null)])
  session.set(order, "customer", :text("7"))
  expect refusal(session)
    == "order 1 refers by customer to customer '7', which is deleted or isn't in the session"

  session.set(order, "customer", :int(7))
  expect planned(session) == ["update order (id = 1) set customer = 7"]
}

test "a plain field of a composite key may be both a number and its text" {
  var session = forum()
  expect session.load("tag", [("user", :text("ann")), ("word", :int(7))])
    != session.load("tag", [("user", :text("ann")), ("word", :text("7"))])
}

// Each number and its plain text, and then some values that have no such twin.
const twins: List<(Int, Text)> = [
  (7, "7"),
  (0, "0"),
  (-7, "-7"),
  (Int.min_value(), "-9223372036854775808"),
]

const loners: List<Text> = ["07", "+7", "-0", "7.0", " 7", "", "9223372036854775808"]

fn any_key(edit rng: random.Rng) -> Value {
  (number, text) = twins[rng.below(twins.size)]
  match rng.below(6) {
    0 | 1 => :int(number)
    2 | 3 => :text(text)
    4 => :text(loners[rng.below(loners.size)])
    else => :bytes(copy text.bytes)
  }
}

// A key can be given as a record's own, in a reference, or in a key that's made of references.
fn tables() -> List<Table> {
  [
    Table { name: "user", key: :generated("id"), references: [Reference.optional("boss", "user")] },
    Table { name: "topic", key: :supplied(["code"]) },
    Table {
      name: "wallet",
      key: :supplied(["user"]),
      references: [Reference.required("user", "user")],
    },
    Table {
      name: "card",
      key: :supplied(["wallet"]),
      references: [Reference.required("wallet", "wallet")],
    },
    Table {
      name: "vote",
      key: :supplied(["day", "card"]),
      references: [
        Reference.required("card", "card"),
        Reference.optional("user", "user"),
        Reference.optional("topic", "topic"),
      ],
    },
  ]
}

// The table whose key a field gives in the end, and that key as it's shown.
type Mention = (Text, Text)

fn mention(field: Field) -> Mention? {
  match field.0 {
    "day" => none
    "code" | "topic" => ("topic", "{field.1}")
    else => ("user", "{field.1}")
  }
}

// Loads or vouches for a random row. It should be rejected just if a number and its text would then
// both be known.
fn tell(edit session: Session, edit known: Set<Mention>, edit rng: random.Rng) -> Record? {
  table = rng.choice(tables()) else panic("there are tables")
  loads = rng.below(2) == 0
  references = if loads { table.references.map(each => copy each.field) } else { [] }
  fields = Set.of(key_names(table) + references).keys().map(name => (copy name, any_key(edit rng)))
  key = fields[..key_names(table).size].map(field => copy field.1)
  after = known.union(Set.of(fields.filter_map(mention)))
  complaints = fields.flat_map(field => {
    (root, shown) = mention(field) else return []
    twins
      .flat_map(((number, text)) => [("{number}", "'{text}'"), ("'{text}'", "{number}")])
      .filter(((one, other)) => one == shown and after.has((root, other)))
      .map(((one, other)) => "{table.name}.{field.0} ({one} and {other})")
  })

  before = session.find(table.name, key)
  record = (if loads {
    session.load(table.name, fields)
  } else {
    session.assume_stored(table.name, key)
  }) catch e {
    expect complaints.has(e.subject) and session.find(table.name, key) == before
    return none
  }

  expect complaints == []
  known = after
  record
}

test "however keys are given, a call is rejected just if a number and its text would be stored" {
  var rng = random.new(1), rejections = 0
  for _ in 0..500 {
    var session = Session(Schema(tables())), known = Set<Mention>()
    for _ in 0..12 {
      record = tell(edit session, edit known, edit rng) else {
        rejections += 1
        continue
      }

      // A delete that isn't saved makes no difference.
      if session.status(record) is :unchanged and rng.below(2) == 0 { session.delete(record) }
    }
  }

  expect rejections >= 500
}

test "a key counts as stored from when its insert is saved until its delete is" {
  var session = forum()
  (id, twin) = each((Value.int(7), Value.text("7")), (Value.text("7"), Value.int(7)))
  customer = session.create("customer", if each(false, true) { [("id", id)] } else { [] })
  var unsaved = copy session
  expect unsaved.status(load_order_for(edit unsaved, twin)) == :unchanged

  session = session.save(_ => id)
  expect load_order_for(edit session, twin) fails Rejected { reason: :number_and_text, .. }
  session.delete(customer)
  session = session.save(_ => none)
  expect session.status(load_order_for(edit session, twin)) == :unchanged
}

test "if a save has stored both, neither can be loaded, and other keys still can" {
  var session = forum()
  _ = load_customer(edit session, 7, "ann@x")
  _ = session.create("customer", [("id", :text("7"))])
  session = session.save(_ => none)
  expect load_order_for(edit session, each(:int(7), :text("7"))) fails Rejected(e)
    and e.reason == :number_and_text
  expect session.status(load_order_for(edit session, :int(8))) == :unchanged
}
