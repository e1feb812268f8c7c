fn plain(name: Str, references: [Reference]) -> Table {
  Table { name, key: :generated("id"), references: copy references }
}

fn keyed(name: Str, key: [Text], references: [Reference]) -> Table {
  Table { name, key: :supplied(copy key), references: copy references }
}

fn refusal(tables: [Table]) -> Text {
  _ = Schema(tables) catch e { return "{e}" }
  "accepted"
}

test "tables may refer to themselves, to later tables, and by their keys" {
  expect refusal([
    plain("a", [Reference.optional("parent", "a"), Reference.required("b", "b")]),
    keyed("b", ["a"], [Reference.required("a", "a")]),
    keyed("ab", ["a", "b"], [Reference.required("a", "a"), Reference.required("b", "b")]),
  ]) == "accepted"
}

test "a mistake in a table is refused, and its place is named" {
  to_a = Reference.required("x", "a")
  expect refusal([plain("a", []), plain("a", [])]) == "a is declared twice"
  expect refusal([keyed("a", [], [])]) == "a has no key field"
  expect refusal([keyed("a", ["x", "x"], [])]) == "a.x is declared twice"
  expect refusal([plain("a", [to_a, to_a])]) == "a.x is declared twice"
  expect refusal([plain("b", [to_a])]) == "b.x refers to a table that isn't declared"
  expect refusal([keyed("a", ["p", "q"], []), plain("b", [to_a])])
    == "b.x refers to a table whose key has several fields"
}

test "a key can only be a reference if that gives it a value" {
  expect Schema([
    plain("a", []),
    keyed("b", ["x"], [Reference.optional("x", "a")]),
  ]) fails BadSchema { fault: :optional_key, .. }
  expect Schema([plain("a", []), plain("b", [Reference.required("id", "a")])]) fails BadSchema {
    fault: :generated_reference,
    ..,
  }

  expect Schema([
    keyed("a", ["x"], [Reference.required("x", "b")]),
    keyed("b", ["x"], [Reference.required("x", "a")]),
  ]) fails BadSchema { fault: :key_defined_by_itself, .. }
}

fn with_sets(unique: List<List<Text>>, parking: List<Parking> = []) -> Text {
  refusal([Table { ..plain("a", [Reference.optional("parent", "a")]), unique, parking }])
}

test "unique sets may overlap, and have any kind of field, but have to have each once" {
  expect with_sets([["x"], ["x", "parent"], ["id", "y"]]) == "accepted"
  expect with_sets([["x"], []]) == "a has a unique set with no fields"
  expect with_sets([["x", "y", "x"]]) == "a.x is declared twice"
}

test "only a plain field of a set can be declared as parked, and only once" {
  sets: List<List<Text>> = [["id", "parent", "x", "y"]]
  expect with_sets(sets, [Parking.at_null("x"), Parking.at_spares("y", from: -1)]) == "accepted"
  expect with_sets(sets, [Parking.at_null("x"), Parking.at_spares("x", from: -1)])
    == "a.x is declared twice"

  field = each("id", "parent", "z")
  expect with_sets(sets, [Parking.at_null(field)])
    == "a.{field} isn't a plain field of a unique set, so it can't be declared as parked"
}
