test "a value is the same as itself" (value: Value) { expect value.is_same_as(value) }

test "floats are compared by their bits" {
  expect Value.float(0.0 / 0.0).is_same_as(:float(0.0 / 0.0))
  expect not Value.float(0.0).is_same_as(:float(-0.0))
}

test "values of different kinds differ" {
  expect not Value.int(1).is_same_as(each(:float(1.0), :text("1"), :bool(true), :null))
}

expect "{Value.text("it's")} {Value.bytes([1, 255])} {Value.null}" == "'it''s' x'01ff' null"
expect "{Value.bool(true)} {Value.bool(false)} {Value.float(-1.5)}" == "true false -1.5"
