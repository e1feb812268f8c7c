fn needs(target: Size) -> Link { Link { target, is_required: true } }
fn likes(target: Size) -> Link { Link { target, is_required: false } }

fn sorted_records(rows: [Links], urgent: [Int] = []) -> List<Size> {
  :order(order) = sort(rows, :are_loops, urgent) else panic("there's no loop")
  order.records
}

expect sorted_records([]) == []
expect sorted_records([[], [], []]) == [0, 1, 2]
expect sorted_records([[likes(2)], [], [needs(1)]]) == [1, 2, 0]

test "urgent records come first, each after what it leads to" {
  expect sorted_records([[], [], [likes(1)], [], [needs(3)]], urgent: [4, 2]) == [3, 4, 1, 2, 0]
}

test "a loop is broken at its optional link, wherever the search begins" {
  expect sorted_records([[likes(1)], [needs(2)], [needs(0)]]) == [0, 2, 1]
  expect sorted_records([[needs(1)], [likes(2)], [needs(0)]]) == [1, 0, 2]
  expect sorted_records([[needs(1)], [needs(2)], [likes(0)]]) == [2, 1, 0]
}

test "a loop leaves out the records that only lead to it" {
  expect sort([[needs(1)], [likes(0), needs(2)], [needs(1)]], :are_loops)
    == :loop([Hop { record: 2, slot: 0 }, Hop { record: 1, slot: 1 }])
}

test "a record that requires itself is a loop only if the caller says so" {
  expect sort([[needs(0)]], :are_loops) == :loop([Hop { record: 0, slot: 0 }])
  expect sort([[needs(0)]], :are_ignored) is :order(_)
}

// Whether some links lead from one record to another, in one hop or more.
fn leads(rows: [Links], from: Size, to: Size, only_required: Bool) -> Bool {
  var reached = Set<Size>(), waiting: List<Size> = [from]
  while waiting.pop() is some(record) {
    for link in rows[record] {
      target = link.target else continue
      if (link.is_required or not only_required) and reached.add(target) { waiting.push(target) }
    }
  }

  reached.has(to)
}

test "in every graph of three records, only an optional link in a loop points forward" {
  // Each of the nine possible links is absent, optional or required.
  for code in 0..3.pow(9) {
    var rows = List.filled(3, Links())
    for pair in 0..9 {
      kind = code / 3.pow(pair) % 3
      if kind > 0 {
        rows[pair / 3].push(Link { target: pair % 3, is_required: kind == 2 })
      }
    }

    expect_sorted(rows)
  }
}

test "in larger graphs too, whichever records are urgent" (
  links: List<(u8, u8, Bool)>,
  urgent: List<u8>,
) {
  var rows = List.filled(12, Links())
  for (from, to, is_required) in links {
    rows[from % 12].push(Link { target: to % 12, is_required })
  }

  expect_sorted(rows, urgent.map(record => Int(record % 12)))
}

fn expect_sorted(rows: [Links], urgent: [Int] = []) {
  has_loop = List.filled_by(rows.size, record => leads(rows, record, record, true)).has(true)
  :order(order) = sort(rows, :are_loops, urgent) else {
    expect has_loop
    return
  }

  expect not has_loop and order.records.size == rows.size
  for record, row in rows {
    expect order.records[order.positions[record]] == record
    for link in row {
      if link.target is some(target) and order.positions[target] >= order.positions[record] {
        expect not link.is_required and leads(rows, target, record, false)
      }
    }
  }
}
