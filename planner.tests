import random

import ./uniques { Layout }

fn needs(target: Size) -> Row { [Link { target, is_required: true }] }
fn likes(target: Size?) -> Row { [Link { target, is_required: false }] }
fn bare() -> Row { Links() }

// Shows each step as what it does, its record, and the targets that it leaves. In each pair that's
// `replacing`, the first record has the key of the second.
fn shown(stored: [Row], wanted: [Row], replacing: [(Size, Size)] = []) -> List<Text> {
  var keys = List.filled_by(stored.size, record => Size(record))
  for (record, replaced) in replacing { keys[record] = replaced }
  plan(stored, wanted, List.filled(stored.size, false), keys).map(step => {
    links = step.after else return "delete {step.record}"
    verb = if step.before is none { "insert" } else { "update" }
    "{verb} {step.record} {links.filter_map(link => link.target)}"
  })
}

expect shown([], []) == []
expect shown([none, bare()], [none, bare()]) == []
expect shown([none, none], [needs(1), bare()]) == ["insert 1 []", "insert 0 [1]"]
expect shown([needs(1), bare()], [none, none]) == ["delete 0", "delete 1"]

test "a link moves to its new target before the old one is deleted" {
  expect shown([bare(), needs(0), none], [none, needs(2), bare()])
    == ["insert 2 []", "update 1 [2]", "delete 0"]
}

test "new values are written though the links are the same" {
  expect plan([bare(), bare()], [bare(), bare()], [false, true], [0, 1]).map(step => step.record)
    == [1]
}

test "an optional link in a loop is filled last, and emptied first" {
  ring = [likes(1), needs(0)]
  expect shown([none, none], ring) == ["insert 0 []", "insert 1 [0]", "update 0 [1]"]
  expect shown(ring, [none, none]) == ["update 0 []", "delete 1", "delete 0"]
}

test "a required loop is refused if it's all new or all deleted" {
  ring = [needs(1), needs(0)]
  expect shown([none, none], ring) fails :new_loop([_, _])
  expect shown(ring, [none, none]) fails :deleted_loop([_, _])
  expect shown([needs(0), none], ring) == ["insert 1 [0]", "update 0 [1]"]
  expect shown(ring, [needs(0), none]) == ["update 0 [0]", "delete 1"]
  expect shown([needs(0)], [none]) == ["delete 0"]
}

test "a link to a missing record is refused, and so is an empty required one" {
  expect shown([bare(), likes(0)], [none, likes(0)]) fails :broken_link(Hop { record: 1, slot: 0 })
  expect shown([none], [[Link { target: none, is_required: true }]]) fails :broken_link(_)
}

test "each replacement comes right after its delete, and the other steps after those" {
  stored = [bare(), bare(), bare(), none, none, none]
  wanted = [none, none, none, bare(), bare(), bare()]
  expect shown(stored, wanted, replacing: [(4, 1), (5, 2)])
    == ["delete 1", "insert 4 []", "delete 2", "insert 5 []", "insert 3 []", "delete 0"]
}

test "a link can move from a record to its replacement only if it's optional" {
  expect shown([bare(), likes(0), none], [none, likes(2), bare()], replacing: [(2, 0)])
    == ["update 1 []", "delete 0", "insert 2 []", "update 1 [2]"]
  expect shown([bare(), needs(0), none], [none, needs(2), bare()], replacing: [
    (2, 0),
  ]) fails :no_order([
    Need { waiter: 0, giver: 2, gift: :target(Hop { record: 1, slot: 0 }) },
    Need { waiter: 2, giver: 0, gift: :key },
  ])
}

// Seven records, of which two are kept. Each has two links, which lead anywhere that they can.
type Puzzle { stored: List<Row>, wanted: List<Row>, keys: List<Size> }

fn Puzzle.new(edit rng: random.Rng) -> Puzzle {
  // The first two are kept, the next two or three deleted, and the rest new.
  first_new = 4 + rng.below(2)
  var puzzle = Puzzle { stored: [], wanted: [], keys: [] }
  for record in 0..7 {
    var before = Links(), after = Links()
    for _ in 0..2 {
      is_required = rng.below(3) == 0
      is_empty = not is_required and rng.below(3) == 0
      before.push(Link { target: if is_empty { none } else { rng.below(first_new) }, is_required })
      target = rng.below(9 - first_new)
      after.push(Link {
        target: if target < 2 { target } else { target - 2 + first_new },
        is_required,
      })

      if not is_required and rng.below(3) == 0 { after[after.size - 1].target = none }
    }

    puzzle.stored.push(if record < first_new { before } else { none })
    puzzle.wanted.push(if 2 <= record < first_new { none } else { after })
    puzzle.keys.push(if record >= 5 and rng.below(4) > 0 { record - 3 } else { record })
  }

  puzzle
}

// Whether a database could go from these rows to those in which one record is different.
fn Puzzle.allows(self, rows: [Row], record: Size, after: Row) -> Bool {
  var next = copy rows
  next[record] = after
  keys = List.filled_by(7, at => next[at].map(_ => @keys[at])).filter_map(key => key)
  Set.of(keys).size == keys.size and next.all(row => (row else []).all(link => {
    target = link.target else return not link.is_required
    rows[target] is not none and next[target] is not none
  }))
}

// Tries every series of writes. If they `may_split`, a record can also be written with its optional
// links empty, or with just one link moved.
fn Puzzle.has_order(self, may_split: Bool) -> Bool {
  var seen = Set<List<Row>>(), waiting: List<List<Row>> = [@stored]
  while waiting.pop() is some(rows) {
    if rows == @wanted { return true }
    if not seen.add(rows) { continue }
    for record, row in rows {
      for after in [@wanted[record]] + if may_split { @partial_rows(record, row) } else { [] } {
        if not @allows(rows, record, after) { continue }
        var next = copy rows
        next[record] = after
        waiting.push(next)
      }
    }
  }

  false
}

fn Puzzle.partial_rows(self, record: Size, row: Row) -> List<Row> {
  links = (row else @wanted[record]) else return []
  bared = links.map(link => if link.is_required { link } else { Link { ..link, target: none } })
  if bared != links and (row is none or row == @stored[record]) { return [bared] }
  goal = @wanted[record] else return []
  [[goal[0], links[1]], [links[0], goal[1]]]
}

test "a plan is refused just if no order works, and has extra updates just if it needs some" {
  set_time_limit(120s)
  var rng = random.new(1), outcomes = Map<Text, Int>()
  for _ in 0..1500 {
    puzzle = Puzzle(edit rng)
    steps = plan(puzzle.stored, puzzle.wanted, List.filled(7, true), puzzle.keys) catch obstacle {
      expect not puzzle.has_order(may_split: true)
      outcomes.increment(if obstacle is :no_order(_) { "no order" } else { "loop" })
      continue
    }

    var rows = copy puzzle.stored
    for step in steps {
      expect step.before == rows[step.record] and puzzle.allows(rows, step.record, step.after)
      rows[step.record] = step.after
    }

    // Just one step completes each record, and takes its new values.
    expect rows == puzzle.wanted and steps.count(step => step.after == rows[step.record]) == 7
    expect (steps.size == 7) == puzzle.has_order(may_split: false)
    outcomes.increment(if steps.size == 7 { "direct" } else { "split" })
  }

  expect outcomes.size == 4 and outcomes.all((_, count) => count >= 20)
}

// The claims about unique sets are stated in terms of this.
test "a set's standing is read off a step's links and stages" {
  // One set, of a link and two plain columns, of which only the first has a change.
  layouts: List<Layout> = [Layout { sets: [[0, 1, 2]], spots: [none, none, none] }]
  sets = Uniques { layouts, tables: [0], edits: [[true, false]] }
  cases: List<(Row, Stages?, Standing)> = [
    (none, none, :deleted),
    (needs(2), none, :as_wanted),
    (needs(1), none, :as_stored),
    (needs(2), [:wanted, :same], :as_wanted),
    (needs(1), [:stored, :same], :as_stored),
    (needs(2), [:stored, :same], :mixed),
    (needs(1), [:wanted, :same], :mixed),
    (needs(3), [:wanted, :same], :mixed),
    (needs(2), [:stored, :parked(:spare(-1))], :parked),
    (needs(2), [:stored, :parked(:unchosen)], :mixed),
    (likes(none), [:wanted, :same], :parked),
  ]

  for (after, left, expected) in cases {
    step = Step { record: 0, before: needs(1), after, left }
    expect standing([needs(1)], [needs(2)], sets, step, 0) == expected
  }
}
