// Compares the plans for small random saves, under random unique sets, with a search of every
// series of writes that the rules allow.

import random
import unitofwork {
  Field, Parking, Planned, Record, Reference, Schema, Session, Table, Value, Write,
}

// The first two fields are references, and hold a node's position. The last is in no set. A field
// that's parked at a spare number is negative.
const fields: List<Text> = ["must", "may", "x", "y", "note"]
type Cells = List<Int?>
type Rows = List<Cells?>

// One table of five nodes. The first never changes, and a node's key is the position of the first
// that has it.
type Puzzle {
  sets: List<List<Size>>,
  parking: List<Parking>,
  stored: Rows = [],
  wanted: Rows = [],
  keys: List<Size> = [],
}

fn Puzzle.new(edit rng: random.Rng) -> Puzzle {
  var puzzle = Puzzle { sets: [], parking: [] }
  for _ in 0..=rng.below(3) {
    var set: List<Size> = [0, 1, 2, 2, 3, 3]
    rng.shuffle(edit set)
    puzzle.sets.push(Set.of(set[..1 + rng.below(3)]).keys())
  }

  for column in 2..4 {
    if puzzle.sets.any(set => set.has(column)) and rng.below(3) == 0 {
      puzzle.parking.push(Parking {
        field: fields[column],
        first_spare: if rng.below(2) == 0 { -1 } else { none },
      })
    }
  }

  // A few nodes are kept, then a few deleted, and the rest are new.
  deleted_from = 2 + rng.below(4)
  new_from = min(deleted_from + rng.below(3), 5)
  nodes = List.filled_by(5, node => Size(node))
  for node in nodes {
    is_replacement =
      node >= new_from and node - new_from < new_from - deleted_from and rng.below(2) == 0
    puzzle.keys.push(if is_replacement { deleted_from + node - new_from } else { node })
    puzzle.stored.push(
      if node < new_from {
        puzzle.any_row(edit rng, puzzle.stored, nodes[..new_from], none)
      } else {
        none
      }
    )
  }

  for node in nodes {
    targets = nodes[..deleted_from] + nodes[new_from..]
    puzzle.wanted.push(match node {
      0 => puzzle.stored[0]
      _ if deleted_from <= node < new_from => none
      else => puzzle.any_row(edit rng, puzzle.wanted, targets, puzzle.stored[node])
    })
  }

  puzzle
}

// A row that keeps some of its cells, and seldom clashes with the others.
fn Puzzle.any_row(self, edit rng: random.Rng, others: Rows, targets: [Size], was: Cells?) -> Cells {
  var row = Cells()
  for _ in 0..8 {
    row = List.filled_by(fields.size, column => {
      kept = was.map(cells => cells[column])
      if kept is some(cell) and (column > 1 or targets.has(cell else 0)) and rng.below(4) == 0 {
        return cell
      }

      if column > 0 and rng.below(if column == 1 { 3 } else { 12 }) == 0 { return none }
      if column > 1 {
        return rng.below(if @sets.any(set => set == [column]) { 5 } else { 2 })
      }

      if others.is_empty() or rng.below(2) == 0 { 0 } else { targets[rng.below(targets.size)] }
    })

    // A wanted row often takes a stored one's values.
    for set in @sets {
      giver = (@stored.get(1 + rng.below(4)) else none) else continue
      if @wanted.is_empty() or rng.below(2) == 0 { continue }
      for column in set {
        if column > 1 or targets.has(giver[column] else 0) { row[column] = giver[column] }
      }
    }

    if others.all(other => @sets.all(set => not agree(set, row, other))) { break }
  }

  row
}

fn agree(set: [Size], a: Cells?, b: Cells?) -> Bool {
  a is some(x)
    and b is some(y)
    and set.all(column => x[column] is not none and x[column] == y[column])
}

fn Puzzle.changed(self) -> List<Size> {
  List.filled_by(5, node => Size(node)).filter(node => @stored[node] != @wanted[node])
}

// Whether a node is to have values in a set that it doesn't yet.
fn Puzzle.takes(self, node: Size, set: [Size]) -> Bool {
  not agree(set, @stored[node], @wanted[node])
}

fn Puzzle.ends_in_clash(self, a: Size, b: Size, set: [Size]) -> Bool {
  a != b and agree(set, @wanted[a], @wanted[b]) and (@takes(a, set) or @takes(b, set))
}

// What a node's cell is when it's parked, if it can be. The search gives each node its own spare.
fn Puzzle.parked(self, node: Size, column: Size) -> List<Int?> {
  if column == 1 { return [none] }
  parking = @parking.first_where(each => each.field == fields[column]) else return []
  if @stored[node] is none { [] } else { [parking.first_spare.map(_ => -1 - node)] }
}

// The rows that a node may have: each cell is as stored, as wanted or parked, and no set is a mix.
fn Puzzle.variants(self, node: Size) -> List<Cells> {
  ends = [@stored[node], @wanted[node]].filter_map(row => row)
  var rows: List<Cells> = [[]]
  for column in 0..fields.size {
    cells = Set.of(ends.map(row => row[column]) + @parked(node, column)).keys()
    rows = rows.flat_map(row => cells.map(cell => row + [cell]))
  }

  rows.filter(row => @sets.all(set => {
    set.any(column => @parked(node, column).has(row[column]))
      or ends.any(end => set.all(column => row[column] == end[column]))
  }))
}

// Whether a database could change one row like this. Rows that were loaded with a clash may keep
// it.
fn Puzzle.allows(self, rows: Rows, node: Size, after: Cells?) -> Bool {
  for other, row in rows {
    cells = row else continue
    if other == node { continue }
    if after is none and cells[..2].has(node) { return false }
    if after is not none and @keys[other] == @keys[node] { return false }
    for set in @sets {
      is_stale = agree(set, after, @stored[node]) and agree(set, cells, @stored[other])
      if agree(set, after, cells) and not is_stale { return false }
    }
  }

  cells = after else return true
  cells[..2].filter_map(cell => cell).all(target => rows[target] is not none)
}

fn Puzzle.has_order(self) -> Bool {
  // The note holds nothing up, so the search leaves it as it's wanted.
  moves = @changed().flat_map(node => {
    last = @wanted[node] else @stored[node] else panic("it has changed")
    rows = @variants(node).filter(row => row[4] == last[4]).map(row => some(row))
    (rows + [@wanted[node]]).map(row => (node, row))
  })

  var seen = Set<Rows>(), waiting: List<Rows> = [@stored]
  while waiting.pop() is some(rows) {
    if rows == @wanted { return true }
    for (node, after) in moves {
      is_gone = rows[node] is none and @wanted[node] is none
      if is_gone or rows[node] == after or not @allows(rows, node, after) { continue }
      var next = copy rows
      next[node] = after
      if seen.add(next) { waiting.push(next) }
    }
  }

  false
}

// The nodes that one would wait for if each were written once, with one item for each reason.
fn Puzzle.waits(self, node: Size) -> List<Size> {
  var waits = List<Size>()
  for other in @changed() {
    for column in 0..2 {
      if @stored[other] is none and @wanted[node].map(row => row[column]) == some(some(other)) {
        waits.push(other)
      }

      refers = @stored[other].map(row => row[column]) == some(some(node))
      if @wanted[node] is none and refers and other != node { waits.push(other) }
    }

    if @stored[node] is none and @keys[node] == other and other != node { waits.push(other) }
    for set in @sets {
      if @takes(node, set) and agree(set, @wanted[node], @stored[other]) { waits.push(other) }
    }
  }

  waits
}

// The nodes that are in a loop of waits with this one, which is among them if there are any.
fn Puzzle.knot(self, node: Size) -> List<Size> {
  @reached(node).keys().filter(other => @reached(other).has(node)).sorted()
}

fn Puzzle.reached(self, start: Size) -> Set<Size> {
  var reached = Set<Size>(), waiting = @waits(start)
  while waiting.pop() is some(node) {
    if reached.add(node) { waiting.append(@waits(node)) }
  }

  reached
}

fn Puzzle.value(self, column: Size, cell: Int?) -> Value {
  number = cell else return :null
  :int(if column < 2 { @keys[number] } else { number })
}

// A session with the puzzle's edits, and each node's record.
fn Puzzle.session(self) -> (Session, List<Record>) {
  var session = Session(Schema([
    Table {
      name: "node",
      key: :supplied(["id"]),
      references: [Reference.required("must", "node"), Reference.optional("may", "node")],
      unique: @sets.map(set => set.map(column => copy fields[column])),
      parking: @parking,
    },
  ]))

  var records = List<Record>()
  for node, row in @stored {
    var given: List<Field> = [("id", :int(@keys[node]))]
    for column, cell in row else [] { given.push((fields[column], @value(column, cell))) }
    records.push(
      if row is none { session.create("node", given) } else { session.load("node", given) }
    )
    if @wanted[node] is none { session.delete(records[node]) }
  }

  for node, row in @wanted {
    for column, cell in row else [] {
      session.set(records[node], fields[column], @value(column, cell))
    }
  }

  (session, records)
}

// A row after some fields have been written to it. A key means whichever node has it then.
fn Puzzle.written(self, rows: Rows, node: Size, changes: [(Text, Planned)]) -> Cells {
  var cells = rows[node] else List<Int?>.filled(fields.size, none)
  for (field, planned) in changes {
    column = fields.find(field) else continue
    cell: Int? = match planned {
      :known(:int(key)) if column < 2 => {
        List.filled_by(5, other => rows[other] is not none and @keys[other] == key).find(true)
          else panic("{field} refers to a missing row")
      }
      :known(:int(number)) => number
      :known(:null) => none
      else => panic("{planned} was made up")
    }

    expect rows[node] is none or cells[column] != cell
    cells[column] = cell
  }

  cells
}

// Expects that each write is allowed, and that they end as wanted. Returns the nodes that they
// write.
fn Puzzle.follow(self, writes: [Write<Planned>], records: [Record]) -> List<Size> {
  var rows = copy @stored, nodes = List<Size>(), spares = List<Int>.filled(fields.size, 0)
  for write in writes {
    (record, changes) = match write {
      :insert(insert) => (insert.record, copy insert.fields)
      :update(update) => (update.record, copy update.fields)
      :delete(delete) => (delete.record, copy delete.key)
    }

    node = records.find(record) else panic("it's a node")
    after: Cells? = if write is :delete(_) { none } else { @written(rows, node, changes) }
    expect (write is :insert(_)) == (rows[node] is none) and after != rows[node]
    expect @changed().has(node) and @allows(rows, node, after)
    if after is some(cells) {
      expect @variants(node)
        .has(cells.map(cell => cell.map(n => if n < 0 { -1 - node } else { n })))
      for column, cell in cells {
        if cell is some(spare) and spare < 0 and rows[node].map(row => row[column]) != some(cell) {
          spares[column] -= 1
          expect spare == spares[column]
        }
      }
    }

    rows[node] = after
    nodes.push(node)
  }

  expect rows == @wanted
  nodes
}

// Checks a puzzle's plan or refusal, and returns what kind it was.
fn Puzzle.solve(self) -> Text {
  (session, records) = @session()
  has_clash = @changed()
    .any(a => List.filled_by(5, b => @sets.any(set => @ends_in_clash(a, b, set))).has(true))
  writes = session.plan() catch refusal {
    if refusal is :clash(clash) {
      [a, b] = [clash.records.0, clash.records.1].filter_map(record => records.find(record))
        else panic("they're nodes")
      set: List<Size> = clash.fields.filter_map(field => fields.find(field))
      expect @sets.has(set) and @ends_in_clash(a, b, set)
      return "clash"
    }

    expect not @has_order()
    :no_order(members, _) = refusal else return "required loop"
    nodes = members.filter_map(member => records.find(member.record))
    expect not has_clash and nodes.all(node => @knot(nodes[0]).has(node))
    return "no order"
  }

  expect not has_clash
  nodes = @follow(writes, records)
  var loops = Set<List<Size>>(), are_simple = true
  for node in @changed() {
    knot = @knot(node)
    if knot.is_empty() {
      expect nodes.count(each => each == node) == 1
    } else {
      are_simple = are_simple and @waits(node).count(other => knot.has(other)) == 1
      loops.add(knot)
    }
  }

  if not are_simple { return "overlapping loops" }
  expect nodes.size == @changed().size + loops.size
  if loops.is_empty() { "no loop" } else { "simple loops" }
}

test "a save is refused just if it clashes or has no order, and a simple loop costs one update" {
  set_time_limit(120s)
  var rng = random.new(1), outcomes = Map<Text, Int>()
  for _ in 0..3000 { outcomes.increment(Puzzle(edit rng).solve()) }
  expect outcomes.size == 6 and outcomes.all((_, count) => count >= 100)
}

test "and so with any other seed" (seed: Int) {
  var rng = random.new(seed)
  _ = Puzzle(edit rng).solve()
}
