// Edits and saves at random, and compares the session and the database with a plain model.

import random
import unitofwork { Member, Record, Reference, Refusal, Schema, Session, Table, Value, Write }

import ./database { Cell, Database, Row, RowId, fields_of }

// `auto` generates its keys and `named` doesn't. `must` leads to an `auto`, and `may` to a `named`.
fn tangle() -> List<Table> {
  references = [Reference.required("must", "auto"), Reference.optional("may", "named")]
  [
    Table { name: "auto", key: :generated("id"), references },
    Table { name: "named", key: :supplied(["id"]), references },
  ]
}

fn number(value: Value) -> Int {
  :int(n) = value else panic("{value} isn't a number")
  n
}

// A record as the caller sees it. Its references are positions in the list of things.
data Image { n: Int, must: Int?, may: Int? }
type Thing { record: Record, table: Text, id: Int?, saved: Image?, now: Image? }

type World {
  rng: random.Rng,
  session: Session,
  db: Database = Database { tables: tangle() },
  things: List<Thing> = [],
}

// Three records of each table, which refer to each other in any way that the constraints allow.
fn World.new(seed: Int) -> World {
  var world = World { rng: random.new(seed), session: Session(Schema(tangle())) }
  for id in 0..6 {
    table = if id < 3 { "auto" } else { "named" }
    must = world.rng.below(3)
    may: Int? = if world.rng.below(3) == 0 { none } else { 3 + world.rng.below(3) }
    row: Row = Map.of_pairs([
      ("id", Cell.int(id)),
      ("n", :int(0)),
      ("must", :int(must)),
      ("may", may.map(target => Cell.int(target)) else :null),
    ])

    world.db.rows[(table, [:int(id)])] = row
    image = Image { n: 0, must, may }
    record = world.session.load(table, fields_of(row))
    world.things.push(Thing { record, table, id, saved: image, now: image })
  }

  world
}

fn World.positions(self, test: fn(Thing) -> Bool) -> List<Int> {
  List.filled_by(@things.size, at => Int(at)).filter(at => test(@things[at]))
}

// Usually a record that exists, since otherwise nearly every save would be refused.
fn World.pick(edit self, table: Str) -> Int? {
  may_be_gone = @rng.below(20) == 0
  choices = @positions(thing => thing.table == table and (may_be_gone or thing.now is not none))
  @rng.choice(choices)
}

fn World.point(edit self, at: Int, field: Str) {
  target = if @rng.below(if field == "must" { 30 } else { 4 }) == 0 {
    none
  } else {
    @pick(if field == "must" { "auto" } else { "named" })
  }

  record = @things[at].record
  if target is some(to) {
    if @things[to].id is some(id) and @rng.below(2) == 0 {
      @session.set(record, field, :int(id))
    } else {
      @session.link(record, field, @things[to].record)
    }
  } else {
    @session.set(record, field, :null)
  }

  edit image = @things[at].now else panic("it exists")
  if field == "must" { image.must = target } else { image.may = target }
}

// A `named` record often gets the key of one that was deleted.
fn World.create(edit self) {
  image = Image { n: 0, must: none, may: none }
  var at = @things.size
  if @rng.below(2) == 0 {
    record = @session.create("auto", [("n", :int(0))])
    @things.push(Thing { record, table: "auto", id: none, saved: none, now: image })
  } else {
    id = 3 + @rng.below(8)
    if @things.any(thing => thing.id == id and thing.now is not none) { return }
    record = @session.create("named", [("id", :int(id)), ("n", :int(0))])
    if @things.find_where(thing => thing.id == id) is some(earlier) {
      at = earlier
      @things[at].now = image
    } else {
      @things.push(Thing { record, table: "named", id, saved: none, now: image })
    }
  }

  @point(at, "must")
  @point(at, "may")
}

// Deletes a record, and usually all that refers to it too.
fn World.delete(edit self, at: Int) {
  @session.delete(@things[at].record)
  @things[at].now = none
  for other in 0..@things.size {
    image = @things[other].now else continue
    if (image.must == at or image.may == at) and @rng.below(20) > 0 { @delete(other) }
  }
}

fn World.act(edit self) {
  choices = @positions(thing => thing.now is not none)
  at: Int = @rng.choice(choices) else return @create()
  match @rng.below(9) {
    0..=2 => @create()
    3 => @point(at, "must")
    4 | 5 => @point(at, "may")
    6 => @delete(at)
    7 => if @things[at].saved is not none and @things[at].id is some(id) {
      table = @things[at].table
      expect @session.load(table, fields_of(@db.rows[(table, [:int(id)])])) == @things[at].record
    }
    else => {
      n = @rng.below(2)
      @session.set(@things[at].record, "n", :int(n))
      if edit @things[at].now is some(image) { image.n = n }
    }
  }
}

fn World.is_gone(self, target: Int?) -> Bool { target is some(at) and @things[at].now is none }

// The thing that a new thing requires, or that a deleted one did.
fn World.required_by(self, at: Int, is_new: Bool) -> Int? {
  thing = @things[at]
  if is_new {
    return if thing.saved is none { thing.now?.must } else { none }
  }

  if thing.now is none and thing.saved?.must != at { thing.saved?.must } else { none }
}

fn World.has_loop(self, is_new: Bool) -> Bool {
  for start in 0..@things.size {
    var at = start
    for _ in 0..@things.size {
      at = @required_by(at, is_new) else break
      if at == start { return true }
    }
  }

  false
}

fn World.position_of(self, member: Member) -> Int {
  @things.find_where(thing => thing.record == member.record) else panic("it's in the model")
}

fn World.expect_loop(self, members: [Member], is_new: Bool) {
  positions = members.map(member => @position_of(member))
  expect positions.size > 0 and Set.of(positions).size == positions.size
  for i, at in positions {
    expect members[i].field == "must"
    expect @required_by(at, is_new) == positions[(i + 1) % positions.size]
  }
}

// Expects that what a refusal says is so, and returns its kind.
fn World.confirm(self, refusal: Refusal) -> Text {
  match refusal {
    :empty_reference(member) => {
      expect member.field == "must"
      expect @things[@position_of(member)].now is some(image) and image.must is none
      "empty"
    }
    :dangling_reference(member, _) => {
      image = @things[@position_of(member)].now else panic("it exists")
      expect @is_gone(if member.field == "must" { image.must } else { image.may })
      "dangling"
    }
    :new_loop(members) => {
      @expect_loop(members, true)
      "new loop"
    }
    :deleted_loop(members) => {
      @expect_loop(members, false)
      "deleted loop"
    }
  }
}

fn World.key_of(self, target: Int?) -> Cell {
  at = target else return :null
  :int(@things[at].id else panic("it has been saved"))
}

fn record_of(write: Write<Value>) -> Record {
  match write {
    :insert(insert) => insert.record
    :update(update) => update.record
    :delete(delete) => delete.record
  }
}

// Saves, checks the outcome against the model, and says what kind it was.
fn World.save(edit self) -> Text {
  var db = copy @db, written = List<Record>(), new_ids = List<(Record, Int)>()
  saved = @session.save(write => {
    written.push(record_of(write))
    generated = db.perform(write)
    if generated is some(key) { new_ids.push((record_of(write), number(key))) }
    generated
  }) catch Refusal(refusal) {
    expect written.is_empty()
    return @confirm(refusal)
  }

  expect not @has_loop(true) and not @has_loop(false)
  var outcome: Text = "saved"
  for edit thing in @things {
    count = written.count(record => record == thing.record)
    is_kept = thing.saved is not none and thing.now is not none
    expect (count == 0) == (thing.saved == thing.now) and count <= if is_kept { 1 } else { 2 }
    if count == 2 {
      outcome = if thing.now is none { "emptied" } else { "filled" }
    }

    if new_ids.first_where(((record, _)) => record == thing.record) is some((_, id)) {
      thing.id = id
    }

    thing.saved = thing.now
  }

  var expected = Map<RowId, Row>()
  for at, thing in @things {
    image = thing.now else continue
    row: Row = Map.of_pairs([
      ("id", @key_of(at)),
      ("n", :int(image.n)),
      ("must", @key_of(image.must)),
      ("may", @key_of(image.may)),
    ])

    for field, value in row { expect saved.get(thing.record, field) == value.value() }
    expected[db.id_of(thing.table, row)] = row
  }

  expect db.rows == expected and saved.plan().is_empty()
  @db = db
  @session = saved
  outcome
}

// Returns the kinds of outcome that its saves had.
fn play(seed: Int) -> List<Text> {
  var world = World(seed)
  List.filled_by(5, _ => {
    for _ in 0..world.rng.below(10) { world.act() }
    world.save()
  })
}

test "every save leaves the database as the model says, or is refused for a true reason" {
  var outcomes = Map<Text, Int>()
  for seed in 0..1000 {
    for outcome in play(seed) { outcomes.increment(outcome) }
  }

  // The runs are only worth having if they reach each case.
  for outcome in ["saved", "filled", "emptied", "empty", "dangling", "new loop", "deleted loop"] {
    expect outcomes[outcome] >= 50
  }
}

test "and so with any other seed" (seed: Int) { _ = play(seed) }
