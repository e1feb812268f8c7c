// Edits and saves at random, and compares the session and the database with a plain model.

import random
import unitofwork {
  BadGeneratedKey, Field, KeyFault, Parking, Reason, Record, Reference, Refusal, Rejected, Schema,
  Session, Table, Value, Write,
}

import ./database { Cell, Database, Row, RowId, fields_of, key_names }
import ./judge {
  bind, columns, confirm, confirm_plan, confirm_writes, expect_alike, position_of, record_of,
}
import ./model { Datum, Fields, Model, reference_at }
import ./outcomes { Outcome }
import ./support/common { Down }

// Two tables that are full of loops, of both required and optional references.
fn tangle() -> List<Table> {
  references = [Reference.required("must", "auto"), Reference.optional("may", "named")]
  [
    Table { name: "auto", key: :generated("id"), references },
    Table { name: "named", key: :supplied(["id"]), references },
  ]
}

// Every kind of key. A card shares its wallet's key, which is its customer's. A table's key only
// refers to the tables above it.
fn market() -> List<Table> {
  customer = Reference.required("customer", "customer")
  card = Reference.optional("card", "card")
  [
    Table { name: "customer", key: :generated("id"), references: [card] },
    Table { name: "product", key: :supplied(["code"]) },
    Table { name: "wallet", key: :supplied(["customer"]), references: [card, customer] },
    Table {
      name: "card",
      key: :supplied(["wallet"]),
      references: [Reference.required("wallet", "wallet"), Reference.optional("gift", "product")],
    },
    Table {
      name: "wish",
      key: :supplied(["customer", "product"]),
      references: [Reference.required("product", "product"), card, customer],
    },
    Table {
      name: "visit",
      key: :supplied(["day", "card"]),
      references: [Reference.required("card", "card"), Reference.required("host", "customer")],
    },
  ]
}

// Unique sets of every kind of field. Each has one that may be null, so that any row can be made to
// fit.
fn library() -> List<Table> {
  references: List<Reference> = [
    Reference.required("shelf", "shelf"),
    Reference.optional("sequel", "book"),
  ]
  [
    Table { name: "shelf", key: :generated("id"), unique: [["n"], ["id", "x"]] },
    Table {
      name: "book",
      key: :generated("id"),
      references,
      unique: [["shelf", "n"], ["sequel"], ["x"]],
      parking: [Parking.at_spares("n", from: -1), Parking.at_null("x")],
    },
    Table {
      name: "label",
      key: :supplied(["shelf", "word"]),
      references,
      unique: [["shelf", "n"], ["word", "x"], ["n", "x"]],
      parking: [Parking.at_null("x")],
    },
  ]
}

// A chain of keys, with references to each of its links from plain fields and from other keys.
fn chain() -> List<Table> {
  user = Reference.required("user", "user")
  profile = Reference.required("profile", "profile")
  theme = Reference.optional("theme", "theme")
  [
    Table { name: "user", key: :supplied(["name"]) },
    Table { name: "profile", key: :supplied(["user"]), references: [theme, user] },
    Table { name: "theme", key: :supplied(["profile"]), references: [profile, theme] },
    Table { name: "vote", key: :supplied(["user", "profile"]), references: [user, profile] },
    Table { name: "badge", key: :generated("id"), references: [profile, theme] },
  ]
}

// There are few of each, so that they're often the same, and some only look alike. A key of one
// field can't be loaded both as 7 and as '7', which look_alike_keys.tests covers.
fn some_keys(table: Table) -> List<Cell> {
  seven = if key_names(table).size > 1 { "7" } else { "07" }
  [:bool(true), :bool(false), :int(7), :text(seven), :text("a"), :text("A"), :bytes(['a'])]
}

fn some_values() -> List<Cell> {
  [:null, :int(0), Cell.of(:float(0.0)), Cell.of(:float(-0.0)), Cell.of(:float(0.0 / 0.0))]
}

type World {
  rng: random.Rng,
  session: Session,
  db: Database,
  model: Model,
  outcomes: List<Outcome> = [],
}

// A few rows of each table, which refer to each other in any way that the constraints allow.
fn World.new(tables: List<Table>, seed: Int, most_rows: Int = 3) -> World {
  var world = World {
    rng: random.new(seed),
    session: Session(Schema(tables)),
    db: Database { tables },
    model: Model { tables },
  }

  for table in tables {
    for _ in 0..most_rows {
      row = Map.of(key_names(table), field => (copy field, world.any_cell(table, field)))
      world.db.rows[world.db.id_of(table.name, row)] = row
    }
  }

  for id in world.db.rows.keys() {
    table = world.model.table(id.0)
    for field in editable_fields(table) {
      cell = world.any_cell(table, field)
      world.db.rows[id][field] = cell
      if world.db.clashes(id, world.db.rows[id]) { world.db.rows[id][field] = :null }
    }
  }

  loads_all = world.one_in(2)
  for id in world.db.rows.keys() {
    if loads_all or world.one_in(3) { _ = world.load(id) }
  }

  world
}

fn editable_fields(table: Table) -> List<Text> {
  references = table.references.map(reference => copy reference.field)
  references.filter(field => not key_names(table).has(field)) + columns
}

fn World.one_in(edit self, n: Int) -> Bool { @rng.below(n) == 0 }

fn World.one_of<T: Copy>(edit self, choices: [T]) -> T {
  @rng.choice(choices) else panic("there's a choice")
}

// Something that the database could hold in a field.
fn World.any_cell(edit self, table: Table, field: Str) -> Cell {
  if table.key == :generated(field) { return :int(@rng.below(9)) }
  reference = reference_at(table, field)
    else return @one_of(if columns.has(field) { some_values() } else { some_keys(table) })
  if not reference.is_required and @one_in(3) { return :null }
  target = @rng.choice(@db.rows.keys().filter(id => id.0 == reference.to)) else return :null
  target.1[0]
}

// Something to put in a field. A reference usually leads to a record that exists, since otherwise
// nearly every save would be refused, and often to the latest one, which makes loops.
fn World.any_datum(edit self, table: Table, field: Str) -> Datum {
  reference = reference_at(table, field) else return :plain(@any_cell(table, field))
  if @one_in(if reference.is_required { 30 } else { 4 }) { return :plain(:null) }
  if @one_in(15) {
    // The session may not know of this row.
    cell = @any_cell(table, field)
    return @model.datum_for(table, field, cell, :change)
  }

  may_be_gone = @one_in(20)
  choices = @model.positions(thing => {
    thing.table.name == reference.to and thing.record is not none and (may_be_gone or thing.exists)
  })

  if not choices.is_empty() and @one_in(2) { return :thing(choices[choices.size - 1]) }
  :thing(@rng.choice(choices) else return :plain(:null))
}

fn World.record(self, at: Int) -> Record {
  @model.things[at].record else panic("the session has returned it")
}

// The value to give for a datum, or else the record to link to.
type Given = value(Value) | link(Record)

fn World.given(edit self, datum: Datum) -> Given {
  cell = @model.cell_of(datum)
  if datum is :thing(at) and @model.things[at].record is some(record) {
    if cell is none or not @model.owns_key(at) or @one_in(2) { return :link(record) }
  }

  :value((cell else panic("it isn't a reference")).value())
}

// Loads a row, and leaves out some of its plain fields, though not the one that's needed or those
// of its sets.
fn World.load(edit self, id: RowId, needed: Str = "") -> Int {
  var row = copy @db.rows[id]
  for field in columns {
    is_in_set = @db.table(id.0).unique.any(set => set.has(field))
    if field != needed and not is_in_set and @one_in(4) { _ = row.swap_remove(field) }
  }

  var fields = fields_of(row)
  @rng.shuffle(edit fields)
  at = @model.load(id, row)
  if @model.rival(at) is not none { @outcomes.push(:loaded_under_replacement) }
  if @model.follows_another(at) { @outcomes.push(:loaded_with_gone_key) }
  bind(edit @model, at, @session.load(id.0, fields))
  at
}

fn World.assume_stored(edit self, id: RowId) {
  at = @model.thing_with_id(id, :row)
  @model.note_stored(at)
  bind(edit @model, at, @session.assume_stored(id.0, id.1.map(cell => cell.value())))
}

// Someone else changes a row. A session that had loaded it does so again.
fn World.change_elsewhere(edit self, id: RowId) {
  table = @model.table(id.0)
  field = @one_of(editable_fields(table))
  var row = copy @db.rows[id]
  row[field] = @any_cell(table, field)
  if @db.clashes(id, row) { return }
  @db.rows[id] = row
  at = @model.thing_with_id(id, :row)
  thing = @model.things[at]
  if not thing.is_loaded { return }
  if thing.edits.has(field) { @outcomes.push(:changed_under_edit) }
  if not thing.exists and not columns.has(field) { @outcomes.push(:relinked_under_delete) }
  _ = @load(id, field)
}

// Someone else inserts a row with the key of one that was deleted.
fn World.insert_elsewhere(edit self) {
  id = @rng.choice(@db.deleted) else return
  table = @model.table(id.0)
  row = @any_row(id)
  at = @model.thing_with_id(id, :row)
  if @db.rows.has(id) or @model.things[at].exists or not @db.has_targets(table, row) { return }
  if @db.clashes(id, row) { return }
  @db.rows[id] = row
  if @one_in(2) { _ = @load(id) } else { @assume_stored(id) }
}

fn World.any_row(edit self, id: RowId) -> Row {
  table = @model.table(id.0)
  var row = Map.of(editable_fields(table), field => (copy field, @any_cell(table, field)))
  for position, field in key_names(table) { row[field] = id.1[position] }
  row
}

// A caller has to load the rows that refer to a deleted record, if the session can't tell that they
// do.
fn World.load_referrers(edit self) {
  for id, row in copy @db.rows {
    table = @model.table(id.0)
    at = @model.thing_with_id(id, :row)
    for reference in table.references {
      datum = @model.datum_for(table, reference.field, row[reference.field], :row)
      is_deleted = datum is :thing(target) and @model.things[target].status() is :deleted
      if is_deleted and @model.things[at].stored(reference.field) != datum { _ = @load(id) }
    }
  }
}

// A clash with a row that isn't loaded is left to the database, so this loads any that has the
// values which a record is to have. The others are there to catch a mix of old and new values.
fn World.load_rivals(edit self) {
  for id, row in copy @db.rows {
    is_rival = @model.things.any(
      thing => thing.table.name == id.0 and thing.table.unique.any(set => {
        thing.data_in(set, :change) is some(data)
          and data.map(datum => @model.cell_of(datum)) == set.map(field => row.get(field))
      })
    )

    if is_rival and not @model.things[@model.thing_with_id(id, :row)].is_loaded { _ = @load(id) }
  }
}

// Has two records of a table exchange their data in one of its sets.
fn World.exchange(edit self, at: Int) {
  thing = copy @model.things[at]
  others = @model.positions(each => each.table == thing.table and each.exists and each.is_loaded)
  other = @one_of(others)
  for field in @rng.choice(thing.table.unique) else [] {
    if key_names(thing.table).has(field) { continue }
    @set_to(at, field, @model.things[other].now(field) else panic("it's in a set"))
    @set_to(other, field, thing.now(field) else panic("it's in a set"))
  }
}

fn World.set(edit self, at: Int, field: Str) {
  @set_to(at, field, @any_datum(copy @model.things[at].table, field))
}

fn World.set_to(edit self, at: Int, field: Str, datum: Datum) {
  @give(at, field, @given(datum))
  @model.things[at].set(field, datum)
}

fn World.give(edit self, at: Int, field: Str, given: Given) fails Rejected {
  match given {
    :value(value) => @session.set(@record(at), field, value)
    :link(target) => @session.link(@record(at), field, target)
  }
}

// A key with the same values, whose references lead to what those values mean now.
fn World.renewed(edit self, key: Fields) -> Fields {
  Map.of(key.into_list(), ((field, datum)) => {
    id = if datum is :thing(at) { @model.id_of(at) } else { none }
    (
      copy field,
      if id is some(it) { Datum.thing(@model.thing_with_id(it, :change)) } else { datum },
    )
  })
}

// A key for a new record. It's often that of a deleted one, and empty if it's to be generated.
fn World.any_key(edit self, table: Table) -> Fields {
  gone = @model.things.filter(thing => thing.table.name == table.name and not thing.exists)
  if not gone.is_empty() and @one_in(3) { return @renewed(@one_of(gone).key) }
  if table.key is :generated(_) and not @one_in(5) { return Fields() }
  Map.of(key_names(table), field => (copy field, @any_datum(table, field)))
}

fn World.create(edit self, table: Table, key: Fields) {
  if key.values().has(:plain(:null)) { return }
  at = @model.thing_for(table, key, :change)
  if @model.things[at].exists { return }
  if @model.id_of(at) is some(id) and @db.rows.has(id) {
    // Unless the row is one that has to be deleted, only the database could tell that its key is
    // taken.
    is_known = @model.things[@model.thing_with_id(id, :row)].is_stored
    if not is_known and @model.key_of(id, :row) == key { return }
  } else if @model.follows_another(at) {
    @outcomes.push(:created_with_gone_key)
  }

  var others = Fields(), fields = List<Field>(), links = List<(Text, Record)>()
  for field in editable_fields(table) {
    if not @one_in(if columns.has(field) { 3 } else { 20 }) {
      others[field] = @any_datum(table, field)
    }
  }

  for (field, datum) in key.into_list() + others.into_list() {
    match @given(datum) {
      :value(value) => fields.push((field, value))
      :link(target) => links.push((field, target))
    }
  }

  @rng.shuffle(edit fields)
  created = @model.create(at, key, others)
  if created != at { @outcomes.push(:left_reference_behind) }
  bind(edit @model, created, @session.create(table.name, fields, links))
}

fn World.delete_alone(edit self, at: Int) {
  if not @model.things[at].is_loaded { _ = @load(@model.id_of(at) else panic("it's stored")) }
  @session.delete(@record(at))
  @model.delete(at)
}

// Deletes a record, and creates one with its key. Its referrers are pointed at others, often the
// new one, unless they're replaced too, or give way to records whose keys will be generated.
fn World.replace(edit self, at: Int) {
  @delete_alone(at)
  thing = copy @model.things[at]
  @create(thing.table, @renewed(thing.key))
  @load_referrers()
  for other in 0..@model.things.size {
    for field in @model.things[other].table.references.map(reference => copy reference.field) {
      if @model.things[other].now(field) != Datum.thing(at) { continue }
      table = copy @model.things[other].table
      if @model.things[other].key.has(field) {
        @replace(other)
      } else if table.key is :generated(_) and @one_in(2) {
        @delete(other)
        @create(table, Fields())
      } else {
        @set(other, field)
      }
    }
  }
}

// Deletes a record, and usually all that refers to it too.
fn World.delete(edit self, at: Int) {
  @delete_alone(at)
  for other in 0..@model.things.size {
    thing = @model.things[other]
    refers = thing.table.references.any(reference => thing.now(reference.field) == Datum.thing(at))
    if refers and not @one_in(if thing.is_loaded { 20 } else { 3 }) { @delete(other) }
  }
}

// Reverts a record, which usually has a pending change.
fn World.revert(edit self) {
  may_be_any = @one_in(3)
  choices = @model.positions(thing => {
    thing.record is not none and (may_be_any or thing.status() is :new | :changed | :deleted)
  })

  if @rng.choice(choices) is some(at) { @revert_one(at) }
}

fn World.revert_one(edit self, at: Int) {
  status = @model.things[at].status()
  if @model.revert(at) is some(reason) {
    expect @session.revert(@record(at)) fails Rejected(e) and e.reason == reason
    @outcomes.push(:not_reverted(reason))
  } else {
    @session.revert(@record(at))
    @outcomes.push(:reverted(status))
    if status is :deleted {
      (table, key) = @model.id_of(at) else panic("it's stored")
      expect @session.find(table, key.map(cell => cell.value())) == @record(at)
    }
  }

  @expect_all_alike()
}

// Gives a reference the value that it has, which may mean another record by now.
fn World.set_again(edit self, at: Int, field: Str) {
  some(:thing(current)) = @model.things[at].now(field) else return
  id = @model.id_of(current) else return
  if @model.has_lost_key(current) { return }
  target = @model.thing_with_id(id, :change)
  if not @model.things[at].key.has(field) { return @set_to(at, field, :thing(target)) }

  // Only the database could tell that a row which isn't loaded has the record's key.
  if @model.id_of(at) is some(own) and @db.rows.has(own) and not @is_meant_by_rows(at) {
    _ = @load(own)
  }

  given = @given(:thing(target))
  if @model.set_key_again(at, field, target) is some(reason) {
    expect @give(at, field, given) fails Rejected(e) and e.reason == reason
    @outcomes.push(:not_set_again(reason))
  } else {
    @give(at, field, given)
    if target != current { @outcomes.push(:moved_key_reference) }
  }
}

// Creates a record in most tables, and then points their references at each other.
fn World.create_several(edit self) {
  for table in copy @model.tables {
    if not @one_in(4) { @create(table, @any_key(table)) }
  }

  for at in @model.positions(thing => thing.status() is :new) {
    for field in editable_fields(@model.things[at].table) {
      if @one_in(2) { @set(at, field) }
    }
  }
}

// The mistakes that can be made with a record that's loaded or new.
type Blunder =
  | create_twice
  | load_new_record
  | leave_out_field
  | give_float_key
  | repeat_field
  | change_key
  | link_to_wrong_table

// Makes a call that should be rejected, and returns why. It returns none if it can't make this one.
fn World.blunder(edit self, at: Int) -> Reason? {
  thing = copy @model.things[at]
  table = thing.table
  record = try thing.record
  if not thing.exists { return @expect_no_edit(record, table, :no_such_record) }
  if not thing.is_loaded { return @expect_no_edit(record, table, :not_loaded) }

  // A row with this record's key, whose other fields mustn't be taken in.
  var row = @any_row(try @model.id_of(at))
  key_field = @one_of(key_names(table))
  reference = try @rng.choice(table.references)
  if not @model.owns_key(at)
      or table.references.any(each => each.is_required and row[each.field] is :null) {
    return none
  }

  match @one_of(Blunder.all) {
    :create_twice => @expect_no_create(table, row, :duplicate_key)
    :load_new_record => @load_new_record(at, row, reference)
    :leave_out_field => {
      _ = row.swap_remove(if @one_in(2) { key_field } else { reference.field })
      @expect_no_load(table, fields_of(row), :missing_field)
    }
    :give_float_key => {
      row[if @one_in(2) { key_field } else { reference.field }] = :float(0)
      _ = @expect_no_create(table, row, :bad_key)
      @expect_no_load(table, fields_of(row), :bad_key)
    }
    :repeat_field => @expect_no_load(table, fields_of(row) + [(key_field, :null)], :repeated_field)
    :change_key => {
      expect @session.set(record, key_field, :int(-1)) fails Rejected { reason: :fixed_key, .. }
      :fixed_key
    }
    :link_to_wrong_table => {
      other = @one_of(copy @model.things)
      if other.table.name == reference.to { return none }
      target = try other.record
      expect @session.link(record, reference.field, target) fails Rejected(e)
        and e.reason == :wrong_table
      :wrong_table
    }
  }
}

// The database can't hold a record that's new, or a reference to one, though it may hold the one
// that's replaced.
fn World.load_new_record(edit self, at: Int, take row: Row, reference: Reference) -> Reason? {
  thing = copy @model.things[at]
  if thing.is_stored {
    target = try @model.things.find_where(
      other => other.table.name == reference.to and other.status() is :new
    )
    if thing.key.has(reference.field) or not @is_meant_by_rows(target) { return none }
    row[reference.field] = try @model.cell_of(:thing(target))
  } else {
    if not @is_meant_by_rows(at) { return none }
    key = (try @model.id_of(at)).1.map(cell => cell.value())
    expect @session.assume_stored(thing.table.name, key) fails Rejected(e)
      and e.reason == :duplicate_key
  }

  @expect_no_load(thing.table, fields_of(row), :duplicate_key)
}

fn World.expect_no_edit(edit self, record: Record, table: Table, reason: Reason) -> Reason {
  field = @one_of(editable_fields(table))
  expect @session.set(record, field, :null) fails Rejected(e) and e.reason == reason
  expect @session.link(record, field, record) fails Rejected(e) and e.reason == reason
  expect @session.delete(record) fails Rejected(e) and e.reason == reason
  reason
}

fn World.expect_no_create(edit self, table: Table, row: Row, reason: Reason) -> Reason {
  expect @session.create(table.name, fields_of(row)) fails Rejected(e) and e.reason == reason
  reason
}

fn World.is_meant_by_rows(edit self, at: Int) -> Bool {
  @model.id_of(at) is some(id) and @model.thing_with_id(id, :row) == at
}

fn World.expect_no_load(edit self, table: Table, fields: [Field], reason: Reason) -> Reason {
  expect @session.load(table.name, fields) fails Rejected(e) and e.reason == reason
  reason
}

// The model isn't told of a rejected call, so it has to agree with the session as before.
fn World.try_blunder(edit self) {
  at = @rng.choice(@model.positions(_ => true)) else return
  reason = @blunder(at) else return
  @outcomes.push(:rejected(reason))
  @expect_all_alike()
}

fn World.act(edit self) {
  table = @one_of(copy @model.tables)
  editable = @model.positions(thing => thing.exists and thing.is_loaded)
  at = @rng.choice(editable)
  id = @rng.choice(@db.rows.keys())
  match (@rng.below(19), at, id) {
    (0..=3, some(it), _) => @set(it, @one_of(editable_fields(@model.things[it].table)))
    (4, some(it), _) => @delete(it)
    (5, _, some(it)) => _ = @load(it)
    (6, _, some(it)) => @assume_stored(it)
    (7..=10, _, some(it)) => @change_elsewhere(it)
    (11, _, _) => @create_several()
    (12 | 13, _, _) => @create(table, @any_key(table))
    (14, _, _) => @insert_elsewhere()
    (15, some(it), _) => @replace(it)
    (16 | 17, some(it), _) if not @model.things[it].table.unique.is_empty() => @exchange(it)
    else => @try_blunder()
  }

  if at is some(it) { expect_alike(edit @model, @session, it) }
}

// Does something to the records whose keys have one value. Nothing cascades, and rows are loaded
// late or never.
fn World.act_on_key(edit self, cell: Cell) {
  table = @one_of(copy @model.tables)
  id: RowId = (table.name, key_names(table).map(_ => copy cell))
  at = @rng.choice(@model.positions(thing => thing.exists and thing.is_loaded))
  reference = if at is some(it) { @rng.choice(@model.things[it].table.references) } else { none }
  match (@rng.below(16), at, reference) {
    (0..=3 | 11 | 12, _, _) if table.key is :supplied(_) =>
      @create(table, @model.key_of(id, :change))
    (0..=3, _, _) => @create(table, Fields())
    (4 | 5, _, _) if @db.rows.has(id) => _ = @load(id)
    (6 | 7, some(it), _) => @delete_alone(it)
    (8..=10, _, _) => @revert()
    (_, some(it), some(Reference { field, to, .. })) => {
      if @model.things[it].key.has(field) or @one_in(3) {
        @set_again(it, field)
      } else {
        @set_to(it, field, :thing(@model.thing_with_id((to, [cell]), :change)))
      }
    }
    else => {}
  }

  @expect_all_alike()
  _ = @session.plan() catch refusal { @outcomes.push(confirm(@model, refusal)) }
}

fn World.expect_all_alike(edit self) {
  for at in 0..@model.things.size { expect_alike(edit @model, @session, at) }
}

// Usually deletes the record that a refusal names and saves again, so that the run can carry on.
fn World.delete_culprit(edit self, refusal: Refusal) {
  member = match refusal {
    :empty_reference(member) | :dangling_reference(member, _) | :meant_replacement(member) => member
    :new_loop(members) => members[0]
    :deleted_loop(_) => return
    :clash(clash) => {
      @delete(position_of(@model, clash.records.1))
      return @save()
    }
    :no_order(members, _) => {
      members.first_where(each => @session.status(each.record) is :changed)
        else panic("only a link that moves can tie an insert to a delete")
    }
  }

  if @one_in(10) { return }
  at = position_of(@model, member.record)
  if not @model.things[at].is_loaded { @outcomes.push(:held_by_key_alone) }
  @delete(at)
  @save()
}

// One try at saving, which works on copies so that it can be rolled back.
type Transaction {
  db: Database,
  model: Model,
  writes: List<Write<Value>> = [],
  // The write that fails, and what to report in place of each table's generated keys.
  fails_at: Int? = none,
  false_keys: Map<Text, Cell?> = Map(),
  // Why the session should have stopped.
  fault: (Record, KeyFault)? = none,
}

fn Transaction.perform(edit self, write: Write<Value>) -> Value? fails Down {
  expect @fault is none
  if @fails_at == @writes.size { fail Down {} }
  @writes.push(write)
  generated = @db.perform(write)

  // What's returned for any other write should be ignored.
  key = generated else return :int(0)
  record = record_of(write)
  at = position_of(@model, record)
  reported = @false_keys.get(@model.things[at].table.name) else Cell.of(key)
  deletes = @writes.filter(earlier => earlier is :delete(_))
  removed = deletes.map(delete => position_of(@model, record_of(delete)))
  if @model.accept_key(at, reported, removed) is some(fault) { @fault = (record, fault) }
  reported.map(cell => cell.value())
}

fn World.begin(edit self) -> Transaction {
  var transaction = Transaction { db: @db, model: @model }
  transaction.db.reuses_keys = not @one_in(4)
  if @one_in(8) { transaction.fails_at = @rng.below(6) }
  if @one_in(3) {
    for table in @model.tables.map(table => copy table.name) {
      var choices: List<Cell?> = [none, Cell.null, Cell.float(0)]
      for at in @model.positions(
        thing => thing.table.name == table and thing.status() is not :absent
      ) {
        if @model.id_of(at) is some((_, key)) { choices.push(key[0]) }
      }

      // Such a key can be accepted once its row has been deleted, so then it has to be true.
      key = @one_of(choices)
      transaction.false_keys[table] = key
      if key is some(cell) and cell is not (:null | :float(_)) {
        transaction.db.favorite_keys[table] = cell
      }
    }
  }

  transaction
}

// Saves, and checks the outcome against the model. After a failure, the run carries on with the
// session and the database as they were.
fn World.save(edit self) {
  @load_referrers()
  @load_rivals()
  @expect_all_alike()
  var transaction = @begin()
  saved = @session.save(write => transaction.perform(write)) catch failure {
    match failure {
      Refusal(refusal) => {
        expect transaction.writes.is_empty()
        _ = @session.plan() catch planned {
          expect "{planned}" == "{refusal}"
          @outcomes.push(confirm(@model, refusal))
          return @delete_culprit(refusal)
        }

        panic("the plan wasn't refused")
      }
      BadGeneratedKey(bad) => {
        expect transaction.fault == (bad.record, bad.fault)
        @outcomes.push(:bad_generated_key(bad.fault))
      }
      Down(_) => @outcomes.push(:write_failed)
    }

    return
  }

  Transaction { db, model, writes, fault, .. } = take transaction
  expect fault is none and db.rows == model.applied_to(@db.rows) and saved.plan().is_empty()
  confirm_plan(model, @session.plan(), writes)
  @outcomes.append(confirm_writes(@model, writes))
  if @one_in(10) { return @outcomes.push(:commit_failed) }

  has_reused = model
    .positions(thing => thing.lost_key_to is not none and thing.record is not none)
    .any(at => @model.things[at].lost_key_to is none)
  @outcomes.push(if has_reused { :key_reused } else { :saved })
  if model.things.any(thing => thing.is_stored and thing.lost_key_to is not none) {
    @outcomes.push(:key_freed_by_same_save)
  }

  @db = db
  @model = model
  for edit thing in @model.things { thing.commit() }
  @session = saved
  @expect_all_alike()
}

// Returns the kinds of outcome that it had.
fn play(tables: List<Table>, seed: Int, reverts: Bool = false) -> List<Outcome> {
  var world = World(tables, seed)
  for _ in 0..8 {
    for _ in 0..world.rng.below(16) {
      world.act()
      while reverts and world.one_in(4) { world.revert() }
    }

    world.save()
  }

  world.outcomes
}

// The same for a session in which the records with one user's key come and go.
fn play_with_key(seed: Int) -> List<Outcome> {
  var world = World(chain(), seed, most_rows: if seed % 3 == 0 { 2 } else { 1 })
  user = world.db.rows.keys()[0]
  for _ in 0..2 {
    for _ in 0..world.rng.below(10) { world.act_on_key(user.1[0]) }
    if not world.db.rows.has(user) { break }
    at = world.load(user)
    if world.model.things[at].exists { world.delete_alone(at) }
    for _ in 0..world.rng.below(24) { world.act_on_key(user.1[0]) }
    if not world.one_in(4) {
      if world.model.rival(at) is some(rival) { world.delete_alone(rival) }
      world.revert_one(at)
    }

    for new in world.model.positions(thing => thing.status() is :new) {
      for reference in copy world.model.things[new].table.references {
        if not world.one_in(4) { world.set_again(new, reference.field) }
      }
    }

    for _ in 0..world.rng.below(12) { world.act_on_key(user.1[0]) }
    world.save()
  }

  world.outcomes
}

const common_outcomes: List<Outcome> = [
  :saved,
  :filled,
  :emptied,
  :empty_reference,
  :dangling_reference,
  :replaced,
  :no_order,
  :split(:new),
  :split(:changed),
  :split(:deleted),
  :loaded_under_replacement,
  :created_with_gone_key,
  :loaded_with_gone_key,
  :changed_under_edit,
  :relinked_under_delete,
  :key_reused,
  :write_failed,
  :commit_failed,
  :bad_generated_key(:not_reported),
  :bad_generated_key(:not_a_key),
  :bad_generated_key(:in_use),
  :rejected(:not_loaded),
  :rejected(:no_such_record),
  :rejected(:duplicate_key),
  :rejected(:missing_field),
  :rejected(:bad_key),
  :rejected(:repeated_field),
  :rejected(:fixed_key),
  :rejected(:wrong_table),
]

const revert_outcomes: List<Outcome> = [
  :saved,
  :dangling_reference,
  :replaced,
  :reverted(:new),
  :reverted(:changed),
  :reverted(:deleted),
  :reverted(:unchanged),
  :reverted(:not_loaded),
  :not_reverted(:no_such_record),
  :not_reverted(:duplicate_key),
]

fn expect_to_reach(tables: List<Table>, runs: Int, cases: [Outcome], reverts: Bool = false) {
  expect_outcomes(runs, cases, seed => play(tables, seed, reverts))
}

// Each case has to come up often, and not just by luck.
fn expect_outcomes(runs: Int, cases: [Outcome], run: fn(Int) -> List<Outcome>) {
  var outcomes = Map<Outcome, Int>()
  for seed in 0..runs {
    for outcome in run(seed) { outcomes.increment(outcome) }
  }

  rare = cases.map(outcome => (outcome, outcomes.get(outcome) else 0))
  expect rare.filter(((_, count)) => count < 50) == []
}

test "every save leaves the database as the model says, or is refused for a true reason" {
  set_time_limit(120s)
  expect_to_reach(tangle(), 1800, common_outcomes + [:new_loop, :deleted_loop])
}

test "and so with composite and shared keys" {
  set_time_limit(120s)
  expect_to_reach(
    market(),
    1000,
    common_outcomes + [:composite_key, :held_by_key_alone, :key_freed_by_same_save],
  )
}

test "and so with unique sets" {
  set_time_limit(120s)
  expect_to_reach(
    library(),
    1000,
    common_outcomes + [:clash, :handed_over, :parked, :no_order_for_sets],
  )
}

test "and so with reverts" {
  set_time_limit(120s)
  expect_to_reach(each(tangle(), market(), library()), 400, revert_outcomes, reverts: true)
}

test "and so as one key's records come and go, and references to them are set again" {
  set_time_limit(120s)
  cases: List<Outcome> = [
    :saved,
    :replaced,
    :dangling_reference,
    :meant_replacement,
    :left_reference_behind,
    :moved_key_reference,
    :not_set_again(:fixed_key),
    :not_set_again(:duplicate_key),
  ]
  expect_outcomes(1500, cases, seed => play_with_key(seed))
}

test "and so with any other seed" (seed: Int, has_loops: Bool) {
  _ = play(if has_loops { tangle() } else { market() }, seed)
}

test "and with unique sets and any other seed" (seed: Int) { _ = play(library(), seed) }

test "and with reverts and any other seed" (seed: Int) {
  set_time_limit(120s)
  for tables in [tangle(), market(), library()] { _ = play(tables, seed, reverts: true) }
}

test "and with one key and any other seed" (seed: Int) { _ = play_with_key(seed) }
