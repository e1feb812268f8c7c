// A slow, plain model of a session. Where a session keeps two images of a record, this keeps a list
// of pending edits, so the two are unlikely to share a mistake.

import unitofwork { KeyFault, Reason, Record, Reference, Status, Table }

import ../support/database { Cell, Row, RowId, key_names }

// What a field holds. A reference that isn't null is a position in the list of things.
pub type Datum = plain(Cell) | thing(Int)
pub type Fields = Map<Text, Datum>

// A record as the caller sees it. `seen` is what was last loaded or saved, apart from the key. The
// key is empty until it has been generated.
pub data Thing {
  table: Table,
  key: Fields,
  record: Record? = none,
  seen: Fields = Map(),
  edits: Fields = Map(),
  is_stored: Bool = false,
  exists: Bool = false,
  is_loaded: Bool = false,
  is_deleted: Bool = false,
  // Whether it was created as a replacement, or for one, since the last save.
  was_replacement: Bool = false,
  // Whether a revert has brought it back since then.
  was_restored: Bool = false,
  // For each reference, the things that have been deleted since it was given.
  predates: Map<Text, List<Int>> = Map(),
  // Whether a new thing has had this one's key since the last save, and left it some referrers.
  was_passed_over: Bool = false,
  // The new thing for which the database has since generated this one's key.
  lost_key_to: Int? = none,
}

// Whether it has been deleted, and has no row. Nothing brings it back.
pub fn Thing.is_gone(self) -> Bool { @is_deleted and not @is_stored }

pub fn Thing.stored(self, field: Str) -> Datum? {
  if @is_stored { @key.get(field) else @seen.get(field) } else { none }
}

pub fn Thing.now(self, field: Str) -> Datum? {
  if @exists { @key.get(field) else @edits.get(field) else @seen.get(field) } else { none }
}

pub fn Thing.status(self) -> Status {
  if not @is_stored {
    return if @exists { :new } else { :absent }
  }

  if not @exists { return :deleted }
  if not @is_loaded { return :not_loaded }
  if @edits.is_empty() { :unchanged } else { :changed }
}

pub fn Thing.set(edit self, field: Str, datum: Datum) {
  @predates[field] = []
  if @seen.get(field) == datum { _ = @edits.swap_remove(field) } else { @edits[field] = datum }
}

fn Thing.create(edit self, key: Fields, fields: Fields) {
  @key = key
  @exists = true
  @is_loaded = true
  for reference in @table.references {
    if not @key.has(reference.field) { @edits[reference.field] = :plain(:null) }
  }

  for field in @table.unique.flat_map(set => set) {
    if not key_names(@table).has(field) { @edits[field] = :plain(:null) }
  }

  for field, datum in fields { @edits[field] = datum }
}

// Its data in a unique set, now or as it's stored. There are none if they can't clash.
pub fn Thing.data_in(self, set: [Text], source: Source) -> List<Datum>? {
  data = set.filter_map(field => if source is :row { @stored(field) } else { @now(field) })
  if data.size < set.size or data.has(:plain(:null)) { none } else { data }
}

// Whether it's to have data in a set that it doesn't yet, and which another has in this source.
pub fn Thing.takes_from(self, other: Thing, set: [Text], source: Source) -> Bool {
  @data_in(set, :change) is some(data)
    and @data_in(set, :row) != data
    and other.table.name == @table.name
    and other.data_in(set, source) == data
}

fn Thing.delete(edit self) {
  @exists = false
  @is_deleted = true
  @edits.clear()
}

pub fn Thing.commit(edit self) {
  for field, datum in @edits { @seen[field] = datum }
  if not @exists { @seen.clear() }
  @edits.clear()
  @is_stored = @exists
  @was_replacement = false
  @was_restored = false
  @was_passed_over = false
}

pub fn reference_at(table: Table, field: Str) -> Reference? {
  table.references.first_where(reference => reference.field == field)
}

// Where a key is given: in a row from the database, or in an edit.
pub type Source = row | change

pub data Model { tables: List<Table>, things: List<Thing> = [] }

pub fn Model.table(self, name: Str) -> Table {
  @tables.first_where(table => table.name == name) else panic("{name} isn't a table")
}

pub fn Model.positions(self, test: fn(Thing) -> Bool) -> List<Int> {
  List.filled_by(@things.size, at => Int(at)).filter(at => test(@things[at]))
}

// Whether two things' keys have the same values, or wait for the same generated ones.
fn Model.are_alike(self, a: Thing, b: Thing) -> Bool {
  if a.key.is_empty() or b.key.is_empty() { return false }
  a.table.name == b.table.name and a.lost_key_to == b.lost_key_to and a.key.all((field, datum) => {
    datum == b.key[field]
      or (datum is :thing(x) and b.key[field] is :thing(y) and @are_alike(@things[x], @things[y]))
  })
}

// The things that have or had this key.
fn Model.with_key(self, table: Table, key: Fields) -> List<Int> {
  sought = Thing { table, key }
  @positions(thing => @are_alike(thing, sought))
}

// The thing that a key means, if there's one yet. In an edit that's never a deleted one. In a row
// it's the stored one, and never a new one whose key refers to other things than the row's does.
pub fn Model.find(self, table: Table, key: Fields, source: Source) -> Int? {
  holders = @with_key(table, key)
  living = holders
    .filter(at => not @things[at].is_deleted)
    .sorted_by(at => { (not @things[at].exists, @things[at].is_stored) })

  if source is :change { return living.first() }
  holders.first_where(at => @things[at].is_stored)
    else living.first_where(at => not @things[at].exists or @things[at].key == key)
}

// The other thing that has this one's key, if one is to take the other's place.
pub fn Model.rival(self, at: Int) -> Int? {
  thing = @things[at]
  @with_key(thing.table, thing.key).first_where(other => {
    (thing.status(), @things[other].status()) is (:new, :deleted) | (:deleted, :new)
  })
}

// The thing that the values of another's key mean in an edit, if there's one yet.
pub fn Model.heir(self, at: Int) -> Int? {
  if @has_lost_key(at) { none } else { @find(@things[at].table, @things[at].key, :change) }
}

// The things that a key leads to, directly or through further keys, as far as they aren't stored.
// The key of one that doesn't exist leads to whatever its values mean now.
fn Model.unsaved_above(self, key: Fields, is_firm: Bool = true) -> List<Int> {
  key.values().flat_map(datum => {
    :thing(given) = datum else return []
    meant = if is_firm { given } else { @heir(given) }
    if meant is some(it) and @things[it].is_stored { return [] }
    at = meant else given
    [at] + @unsaved_above(@things[at].key, is_firm: @things[at].exists)
  })
}

// Whether a thing is new, and a stored one has its key, or one that its key leads to.
fn Model.is_replacement(self, at: Int) -> Bool {
  not @things[at].is_stored and ([at] + @unsaved_above(@things[at].key)).any(unsaved => {
    @with_key(@things[unsaved].table, @things[unsaved].key).any(other => @things[other].is_stored)
  })
}

// Whether a thing is a replacement that was dropped or never created, and its key means a record
// that isn't one.
pub fn Model.is_called_off(self, at: Int) -> Bool {
  thing = @things[at]
  heir = @heir(at) else return false
  thing.status() is :absent
    and @things[heir].exists
    and not @is_replacement(heir)
    and if thing.is_deleted {
      thing.was_replacement and @follows_revert(at)
    } else {
      @things[heir].is_stored
    }
}

// Whether a revert has brought back a thing with this one's key, or one that its key leads to.
fn Model.follows_revert(self, at: Int) -> Bool {
  thing = @things[at]
  @with_key(thing.table, thing.key).any(other => @things[other].was_restored)
    or thing.key.any((_, datum) => datum is :thing(target) and @follows_revert(target))
}

// Has a reference in a thing's key lead to what its value means now, or says why it can't.
pub fn Model.set_key_again(edit self, at: Int, field: Str, target: Int) -> Reason? {
  thing = @things[at]
  :thing(current) = thing.key[field] else panic("it's a reference")
  if current != target {
    was_passed_over = @things[current].was_passed_over and @things[target].exists
    if thing.is_stored or not (@is_called_off(current) or was_passed_over) { return :fixed_key }
    if @with_key(thing.table, thing.key).any(other => other != at and @things[other].exists) {
      return :duplicate_key
    }
  }

  @things[at].key[field] = :thing(target)
  @things[at].predates[field] = []
  none
}

pub fn Model.delete(edit self, at: Int) {
  if @heir(at) == at {
    for edit thing in @things {
      if not thing.exists { continue }
      for reference in thing.table.references {
        thing.predates.get_or_insert(reference.field, []).push(at)
      }
    }
  }

  @things[at].delete()
}

// Creates the thing that a key means, and returns it. If its key leads to a replacement, references
// from before that delete keep the thing that they have, and the others get a fresh one.
pub fn Model.create(edit self, meant: Int, key: Fields, others: Fields) -> Int {
  above = @unsaved_above(key)
  var staying = List<(Int, Text)>(), moving = List<(Int, Text)>()
  for referrer, thing in @things {
    for reference in thing.table.references {
      if thing.now(reference.field) != Datum.thing(meant) { continue }
      is_earlier = (thing.predates.get(reference.field) else []).any(deleted => {
        above.any(at => @are_alike(@things[at], @things[deleted]))
      })

      edit group = if is_earlier { staying } else { moving }
      group.push((referrer, reference.field))
    }
  }

  var at = meant
  if not staying.is_empty() {
    at = @things.size
    @things[meant].was_passed_over = true
    @things.push(Thing { table: @things[meant].table, key })
    for field, datum in others {
      if datum == Datum.thing(meant) { moving.push((at, field)) }
    }
  }

  @things[at].create(key, others)
  @things[at].was_replacement = @is_replacement(at)
  for (referrer, field) in moving {
    edit thing = @things[referrer]
    edit fields = if thing.key.has(field) { thing.key } else { thing.edits }
    fields[field] = :thing(at)
  }

  at
}

// Whether any thing takes another's data in a unique set.
pub fn Model.has_handover(self) -> Bool {
  @things.any(thing => thing.table.unique.any(set => {
    @things.any(other => thing.takes_from(other, set, :row))
  }))
}

// Whether any thing has an edit to a unique set that it's already stored with.
pub fn Model.edits_a_set(self) -> Bool {
  @things.any(thing => {
    thing.is_stored and thing.table.unique.any(set => set.any(field => thing.edits.has(field)))
  })
}

// Whether a thing has the key of one that's gone.
pub fn Model.follows_another(self, at: Int) -> Bool {
  @with_key(@things[at].table, @things[at].key).any(other => @things[other].is_gone())
}

// Whether the database has generated a thing's key, or a part of it, for another thing.
pub fn Model.has_lost_key(self, at: Int) -> Bool {
  thing = @things[at]
  thing.lost_key_to is not none
    or thing.key.any((_, datum) => datum is :thing(target) and @has_lost_key(target))
}

// Whether the values of a thing's key still mean that thing in an edit.
pub fn Model.owns_key(self, at: Int) -> Bool {
  thing = @things[at]
  not @has_lost_key(at) and @find(thing.table, thing.key, :change) == at
}

// Gives a thing the key that was reported for it, or says what's wrong with that. The save has
// already deleted the rows of the `removed` things.
pub fn Model.accept_key(edit self, at: Int, reported: Cell?, removed: [Int]) -> KeyFault? {
  cell = reported else return :not_reported
  if cell is :null | :float(_) { return :not_a_key }
  table = copy @things[at].table
  key = Map.of(key_names(table), field => (copy field, Datum.plain(cell)))
  holders = @with_key(table, key)
  if holders.any(holder => @things[holder].exists) { return :in_use }
  if holders.any(holder => @things[holder].is_stored and not removed.has(holder)) { return :in_use }
  for holder in holders { @things[holder].lost_key_to = at }
  @things[at].key = key
  none
}

// Returns the thing that a key means, and adds one if there's none.
pub fn Model.thing_for(edit self, table: Table, key: Fields, source: Source) -> Int {
  at = @find(table, key, source) else {
    @things.push(Thing { table, key })
    return @things.size - 1
  }

  // Until there's a record, its key's references lead to whatever their values mean now.
  if @things[at].status() is :absent { @things[at].key = key }
  at
}

pub fn Model.thing_with_id(edit self, id: RowId, source: Source) -> Int {
  @thing_for(@table(id.0), @key_of(id, source), source)
}

pub fn Model.key_of(edit self, id: RowId, source: Source) -> Fields {
  table = @table(id.0)
  var key = Fields()
  for at, field in key_names(table) { key[field] = @datum_for(table, field, id.1[at], source) }
  key
}

pub fn Model.datum_for(edit self, table: Table, field: Str, cell: Cell, source: Source) -> Datum {
  reference = reference_at(table, field) else return :plain(cell)
  if cell is :null { :plain(:null) } else { :thing(@thing_with_id((reference.to, [cell]), source)) }
}

// It's none while it waits for a generated key.
pub fn Model.cell_of(self, datum: Datum) -> Cell? {
  match datum {
    :plain(cell) => cell
    :thing(at) => (try @id_of(at)).1[0]
  }
}

pub fn Model.id_of(self, at: Int) -> RowId? {
  thing = @things[at]
  var cells = List<Cell>()
  for field in key_names(thing.table) { cells.push(try @cell_of(try thing.key.get(field))) }
  (thing.table.name, cells)
}

pub fn Model.load(edit self, id: RowId, row: Row) -> Int {
  at = @thing_with_id(id, :row)
  table = copy @things[at].table
  @note_stored(at)
  for field, cell in row {
    if @things[at].key.has(field) { continue }
    datum = @datum_for(table, field, cell, :row)
    if datum is :thing(target) { @note_stored(target) }
    @things[at].seen[field] = datum

    // An edit that someone else has already made is no longer pending.
    @things[at].edits.retain((edited, held) => edited != field or held != datum)
  }

  @things[at].is_loaded = true
  at
}

pub fn Model.note_stored(edit self, at: Int) {
  edit thing = @things[at]
  if thing.is_stored { return }
  thing.is_stored = true
  thing.exists = true
  thing.is_loaded = false
  for datum in thing.key.values() {
    if datum is :thing(target) { @note_stored(target) }
  }
}

// Drops a thing's pending changes, or says why it can't.
pub fn Model.revert(edit self, at: Int) -> Reason? {
  if @things[at].status() is :absent { return :no_such_record }
  if @things[at].is_deleted and @rival(at) is not none { return :duplicate_key }
  if @things[at].status() is :new { @delete(at) }
  edit thing = @things[at]
  if thing.status() is :deleted { thing.was_restored = true }
  thing.edits.clear()
  thing.exists = thing.is_stored
  thing.is_deleted = not thing.is_stored
  none
}

// The thing that a new thing refers to by a field, or that a deleted one did.
pub fn Model.next_in_loop(self, at: Int, field: Str, status: Status) -> Int? {
  thing = @things[at]
  if thing.status() != status { return none }
  datum = if status is :new { thing.now(field) } else { thing.stored(field) }
  :thing(target) = try datum else return none

  // A deleted record's reference to itself goes when the record does.
  if status is :deleted and target == at { none } else { target }
}

// Whether references among new things, or among deleted ones, lead from one to another.
pub fn Model.leads(self, from: Int, to: Int, status: Status, only_required: Bool) -> Bool {
  var reached = Set<Int>(), waiting: List<Int> = [from]
  while waiting.pop() is some(at) {
    for reference in @things[at].table.references {
      target = @next_in_loop(at, reference.field, status) else continue
      if (reference.is_required or not only_required) and reached.add(target) {
        waiting.push(target)
      }
    }
  }

  reached.has(to)
}

// Whether the writes can be put in some order, which it finds by making any that's possible. If
// they `may_split`, a thing can be written more than once, so only required references count.
pub fn Model.has_order(self, may_split: Bool) -> Bool {
  var waiting = @positions(thing => thing.status() is :new | :changed | :deleted)
  while waiting.find_where(at => @can_write(at, waiting, may_split)) is some(next) {
    _ = waiting.remove(next)
  }

  waiting.is_empty()
}

fn Model.can_write(self, at: Int, waiting: [Int], may_split: Bool) -> Bool {
  thing = @things[at]
  if thing.exists {
    return not (@rival(at) is some(rival) and waiting.has(rival))
      and thing.table.references.all(reference => {
        (may_split and not reference.is_required) or @is_there(thing.now(reference.field), waiting)
      })
  }

  waiting.all(
    other => other == at or @things[other].table.references.all(reference => {
      wanted = @things[other].now(reference.field)
      can_let_go = not reference.is_required or (wanted is not none and @is_there(wanted, waiting))
      @things[other].stored(reference.field) != Datum.thing(at) or (may_split and can_let_go)
    })
  )
}

fn Model.is_there(self, datum: Datum?, waiting: [Int]) -> Bool {
  some(:thing(at)) = datum else return true
  @things[at].is_stored or not waiting.has(at)
}

// What a database that had these rows should hold once the edits are saved. A new thing's row has
// nothing from a deleted one's.
pub fn Model.applied_to(self, before: Map<RowId, Row>) -> Map<RowId, Row> {
  var rows = copy before
  for at in @positions(thing => thing.status() is :deleted) {
    _ = rows.swap_remove(@id_of(at) else panic("it's stored"))
  }

  for at in @positions(thing => thing.status() is :new | :changed) {
    thing = @things[at]
    edit row = rows.get_or_insert(@id_of(at) else panic("it has been saved"), Row())
    for (field, datum) in thing.key.into_list() + thing.edits.into_list() {
      row[field] = @cell_of(datum) else panic("it has been saved")
    }
  }

  rows
}
