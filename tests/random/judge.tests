// Compares what a session says and writes with the model.

import unitofwork { Member, Planned, Record, Refusal, Session, Status, Value, Write }

import ../support/database { Cell }
import ./model { Datum, Model, reference_at }
import ./outcomes { Outcome }

// The plain fields that the random sessions use.
pub const columns: List<Text> = ["n", "x"]

// Each thing has one Record, and no two share one.
pub fn bind(edit model: Model, at: Int, record: Record) {
  if model.things[at].record is none {
    expect model.things.all(thing => thing.record != record)
    model.things[at].record = record
  }

  expect model.things[at].record == record
}

pub fn position_of(model: Model, record: Record) -> Int {
  model.things.find_where(thing => thing.record == record) else panic("it's in the model")
}

fn name_of(model: Model, at: Int) -> Text {
  thing = model.things[at]
  (table, key) =
    model.id_of(at) else return "new {thing.table.name} {thing.record else panic("it was created")}"
  "{table} {key.map(cell => "{cell.value()}").join(", ")}"
}

// Expects every way of reading a record to agree with the model.
pub fn expect_alike(edit model: Model, session: Session, at: Int) {
  thing = copy model.things[at]
  if model.id_of(at) is some((table, key)) and not model.has_lost_key(at) {
    found = session.find(table, key.map(cell => cell.value()))
    if model.find(thing.table, thing.key, :change) is some(holder) and model.things[holder].exists {
      bind(edit model, holder, found else panic("its key finds it"))
    } else {
      expect found is none
    }
  }

  record = thing.record else return
  expect session.status(record) == thing.status() and session.name(record) == name_of(model, at)
  for field in columns + thing.key.keys() + thing.table.references.map(each => copy each.field) {
    datum = thing.now(field)
    cell: Cell? = if datum is some(held) { model.cell_of(held) } else { none }
    expect session.get(record, field).map(value => Cell.of(value)) == cell
    if datum is some(:thing(target)) {
      bind(edit model, target, session.target(record, field) else panic("it has a target"))
    } else {
      expect session.target(record, field) is none
    }
  }
}

fn position_named(model: Model, member: Member) -> Int {
  at = position_of(model, member.record)
  expect member.name == name_of(model, at)
  at
}

fn missing_target(model: Model, member: Member) -> Int {
  datum = model.things[position_named(model, member)].now(member.field)
  some(:thing(target)) = datum else panic("the reference has a target")
  expect not model.things[target].exists
  target
}

fn is_required(model: Model, at: Int, field: Str) -> Bool {
  (reference_at(model.things[at].table, field) else panic("it's a reference")).is_required
}

fn expect_loop(model: Model, members: [Member], status: Status) {
  positions = members.map(member => position_named(model, member))
  expect positions.size > 0 and Set.of(positions).size == positions.size
  for i, at in positions {
    expect is_required(model, at, members[i].field)
    expect model.next_in_loop(at, members[i].field, status) == positions[(i + 1) % positions.size]
  }
}

// Expects that what a refusal says is so, and returns its kind.
pub fn confirm(model: Model, refusal: Refusal) -> Outcome {
  match refusal {
    :empty_reference(member) => {
      at = position_named(model, member)
      expect is_required(model, at, member.field)
      expect model.things[at].now(member.field) == Datum.plain(:null)
      :empty_reference
    }
    :dangling_reference(member, name) => {
      target = missing_target(model, member)
      expect name == name_of(model, target) and not model.is_called_off(target)
      :dangling_reference
    }
    :meant_replacement(member) => {
      expect model.is_called_off(missing_target(model, member))
      :meant_replacement
    }
    :new_loop(members) => {
      expect_loop(model, members, :new)
      :new_loop
    }
    :deleted_loop(members) => {
      expect_loop(model, members, :deleted)
      :deleted_loop
    }
    // unique_puzzles.tests checks that such a refusal was the only way.
    :no_order(members, _) if model.has_handover() or model.edits_a_set() => {
      for member in members {
        thing = model.things[position_named(model, member)]
        is_in_set = thing.table.unique.any(set => set.has(member.field))
        expect thing.status() is :new | :changed | :deleted
        expect is_in_set or is_required(model, position_of(model, member.record), member.field)
      }

      if model.has_order(may_split: true) { :no_order_for_sets } else { :no_order }
    }
    :no_order(members, replaced) => {
      expect not model.has_order(may_split: true) and members.size > 0 and replaced.size > 0
      for member in members {
        at = position_named(model, member)
        thing = model.things[at]
        expect is_required(model, at, member.field)
        expect thing.stored(member.field) != thing.now(member.field)
      }

      rivals = model.positions(thing => thing.is_deleted).filter_map(at => model.rival(at))
      expect replaced.all(name => rivals.any(at => name_of(model, at) == name))
      :no_order
    }
    :clash(clash) => {
      (a, b) = (position_of(model, clash.records.0), position_of(model, clash.records.1))
      (first, second) = (model.things[a], model.things[b])
      expect a != b and clash.names == (name_of(model, a), name_of(model, b))
      expect first.table.unique.has(clash.fields)
      expect first.takes_from(second, clash.fields, :change)
        or second.takes_from(first, clash.fields, :change)
      :clash
    }
  }
}

pub fn record_of(write: Write<Value>) -> Record {
  match write {
    :insert(insert) => insert.record
    :update(update) => update.record
    :delete(delete) => delete.record
  }
}

// Expects that these are just the writes that the model calls for, and returns their kinds.
pub fn confirm_writes(model: Model, writes: [Write<Value>]) -> List<Outcome> {
  for write in writes { _ = position_of(model, record_of(write)) }
  replaces = model.positions(_ => true).any(at => model.rival(at) is not none)
  if model.has_handover() or (replaces and model.edits_a_set()) {
    return confirm_handing_over(model, writes)
  }

  if replaces { confirm_replacing(model, writes) } else { confirm_phased(model, writes) }
}

// A field is only written with its new value, or parked by an update that isn't its record's last.
// The database checks that no rows clash.
fn confirm_handing_over(model: Model, writes: [Write<Value>]) -> List<Outcome> {
  var kinds: List<Outcome> = [:handed_over]
  for thing in model.things {
    own = writes.filter(write => record_of(write) == thing.record)
    expect own.is_empty() == (thing.status() is :unchanged | :not_loaded | :absent)
    if own.size > 1 { kinds.push(:split(thing.status())) }
    for at, write in own {
      :update(update) = write else continue
      for (field, value) in update.fields {
        wanted = thing.now(field).map(datum => model.cell_of(datum) else Cell.of(value))
        if wanted == Cell.of(value) { continue }
        expect at < own.size - 1 and thing.is_stored
        if reference_at(thing.table, field) is some(reference) {
          expect value is :null and not reference.is_required
          continue
        }

        parking = thing.table.parking.first_where(each => each.field == field)
          else panic("{field} was made up")
        expect if parking.first_spare is none { value is :null } else { value is :int(n) and n < 0 }
        kinds.push(:parked)
      }
    }
  }

  kinds
}

// A record may take several updates, but only if no order does without them.
fn confirm_replacing(model: Model, writes: [Write<Value>]) -> List<Outcome> {
  var kinds: List<Outcome> = [:replaced]
  is_direct = model.has_order(may_split: false)
  for at, thing in model.things {
    own = writes.filter(write => record_of(write) == thing.record)
    updates = own.filter_map(write => if write is :update(update) { update } else { none })
    match (thing.status(), own[..]) {
      (:new, [:insert(_)] | [:insert(_), :update(_)]) => {}
      (:deleted, [.., :delete(_)]) => expect updates.size == own.size - 1
      (:changed, [_, ..]) => expect updates.size == own.size
      (:unchanged | :not_loaded | :absent, []) => {}
      else => panic("{name_of(model, at)} got the wrong writes: {writes}")
    }

    expect own.size <= 1 or not is_direct
    if own.size > 1 { kinds.push(:split(thing.status())) }

    // A field is given its new value once. Before that it can only be emptied, if it's a reference.
    var done = Set<Text>()
    for (field, value) in updates.flat_map(update => update.fields) {
      expect not done.has(field) and (thing.edits.has(field) or thing.is_deleted)
      if value is :null and not columns.has(field) { continue }
      datum = thing.now(field) else panic("{field} was made up")
      expect model.cell_of(datum) is none or model.cell_of(datum) == Cell.of(value)
      done.add(field)
    }
  }

  kinds
}

fn confirm_phased(model: Model, writes: [Write<Value>]) -> List<Outcome> {
  var kinds = List<Outcome>()
  expect writes
    .map(write => match write {
      :insert(_) => 0
      :update(_) => 1
      :delete(_) => 2
    })
    .is_sorted()
  for at, thing in model.things {
    status = thing.status()
    expect not model.leads(at, at, status, true) or status is not (:new | :deleted)
    if thing.key.size > 1 and status is :changed | :deleted { kinds.push(:composite_key) }
    match (status, writes.filter(write => record_of(write) == thing.record)[..]) {
      (:new, [:insert(_)]) | (:deleted, [:delete(_)]) => {}
      (:new, [:insert(_), :update(update)]) | (:deleted, [:update(update), :delete(_)]) => {
        // A second write is only for optional references that are part of a loop.
        for (field, _) in update.fields {
          target = model.next_in_loop(at, field, status) else panic("{field} isn't in a loop")
          expect not is_required(model, at, field)
          expect target == at or model.leads(target, at, status, false)
        }

        kinds.push(if thing.exists { :filled } else { :emptied })
      }
      (:changed, [:update(update)]) => {
        expect update.fields.map(((field, _)) => copy field).sorted() == thing.edits.keys().sorted()
      }
      (:unchanged | :not_loaded | :absent, []) => {}
      else => panic("{name_of(model, at)} is {status}, and got the wrong writes: {writes}")
    }
  }

  kinds
}

// Expects that a plan foretold these writes. The model has the keys that they generated.
pub fn confirm_plan(model: Model, plan: [Write<Planned>], writes: [Write<Value>]) {
  expect plan.size == writes.size
  for at, planned in plan {
    match (planned, writes[at]) {
      (:insert(a), :insert(b)) => {
        expect a.record == b.record and a.table == b.table and a.generated_key == b.generated_key
        expect_fields(model, a.fields, b.fields)
      }
      (:update(a), :update(b)) => {
        expect a.record == b.record and a.table == b.table
        expect_fields(model, a.key, b.key)
        expect_fields(model, a.fields, b.fields)
      }
      (:delete(a), :delete(b)) => {
        expect a.record == b.record and a.table == b.table
        expect_fields(model, a.key, b.key)
      }
      else => panic("the plan had {planned}, but the save had {writes[at]}")
    }
  }
}

fn expect_fields(model: Model, planned: [(Text, Planned)], written: [(Text, Value)]) {
  expect planned.size == written.size
  for at, (field, value) in planned {
    cell: Cell? = match value {
      :known(known) => Cell.of(known)
      :key_of(record) => model.cell_of(:thing(position_of(model, record)))
    }

    expect field == written[at].0 and cell == Cell.of(written[at].1)
  }
}
