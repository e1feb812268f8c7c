// The actions that edit the session. Each makes the same edit to the model.

import unitofwork { Field, Record, Rejected, Table, Value }

import ../support/database { key_names }
import ./drawing { any_datum, any_key, editable_fields, renewed }
import ./judge { bind, columns }
import ./loads { load_referrers, load_row }
import ./model { Datum, Fields }
import ./world { World }

// The value to give for a datum, or else the record to link to.
type Given = value(Value) | link(Record)

fn as_given(edit world: World, datum: Datum) -> Given {
  cell = world.model.cell_of(datum)
  if datum is :thing(at) and world.model.things[at].record is some(record) {
    if cell is none or not world.model.owns_key(at) or world.one_in(2) { return :link(record) }
  }

  :value((cell else panic("it isn't a reference")).value())
}

fn give(edit world: World, at: Int, field: Str, given: Given) fails Rejected {
  match given {
    :value(value) => world.session.set(world.record(at), field, value)
    :link(target) => world.session.link(world.record(at), field, target)
  }
}

pub fn set_at_random(edit world: World, at: Int, field: Str) {
  set_to(edit world, at, field, any_datum(edit world, copy world.model.things[at].table, field))
}

pub fn set_to(edit world: World, at: Int, field: Str, datum: Datum) {
  give(edit world, at, field, as_given(edit world, datum))
  world.model.things[at].set(field, datum)
}

// Gives a reference the value that it has, which may mean another record by now.
pub fn set_again(edit world: World, at: Int, field: Str) {
  some(:thing(current)) = world.model.things[at].now(field) else return
  id = world.model.id_of(current) else return
  if world.model.has_lost_key(current) { return }
  target = world.model.thing_with_id(id, :change)
  if not world.model.things[at].key.has(field) {
    return set_to(edit world, at, field, :thing(target))
  }

  // Only the database could tell that a row which isn't loaded has the record's key.
  if world.model.id_of(at) is some(own)
      and world.db.rows.has(own)
      and not world.is_meant_by_rows(at) {
    _ = load_row(edit world, own)
  }

  given = as_given(edit world, :thing(target))
  if world.model.set_key_again(at, field, target) is some(reason) {
    expect give(edit world, at, field, given) fails Rejected(e) and e.reason == reason
    world.outcomes.push(:not_set_again(reason))
  } else {
    give(edit world, at, field, given)
    if target != current { world.outcomes.push(:moved_key_reference) }
  }
}

// Has two records of a table exchange their data in one of its sets.
pub fn exchange(edit world: World, at: Int) {
  thing = copy world.model.things[at]
  others =
    world.model.positions(each => each.table == thing.table and each.exists and each.is_loaded)
  other = world.one_of(others)
  for field in world.rng.choice(thing.table.unique) else [] {
    if key_names(thing.table).has(field) { continue }
    set_to(edit world, at, field, world.model.things[other].now(field) else panic("it's in a set"))
    set_to(edit world, other, field, thing.now(field) else panic("it's in a set"))
  }
}

pub fn create_record(edit world: World, table: Table, key: Fields) {
  if key.values().has(:plain(:null)) { return }
  at = world.model.thing_for(table, key, :change)
  if world.model.things[at].exists { return }
  if world.model.id_of(at) is some(id) and world.db.rows.has(id) {
    // Unless the row is one that has to be deleted, only the database could tell that its key is
    // taken.
    is_known = world.model.things[world.model.thing_with_id(id, :row)].is_stored
    if not is_known and world.model.key_of(id, :row) == key { return }
  } else if world.model.follows_another(at) {
    world.outcomes.push(:created_with_gone_key)
  }

  var others = Fields(), fields = List<Field>(), links = List<(Text, Record)>()
  for field in editable_fields(table) {
    if not world.one_in(if columns.has(field) { 3 } else { 20 }) {
      others[field] = any_datum(edit world, table, field)
    }
  }

  for (field, datum) in key.into_list() + others.into_list() {
    match as_given(edit world, datum) {
      :value(value) => fields.push((field, value))
      :link(target) => links.push((field, target))
    }
  }

  world.rng.shuffle(edit fields)
  created = world.model.create(at, key, others)
  if created != at { world.outcomes.push(:left_reference_behind) }
  bind(edit world.model, created, world.session.create(table.name, fields, links))
}

// Creates a record in most tables, and then points their references at each other.
pub fn create_several(edit world: World) {
  for table in copy world.model.tables {
    if not world.one_in(4) { create_record(edit world, table, any_key(edit world, table)) }
  }

  for at in world.model.positions(thing => thing.status() is :new) {
    for field in editable_fields(world.model.things[at].table) {
      if world.one_in(2) { set_at_random(edit world, at, field) }
    }
  }
}

pub fn delete_alone(edit world: World, at: Int) {
  if not world.model.things[at].is_loaded {
    _ = load_row(edit world, world.model.id_of(at) else panic("it's stored"))
  }

  world.session.delete(world.record(at))
  world.model.delete(at)
}

// Deletes a record, and usually all that refers to it too.
pub fn delete_with_referrers(edit world: World, at: Int) {
  delete_alone(edit world, at)
  for other in 0..world.model.things.size {
    thing = world.model.things[other]
    refers = thing.table.references.any(reference => thing.now(reference.field) == Datum.thing(at))
    if refers and not world.one_in(if thing.is_loaded { 20 } else { 3 }) {
      delete_with_referrers(edit world, other)
    }
  }
}

// Deletes a record, and creates one with its key. Its referrers are pointed at others, often the
// new one, unless they're replaced too, or give way to records whose keys will be generated.
pub fn replace_record(edit world: World, at: Int) {
  delete_alone(edit world, at)
  thing = copy world.model.things[at]
  create_record(edit world, thing.table, renewed(edit world, thing.key))
  load_referrers(edit world)
  for other in 0..world.model.things.size {
    for field in world.model.things[other].table.references.map(reference => copy reference.field) {
      if world.model.things[other].now(field) != Datum.thing(at) { continue }
      table = copy world.model.things[other].table
      if world.model.things[other].key.has(field) {
        replace_record(edit world, other)
      } else if table.key is :generated(_) and world.one_in(2) {
        delete_with_referrers(edit world, other)
        create_record(edit world, table, Fields())
      } else {
        set_at_random(edit world, other, field)
      }
    }
  }
}

// Reverts a record, which usually has a pending change.
pub fn revert_any(edit world: World) {
  may_be_any = world.one_in(3)
  choices = world.model.positions(thing => {
    thing.record is not none and (may_be_any or thing.status() is :new | :changed | :deleted)
  })

  if world.rng.choice(choices) is some(at) { revert_one(edit world, at) }
}

pub fn revert_one(edit world: World, at: Int) {
  status = world.model.things[at].status()
  if world.model.revert(at) is some(reason) {
    expect world.session.revert(world.record(at)) fails Rejected(e) and e.reason == reason
    world.outcomes.push(:not_reverted(reason))
  } else {
    world.session.revert(world.record(at))
    world.outcomes.push(:reverted(status))
    if status is :deleted {
      (table, key) = world.model.id_of(at) else panic("it's stored")
      expect world.session.find(table, key.map(cell => cell.value())) == world.record(at)
    }
  }

  world.expect_all_alike()
}
