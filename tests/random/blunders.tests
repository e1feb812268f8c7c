// The calls that a session should reject.

import unitofwork { Field, Reason, Record, Reference, Rejected, Table }

import ../support/database { Row, fields_of, key_names }
import ./drawing { any_row, editable_fields }
import ./world { World }

// The mistakes that can be made with a record that's loaded or new.
type Blunder =
  | create_twice
  | load_new_record
  | leave_out_field
  | give_float_key
  | repeat_field
  | change_key
  | link_to_wrong_table

// The model isn't told of a rejected call, so it has to agree with the session as before.
pub fn try_blunder(edit world: World) {
  at = world.rng.choice(world.model.positions(_ => true)) else return
  reason = blunder(edit world, at) else return
  world.outcomes.push(:rejected(reason))
  world.expect_all_alike()
}

// Makes a call that should be rejected, and returns why. It returns none if it can't make this one.
fn blunder(edit world: World, at: Int) -> Reason? {
  thing = copy world.model.things[at]
  table = thing.table
  record = try thing.record
  if not thing.exists {
    return expect_no_edit(edit world, record, table, :no_such_record)
  }

  if not thing.is_loaded {
    return expect_no_edit(edit world, record, table, :not_loaded)
  }

  // A row with this record's key, whose other fields mustn't be taken in.
  var row = any_row(edit world, try world.model.id_of(at))
  key_field = world.one_of(key_names(table))
  reference = try world.rng.choice(table.references)
  if not world.model.owns_key(at)
      or table.references.any(each => each.is_required and row[each.field] is :null) {
    return none
  }

  match world.one_of(Blunder.all) {
    :create_twice => expect_no_create(edit world, table, row, :duplicate_key)
    :load_new_record => load_new_record(edit world, at, row, reference)
    :leave_out_field => {
      _ = row.swap_remove(if world.one_in(2) { key_field } else { reference.field })
      expect_no_load(edit world, table, fields_of(row), :missing_field)
    }
    :give_float_key => {
      row[if world.one_in(2) { key_field } else { reference.field }] = :float(0)
      _ = expect_no_create(edit world, table, row, :bad_key)
      expect_no_load(edit world, table, fields_of(row), :bad_key)
    }
    :repeat_field =>
      expect_no_load(edit world, table, fields_of(row) + [(key_field, :null)], :repeated_field)
    :change_key => {
      expect world.session.set(record, key_field, :int(-1)) fails Rejected {
        reason: :fixed_key,
        ..,
      }

      :fixed_key
    }
    :link_to_wrong_table => {
      other = world.one_of(copy world.model.things)
      if other.table.name == reference.to { return none }
      target = try other.record
      expect world.session.link(record, reference.field, target) fails Rejected(e)
        and e.reason == :wrong_table
      :wrong_table
    }
  }
}

// The database can't hold a record that's new, or a reference to one, though it may hold the one
// that's replaced.
fn load_new_record(edit world: World, at: Int, take row: Row, reference: Reference) -> Reason? {
  thing = copy world.model.things[at]
  if thing.is_stored {
    target = try world.model.things.find_where(
      other => other.table.name == reference.to and other.status() is :new
    )
    if thing.key.has(reference.field) or not world.is_meant_by_rows(target) { return none }
    row[reference.field] = try world.model.cell_of(:thing(target))
  } else {
    if not world.is_meant_by_rows(at) { return none }
    key = (try world.model.id_of(at)).1.map(cell => cell.value())
    expect world.session.assume_stored(thing.table.name, key) fails Rejected(e)
      and e.reason == :duplicate_key
  }

  expect_no_load(edit world, thing.table, fields_of(row), :duplicate_key)
}

fn expect_no_edit(edit world: World, record: Record, table: Table, reason: Reason) -> Reason {
  field = world.one_of(editable_fields(table))
  expect world.session.set(record, field, :null) fails Rejected(e) and e.reason == reason
  expect world.session.link(record, field, record) fails Rejected(e) and e.reason == reason
  expect world.session.delete(record) fails Rejected(e) and e.reason == reason
  reason
}

fn expect_no_create(edit world: World, table: Table, row: Row, reason: Reason) -> Reason {
  expect world.session.create(table.name, fields_of(row)) fails Rejected(e) and e.reason == reason
  reason
}

fn expect_no_load(edit world: World, table: Table, fields: [Field], reason: Reason) -> Reason {
  expect world.session.load(table.name, fields) fails Rejected(e) and e.reason == reason
  reason
}
