// The actions that load rows, and those in which someone else changes the database.

import ../support/database { RowId, fields_of }
import ./drawing { any_cell, any_row, editable_fields }
import ./judge { bind, columns }
import ./world { World }

// Loads a row, and leaves out some of its plain fields, though not the one that's needed or those
// of its sets.
pub fn load_row(edit world: World, id: RowId, needed: Str = "") -> Int {
  var row = copy world.db.rows[id]
  for field in columns {
    is_in_set = world.db.table(id.0).unique.any(set => set.has(field))
    if field != needed and not is_in_set and world.one_in(4) { _ = row.swap_remove(field) }
  }

  var fields = fields_of(row)
  world.rng.shuffle(edit fields)
  at = world.model.load(id, row)
  if world.model.rival(at) is not none { world.outcomes.push(:loaded_under_replacement) }
  if world.model.follows_another(at) { world.outcomes.push(:loaded_with_gone_key) }
  bind(edit world.model, at, world.session.load(id.0, fields))
  at
}

pub fn vouch_for(edit world: World, id: RowId) {
  at = world.model.thing_with_id(id, :row)
  world.model.note_stored(at)
  bind(edit world.model, at, world.session.assume_stored(id.0, id.1.map(cell => cell.value())))
}

// Someone else changes a row. A session that had loaded it does so again.
pub fn change_elsewhere(edit world: World, id: RowId) {
  table = world.model.table(id.0)
  field = world.one_of(editable_fields(table))
  var row = copy world.db.rows[id]
  row[field] = any_cell(edit world, table, field)
  if world.db.clashes(id, row) { return }
  world.db.rows[id] = row
  at = world.model.thing_with_id(id, :row)
  thing = world.model.things[at]
  if not thing.is_loaded { return }
  if thing.edits.has(field) { world.outcomes.push(:changed_under_edit) }
  if not thing.exists and not columns.has(field) { world.outcomes.push(:relinked_under_delete) }
  _ = load_row(edit world, id, field)
}

// Someone else inserts a row with the key of one that was deleted.
pub fn insert_elsewhere(edit world: World) {
  id = world.rng.choice(world.db.deleted) else return
  table = world.model.table(id.0)
  row = any_row(edit world, id)
  at = world.model.thing_with_id(id, :row)
  if world.db.rows.has(id)
      or world.model.things[at].exists
      or not world.db.has_targets(table, row) {
    return
  }

  if world.db.clashes(id, row) { return }
  world.db.rows[id] = row
  if world.one_in(2) { _ = load_row(edit world, id) } else { vouch_for(edit world, id) }
}

// A caller has to load the rows that refer to a deleted record, if the session can't tell that they
// do.
pub fn load_referrers(edit world: World) {
  for id, row in copy world.db.rows {
    table = world.model.table(id.0)
    at = world.model.thing_with_id(id, :row)
    for reference in table.references {
      datum = world.model.datum_for(table, reference.field, row[reference.field], :row)
      is_deleted = datum is :thing(target) and world.model.things[target].status() is :deleted
      if is_deleted and world.model.things[at].stored(reference.field) != datum {
        _ = load_row(edit world, id)
      }
    }
  }
}

// A clash with a row that isn't loaded is left to the database, so this loads any that has the
// values which a record is to have. The others are there to catch a mix of old and new values.
pub fn load_rivals(edit world: World) {
  for id, row in copy world.db.rows {
    is_rival = world.model.things.any(
      thing => thing.table.name == id.0 and thing.table.unique.any(set => {
        thing.data_in(set, :change) is some(data)
          and data.map(datum => world.model.cell_of(datum)) == set.map(field => row.get(field))
      })
    )

    if is_rival and not world.model.things[world.model.thing_with_id(id, :row)].is_loaded {
      _ = load_row(edit world, id)
    }
  }
}
