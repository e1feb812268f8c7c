// Draws the values, rows and keys that the actions use.

import unitofwork { Table }

import ../support/database { Cell, Row, RowId, key_names }
import ./judge { columns }
import ./model { Datum, Fields, reference_at }
import ./world { World }

// There are few of each, so that they're often the same, and some only look alike. A key of one
// field can't be loaded both as 7 and as '7', which look_alike_keys.tests covers.
fn some_keys(table: Table) -> List<Cell> {
  seven = if key_names(table).size > 1 { "7" } else { "07" }
  [:bool(true), :bool(false), :int(7), :text(seven), :text("a"), :text("A"), :bytes(['a'])]
}

fn some_values() -> List<Cell> {
  [:null, :int(0), Cell.of(:float(0.0)), Cell.of(:float(-0.0)), Cell.of(:float(0.0 / 0.0))]
}

pub fn editable_fields(table: Table) -> List<Text> {
  references = table.references.map(reference => copy reference.field)
  references.filter(field => not key_names(table).has(field)) + columns
}

// Something that the database could hold in a field.
pub fn any_cell(edit world: World, table: Table, field: Str) -> Cell {
  if table.key == :generated(field) { return :int(world.rng.below(9)) }
  reference = reference_at(table, field)
    else return world.one_of(if columns.has(field) { some_values() } else { some_keys(table) })
  if not reference.is_required and world.one_in(3) { return :null }
  target =
    world.rng.choice(world.db.rows.keys().filter(id => id.0 == reference.to)) else return :null
  target.1[0]
}

// Something to put in a field. A reference usually leads to a record that exists, since otherwise
// nearly every save would be refused, and often to the latest one, which makes loops.
pub fn any_datum(edit world: World, table: Table, field: Str) -> Datum {
  reference = reference_at(table, field) else return :plain(any_cell(edit world, table, field))
  if world.one_in(if reference.is_required { 30 } else { 4 }) { return :plain(:null) }
  if world.one_in(15) {
    // The session may not know of this row.
    cell = any_cell(edit world, table, field)
    return world.model.datum_for(table, field, cell, :change)
  }

  may_be_gone = world.one_in(20)
  choices = world.model.positions(thing => {
    thing.table.name == reference.to and thing.record is not none and (may_be_gone or thing.exists)
  })

  if not choices.is_empty() and world.one_in(2) { return :thing(choices[choices.size - 1]) }
  :thing(world.rng.choice(choices) else return :plain(:null))
}

pub fn any_row(edit world: World, id: RowId) -> Row {
  table = world.model.table(id.0)
  var row =
    Map.of(editable_fields(table), field => (copy field, any_cell(edit world, table, field)))
  for position, field in key_names(table) { row[field] = id.1[position] }
  row
}

// A key for a new record. It's often that of a deleted one, and empty if it's to be generated.
pub fn any_key(edit world: World, table: Table) -> Fields {
  gone = world.model.things.filter(thing => thing.table.name == table.name and not thing.exists)
  if not gone.is_empty() and world.one_in(3) { return renewed(edit world, world.one_of(gone).key) }
  if table.key is :generated(_) and not world.one_in(5) { return Fields() }
  Map.of(key_names(table), field => (copy field, any_datum(edit world, table, field)))
}

// A key with the same values, whose references lead to what those values mean now.
pub fn renewed(edit world: World, key: Fields) -> Fields {
  Map.of(key.into_list(), ((field, datum)) => {
    id = if datum is :thing(at) { world.model.id_of(at) } else { none }
    (
      copy field,
      if id is some(it) { Datum.thing(world.model.thing_with_id(it, :change)) } else { datum },
    )
  })
}
