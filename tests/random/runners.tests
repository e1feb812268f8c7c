// The two ways to run a random session. Each chooses its actions by a weighted draw.

import random
import unitofwork { Reference, Schema, Session, Table }

import ../support/database { Cell, Database, RowId, key_names }
import ./blunders { try_blunder }
import ./drawing { any_cell, any_key, editable_fields }
import ./edits {
  create_record, create_several, delete_alone, delete_with_referrers, exchange, replace_record,
  revert_any, revert_one, set_again, set_at_random, set_to,
}
import ./judge { confirm, expect_alike }
import ./loads { change_elsewhere, insert_elsewhere, load_row, vouch_for }
import ./model { Fields, Model }
import ./outcomes { Outcome }
import ./saves { try_save }
import ./schemas { chain }
import ./world { World }

// A few rows of each table, which refer to each other in any way that the constraints allow.
fn new_world(tables: List<Table>, seed: Int, most_rows: Int = 3) -> World {
  var world = World {
    rng: random.new(seed),
    session: Session(Schema(tables)),
    db: Database { tables },
    model: Model { tables },
  }

  for table in tables {
    for _ in 0..most_rows {
      row = Map.of(key_names(table), field => (copy field, any_cell(edit world, table, field)))
      world.db.rows[world.db.id_of(table.name, row)] = row
    }
  }

  for id in world.db.rows.keys() {
    table = world.model.table(id.0)
    for field in editable_fields(table) {
      cell = any_cell(edit world, table, field)
      world.db.rows[id][field] = cell
      if world.db.clashes(id, world.db.rows[id]) { world.db.rows[id][field] = :null }
    }
  }

  loads_all = world.one_in(2)
  for id in world.db.rows.keys() {
    if loads_all or world.one_in(3) { _ = load_row(edit world, id) }
  }

  world
}

// Plays a session of any actions on any records, with several saves.
pub fn play(tables: List<Table>, seed: Int, reverts: Bool = false) -> List<Outcome> {
  var world = new_world(tables, seed)
  for _ in 0..8 {
    for _ in 0..world.rng.below(16) {
      act(edit world)
      while reverts and world.one_in(4) { revert_any(edit world) }
    }

    try_save(edit world)
  }

  world.outcomes
}

fn act(edit world: World) {
  table = world.one_of(copy world.model.tables)
  editable = world.model.positions(thing => thing.exists and thing.is_loaded)
  at = world.rng.choice(editable)
  id = world.rng.choice(world.db.rows.keys())
  match (world.rng.below(19), at, id) {
    (0..=3, some(it), _) =>
      set_at_random(edit world, it, world.one_of(editable_fields(world.model.things[it].table)))
    (4, some(it), _) => delete_with_referrers(edit world, it)
    (5, _, some(it)) => _ = load_row(edit world, it)
    (6, _, some(it)) => vouch_for(edit world, it)
    (7..=10, _, some(it)) => change_elsewhere(edit world, it)
    (11, _, _) => create_several(edit world)
    (12 | 13, _, _) => create_record(edit world, table, any_key(edit world, table))
    (14, _, _) => insert_elsewhere(edit world)
    (15, some(it), _) => replace_record(edit world, it)
    (16 | 17, some(it), _) if not world.model.things[it].table.unique.is_empty() =>
      exchange(edit world, it)
    else => try_blunder(edit world)
  }

  if at is some(it) { expect_alike(edit world.model, world.session, it) }
}

// Plays a session in which the records with one user's key come and go.
pub fn play_with_key(seed: Int) -> List<Outcome> {
  var world = new_world(chain(), seed, most_rows: if seed % 3 == 0 { 2 } else { 1 })
  user = world.db.rows.keys()[0]
  for _ in 0..2 {
    for _ in 0..world.rng.below(10) { act_on_key(edit world, user.1[0]) }
    if not world.db.rows.has(user) { break }
    at = load_row(edit world, user)
    if world.model.things[at].exists { delete_alone(edit world, at) }
    for _ in 0..world.rng.below(24) { act_on_key(edit world, user.1[0]) }
    if not world.one_in(4) {
      if world.model.rival(at) is some(rival) { delete_alone(edit world, rival) }
      revert_one(edit world, at)
    }

    for new in world.model.positions(thing => thing.status() is :new) {
      for reference in copy world.model.things[new].table.references {
        if not world.one_in(4) { set_again(edit world, new, reference.field) }
      }
    }

    for _ in 0..world.rng.below(12) { act_on_key(edit world, user.1[0]) }
    try_save(edit world)
  }

  world.outcomes
}

// Does something to the records whose keys have one value. Nothing cascades, and rows are loaded
// late or never.
fn act_on_key(edit world: World, cell: Cell) {
  table = world.one_of(copy world.model.tables)
  id: RowId = (table.name, key_names(table).map(_ => copy cell))
  at = world.rng.choice(world.model.positions(thing => thing.exists and thing.is_loaded))
  reference = if at is some(it) {
    world.rng.choice(world.model.things[it].table.references)
  } else {
    none
  }

  match (world.rng.below(16), at, reference) {
    (0..=3 | 11 | 12, _, _) if table.key is :supplied(_) =>
      create_record(edit world, table, world.model.key_of(id, :change))
    (0..=3, _, _) => create_record(edit world, table, Fields())
    (4 | 5, _, _) if world.db.rows.has(id) => _ = load_row(edit world, id)
    (6 | 7, some(it), _) => delete_alone(edit world, it)
    (8..=10, _, _) => revert_any(edit world)
    (_, some(it), some(Reference { field, to, .. })) => {
      if world.model.things[it].key.has(field) or world.one_in(3) {
        set_again(edit world, it, field)
      } else {
        set_to(edit world, it, field, :thing(world.model.thing_with_id((to, [cell]), :change)))
      }
    }
    else => {}
  }

  world.expect_all_alike()
  _ = world.session.plan() catch refusal { world.outcomes.push(confirm(world.model, refusal)) }
}
