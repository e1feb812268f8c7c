// Saves a session in a transaction that may fail, and checks what comes of it.

import unitofwork { BadGeneratedKey, KeyFault, Record, Refusal, Value, Write }

import ../support/common { Down }
import ../support/database { Cell, Database }
import ./edits { delete_with_referrers }
import ./judge { confirm, confirm_plan, confirm_writes, position_of, record_of }
import ./loads { load_referrers, load_rivals }
import ./model { Model }
import ./world { World }

// One try at saving, which works on copies so that it can be rolled back.
type Transaction {
  db: Database,
  model: Model,
  writes: List<Write<Value>> = [],
  // The write that fails, and what to report in place of each table's generated keys.
  fails_at: Int? = none,
  false_keys: Map<Text, Cell?> = Map(),
  // Why the session should have stopped.
  fault: (Record, KeyFault)? = none,
}

fn Transaction.perform(edit self, write: Write<Value>) -> Value? fails Down {
  expect @fault is none
  if @fails_at == @writes.size { fail Down {} }
  @writes.push(write)
  generated = @db.perform(write)

  // What's returned for any other write should be ignored.
  key = generated else return :int(0)
  record = record_of(write)
  at = position_of(@model, record)
  reported = @false_keys.get(@model.things[at].table.name) else Cell.of(key)
  deletes = @writes.filter(earlier => earlier is :delete(_))
  removed = deletes.map(delete => position_of(@model, record_of(delete)))
  if @model.accept_key(at, reported, removed) is some(fault) { @fault = (record, fault) }
  reported.map(cell => cell.value())
}

fn begin_transaction(edit world: World) -> Transaction {
  var transaction = Transaction { db: world.db, model: world.model }
  transaction.db.reuses_keys = not world.one_in(4)
  if world.one_in(8) { transaction.fails_at = world.rng.below(6) }
  if world.one_in(3) {
    for table in world.model.tables.map(table => copy table.name) {
      var choices: List<Cell?> = [none, Cell.null, Cell.float(0)]
      for at in world.model.positions(
        thing => thing.table.name == table and thing.status() is not :absent
      ) {
        if world.model.id_of(at) is some((_, key)) { choices.push(key[0]) }
      }

      // Such a key can be accepted once its row has been deleted, so then it has to be true.
      key = world.one_of(choices)
      transaction.false_keys[table] = key
      if key is some(cell) and cell is not (:null | :float(_)) {
        transaction.db.favorite_keys[table] = cell
      }
    }
  }

  transaction
}

// Saves, and checks the outcome against the model. After a failure, the run carries on with the
// session and the database as they were.
pub fn try_save(edit world: World) {
  load_referrers(edit world)
  load_rivals(edit world)
  world.expect_all_alike()
  var transaction = begin_transaction(edit world)
  saved = world.session.save(write => transaction.perform(write)) catch failure {
    match failure {
      Refusal(refusal) => {
        expect transaction.writes.is_empty()
        _ = world.session.plan() catch planned {
          expect "{planned}" == "{refusal}"
          world.outcomes.push(confirm(world.model, refusal))
          return delete_culprit(edit world, refusal)
        }

        panic("the plan wasn't refused")
      }
      BadGeneratedKey(bad) => {
        expect transaction.fault == (bad.record, bad.fault)
        world.outcomes.push(:bad_generated_key(bad.fault))
      }
      Down(_) => world.outcomes.push(:write_failed)
    }

    return
  }

  Transaction { db, model, writes, fault, .. } = take transaction
  expect fault is none and db.rows == model.applied_to(world.db.rows) and saved.plan().is_empty()
  confirm_plan(model, world.session.plan(), writes)
  world.outcomes.append(confirm_writes(world.model, writes))
  if world.one_in(10) { return world.outcomes.push(:commit_failed) }

  has_reused = model
    .positions(thing => thing.lost_key_to is not none and thing.record is not none)
    .any(at => world.model.things[at].lost_key_to is none)
  world.outcomes.push(if has_reused { :key_reused } else { :saved })
  if model.things.any(thing => thing.is_stored and thing.lost_key_to is not none) {
    world.outcomes.push(:key_freed_by_same_save)
  }

  world.db = db
  world.model = model
  for edit thing in world.model.things { thing.commit() }
  world.session = saved
  world.expect_all_alike()
}

// Usually deletes the record that a refusal names and saves again, so that the run can carry on.
fn delete_culprit(edit world: World, refusal: Refusal) {
  member = match refusal {
    :empty_reference(member) | :dangling_reference(member, _) | :meant_replacement(member) => member
    :new_loop(members) => members[0]
    :deleted_loop(_) => return
    :clash(clash) => {
      delete_with_referrers(edit world, position_of(world.model, clash.records.1))
      return try_save(edit world)
    }
    :no_order(members, _) => {
      members.first_where(each => world.session.status(each.record) is :changed)
        else panic("only a link that moves can tie an insert to a delete")
    }
  }

  if world.one_in(10) { return }
  at = position_of(world.model, member.record)
  if not world.model.things[at].is_loaded { world.outcomes.push(:held_by_key_alone) }
  delete_with_referrers(edit world, at)
  try_save(edit world)
}
