// Works out the steps that take the database from its stored records to the wanted ones, with every
// reference valid after each step. It sees only links, and which records share a key or the values
// of a unique set. It knows nothing of tables, or of what those values are.
//
// It has two ways to order a save, and `must_schedule` chooses between them.
// - Usually the replacements go first (replacing.stet), and then all the other inserts, updates and
//   deletes (phases.stet). A sort settles each order before anything is written, and that's proved.
// - If unique sets could hold a write up, what a record can give up early depends on what has been
//   written so far, so no sort will do. The schedule then searches for an order (scheduling.stet).
//   That isn't proved, so its answer is audited on every call.
//
// If the schedule ordered every save, what's proved of the first way would only be checked, and
// writes would come in another order. So both stay. They share what records need of each other
// (needs.stet), and the obstacle that a loop of those makes.

part planner/needs, planner/script, planner/phases, planner/replacing
part planner/scheduling, planner/splitting, planner/auditing, planner/auditing_sets
part planner/rules, planner/replacing_rules, planner/set_rules

import graph

import ./ledger { Ledger }
import ./ordering { Hop, Link, Links, Order }
import ./uniques { Seat, Stage, Stages, Uniques }

// A record's links, or none if the record doesn't exist. A list of rows, indexed by record, stands
// for a whole database.
pub type Row = Links?

// One write. It's an insert if `before` is none, a delete if `after` is, and otherwise an update.
pub data Step {
  record: Size,
  before: Row,
  after: Row,
  // The stages of a stored record's plain columns, if an earlier update has left them so.
  found: Stages = [],
  // How it leaves them, if it's an early update for a loop that the schedule had to break.
  left: Stages? = none,
}

// Why no steps can do it. The hops of a deleted loop are stored links, and those of a new loop or a
// broken link wanted ones. If there's no order, each need's giver has the next need, and the
// last's has the first. If there's no spare number left, it's for a record's column.
pub type Obstacle =
  | broken_link(Hop)
  | new_loop(List<Hop>)
  | deleted_loop(List<Hop>)
  | no_order(List<Need>)
  | clash(Seat, Seat)
  | no_spare(Size, Size)

// Returns any replacements with the steps that they wait for, and then the other inserts, updates
// and deletes, in that order, unless one has to give up unique values sooner. `has_new_values`
// flags the records that need an update even if their links are the same. `keys` gives each record
// the number of a record, which those that share a key have in common.
pub fn plan(
  stored: [Row],
  wanted: [Row],
  has_new_values: [Bool],
  keys: [Size],
  uniques: Uniques = Uniques {},
) -> List<Step> fails Obstacle {
  require stored.size == wanted.size, stored.size == has_new_values.size, stored.size == keys.size
  require find_broken_link(stored) is none
  proved require is_sound(stored), have_same_slots(stored, wanted)

  claim if succeeds { is_safe(stored, result) and replay(stored, result) == wanted }
  claim if succeeds {
    every step in result { is_called_for(step, stored, wanted, has_new_values) }
  }

  claim if succeeds { keeps_keys_unique(stored, keys, result) }
  claim if succeeds and not uniques.holdings.is_empty() {
    keeps_sets_unique(stored, wanted, uniques, result)
  }

  claim if succeeds { clears_stages(wanted, result) }
  claim if succeeds { is_sound(wanted) }
  claim if succeeds { completes_changes(stored, wanted, has_new_values, result) }

  // A record that was created and then deleted is never written.
  claim if succeeds {
    every step in result {
      stored[step.record] is not none or wanted[step.record] is not none
    }
  }

  // A step only refers to records that are stored, or that an earlier step has written.
  claim if succeeds {
    every at, step in result { comes_after_its_targets(stored, result[..at], step) }
  }

  // No step is wasted, and none is repeated.
  claim if succeeds {
    every step in result { is_of_use(step, has_new_values) }
  }

  claim if succeeds and replaces_nothing(stored, wanted, keys) and not uniques.hands_over() {
    is_phased(result)
  }

  // Each refusal is true, and no loop of new records gets through.
  claim if fails :broken_link(hop) { is_broken(wanted, hop) }
  claim if fails :new_loop(hops) { is_loop_in(wanted, stored, hops) }
  claim if fails :deleted_loop(hops) { is_loop_in(stored, wanted, hops) and hops.size > 1 }

  // Unless the schedule may have run, there's only no order if replacements make a deadlock.
  spec may_schedule = not uniques.holdings.is_empty()
    and (uniques.hands_over() or not replaces_nothing(stored, wanted, keys))

  claim if fails :no_order(needs) {
    (is_deadlock(stored, wanted, keys, needs) and not replaces_nothing(stored, wanted, keys))
      or (may_schedule and is_firm_loop(stored, wanted, keys, uniques, needs))
  }

  claim if fails :no_spare(_, _) { may_schedule }
  claim if fails :clash(first, second) { uniques.is_clash(first, second) }
  claim if succeeds { uniques.ends_without_clash() }
  claim if succeeds {
    every hops: List<Hop> { not is_loop_in(wanted, stored, hops) }
  }

  if find_broken_link(wanted) is some(hop) { fail :broken_link(hop) }
  new_order = match ordering.sort(only_in(wanted, stored), :are_loops) {
    :order(order) => order
    :loop(hops) => fail :new_loop(hops)
  }

  prove every hops: List<Hop> { not is_loop_in(wanted, stored, hops) } by {
    order_rules_out_loop(new_order, wanted, stored, hops)
  }

  // A record's link to itself goes when the record does.
  deleted_order = match ordering.sort(only_in(stored, wanted), :are_ignored) {
    :order(order) => order
    :loop(hops) => fail :deleted_loop(hops)
  }

  if uniques.find_clash() is some((first, second)) { fail :clash(first, second) }
  steps = if must_schedule(stored, wanted, keys, uniques) {
    replaced = replaced_records(stored, wanted, keys)
    scheduled = schedule(stored, wanted, has_new_values, replaced, uniques) catch obstacle {
      if obstacle is :no_order(needs) { audit_loop(stored, wanted, keys, uniques, needs) }
      fail obstacle
    }

    audit_links(stored, wanted, has_new_values, keys, scheduled)
    audit_stages(wanted, scheduled)
    scheduled
  } else {
    in_phases(stored, wanted, has_new_values, keys, new_order, deleted_order)
  }

  if not uniques.holdings.is_empty() { audit_sets(stored, wanted, uniques, steps) }
  prove every at, step in steps { comes_after_its_targets(stored, steps[..at], step) } by {
    prove every record in 0..stored.size {
      if replay(stored, steps[..at])[record] is not none { is_reached(stored, steps[..at], record) }
    } by {
      only_steps_change_rows(stored, steps[..at], record)
    }
  }

  steps
}

// Finds a link that leads to a missing record, or is required and has no target.
fn find_broken_link(rows: [Row]) -> Hop? {
  claim if result is some(hop) { is_broken(rows, hop) } else { is_sound(rows) }

  for record, row in rows {
    links = row else continue
    for slot, link in links {
      is_valid = if link.target is some(target) {
        target < rows.size and rows[target] is not none
      } else {
        not link.is_required
      }

      if not is_valid { return Hop { record, slot } }
    }
  }

  none
}

// The links of the records that are in `rows` but not in `others`. The rest are given no links, so
// they can't be part of a loop.
fn only_in(rows: [Row], others: [Row]) -> List<Links> {
  List.filled_by(rows.size, record => {
    if rows[record] is some(links) and others[record] is none { links } else { Links() }
  })
}
