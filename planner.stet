// Works out the steps that take the database from its stored records to the wanted ones, with every
// reference valid after each step. It sees only links, and which records share a key or the values
// of a unique set. It knows nothing of tables, or of what those values are.
//
// It has two ways to order a save, and `must_schedule` chooses between them.
// - Usually the replacements go first (replacing.stet), and then all the other inserts, updates and
//   deletes. One sort settles each order before anything is written, and that's proved.
// - If unique sets could hold a write up, what a record can give up early depends on what has been
//   written so far, so no sort will do. The schedule then searches for an order (scheduling.stet).
//   That isn't proved, so its answer is audited on every call.
//
// If the schedule ordered every save, what's proved of the first way would only be checked, and
// writes would come in another order. So both stay. They share what records need of each other
// (needs.stet), and the obstacle that a loop of those makes.

part planner/needs, planner/replacing, planner/scheduling, planner/splitting, planner/auditing
part planner/auditing_sets
part planner/rules, planner/replacing_rules, planner/set_rules

import graph

import ./ledger { Ledger }
import ./ordering { Hop, Link, Links, Order }
import ./uniques { Seat, Stage, Stages, Uniques }

// A record's links, or none if the record doesn't exist. A list of rows, indexed by record, stands
// for a whole database.
pub type Row = Links?

// One write. It's an insert if `before` is none, a delete if `after` is, and otherwise an update.
pub data Step {
  record: Size,
  before: Row,
  after: Row,
  // The stages of a stored record's plain columns, if an earlier update has left them so.
  found: Stages = [],
  // How it leaves them, if it's an early update for a loop that the schedule had to break.
  left: Stages? = none,
}

// Why no steps can do it. The hops of a deleted loop are stored links, and those of a new loop or a
// broken link wanted ones. If there's no order, each need's giver has the next need, and the
// last's has the first. If there's no spare number left, it's for a record's column.
pub type Obstacle =
  | broken_link(Hop)
  | new_loop(List<Hop>)
  | deleted_loop(List<Hop>)
  | no_order(List<Need>)
  | clash(Seat, Seat)
  | no_spare(Size, Size)

// Returns any replacements with the steps that they wait for, and then the other inserts, updates
// and deletes, in that order, unless one has to give up unique values sooner. `has_new_values`
// flags the records that need an update even if their links are the same. `keys` gives each record
// the number of a record, which those that share a key have in common.
pub fn plan(
  stored: [Row],
  wanted: [Row],
  has_new_values: [Bool],
  keys: [Size],
  uniques: Uniques = Uniques {},
) -> List<Step> fails Obstacle {
  require stored.size == wanted.size, stored.size == has_new_values.size, stored.size == keys.size
  require find_broken_link(stored) is none
  proved require is_sound(stored), have_same_slots(stored, wanted)

  claim if succeeds { is_safe(stored, result) and replay(stored, result) == wanted }
  claim if succeeds {
    every step in result { is_called_for(step, stored, wanted, has_new_values) }
  }

  claim if succeeds { keeps_keys_unique(stored, keys, result) }
  claim if succeeds and not uniques.holdings.is_empty() {
    keeps_sets_unique(stored, wanted, uniques, result)
  }

  claim if succeeds { clears_stages(wanted, result) }
  claim if succeeds { is_sound(wanted) }
  claim if succeeds { completes_changes(stored, wanted, has_new_values, result) }

  // A record that was created and then deleted is never written.
  claim if succeeds {
    every step in result {
      stored[step.record] is not none or wanted[step.record] is not none
    }
  }

  // A step only refers to records that are stored, or that an earlier step has written.
  claim if succeeds {
    every at, step in result { comes_after_its_targets(stored, result[..at], step) }
  }

  // No step is wasted, and none is repeated.
  claim if succeeds {
    every step in result { is_of_use(step, has_new_values) }
  }

  claim if succeeds and replaces_nothing(stored, wanted, keys) and not uniques.hands_over() {
    is_phased(result)
  }

  // Each refusal is true, and no loop of new records gets through.
  claim if fails :broken_link(hop) { is_broken(wanted, hop) }
  claim if fails :new_loop(hops) { is_loop_in(wanted, stored, hops) }
  claim if fails :deleted_loop(hops) { is_loop_in(stored, wanted, hops) and hops.size > 1 }

  // Unless the schedule may have run, there's only no order if replacements make a deadlock.
  spec may_schedule = not uniques.holdings.is_empty()
    and (uniques.hands_over() or not replaces_nothing(stored, wanted, keys))

  claim if fails :no_order(needs) {
    (is_deadlock(stored, wanted, keys, needs) and not replaces_nothing(stored, wanted, keys))
      or (may_schedule and is_firm_loop(stored, wanted, keys, uniques, needs))
  }

  claim if fails :no_spare(_, _) { may_schedule }
  claim if fails :clash(first, second) { uniques.is_clash(first, second) }
  claim if succeeds { uniques.ends_without_clash() }
  claim if succeeds {
    every hops: List<Hop> { not is_loop_in(wanted, stored, hops) }
  }

  if find_broken_link(wanted) is some(hop) { fail :broken_link(hop) }
  new_order = match ordering.sort(only_in(wanted, stored), :are_loops) {
    :order(order) => order
    :loop(hops) => fail :new_loop(hops)
  }

  prove every hops: List<Hop> { not is_loop_in(wanted, stored, hops) } by {
    order_rules_out_loop(new_order, wanted, stored, hops)
  }

  // A record's link to itself goes when the record does.
  deleted_order = match ordering.sort(only_in(stored, wanted), :are_ignored) {
    :order(order) => order
    :loop(hops) => fail :deleted_loop(hops)
  }

  if uniques.find_clash() is some((first, second)) { fail :clash(first, second) }
  steps = if must_schedule(stored, wanted, keys, uniques) {
    replaced = replaced_records(stored, wanted, keys)
    scheduled = schedule(stored, wanted, has_new_values, replaced, uniques) catch obstacle {
      if obstacle is :no_order(needs) { audit_loop(stored, wanted, keys, uniques, needs) }
      fail obstacle
    }

    audit_links(stored, wanted, has_new_values, keys, scheduled)
    audit_stages(wanted, scheduled)
    scheduled
  } else {
    in_phases(stored, wanted, has_new_values, keys, new_order, deleted_order)
  }

  if not uniques.holdings.is_empty() { audit_sets(stored, wanted, uniques, steps) }
  prove every at, step in steps { comes_after_its_targets(stored, steps[..at], step) } by {
    prove every record in 0..stored.size {
      if replay(stored, steps[..at])[record] is not none { is_reached(stored, steps[..at], record) }
    } by {
      only_steps_change_rows(stored, steps[..at], record)
    }
  }

  steps
}

// The steps of a save in which no unique set holds anything up.
fn in_phases(
  stored: [Row],
  wanted: [Row],
  has_new_values: [Bool],
  keys: [Size],
  new_order: Order,
  deleted_order: Order,
) -> List<Step> fails Obstacle {
  proved require have_same_slots(stored, wanted), is_sound(stored), is_sound(wanted)
  proved require has_new_values.size == stored.size, keys.size == stored.size
  proved require puts_targets_first(new_order, wanted, stored, false)
  proved require puts_targets_first(deleted_order, stored, wanted, true)
  claim if succeeds { is_safe(stored, result) and replay(stored, result) == wanted }
  claim if succeeds { keeps_keys_unique(stored, keys, result) }
  claim if succeeds { completes_changes(stored, wanted, has_new_values, result) }
  claim if succeeds { clears_stages(wanted, result) }
  claim if succeeds {
    every step in result {
      is_called_for(step, stored, wanted, has_new_values) and is_of_use(step, has_new_values)
    }
  }

  claim if replaces_nothing(stored, wanted, keys) { succeeds and is_phased(result) }
  claim if fails {
    fails :no_order(needs) and is_deadlock(stored, wanted, keys, needs)
  }

  var script = Script { stored, wanted, has_new_values, keys, rows: copy stored }
  script.insert_replacements()
  script.insert_new(new_order)
  script.update_kept()
  script.unlink_deleted(deleted_order)
  script.delete(deleted_order)
  prove every record in 0..stored.size {
    wanted[record] == stored[record]
      or any step in script.steps { step.record == record and step.after == wanted[record] }
  } by {
    only_steps_change_rows(stored, script.steps, record)
  }

  prove every at, step in script.steps {
    stages_after(script.steps[..at], step.record).is_empty()
  } by {
    only_early_steps_leave_stages(script.steps[..at])
  }

  proof only_early_steps_leave_stages(script.steps)
  script.steps
}

// Finds a link that leads to a missing record, or is required and has no target.
fn find_broken_link(rows: [Row]) -> Hop? {
  claim if result is some(hop) { is_broken(rows, hop) } else { is_sound(rows) }

  for record, row in rows {
    links = row else continue
    for slot, link in links {
      is_valid = if link.target is some(target) {
        target < rows.size and rows[target] is not none
      } else {
        not link.is_required
      }

      if not is_valid { return Hop { record, slot } }
    }
  }

  none
}

// The links of the records that are in `rows` but not in `others`. The rest are given no links, so
// they can't be part of a loop.
fn only_in(rows: [Row], others: [Row]) -> List<Links> {
  List.filled_by(rows.size, record => {
    if rows[record] is some(links) and others[record] is none { links } else { Links() }
  })
}

// The steps so far, and the database as they leave it in `rows`.
type Script {
  stored: [Row],
  wanted: [Row],
  has_new_values: [Bool],
  keys: [Size],
  rows: List<Row>,
  steps: List<Step> = [],
}

spec fn Script.is_valid(self) -> Bool {
  have_same_slots(@stored, @wanted)
    and @has_new_values.size == @stored.size
    and @keys.size == @stored.size
    and @rows.size == @stored.size
    and is_sound(@stored)
    and is_sound(@wanted)
    and is_sound(@rows)
    and (every record in 0..@rows.size { @is_under_way(record) })
    and @rows == replay(@stored, @steps)
    and is_safe(@stored, @steps)
    and keeps_keys_unique(@stored, @keys, @steps)
    and (not @is_plain() or is_phased(@steps))
    and (every step in @steps { step.found.is_empty() and step.left is none })
    and (every step in @steps { step.before != step.after or @has_new_values[step.record] })
    and every step in @steps { is_called_for(step, @stored, @wanted, @has_new_values) }
}

spec fn Script.is_plain(self) -> Bool { replaces_nothing(@stored, @wanted, @keys) }

// A record is somewhere on the way from how it's stored to how it's wanted.
spec fn Script.is_under_way(self, record: Int) -> Bool {
  if @stored[record] == @wanted[record] { return @rows[record] == @stored[record] }
  links = @rows[record] else return @stored[record] is none or @wanted[record] is none
  is_between(@stored[record], @wanted[record], links)
}

spec fn Script.continues(self, earlier: Script) -> Bool {
  @is_valid()
    and @stored == earlier.stored
    and @wanted == earlier.wanted
    and @has_new_values == earlier.has_new_values
    and @keys == earlier.keys
    and earlier.steps.is_prefix_of(@steps)
}

// No two rows share a key, and nor will they once any more of the wanted records are inserted.
spec fn Script.has_room(self) -> Bool {
  has_unique_keys(@rows, @keys)
    and has_unique_keys(@wanted, @keys)
    and every record in 0..@rows.size {
      every other in 0..@rows.size {
        @rows[other] is none or not replaces(@stored, @wanted, @keys, record, other)
      }
    }
}

fn Script.write(edit self, record: Size, take after: Row) {
  proved require @is_valid(), record < @rows.size
  proved require can_refer(@rows, after), is_sound(@rows.with_item_at(record, after))
  proved require has_unique_keys(@rows.with_item_at(record, after), @keys)
  proved require @stored[record] != @wanted[record] or after == @wanted[record]
  proved require @rows[record] != after or @has_new_values[record]
  spec step = Step { record, before: (old @rows)[record], after: old after }
  proved require is_called_for(step, @stored, @wanted, @has_new_values)
  proved require not @is_plain() or every earlier in @steps { may_precede(earlier, step) }
  claim @continues(old self) and @rows == (old @rows).with_item_at(record, old after)
  claim @steps == old @steps + [step]

  before = replace(edit @rows[record], after)
  @steps.push(Step { record, before, after })
}

// A link to a record that isn't there yet is left empty, for `update_kept` to fill.
fn Script.insert(edit self, record: Size, links: Links) {
  proved require @is_valid(), record < @rows.size, @wanted[record] == links, @rows[record] is none
  proved require every link in links { not link.is_required or holds(@rows, link) }
  proved require has_unique_keys(@rows, @keys)
  proved require every other, row in @rows { row is none or @keys[other] != @keys[record] }
  proved require not @is_plain()
    or every step in @steps { phase_of(step) == 0 and step.record != record }

  claim @continues(old self) and has_unique_keys(@rows, @keys)
  claim @rows[record] is not none and @rows == (old @rows).with_item_at(record, @rows[record])
  claim @steps == old @steps + [Step { record, before: none, after: @rows[record] }]

  @write(record, emptied(links, target => @rows[target] is none))
}

fn Script.insert_new(edit self, order: Order) {
  proved require @is_valid(), @has_room(), puts_targets_first(order, @wanted, @stored, false)
  proved require not @is_plain() or @steps.is_empty()
  claim @continues(old self) and has_unique_keys(@rows, @keys)
  claim not @is_plain() or every step in @steps { phase_of(step) == 0 }
  claim every record, row in @rows { row is not none or @wanted[record] is none }

  for at, record in order.records {
    invariant @continues(old self) and @has_room()
    invariant not @is_plain()
      or every step in @steps { phase_of(step) == 0 and order.positions[step.record] < at }

    invariant every other, row in @rows {
      row is not none or @wanted[other] is none or order.positions[other] >= at
    }

    if @wanted[record] is some(links) and @rows[record] is none { @insert(record, links) }
  }
}

fn Script.update_kept(edit self) {
  proved require @is_valid(), has_unique_keys(@rows, @keys)
  proved require not @is_plain() or every step in @steps { phase_of(step) == 0 }
  proved require every record, row in @rows { row is not none or @wanted[record] is none }
  claim @continues(old self) and has_unique_keys(@rows, @keys)
  claim not @is_plain()
    or every step in @steps { phase_of(step) < 2 and @wanted[step.record] is not none }

  claim every record, row in @wanted { row is none or @rows[record] == row }
  claim every record, row in @wanted {
    if row is not none and @has_new_values[record] and @stored[record] == row {
      any step in @steps { step.record == record and step.after == row }
    }
  }

  for record in 0..@rows.size {
    invariant @continues(old self) and has_unique_keys(@rows, @keys)
    invariant not @is_plain() or every step in @steps {
      @wanted[step.record] is not none
        and (phase_of(step) == 0 or (phase_of(step) == 1 and step.record < record))
    }

    // The records so far are as they're wanted, except that the deleted ones may still be there.
    invariant every other, row in @rows {
      row
        == if other < record { @wanted[other] else (old @rows)[other] } else { (old @rows)[other] }
    }

    // New values go with the update that completes a record's links, which may have been made
    // already.
    row = @wanted[record]
    needs_values = @has_new_values[record] and @stored[record] == row
    if row is not none and (@rows[record] != row or needs_values) { @write(record, row) }
  }
}

// Empties the links whose targets will be deleted before the records that hold them.
fn Script.unlink_deleted(edit self, order: Order) {
  proved require @is_valid(), has_unique_keys(@rows, @keys)
  proved require puts_targets_first(order, @stored, @wanted, true)
  proved require every record, row in @wanted { row is none or @rows[record] == row }
  proved require not @is_plain()
    or every step in @steps { phase_of(step) < 2 and @wanted[step.record] is not none }

  claim @continues(old self) and has_unique_keys(@rows, @keys)
  claim not @is_plain() or every step in @steps { phase_of(step) < 2 }
  claim every record in 0..@rows.size { @is_ready(order, record) }

  for record in 0..@rows.size {
    invariant @continues(old self) and has_unique_keys(@rows, @keys)
    invariant not @is_plain() or every step in @steps {
      phase_of(step) < 2 and (@wanted[step.record] is not none or step.record < record)
    }

    invariant every other in 0..record { @is_ready(order, other) }
    invariant every other in record..@rows.size { @rows[other] == (old @rows)[other] }

    if @wanted[record] is none and @rows[record] is some(links) {
      unlinked = emptied(links, target => order.positions[target] > order.positions[record])
      if unlinked != links { @write(record, unlinked) }
    }
  }
}

// Whether a record is as it's wanted, or else refers to nothing that's deleted before it is.
spec fn Script.is_ready(self, order: Order, record: Int) -> Bool {
  links = @rows[record] else return @wanted[record] is none
  if @wanted[record] is not none { return @rows[record] == @wanted[record] }
  @stored[record] is not none and every link in links {
    if link.target is some(target) {
      target < order.positions.size and order.positions[target] <= order.positions[record]
    }
  }
}

fn Script.delete(edit self, order: Order) {
  proved require @is_valid(), puts_targets_first(order, @stored, @wanted, true)
  proved require every record in 0..@rows.size { @is_ready(order, record) }
  proved require has_unique_keys(@rows, @keys)
  proved require not @is_plain() or every step in @steps { phase_of(step) < 2 }
  claim @continues(old self) and @rows == @wanted

  for at, record in reverse order.records {
    invariant @continues(old self) and has_unique_keys(@rows, @keys)
    invariant not @is_plain()
      or every step in @steps { phase_of(step) < 2 or @rows[step.record] is none }

    invariant every other in 0..@rows.size {
      @is_ready(order, other) and if order.positions[other] >= at { @rows[other] == @wanted[other] }
    }

    if @wanted[record] is none and @rows[record] is not none { @write(record, none) }
  }
}

fn emptied(links: Links, should_empty: fn(Size) -> Bool) -> Links {
  links.map(link => {
    if link.target is some(target) and should_empty(target) {
      Link { ..link, target: none }
    } else {
      link
    }
  })
}
