// Works out the steps that take the database from its stored records to the wanted ones, with every
// reference valid after each step. It sees only links, and knows nothing of tables, keys or values.

import ./ordering { Hop, Link, Links, Order }

// A record's links, or none if the record doesn't exist. A list of rows, indexed by record, stands
// for a whole database.
pub type Row = Links?

// One write. It's an insert if `before` is none, a delete if `after` is, and otherwise an update.
pub data Step { record: Size, before: Row, after: Row }

// Why no steps can do it. The hops of a deleted loop are stored links, and the others wanted ones.
pub type Obstacle = broken_link(Hop) | new_loop(List<Hop>) | deleted_loop(List<Hop>)

// Returns the inserts, then the updates, and then the deletes. `has_new_values` flags the records
// that need an update even if their links are the same.
pub fn plan(stored: [Row], wanted: [Row], has_new_values: [Bool]) -> List<Step> fails Obstacle {
  require stored.size == wanted.size, stored.size == has_new_values.size
  require find_broken_link(stored) is none

  if find_broken_link(wanted) is some(hop) { fail :broken_link(hop) }
  new_order = match ordering.sort(only_in(wanted, stored), :are_loops) {
    :order(order) => order
    :loop(hops) => fail :new_loop(hops)
  }

  // A record's link to itself goes when the record does.
  deleted_order = match ordering.sort(only_in(stored, wanted), :are_ignored) {
    :order(order) => order
    :loop(hops) => fail :deleted_loop(hops)
  }

  var script = Script { rows: copy stored }
  script.insert_new(wanted, new_order)
  script.update_kept(wanted, has_new_values)
  script.unlink_deleted(wanted, deleted_order)
  script.delete(wanted, deleted_order)
  script.steps
}

// Finds a link that leads to a missing record, or is required and has no target.
fn find_broken_link(rows: [Row]) -> Hop? {
  for record, row in rows {
    links = row else continue
    for slot, link in links {
      is_valid = if link.target is some(target) {
        target < rows.size and rows[target] is not none
      } else {
        not link.is_required
      }

      if not is_valid { return Hop { record, slot } }
    }
  }

  none
}

// The links of the records that are in `rows` but not in `others`. The rest are given no links, so
// they can't be part of a loop.
fn only_in(rows: [Row], others: [Row]) -> List<Links> {
  List.filled_by(rows.size, record => {
    if rows[record] is some(links) and others[record] is none { links } else { Links() }
  })
}

// The steps so far, and the database as they leave it.
type Script { rows: List<Row>, steps: List<Step> = [] }

fn Script.write(edit self, record: Size, take after: Row) {
  before = replace(edit @rows[record], after)
  @steps.push(Step { record, before, after })
}

// A link to a record that isn't there yet is left empty, for `update_kept` to fill.
fn Script.insert_new(edit self, wanted: [Row], order: Order) {
  for record in order.records {
    if wanted[record] is some(links) and @rows[record] is none {
      @write(record, emptied(links, target => @rows[target] is none))
    }
  }
}

fn Script.update_kept(edit self, wanted: [Row], has_new_values: [Bool]) {
  for record, row in wanted {
    if row is not none and (@rows[record] != row or has_new_values[record]) { @write(record, row) }
  }
}

// Empties the links whose targets will be deleted before the records that hold them.
fn Script.unlink_deleted(edit self, wanted: [Row], order: Order) {
  for record, row in wanted {
    if row is none and @rows[record] is some(links) {
      unlinked = emptied(links, target => order.positions[target] > order.positions[record])
      if unlinked != links { @write(record, unlinked) }
    }
  }
}

fn Script.delete(edit self, wanted: [Row], order: Order) {
  for record in reverse order.records {
    if wanted[record] is none and @rows[record] is not none { @write(record, none) }
  }
}

fn emptied(links: Links, should_empty: fn(Size) -> Bool) -> Links {
  links.map(link => {
    if link.target is some(target) and should_empty(target) {
      Link { ..link, target: none }
    } else {
      link
    }
  })
}
