// Orders a save in which records take each other's unique values. Any write may then have to wait
// for any other, so this lists what each record needs, and writes it once those needs are met.

part of planner

// What one record has to do before another, the waiter, can be written as it's wanted.
pub data Need { waiter: Size, giver: Size, gift: Gift }

pub type Gift =
  | target(Size)  // Be inserted, since the waiter's link at this slot leads to it.
  | unlink(Size)  // Take its link at this slot off the waiter, which is deleted.
  | values(Size)  // Give up its values in this set.
  | key           // Be deleted, since the waiter replaces it.

// A replacement's need for its key is its last, so that the delete comes right before the insert if
// it can.
fn needs_of(stored: [Row], wanted: [Row], replaced: [Size?], uniques: Uniques) -> List<Need> {
  referrers = referrers_of_deleted(stored, wanted)
  holders = uniques.stored_holders()
  var needs = List<Need>()
  for waiter, row in wanted {
    links = row else {
      for hop in referrers[waiter] {
        needs.push(Need { waiter, giver: hop.record, gift: :unlink(hop.slot) })
      }

      continue
    }

    for slot, link in links {
      if link.target is some(giver) and stored[giver] is none {
        needs.push(Need { waiter, giver, gift: :target(slot) })
      }
    }

    for set, holding in uniques.holdings[waiter] {
      value = holding.taken() else continue
      for giver in holders[value] { needs.push(Need { waiter, giver, gift: :values(set) }) }
    }

    if replaced[waiter] is some(giver) { needs.push(Need { waiter, giver, gift: :key }) }
  }

  needs
}

// Returns the replacements, and then the other inserts, updates and deletes, each after the steps
// that it waits for.
fn schedule(
  stored: [Row],
  wanted: [Row],
  has_new_values: [Bool],
  replaced: [Size?],
  uniques: Uniques,
) -> List<Step> fails Obstacle {
  needs = needs_of(stored, wanted, replaced, uniques)
  var tasks = List.filled(stored.size, Task {})
  for at, need in needs { tasks[need.waiter].needs.push(at) }
  waits = graph.Graph.of(tasks, (edit edges, task) => {
    for at in task.needs { edges.add(needs[at].giver) }
  })

  pending = List.filled_by(stored.size, record => Int(record)).filter(record => {
    stored[record] != wanted[record] or (wanted[record] is not none and has_new_values[record])
  })

  starts = pending.sorted_by(record => {
    (replaced[record] is none, stored[record] is not none, wanted[record] is none)
  })

  var steps = List<Step>()
  for record in waits.postorder(starts) {
    if tasks[record].needs.any(at => not tasks[needs[at].giver].is_done) {
      fail :stuck(loop_from(tasks, needs, record))
    }

    tasks[record].is_done = true
    steps.push(Step { record, before: stored[record], after: wanted[record] })
  }

  steps
}

// How far a record has got. Needs are known by their positions.
type Task { needs: List<Size> = [], is_done: Bool = false }

// Follows unmet needs from a record until they come round.
fn loop_from(tasks: [Task], needs: [Need], start: Size) -> List<Need> {
  var path = Map<Size, Need>(), record = start
  while not path.has(record) {
    at = tasks[record].needs.first_where(each => not tasks[needs[each].giver].is_done)
      else panic("a record that's stuck has a need")
    path[record] = needs[at]
    record = needs[at].giver
  }

  path.values()[path.position(record) else panic("it came round")..]
}
