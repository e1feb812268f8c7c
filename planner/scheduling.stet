// Orders a save in which records take each other's unique values. Any write may then have to wait
// for any other, so this lists what each record needs, and writes it once those needs are met. If
// needs form a loop, a record in it is written early, in part, as splitting.stet works out.

part of planner

// A replacement's need for its key is its last, so that the delete comes right before the insert if
// it can.
fn needs_of(stored: [Row], wanted: [Row], replaced: [Size?], uniques: Uniques) -> List<Need> {
  proved require stored.size == wanted.size, is_sound(stored), is_sound(wanted)

  referrers = referrers_of_deleted(stored, wanted)
  holders = uniques.stored_holders()
  var needs = List<Need>()
  for waiter in 0..wanted.size {
    add_link_needs(edit needs, stored, wanted, waiter, referrers[waiter])
    for set, holding in uniques.holdings[waiter] {
      value = holding.taken() else continue
      for giver in holders[value] { needs.push(Need { waiter, giver, gift: :values(set) }) }
    }

    if replaced[waiter] is some(giver) { needs.push(Need { waiter, giver, gift: :key }) }
  }

  needs
}

// Whether the planner's phases could break a unique set. They take no notice of who has which
// values, and around a replacement they move a record's links apart from its other fields.
fn must_schedule(stored: [Row], wanted: [Row], keys: [Size], uniques: Uniques) -> Bool {
  proved require stored.size == keys.size, wanted.size == keys.size
  claim if result {
    not uniques.holdings.is_empty()
      and (uniques.hands_over() or not replaces_nothing(stored, wanted, keys))
  }

  if uniques.holdings.is_empty() { return false }
  if uniques.has_handover() { return true }
  if replaced_records(stored, wanted, keys).all(earlier => earlier is none) { return false }
  for record, row in stored {
    if row is none or wanted[record] is none { continue }
    stages = first_stages(stored, wanted, uniques, record)
    if uniques.layout(record).sets.any(set => set.count(column => stages[column] is :stored) > 1) {
      return true
    }
  }

  false
}

// Returns the replacements, and then the other inserts, updates and deletes, each after the steps
// that it waits for.
fn schedule(
  stored: [Row],
  wanted: [Row],
  has_new_values: [Bool],
  replaced: [Size?],
  uniques: Uniques,
) -> List<Step> fails Obstacle {
  proved require stored.size == wanted.size, is_sound(stored), is_sound(wanted)
  claim if fails { fails :no_order(_) or fails :no_spare(_, _) }

  needs = needs_of(stored, wanted, replaced, uniques)
  var plan = Schedule(stored, wanted, replaced, uniques, needs)
  waits = graph.Graph.of(plan.tasks, (edit edges, task) => {
    for at in task.needs { edges.add(needs[at].giver) }
  })

  pending = List.filled_by(stored.size, record => Int(record)).filter(record => {
    stored[record] != wanted[record] or (wanted[record] is not none and has_new_values[record])
  })

  starts = pending.sorted_by(record => {
    (replaced[record] is none, stored[record] is not none, wanted[record] is none)
  })

  // A knot is some records that all wait for each other, or one that's in no loop. The search
  // leaves it only after it has left all that the knot waits for.
  knots = waits.strongly_connected_components()
  var left = List.filled(knots.count, 0)

  // allow(slow-guard): the search goes through the same list.
  for record in waits.postorder(starts) {
    knot = knots.labels[record]
    left[knot] += 1
    if left[knot] == knots.members(knot).size { plan.untie(knots.members(knot).sorted()) }
  }

  plan.steps
}

// How far a record has got. Needs are known by their positions in the schedule's list.
type Task {
  row: Row,
  needs: List<Size> = [],
  unmet: Size = 0,
  // The needs that it's the giver of, and how many of those may be part of a loop.
  owed: List<Size> = [],
  owed_in_loop: Size = 0,
  // Whether its knot has been begun.
  is_due: Bool = false,
  // How an early write has left it, if it has had one.
  stages: Stages? = none,
  is_done: Bool = false,
}

// A need is `in_loop` until it's met, or it's plain that no loop runs through it.
type NeedState = waiting | in_loop | met

type Schedule {
  stored: [Row],
  wanted: [Row],
  replaced: [Size?],
  uniques: read Uniques,
  needs: [Need],
  states: List<NeedState>,
  tasks: List<Task>,
  // For each number of values that a record is to take, how many others still have them.
  holders: List<Size>,
  // The records that have had a need met since they were last looked at.
  woken: List<Size> = [],
  // The last spare number that was taken, for each table and column.
  spares: Map<(Size, Size), Int> = Map(),
  steps: List<Step> = [],
}

fn Schedule.new(
  stored: [Row],
  wanted: [Row],
  replaced: [Size?],
  uniques: Uniques,
  needs: [Need],
) -> Schedule {
  var tasks = stored.map(row => Task { row }), holders = List<Size>.filled(uniques.value_count, 0)
  for at, need in needs {
    tasks[need.waiter].needs.push(at)
    tasks[need.waiter].unmet += 1
    tasks[need.giver].owed.push(at)
    if need.value(uniques) is some(value) { holders[value] += 1 }
  }

  states = List.filled(needs.size, NeedState.waiting)
  Schedule { stored, wanted, replaced, uniques, needs, states, tasks, holders }
}

// The number of the values that a need is for, if it's for any.
fn Need.value(self, uniques: Uniques) -> Size? {
  if @gift is :values(set) { uniques.holdings[@waiter][set].wanted } else { none }
}

// Writes a knot's records, whose needs from outside it have all been met. A record is only written
// early when none can be finished, and first choice goes to one that lets another be finished, so a
// simple loop costs one extra write. A record is looked at again only when a need of its is met.
fn Schedule.untie(edit self, members: [u32]) fails Obstacle {
  for record in reverse members {
    @tasks[record].is_due = true
    @woken.push(record)
    for at in copy @tasks[record].needs {
      if @states[at] is :met { continue }
      @states[at] = :in_loop
      @tasks[@needs[at].giver].owed_in_loop += 1
    }
  }

  var blocked = Deque<Size>(), second_choices = Deque<Size>()
  loop {
    if @woken.pop() is some(record) {
      if @tasks[record].is_done { continue }
      if @tasks[record].unmet == 0 { @write(record, none) } else { blocked.push_back(record) }
    } else if blocked.pop_front() is some(record) {
      stages = @early_stages(record) else continue
      if @frees_a_waiter(record, stages) {
        @write_early(record, stages)
      } else {
        second_choices.push_back(record)
      }
    } else {
      record = second_choices.pop_front() else break
      if @early_stages(record) is some(stages) { @write_early(record, stages) }
    }
  }

  for record in members {
    if @owed_in_loop(record).first() is some(at) { fail :no_order(@loop_from(at)) }
  }
}

fn Schedule.owed_in_loop(self, record: Size) -> List<Size> {
  @tasks[record].owed.filter(at => @states[at] is :in_loop)
}

// Whether writing a record like this would meet all the needs that some other has left.
fn Schedule.frees_a_waiter(self, record: Size, stages: Stages) -> Bool {
  var met = Map<Size, Int>()
  for at in @owed_in_loop(record) {
    if @gives(record, stages, @needs[at].gift) { met.increment(@needs[at].waiter) }
  }

  met.any((waiter, count) => count == @tasks[waiter].unmet)
}

// Chooses the spare numbers that a record is to be parked at, and writes it.
fn Schedule.write_early(edit self, record: Size, take stages: Stages) fails Obstacle {
  for column, spot in @uniques.layout(record).spots {
    if spot is some(:spares(spares)) and stages[column] is :parked(:unchosen) {
      place = (@uniques.tables[record], column)
      number = spares.next(@spares.get(place)) else fail :no_spare(record, column)
      @spares[place] = number
      stages[column] = :parked(:spare(number))
    }
  }

  @write(record, stages)
}

// Writes a record early, or else as it's wanted if there are no `stages`.
fn Schedule.write(edit self, record: Size, stages: Stages?) {
  after = if stages is some(early) { @links_at(record, early) } else { @wanted[record] }
  found = @plain_stages(record, @tasks[record].stages) else []
  left = @plain_stages(record, stages)
  before = replace(edit @tasks[record].row, after)
  @steps.push(Step { record, before, after, found, left })
  @tasks[record].stages = stages
  @tasks[record].is_done = stages is none
  for at in copy @tasks[record].owed {
    is_given = if stages is some(early) { @gives(record, early, @needs[at].gift) } else { true }
    if is_given and @states[at] is not :met { @meet(at) }
  }
}

// A new record's plain fields all go in its insert, so only a stored one's have stages.
fn Schedule.plain_stages(self, record: Size, stages: Stages?) -> Stages? {
  links = try @stored[record]
  (try stages)[links.size..]
}

fn Schedule.meet(edit self, at: Size) {
  need = @needs[at]
  @take_out_of_loop(at)
  @states[at] = :met
  @tasks[need.waiter].unmet -= 1
  if need.value(@uniques) is some(value) {
    @holders[value] -= 1
    if @holders[value] > 0 { return }
  }

  if @tasks[need.waiter].is_due { @woken.push(need.waiter) }
}

// Once no loop runs into a record, none runs out of it either, so nothing is written early for its
// sake.
fn Schedule.take_out_of_loop(edit self, start: Size) {
  var loose: List<Size> = [start]
  while loose.pop() is some(at) {
    if @states[at] is not :in_loop { continue }
    @states[at] = :waiting
    edit giver = @tasks[@needs[at].giver]
    giver.owed_in_loop -= 1
    if giver.owed_in_loop == 0 { loose.extend(giver.needs) }
  }
}

// Goes from a need that can't be met to one that prevents it, until they come round.
fn Schedule.loop_from(self, start: Size) -> List<Need> {
  var path = Map<Size, Need>(), at = start
  while not path.has(at) {
    need = @needs[at]
    path[at] = need
    :blocked(gift) = @attempt(need.giver, @stages_of(need.giver), need.gift)
      else panic("a need that could be met has been")
    at = @tasks[need.giver].needs.first_where(next => {
      @states[next] is not :met and (gift is none or @needs[next].gift == gift)
    }) else panic("only an unmet need blocks a write")
  }

  path.values()[path.position(at) else panic("it came round")..]
}
