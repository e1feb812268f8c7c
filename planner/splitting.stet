// Works out what a record can give up before it can be written in full. After such a write, each of
// its sets is as stored, or is as wanted and was free to take, or has a field that's parked.

part of planner

// The stages that give what was asked, or else what the record needs first. A deleted record that
// can't give something up early needs all that its delete does.
type Attempt = made(Stages) | blocked(Gift?)

// A stage for each column of a record that hasn't been written yet.
fn first_stages(stored: [Row], wanted: [Row], uniques: Uniques, record: Size) -> Stages {
  links = (stored[record] else wanted[record]) else return []
  link_edits = List.filled_by(links.size, slot => {
    stored[record] is none or wanted[record].map(after => after[slot]) != links[slot]
  })

  (link_edits + uniques.edits[record]).map(is_edit => if is_edit { Stage.stored } else { :same })
}

fn Schedule.stages_of(self, record: Size) -> Stages {
  @tasks[record].stages else first_stages(@stored, @wanted, @uniques, record)
}

fn Schedule.links_at(self, record: Size, stages: Stages) -> Row {
  links = try (@stored[record] else @wanted[record])
  List.filled_by(links.size, slot => match stages[slot] {
    :same | :stored => links[slot]
    :wanted => (@wanted[record] else panic("a deleted record is only parked"))[slot]
    :parked(_) => Link { ..links[slot], target: none }
  })
}

// Whether a record that has been written early, and is at these stages, has given something.
fn Schedule.gives(self, record: Size, stages: Stages, gift: Gift) -> Bool {
  gift is :target(_)
    or @columns_of(record, gift).any(column => stages[column] is :wanted | :parked(_))
}

// The columns of which one has to change for a stored record to give something.
fn Schedule.columns_of(self, record: Size, gift: Gift) -> List<Size> {
  match gift {
    :unlink(hop) => [hop.slot]
    :values(set) => @uniques.layout(record).sets[set]
    :target(_) | :key => []
  }
}

// An early write that meets all that it can of the needs in loops, unless it can meet none.
fn Schedule.early_stages(self, record: Size) -> Stages? {
  if @tasks[record].owed_in_loop == 0 { return none }
  var stages = @stages_of(record), has_given = false
  for at in @owed_in_loop(record) {
    if @attempt(record, stages, @needs[at].gift) is :made(next) {
      stages = next
      has_given = true
    }
  }

  if has_given { stages } else { none }
}

// A field is only parked if the wanted values can't be written yet.
fn Schedule.attempt(self, record: Size, stages: Stages, gift: Gift) -> Attempt {
  if gift is :target(_) { return @early_insert(record) }
  if @gives(record, stages, gift) { return :made(stages) }
  columns = @columns_of(record, gift)
  is_kept = @wanted[record] is not none
  if is_kept and @moved(record, stages, columns, may_park: false) is :made(next) {
    return :made(next)
  }

  if @parked(record, stages, columns) is some(next) { return :made(next) }
  if is_kept { @moved(record, stages, columns, may_park: true) } else { :blocked(none) }
}

// A new record can go in without the optional links whose targets aren't there yet.
fn Schedule.early_insert(self, record: Size) -> Attempt {
  if @replaced[record] is some(earlier) and not @tasks[earlier].is_done {
    return :blocked(Gift.key)
  }

  var stages = @stages_of(record).map(_ => Stage.wanted)
  for slot, link in @wanted[record] else [] {
    if not link.is_required and not @has_target(link) { stages[slot] = :parked(:null) }
  }

  @settled(record, stages, may_park: false)
}

fn Schedule.has_target(self, link: Link) -> Bool {
  target = link.target else return true
  @tasks[target].row is not none
}

// Gives some columns their wanted values, along with any that have to go in the same write.
fn Schedule.moved(self, record: Size, stages: Stages, columns: [Size], may_park: Bool) -> Attempt {
  @settled(record, advanced(stages, columns), may_park)
}

fn advanced(take stages: Stages, columns: [Size]) -> Stages {
  for column in columns {
    if stages[column] is :stored { stages[column] = :wanted }
  }

  stages
}

// Parks the first of some columns that can be parked, if there is one.
fn Schedule.parked(self, record: Size, stages: Stages, columns: [Size]) -> Stages? {
  spots = @uniques.layout(record).spots
  column = try columns.first_where(each => spots[each] is not none)
  var next = copy stages
  next[column] = :parked(if spots[column] is some(:null) { :null } else { :unchosen })
  next
}

// Moves or parks more columns, until every set is fit to write.
fn Schedule.settled(self, record: Size, take stages: Stages, may_park: Bool) -> Attempt {
  while @find_unfit_set(record, stages) is some(set) {
    columns = @uniques.layout(record).sets[set]
    if may_park and @parked(record, stages, columns) is some(next) {
      stages = next
    } else if columns.any(column => stages[column] is :stored) {
      stages = advanced(stages, columns)
    } else {
      return :blocked(Gift.values(set))
    }
  }

  for slot, link in @wanted[record] else [] {
    if stages[slot] is :wanted and not @has_target(link) {
      return :blocked(Gift.target(Hop { record, slot }))
    }
  }

  :made(stages)
}

// Finds a set that mixes old and new values, or has new ones that another record still has.
fn Schedule.find_unfit_set(self, record: Size, stages: Stages) -> Size? {
  for set, columns in @uniques.layout(record).sets {
    if columns.any(column => stages[column] is :parked(_)) { continue }
    has_new = @stored[record] is none or columns.any(column => stages[column] is :wanted)
    is_held = @uniques.holdings[record][set].wanted is some(value) and @holders[value] > 0
    if has_new and (is_held or columns.any(column => stages[column] is :stored)) { return set }
  }

  none
}
