// What the planner knows of unique sets. The values that a record has in a set are just a number,
// which is the same wherever two records agree in that set.

// One record's values in one set. There are none if the record doesn't exist or a field is null,
// since then it can't clash.
pub data Holding { stored: Size?, wanted: Size? }

// The values that a record is to have, and doesn't yet.
pub fn Holding.taken(self) -> Size? {
  if @wanted == @stored { none } else { @wanted }
}

// One set of one record.
pub data Seat { record: Size, set: Size }

// A table's sets, as lists of columns, and where each column can be parked. Its columns are its
// links, and then the plain fields of its sets. A plain field of the key never changes, so it has
// no column.
pub data Layout { sets: List<List<Size>>, spots: List<Spot?> }

pub type Spot = null | spares(Spares)

// The numbers from `first` down, apart from those that records have.
pub data Spares { first: Int, in_use: Set<Int> }

// The spare number after the last one that was taken, if any was. It's none if they've run out.
pub fn Spares.next(self, last: Int?) -> Int? {
  var number = if last is some(taken) { try taken.checked_sub(1) } else { @first }
  while @in_use.has(number) { number = try number.checked_sub(1) }
  number
}

// What a column holds partway through a save. It's the `same` if it has no change to write.
pub type Stage = same | stored | wanted | parked(StandIn)
pub type Stages = List<Stage>

// What a parked column holds. The schedule tries out writes that it may never make, so a spare
// number is `unchosen` until its write is made, and no step has that.
pub type StandIn = null | spare(Int) | unchosen

// Everything is empty if no table has a set.
pub data Uniques {
  layouts: List<Layout> = [],
  // For each record: which layout is its table's, whether each plain column has a change, and its
  // values in each set.
  tables: List<Size> = [],
  edits: List<List<Bool>> = [],
  holdings: List<List<Holding>> = [],
  // The numbers of values are below this.
  value_count: Size = 0,
}

pub fn Uniques.layout(self, record: Size) -> read Layout { @layouts[@tables[record]] }

// Finds two records that would end with the same values, of which one doesn't have them yet. Two
// that both have them already are let be, since one may be stale.
pub fn Uniques.find_clash(self) -> (Seat, Seat)? {
  claim if result is some((first, second)) {
    @is_clash(first, second)
  } else {
    @ends_without_clash()
  }

  var firsts = List<Seat?>.filled(@value_count, none)
  for record, holdings in @holdings {
    for set, holding in holdings {
      invariant every value, first in firsts {
        if first is some(seat) {
          seat.is_before(record, set) and @holding(seat).wanted == value
        }
      }

      invariant every seat: Seat {
        if seat.is_before(record, set) and @holding(seat).wanted is some(value) {
          firsts.get(value) is some(some(first))
            and (first == seat
              or (@holding(first).stored == value and @holding(seat).stored == value))
        }
      }

      value = holding.wanted else continue
      first = firsts[value] else {
        firsts[value] = Seat { record, set }
        continue
      }

      if holding.taken() is not none or @holdings[first.record][first.set].taken() is not none {
        return (first, Seat { record, set })
      }
    }
  }

  none
}

// For each number, the records that have those values as they're stored. There's only more than one
// if a row is stale.
pub fn Uniques.stored_holders(self) -> List<List<Size>> {
  claim every value, records in result {
    records.is_empty() or any seat: Seat { @holding(seat).stored == value }
  }

  var holders = List.filled(@value_count, List<Size>())
  for record, holdings in @holdings {
    for set, holding in holdings {
      prove @holding(Seat { record, set }) == holding
      if holding.stored is some(value) { holders[value].push(record) }
    }
  }

  holders
}

// Whether any record takes values that another has.
pub fn Uniques.has_handover(self) -> Bool {
  claim if result { @hands_over() }

  holders = @stored_holders()
  for record, holdings in @holdings {
    for set, holding in holdings {
      prove @holding(Seat { record, set }) == holding
      if holding.taken() is some(value) and not holders[value].is_empty() { return true }
    }
  }

  false
}

pub spec fn Uniques.holding(self, seat: Seat) -> Holding {
  (@holdings.get(seat.record) else []).get(seat.set) else Holding { stored: none, wanted: none }
}

// The two would end with the same values, and at least one is new or has changed in that set.
pub spec fn Uniques.is_clash(self, first: Seat, second: Seat) -> Bool {
  (a, b) = (@holding(first), @holding(second))
  first != second
    and a.wanted is not none
    and a.wanted == b.wanted
    and (a.stored != a.wanted or b.stored != b.wanted)
}

pub spec fn Uniques.starts_without_clash(self) -> Bool {
  every first: Seat {
    every second: Seat {
      values = @holding(first).stored
      first == second or values is none or values != @holding(second).stored
    }
  }
}

pub spec fn Uniques.ends_without_clash(self) -> Bool {
  every first: Seat {
    every second: Seat { not @is_clash(first, second) }
  }
}

pub spec fn Uniques.hands_over(self) -> Bool {
  any taker: Seat {
    @holding(taker).wanted is some(value)
      and @holding(taker).stored != value
      and any giver: Seat { @holding(giver).stored == value }
  }
}

pub spec fn Seat.is_before(self, record: Int, set: Int) -> Bool {
  @record < record or (@record == record and @set < set)
}
