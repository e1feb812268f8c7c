// Follows who has which values of the unique sets through a plan, and panics if two records would
// have the same.

import ./uniques { Seat, Uniques }

pub type Ledger {
  pub readonly values: Map<Seat, Size>,
  // The last to have been given each number of values.
  takers: Map<Size, Seat>,
  // The values that several rows were loaded with. Some of those rows must be stale, so there's no
  // telling what clashes.
  pub readonly stale: Set<Size>,
}
  claim every seat, value in @values { @stale.has(value) or @takers.get(value) == seat }

// Starts with the values as they're stored.
pub fn Ledger.new(uniques: Uniques) -> Ledger {
  claim every seat: Seat { result.values.get(seat) == uniques.holding(seat).stored }
  claim if uniques.starts_without_clash() { result.stale.is_empty() }

  var values = Map<Seat, Size>(), takers = Map<Size, Seat>(), stale = Set<Size>()
  for record, holdings in uniques.holdings {
    for set, holding in holdings {
      invariant every seat: Seat {
        values.get(seat)
          == if seat.is_before(record, set) { uniques.holding(seat).stored } else { none }
      }

      invariant every seat, value in values { stale.has(value) or takers.get(value) == seat }
      invariant every value, seat in takers { values.get(seat) == value }
      invariant not uniques.starts_without_clash() or stale.is_empty()

      value = holding.stored else continue
      seat = Seat { record, set }
      prove uniques.holding(seat).stored == value
      values[seat] = value
      if takers.put(value, seat) is not none { stale.add(value) }
    }
  }

  Ledger { values, takers, stale }
}

// Notes that a seat now has these values, or none.
pub fn Ledger.give(edit self, seat: Seat, values: Size?) {
  claim every other: Seat {
    @values.get(other) == if other == seat { values } else { (old @values).get(other) }
  }

  claim identical(@stale, old @stale)

  value = values else {
    _ = @values.swap_remove(seat)
    return
  }

  is_held = @takers.get(value) is some(taker) and taker != seat and @values.get(taker) == value
  if is_held and not @stale.has(value) { panic("values are only taken once they've been given up") }
  @takers[value] = seat
  @values[seat] = value
}
