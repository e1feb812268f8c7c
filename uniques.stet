// What the planner knows of unique sets. The values that a record has in a set are just a number,
// which is the same wherever two records agree in that set.

// One record's values in one set. There are none if the record doesn't exist or a field is null,
// since then it can't clash.
pub data Holding { stored: Size?, wanted: Size? }

// The values that a record is to have, and doesn't yet.
pub fn Holding.taken(self) -> Size? {
  if @wanted == @stored { none } else { @wanted }
}

// One set of one record.
pub data Seat { record: Size, set: Size }

// `holdings[record][set]` has numbers below `value_count`. It's empty if no table has a set.
pub data Uniques { holdings: List<List<Holding>> = [], value_count: Size = 0 }

// Finds two records that would end with the same values, of which one doesn't have them yet. Two
// that both have them already are let be, since one may be stale.
pub fn Uniques.find_clash(self) -> (Seat, Seat)? {
  var firsts = List<Seat?>.filled(@value_count, none)
  for record, holdings in @holdings {
    for set, holding in holdings {
      value = holding.wanted else continue
      first = firsts[value] else {
        firsts[value] = Seat { record, set }
        continue
      }

      if holding.taken() is not none or @holdings[first.record][first.set].taken() is not none {
        return (first, Seat { record, set })
      }
    }
  }

  none
}

// For each number, the records that have those values as they're stored. There's only more than one
// if a row is stale.
pub fn Uniques.stored_holders(self) -> List<List<Size>> {
  var holders = List.filled(@value_count, List<Size>())
  for record, holdings in @holdings {
    for holding in holdings {
      if holding.stored is some(value) { holders[value].push(record) }
    }
  }

  holders
}

// Whether any record takes values that another has.
pub fn Uniques.has_handover(self) -> Bool {
  holders = @stored_holders()
  @holdings.any(holdings => holdings.any(holding => {
    holding.taken() is some(value) and not holders[value].is_empty()
  }))
}
