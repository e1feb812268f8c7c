// The terms for the claims in planning.stet and refusals.stet. None of this is compiled.

part of session

spec fn refers_to_wanted(entries: [Entry], image: Image) -> Bool {
  every link in image.links {
    if link.target is some(target) {
      target < entries.size and entries[target].wanted is not none
    } else {
      not link.is_required
    }
  }
}

// A step only needs the keys of records that are there once the earlier steps are done.
spec fn is_in_turn(entries: [Entry], done: [Step], step: Step) -> Bool {
  key_is_reached(entries, done, step.record)
    and (step.before is none or is_reached(entries, done, step.record))
    and if step.after is some(links) {
      every link in links {
        if link.target is some(target) { is_reached(entries, done, target) }
      }
    }
}

// Whether a record was stored, or one of these steps has written it.
spec fn is_reached(entries: [Entry], done: [Step], index: Size) -> Bool {
  is_stored(entries, index) or (index < entries.size and any step in done { step.record == index })
}

// A record's required links, among which are those in its key, lead to records that were reached.
spec fn key_is_reached(entries: [Entry], done: [Step], index: Size) -> Bool {
  index < entries.size
    and (entries[index].stored else entries[index].wanted) is some(image)
    and every link in image.links {
      if link.is_required and link.target is some(target) { is_reached(entries, done, target) }
    }
}

// The members are these hops' records and fields, in the same order.
spec fn Session.names_hops(self, members: [Member], hops: [Hop]) -> Bool {
  members.size == hops.size and every at, hop in hops {
    hop.record < @entries.size
      and members[at].record.index == hop.record
      and @table_of(hop.record).references.get(hop.slot) is some(reference)
      and members[at].field == reference.field
  }
}

spec fn Session.are_places_of(self, places: [(Size, Str)], hops: [Hop]) -> Bool {
  places.size == hops.size and every at, hop in hops {
    hop.record < @entries.size
      and places[at].0 == hop.record
      and @table_of(hop.record).references.get(hop.slot) is some(reference)
      and places[at].1 == reference.field
  }
}

// The clash has these two records, and the fields of the first one's set.
spec fn Session.names_clash(self, clash: Clash, first: Seat, second: Seat) -> Bool {
  clash.records == (Record { index: first.record }, Record { index: second.record })
    and first.record < @entries.size
    and @table_of(first.record).unique.get(first.set) == clash.fields
}
