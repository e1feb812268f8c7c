// The terms for the claims about creating, editing, deleting and reverting. None of this is
// compiled.

part of session

// Of this record only what's wanted has changed, and any other that has been added only reserves a
// key.
spec fn Session.edits(self, earlier: Session, record: Record) -> Bool {
  identical(@schema, earlier.schema)
    and @entries.size >= earlier.entries.size
    and record.index < @entries.size
    and (if earlier.entries.get(record.index) is some(was) {
      entry = @entries[record.index]
      identical(entry, Entry { ..was, wanted: entry.wanted, state: entry.state })
    })
    and every index in earlier.entries.size..@entries.size {
      @entries[index].stored is none and (@entries[index].wanted is none or index == record.index)
    }
}

// Every other record is also as it was.
spec fn Session.only_edits(self, earlier: Session, record: Record) -> Bool {
  @edits(earlier, record) and every index, was in earlier.entries {
    index == record.index or identical(@entries[index], was)
  }
}

// The record has all the fields that it had, except perhaps this one.
spec fn Session.only_sets(self, earlier: Session, record: Record, field: Str) -> Bool {
  @only_edits(earlier, record)
    and record.index < earlier.entries.size
    and @entries[record.index].state == earlier.entries[record.index].state
    and earlier.entries[record.index].wanted is some(before)
    and @entries[record.index].wanted is some(after)
    and (every other: Text {
      other == field or identical(after.values.get(other), before.values.get(other))
    })
    and after.links.size == before.links.size
    and every slot, link in after.links {
      link == before.links[slot] or @table_of(record.index).slot_of(field) == slot
    }
}

// Every other record is as it was, except that links which were waiting for this one's key may now
// lead to it.
spec fn Session.only_creates(self, earlier: Session, record: Record) -> Bool {
  @edits(earlier, record) and every index, was in earlier.entries {
    index == record.index or identical(@entries[index], was) or any reserved in 0..@entries.size {
      @entries[reserved].is_reserved()
        and have_same_key(@entries, reserved, record.index)
        and @entries[index].is_relinked(was, reserved, record.index)
    }
  }
}

// This entry has been added beside a reserved one with the same key, and has taken some of its
// links.
spec fn Session.passes_over(self, earlier: Session, fresh: Size) -> Bool {
  identical(@schema, earlier.schema)
    and fresh >= earlier.entries.size
    and any reserved in 0..fresh {
      have_same_key(@entries, reserved, fresh)
        and @entries[reserved].is_reserved()
        and are_relinked(earlier.entries, @entries, reserved, fresh)
    }
}

// The entries are as they were, though more keys may have been reserved, except that some wanted
// links have moved from one target to another.
spec fn are_relinked(before: [Entry], after: [Entry], from: Size, to: Size) -> Bool {
  after.size >= before.size and every index, entry in after {
    if index < before.size {
      entry.is_relinked(before[index], from, to)
    } else {
      entry.is_reserved()
    }
  }
}

spec fn Entry.is_relinked(self, was: Entry, from: Size, to: Size) -> Bool {
  identical(self, was)
    or (identical(self, Entry { ..was, wanted: @wanted })
      and was.wanted is some(before)
      and @wanted is some(after)
      and is_relinked(before, after, from, to))
}

spec fn is_relinked(before: Image, after: Image, from: Size, to: Size) -> Bool {
  identical(after.values, before.values)
    and after.links.size == before.links.size
    and every slot, link in before.links {
      after.links[slot] == link
        or (link.target == from and after.links[slot] == Link { ..link, target: to })
    }
}

// The entry has no record yet, and the image fits its table and any key that it has.
spec fn Session.can_add(self, index: Size, image: Image) -> Bool {
  index < @entries.size
    and @entries[index].is_reserved()
    and has_links_of(@table_of(index), image)
    and if @entries[index].key is some(key) { links_to_key(@entries, @table_of(index), key, image) }
}

// If a link is part of its record's key, this target has the same key as the one that it has now.
spec fn Session.keeps_own_key(self, hop: Hop, target: Size?) -> Bool {
  table = @table_of(hop.record)
  table.key_position(table.references[hop.slot].field) is none
    or (target is some(next)
      and @entries[hop.record].wanted is some(image)
      and image.links[hop.slot].target is some(current)
      and have_same_key(@entries, current, next))
}

// Whether any record that's to exist has this entry's key.
spec fn is_key_wanted(entries: [Entry], index: Size) -> Bool {
  any other, entry in entries {
    entry.wanted is not none and have_same_key(entries, other, index)
  }
}
