// The terms for entries and their keys, which all the session's claims use. None of this is
// compiled.

part of session

spec fn is_stored(entries: [Entry], index: Size) -> Bool {
  index < entries.size and entries[index].stored is not none
}

// Whether the database has to change for this record's sake.
spec fn Entry.is_pending(self) -> Bool {
  stored = @stored else return @wanted is not none
  wanted = @wanted else return true
  stored.links != wanted.links or any field, _ in wanted.values { is_edited(stored, wanted, field) }
}

// Whether a plain field has a pending change. Floats are the same only if their bits are.
spec fn is_edited(stored: Image, wanted: Image, field: Text) -> Bool {
  wanted.values.has(field) and not identical(wanted.values.get(field), stored.values.get(field))
}

// Each link leads to a stored record, or is optional and null.
spec fn refers_to_stored(entries: [Entry], image: Image) -> Bool {
  every link in image.links {
    if link.target is some(target) { is_stored(entries, target) } else { not link.is_required }
  }
}

// The links of a loaded or new record are required just where the schema says so. Any other record
// has no edits, so it's never written.
spec fn Entry.is_well_linked(self, table: Table) -> Bool {
  if @state is :key_alone {
    return identical(@stored, @wanted)
      and if @stored is some(image) { image.links.size == table.references.size }
  }

  (if @stored is some(image) { has_links_of(table, image) })
    and if @wanted is some(image) { has_links_of(table, image) }
}

// There's a link for each of the table's references, which is required if that is.
spec fn has_links_of(table: Table, image: Image) -> Bool {
  image.links.size == table.references.size
    and every slot, link in image.links { link.is_required == table.references[slot].is_required }
}

// Only a new record can lack a key, and only if its table generates them.
spec fn Entry.is_well_keyed(self, table: Table) -> Bool {
  key = @key else return @stored is none and table.key is :generated(_)
  is_key_of(table, key, @first)
}

// There's a part for each key field. One that leads to an entry is a reference, and that entry is
// below the limit, so following keys comes to an end.
spec fn is_key_of(table: Table, key: Key, limit: Int) -> Bool {
  key.size == table.key_names().size and every position, part in key {
    if part is :key_of(target) {
      target < limit and table.slot_of(table.key_names()[position]) is not none
    }
  }
}

// Each key that this one refers to is that of a required link's target, so the planner puts that
// record first.
spec fn links_to_key(entries: [Entry], table: Table, key: Key, image: Image) -> Bool {
  every position in 0..min(key.size, table.key_names().size) {
    if key[position] is :key_of(first)
        and table.slot_of(table.key_names()[position]) is some(slot) {
      slot < image.links.size
        and image.links[slot].is_required
        and image.links[slot].target is some(target)
        and have_same_key(entries, target, first)
    }
  }
}

spec fn shares_key_with_first(entries: [Entry], index: Size) -> Bool {
  entry = entries[index]
  entry.first == index
    or (entry.first < index
      and entry.key is not none
      and entries[entry.first].first == entry.first
      and entries[entry.first].table == entry.table
      and entries[entry.first].key == entry.key)
}

spec fn have_same_key(entries: [Entry], index: Size, other: Size) -> Bool {
  max(index, other) < entries.size and entries[index].first == entries[other].first
}

// Whether a key that's given for this side can mean an entry.
spec fn can_be_meant(entries: [Entry], index: Size, side: Side) -> Bool {
  index < entries.size
    and (entries[index].state is not :deleted or (side is :stored and is_stored(entries, index)))
}

spec fn can_all_be_meant(entries: [Entry], links: Links, side: Side) -> Bool {
  every link in links {
    if link.target is some(target) { can_be_meant(entries, target, side) }
  }
}

// What's written for a key's part. A reference is followed until it reaches a value, or a record
// that has no key yet.
spec fn meaning_of(entries: [Entry], part: KeyPart) -> Planned {
  decreases if part is :key_of(entry) { entry + 1 } else { 0 }

  :key_of(index) = part else return :known(part.plain_value() else :null)
  awaited = Planned.key_of(Record { index })
  if index >= entries.size { return awaited }
  key = entries[index].key else return awaited
  first = key.first() else return awaited
  if first is :key_of(next) and next >= index { awaited } else { meaning_of(entries, first) }
}

// Each record keeps its table and any key that it has. One that's deleted and has no row stays
// deleted, and never gets a row.
spec fn keeps_records(before: [Entry], after: [Entry]) -> Bool {
  before.size <= after.size and every index, was in before {
    now = after[index]
    now.table == was.table
      and (was.key is none or now.key == was.key)
      and if was.state is :deleted and was.stored is none {
        now.state is :deleted and now.wanted is none and now.stored is none
      }
  }
}

// Each record that's deleted stays so, even if it still has its row.
spec fn keeps_deletes(before: [Entry], after: [Entry]) -> Bool {
  before.size <= after.size and every index, was in before {
    if was.state is :deleted {
      after[index].state is :deleted and after[index].wanted is none
    }
  }
}

// Every record is as it was, though more keys may have been reserved.
spec fn Session.only_reserves(self, earlier: Session) -> Bool {
  identical(@schema, earlier.schema)
    and @entries.size >= earlier.entries.size
    and every index, entry in @entries {
      if index < earlier.entries.size {
        identical(entry, earlier.entries[index])
      } else {
        entry.stored is none and entry.wanted is none and entry.state is :key_alone
      }
    }
}
