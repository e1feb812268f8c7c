// The terms that the session's claims are stated in. None of this is compiled.

part of session

// Whether a plain field has a pending change. Floats are the same only if their bits are.
spec fn is_edited(stored: Image, wanted: Image, field: Text) -> Bool {
  wanted.values.has(field) and not identical(wanted.values.get(field), stored.values.get(field))
}

// After a load, the stored image is the fresh row, and any older fields that the row leaves out.
spec fn takes_in(fresh: Image, before: Image, after: Image) -> Bool {
  after.links == fresh.links and every field: Text {
    identical(after.values.get(field), fresh.values.get(field) else before.values.get(field))
  }
}

// After a load, the wanted image has each of its edits still, and otherwise follows the fresh row.
spec fn keeps_edits(fresh: Image, stored: Image, before: Image, after: Image) -> Bool {
  after.links.size == before.links.size
    and (every slot in 0..min(fresh.links.size, min(stored.links.size, before.links.size)) {
      link = before.links[slot]
      after.links[slot] == if link != stored.links[slot] { link } else { fresh.links[slot] }
    })
    and every field: Text {
      held = before.values.get(field)
      identical(
        after.values.get(field),
        if is_edited(stored, before, field) { held } else { fresh.values.get(field) else held },
      )
    }
}

// What the caller asked for still stands: a delete, and each edit.
spec fn keeps_changes(was: Entry, now: Entry) -> Bool {
  before = was.wanted else return was.stored is none or now.wanted is none
  after = now.wanted else return false
  stored = was.stored else return false
  after.links.size == before.links.size
    and (every slot, link in before.links {
      if stored.links.get(slot) != link { after.links[slot] == link }
    })
    and every field: Text {
      not is_edited(stored, before, field)
        or identical(after.values.get(field), before.values.get(field))
    }
}

spec fn is_stored(entries: [Entry], index: Size) -> Bool {
  index < entries.size and entries[index].stored is not none
}

// Each link leads to a stored record, or is optional and null.
spec fn refers_to_stored(entries: [Entry], image: Image) -> Bool {
  every link in image.links {
    if link.target is some(target) { is_stored(entries, target) } else { not link.is_required }
  }
}

// Every record is as it was, though more keys may have been reserved.
spec fn Session.only_reserves(self, earlier: Session) -> Bool {
  identical(@schema, earlier.schema)
    and @entries.size >= earlier.entries.size
    and every index, entry in @entries {
      if index < earlier.entries.size {
        identical(entry, earlier.entries[index])
      } else {
        entry.stored is none and entry.wanted is none and entry.state is :key_alone
      }
    }
}

// There's a link for each of the table's references, which is required if that is.
spec fn has_links_of(table: Table, image: Image) -> Bool {
  image.links.size == table.references.size
    and every slot, link in image.links { link.is_required == table.references[slot].is_required }
}

// Whether a record is stored, or is on its way to being noted as stored.
spec fn is_covered(entries: [Entry], found: [(Size, Image)], waiting: [Size], index: Size) -> Bool {
  is_stored(entries, index) or waiting.has(index) or any (other, _) in found { other == index }
}

spec fn refers_to_wanted(entries: [Entry], image: Image) -> Bool {
  every link in image.links {
    if link.target is some(target) {
      target < entries.size and entries[target].wanted is not none
    } else {
      not link.is_required
    }
  }
}

// Whether the database has to change for this record's sake.
spec fn Entry.is_pending(self) -> Bool {
  stored = @stored else return @wanted is not none
  wanted = @wanted else return true
  stored.links != wanted.links or any field, _ in wanted.values { is_edited(stored, wanted, field) }
}

// Only a new record can lack a key, and only if its table generates them.
spec fn Entry.is_well_keyed(self, table: Table) -> Bool {
  key = @key else return @stored is none and table.key is :generated(_)
  is_key_of(table, key, @first)
}

spec fn shares_key_with_first(entries: [Entry], index: Size) -> Bool {
  entry = entries[index]
  entry.first == index
    or (entry.first < index
      and entry.key is not none
      and entries[entry.first].first == entry.first
      and entries[entry.first].table == entry.table
      and entries[entry.first].key == entry.key)
}

spec fn have_same_key(entries: [Entry], index: Size, other: Size) -> Bool {
  max(index, other) < entries.size and entries[index].first == entries[other].first
}

// Whether any record that's to exist has this entry's key.
spec fn is_key_wanted(entries: [Entry], index: Size) -> Bool {
  any other, entry in entries {
    entry.wanted is not none and have_same_key(entries, other, index)
  }
}

// Whether a record has the key of this first entry, and is new or still has its row.
spec fn keeps_key(entries: [Entry], index: Size, first: Size, removed: Set<Size>) -> Bool {
  entry = entries[index]
  entry.first == first
    and (entry.stored is not none or entry.wanted is not none)
    and not removed.has(index)
}

// Each record keeps its table and any key that it has. One that's deleted and has no row stays
// deleted, and never gets a row.
spec fn keeps_records(before: [Entry], after: [Entry]) -> Bool {
  before.size <= after.size and every index, was in before {
    now = after[index]
    now.table == was.table
      and (was.key is none or now.key == was.key)
      and if was.state is :deleted and was.stored is none {
        now.state is :deleted and now.wanted is none and now.stored is none
      }
  }
}

// Each record that's deleted stays so, even if it still has its row.
spec fn keeps_deletes(before: [Entry], after: [Entry]) -> Bool {
  before.size <= after.size and every index, was in before {
    if was.state is :deleted {
      after[index].state is :deleted and after[index].wanted is none
    }
  }
}

// The links of a loaded or new record are required just where the schema says so. Any other record
// has no edits, so it's never written.
spec fn Entry.is_well_linked(self, table: Table) -> Bool {
  if @state is :key_alone {
    return identical(@stored, @wanted)
      and if @stored is some(image) { image.links.size == table.references.size }
  }

  (if @stored is some(image) { has_links_of(table, image) })
    and if @wanted is some(image) { has_links_of(table, image) }
}

// There's a part for each key field. One that leads to an entry is a reference, and that entry is
// below the limit, so following keys comes to an end.
spec fn is_key_of(table: Table, key: Key, limit: Int) -> Bool {
  key.size == table.key_names().size and every position, part in key {
    if part is :key_of(target) {
      target < limit and table.slot_of(table.key_names()[position]) is not none
    }
  }
}

// Each key that this one refers to is that of a required link's target, so the planner puts that
// record first.
spec fn links_to_key(entries: [Entry], table: Table, key: Key, image: Image) -> Bool {
  every position in 0..min(key.size, table.key_names().size) {
    if key[position] is :key_of(first)
        and table.slot_of(table.key_names()[position]) is some(slot) {
      slot < image.links.size
        and image.links[slot].is_required
        and image.links[slot].target is some(target)
        and have_same_key(entries, target, first)
    }
  }
}

// Whether a key that's given for this side can mean an entry.
spec fn can_be_meant(entries: [Entry], index: Size, side: Side) -> Bool {
  index < entries.size
    and (entries[index].state is not :deleted or (side is :stored and is_stored(entries, index)))
}

spec fn can_all_be_meant(entries: [Entry], links: Links, side: Side) -> Bool {
  every link in links {
    if link.target is some(target) { can_be_meant(entries, target, side) }
  }
}

// What's written for a key's part. A reference is followed until it reaches a value, or a record
// that has no key yet.
spec fn meaning_of(entries: [Entry], part: KeyPart) -> Planned {
  decreases if part is :key_of(entry) { entry + 1 } else { 0 }

  :key_of(index) = part else return :known(part.plain_value() else :null)
  awaited = Planned.key_of(Record { index })
  if index >= entries.size { return awaited }
  key = entries[index].key else return awaited
  first = key.first() else return awaited
  if first is :key_of(next) and next >= index { awaited } else { meaning_of(entries, first) }
}

// Whether a record was stored, or one of these steps has written it.
spec fn is_reached(entries: [Entry], done: [Step], index: Size) -> Bool {
  is_stored(entries, index) or (index < entries.size and any step in done { step.record == index })
}

// A record's required links, among which are those in its key, lead to records that were reached.
spec fn key_is_reached(entries: [Entry], done: [Step], index: Size) -> Bool {
  index < entries.size
    and (entries[index].stored else entries[index].wanted) is some(image)
    and every link in image.links {
      if link.is_required and link.target is some(target) { is_reached(entries, done, target) }
    }
}

// A step only needs the keys of records that are there once the earlier steps are done.
spec fn is_in_turn(entries: [Entry], done: [Step], step: Step) -> Bool {
  key_is_reached(entries, done, step.record)
    and (step.before is none or is_reached(entries, done, step.record))
    and if step.after is some(links) {
      every link in links {
        if link.target is some(target) { is_reached(entries, done, target) }
      }
    }
}

spec fn Session.has_key_value(self, index: Size) -> Bool {
  meaning_of(@entries, :key_of(index)) is :known(_)
}

spec fn are_known(fields: [(Text, Planned)]) -> Bool {
  every (_, planned) in fields { planned is :known(_) }
}

spec fn awaits_no_key(write: Write<Planned>) -> Bool {
  match write {
    :insert(insert) => are_known(insert.fields)
    :update(update) => are_known(update.key) and are_known(update.fields)
    :delete(delete) => are_known(delete.key)
  }
}

// Whether every key that a step's write needs has a value.
spec fn Session.can_write(self, step: Step) -> Bool {
  step.record < @entries.size
    and (if @entries[step.record].key is some(key) {
      every part in key { meaning_of(@entries, part) is :known(_) }
    } else {
      step.before is none and step.after is not none
    })
    and if step.after is some(links) {
      every link in links {
        if link.target is some(target) { @has_key_value(target) }
      }
    }
}

// Once the earlier steps have been given their keys, a step has all those that it needs.
proof fn can_write_in_turn(session: Session, done: [Step], step: Step) {
  require have_their_keys(session, done), is_in_turn(session.entries, done, step)
  require step.before is not none or step.after is not none
  claim session.can_write(step)

  prove every index in 0..session.entries.size {
    if is_reached(session.entries, done, index) { session.has_key_value(index) }
  } by {
    reached_has_key_value(session, done, index)
  }

  if session.entries[step.record].key is some(key) {
    prove every position, part in key { meaning_of(session.entries, part) is :known(_) } by {
      if part is :key_of(first) {
        same_key_means_the_same(session, key_target(session, step.record, position), first)
      }
    }
  }
}

spec fn have_their_keys(session: Session, done: [Step]) -> Bool {
  every step in done {
    key_is_reached(session.entries, done, step.record)
      and session.entries[step.record].key is not none
  }
}

// A key leads only to records that were reached earlier, and each of those has been given its own.
proof fn reached_has_key_value(session: Session, done: [Step], index: Size) {
  require have_their_keys(session, done), is_reached(session.entries, done, index)
  claim session.has_key_value(index)
  decreases session.entries[index].first

  entry = session.entries[index]
  if entry.key is some(key) and key[0] is :key_of(first) {
    target = key_target(session, index, 0)
    reached_has_key_value(session, done, target)
    same_key_means_the_same(session, target, first)
  }
}

// The record that a part of another's key leads to, as that one is stored or else as it's wanted.
spec fn key_target(session: Session, index: Size, position: Size) -> Size {
  entry = session.entries[index]
  table = session.table_of(index)
  image = (entry.stored else entry.wanted) else return index
  slot = table.slot_of(table.key_names()[position]) else return index
  image.links[slot].target else index
}

proof fn same_key_means_the_same(session: Session, index: Size, other: Size) {
  require have_same_key(session.entries, index, other)
  claim session.has_key_value(index) == session.has_key_value(other)
}

// The members are these hops' records and fields, in the same order.
spec fn Session.names_hops(self, members: [Member], hops: [Hop]) -> Bool {
  members.size == hops.size and every at, hop in hops {
    hop.record < @entries.size
      and members[at].record.index == hop.record
      and @table_of(hop.record).references.get(hop.slot) is some(reference)
      and members[at].field == reference.field
  }
}

spec fn Session.are_places_of(self, places: [(Size, Str)], hops: [Hop]) -> Bool {
  places.size == hops.size and every at, hop in hops {
    hop.record < @entries.size
      and places[at].0 == hop.record
      and @table_of(hop.record).references.get(hop.slot) is some(reference)
      and places[at].1 == reference.field
  }
}

// The clash has these two records, and the fields of the first one's set.
spec fn Session.names_clash(self, clash: Clash, first: Seat, second: Seat) -> Bool {
  clash.records == (Record { index: first.record }, Record { index: second.record })
    and first.record < @entries.size
    and @table_of(first.record).unique.get(first.set) == clash.fields
}

// Only what's wanted of one record has changed, though more keys may have been reserved.
spec fn Session.only_edits(self, earlier: Session, record: Record) -> Bool {
  identical(@schema, earlier.schema)
    and @entries.size >= earlier.entries.size
    and record.index < @entries.size
    and every index, entry in @entries {
      if index >= earlier.entries.size {
        entry.stored is none and (entry.wanted is none or index == record.index)
      } else if index == record.index {
        was = earlier.entries[index]
        identical(entry, Entry { ..was, wanted: entry.wanted, state: entry.state })
      } else {
        identical(entry, earlier.entries[index])
      }
    }
}

// The same, except that links which were waiting for the record's key may now lead to it.
spec fn Session.only_creates(self, earlier: Session, record: Record) -> Bool {
  identical(@schema, earlier.schema)
    and @entries.size >= earlier.entries.size
    and record.index < @entries.size
    and every index, entry in @entries {
      if index >= earlier.entries.size {
        entry.stored is none and (entry.wanted is none or index == record.index)
      } else if index == record.index {
        was = earlier.entries[index]
        identical(entry, Entry { ..was, wanted: entry.wanted, state: entry.state })
      } else {
        identical(entry, earlier.entries[index]) or any reserved in 0..@entries.size {
          @entries[reserved].is_reserved()
            and have_same_key(@entries, reserved, record.index)
            and entry.is_relinked(earlier.entries[index], reserved, record.index)
        }
      }
    }
}

// The entries are as they were, though more keys may have been reserved, except that some wanted
// links have moved from one target to another.
spec fn are_relinked(before: [Entry], after: [Entry], from: Size, to: Size) -> Bool {
  after.size >= before.size and every index, entry in after {
    if index < before.size {
      entry.is_relinked(before[index], from, to)
    } else {
      entry.is_reserved()
    }
  }
}

spec fn Entry.is_relinked(self, was: Entry, from: Size, to: Size) -> Bool {
  identical(self, was)
    or (identical(self, Entry { ..was, wanted: @wanted })
      and was.wanted is some(before)
      and @wanted is some(after)
      and is_relinked(before, after, from, to))
}

spec fn is_relinked(before: Image, after: Image, from: Size, to: Size) -> Bool {
  identical(after.values, before.values)
    and after.links.size == before.links.size
    and every slot, link in before.links {
      after.links[slot] == link
        or (link.target == from and after.links[slot] == Link { ..link, target: to })
    }
}

// The record has all the fields that it had, except perhaps this one.
spec fn Session.only_sets(self, earlier: Session, record: Record, field: Str) -> Bool {
  @only_edits(earlier, record)
    and record.index < earlier.entries.size
    and @entries[record.index].state == earlier.entries[record.index].state
    and earlier.entries[record.index].wanted is some(before)
    and @entries[record.index].wanted is some(after)
    and (every other: Text {
      other == field or identical(after.values.get(other), before.values.get(other))
    })
    and after.links.size == before.links.size
    and every slot, link in after.links {
      link == before.links[slot] or @table_of(record.index).slot_of(field) == slot
    }
}

// The entry has no record yet, and the image fits its table and any key that it has.
spec fn Session.can_add(self, index: Size, image: Image) -> Bool {
  index < @entries.size
    and @entries[index].is_reserved()
    and has_links_of(@table_of(index), image)
    and if @entries[index].key is some(key) { links_to_key(@entries, @table_of(index), key, image) }
}

// If a link is part of its record's key, this target has the same key as the one that it has now.
spec fn Session.keeps_own_key(self, hop: Hop, target: Size?) -> Bool {
  table = @table_of(hop.record)
  table.key_position(table.references[hop.slot].field) is none
    or (target is some(next)
      and @entries[hop.record].wanted is some(image)
      and image.links[hop.slot].target is some(current)
      and have_same_key(@entries, current, next))
}
