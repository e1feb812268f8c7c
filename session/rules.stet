// The terms that the session's claims are stated in. None of this is compiled.

part of session

// The value that a part holds, unless it's a reference.
spec fn KeyPart.plain_value(self) -> Value? {
  match self {
    :bool(flag) => :bool(flag)
    :int(number) => :int(number)
    :text(text) => :text(text)
    :bytes(bytes) => :bytes(bytes)
    :key_of(_) => none
  }
}

// Whether a plain field has a pending change. Floats are the same only if their bits are.
spec fn is_edited(stored: Image, wanted: Image, field: Text) -> Bool {
  wanted.values.has(field) and not identical(wanted.values.get(field), stored.values.get(field))
}

// After a load, the stored image is the fresh row, and any older fields that the row leaves out.
spec fn takes_in(fresh: Image, before: Image, after: Image) -> Bool {
  after.links == fresh.links and every field: Text {
    identical(after.values.get(field), fresh.values.get(field) else before.values.get(field))
  }
}

// After a load, the wanted image has each of its edits still, and otherwise follows the fresh row.
spec fn keeps_edits(fresh: Image, stored: Image, before: Image, after: Image) -> Bool {
  after.links.size == before.links.size
    and (every slot in 0..min(fresh.links.size, min(stored.links.size, before.links.size)) {
      link = before.links[slot]
      after.links[slot] == if link != stored.links[slot] { link } else { fresh.links[slot] }
    })
    and every field: Text {
      held = before.values.get(field)
      identical(
        after.values.get(field),
        if is_edited(stored, before, field) { held } else { fresh.values.get(field) else held },
      )
    }
}

// What the caller asked for still stands: a delete, and each edit.
spec fn keeps_changes(was: Entry, now: Entry) -> Bool {
  before = was.wanted else return was.stored is none or now.wanted is none
  after = now.wanted else return false
  stored = was.stored else return false
  after.links.size == before.links.size
    and (every slot, link in before.links {
      if stored.links.get(slot) != link { after.links[slot] == link }
    })
    and every field: Text {
      not is_edited(stored, before, field)
        or identical(after.values.get(field), before.values.get(field))
    }
}

spec fn is_stored(entries: [Entry], index: Size) -> Bool {
  index < entries.size and entries[index].stored is not none
}

// Each link leads to a stored record, or is optional and null.
spec fn refers_to_stored(entries: [Entry], image: Image) -> Bool {
  every link in image.links {
    if link.target is some(target) { is_stored(entries, target) } else { not link.is_required }
  }
}

// Every record is as it was, though more keys may have been reserved.
spec fn Session.only_reserves(self, earlier: Session) -> Bool {
  identical(@schema, earlier.schema)
    and @entries.size >= earlier.entries.size
    and every index, entry in @entries {
      if index < earlier.entries.size {
        identical(entry, earlier.entries[index])
      } else {
        entry.stored is none and entry.wanted is none
      }
    }
}

// There's a link for each of the table's references, which is required if that is.
spec fn has_links_of(table: Table, image: Image) -> Bool {
  image.links.size == table.references.size
    and every slot, link in image.links { link.is_required == table.references[slot].is_required }
}

// Whether a record is stored, or is on its way to being noted as stored.
spec fn is_covered(entries: [Entry], found: [(Size, Image)], waiting: [Size], index: Size) -> Bool {
  is_stored(entries, index) or waiting.has(index) or any (other, _) in found { other == index }
}

spec fn refers_to_wanted(entries: [Entry], image: Image) -> Bool {
  every link in image.links {
    if link.target is some(target) {
      target < entries.size and entries[target].wanted is not none
    } else {
      not link.is_required
    }
  }
}

// Whether the database has to change for this record's sake.
spec fn Entry.is_pending(self) -> Bool {
  stored = @stored else return @wanted is not none
  wanted = @wanted else return true
  stored.links != wanted.links or any field, _ in wanted.values { is_edited(stored, wanted, field) }
}

// Only a new record can lack a key, and only if its table generates them.
spec fn Entry.is_well_keyed(self, table: Table, index: Int) -> Bool {
  key = @key else return @stored is none and table.key is :generated(_)
  is_key_of(table, key, index)
    and (if @stored is some(image) { links_to_key(table, key, image) })
    and if @wanted is some(image) { links_to_key(table, key, image) }
}

// The links of a loaded or new record are required just where the schema says so. Any other record
// has no edits, so it's never written.
spec fn Entry.is_well_linked(self, table: Table) -> Bool {
  if @state is :key_alone {
    return identical(@stored, @wanted)
      and if @stored is some(image) { image.links.size == table.references.size }
  }

  (if @stored is some(image) { has_links_of(table, image) })
    and if @wanted is some(image) { has_links_of(table, image) }
}

// There's a part for each key field. One that leads to an entry is a reference, and that entry is
// below the limit, so following keys comes to an end.
spec fn is_key_of(table: Table, key: Key, limit: Int) -> Bool {
  key.size == table.key_names().size and every position, part in key {
    if part is :key_of(target) {
      target < limit and table.slot_of(table.key_names()[position]) is not none
    }
  }
}

// Each record that the key refers to is the target of a required link, so the planner puts it
// first.
spec fn links_to_key(table: Table, key: Key, image: Image) -> Bool {
  every position in 0..min(key.size, table.key_names().size) {
    if key[position] is :key_of(target)
        and table.slot_of(table.key_names()[position]) is some(slot) {
      slot < image.links.size
        and image.links[slot].is_required
        and image.links[slot].target == target
    }
  }
}

spec fn Session.has_targets_of(self, links: Links) -> Bool {
  every link in links {
    if link.target is some(target) { target < @entries.size }
  }
}

// What's written for a key's part. A reference is followed until it reaches a value, or a record
// that has no key yet.
spec fn meaning_of(entries: [Entry], part: KeyPart) -> Planned {
  decreases if part is :key_of(entry) { entry + 1 } else { 0 }

  :key_of(index) = part else return :known(part.plain_value() else :null)
  awaited = Planned.key_of(Record { index })
  if index >= entries.size { return awaited }
  key = entries[index].key else return awaited
  first = key.first() else return awaited
  if first is :key_of(next) and next >= index { awaited } else { meaning_of(entries, first) }
}

// Whether a record was stored, or one of these steps has written it.
spec fn is_reached(entries: [Entry], done: [Step], index: Size) -> Bool {
  is_stored(entries, index) or (index < entries.size and any step in done { step.record == index })
}

spec fn key_is_reached(entries: [Entry], done: [Step], index: Size) -> Bool {
  index < entries.size
    and if entries[index].key is some(key) {
      every part in key {
        if part is :key_of(target) { is_reached(entries, done, target) }
      }
    }
}

// A step only needs the keys of records that are there once the earlier steps are done.
spec fn is_in_turn(entries: [Entry], done: [Step], step: Step) -> Bool {
  key_is_reached(entries, done, step.record)
    and (step.before is none or is_reached(entries, done, step.record))
    and if step.after is some(links) {
      every link in links {
        if link.target is some(target) { is_reached(entries, done, target) }
      }
    }
}

spec fn Session.has_key_value(self, index: Size) -> Bool {
  meaning_of(@entries, :key_of(index)) is :known(_)
}

spec fn are_known(fields: [(Text, Planned)]) -> Bool {
  every (_, planned) in fields { planned is :known(_) }
}

spec fn awaits_no_key(write: Write<Planned>) -> Bool {
  match write {
    :insert(insert) => are_known(insert.fields)
    :update(update) => are_known(update.key) and are_known(update.fields)
    :delete(delete) => are_known(delete.key)
  }
}

// Whether every key that a step's write needs has a value.
spec fn Session.can_write(self, step: Step) -> Bool {
  step.record < @entries.size
    and (if @entries[step.record].key is some(key) {
      every part in key { meaning_of(@entries, part) is :known(_) }
    } else {
      step.before is none and step.after is not none
    })
    and if step.after is some(links) {
      every link in links {
        if link.target is some(target) { @has_key_value(target) }
      }
    }
}

// A key leads only to records that were reached earlier, and each of those has been given its own.
proof fn reached_has_key_value(session: Session, done: [Step], index: Size) {
  require every step in done {
    key_is_reached(session.entries, done, step.record)
      and session.entries[step.record].key is not none
  }

  require is_reached(session.entries, done, index)
  claim session.has_key_value(index)
  decreases index

  if session.entries[index].key is some(key) and key[0] is :key_of(target) {
    reached_has_key_value(session, done, target)
  }
}

// The members are these hops' records and fields, in the same order.
spec fn Session.names_hops(self, members: [Member], hops: [Hop]) -> Bool {
  members.size == hops.size and every at, hop in hops {
    hop.record < @entries.size
      and members[at].record.index == hop.record
      and @table_of(hop.record).references.get(hop.slot) is some(reference)
      and members[at].field == reference.field
  }
}

// Only what's wanted of one record has changed, though more keys may have been reserved.
spec fn Session.only_edits(self, earlier: Session, record: Record) -> Bool {
  identical(@schema, earlier.schema)
    and @entries.size >= earlier.entries.size
    and record.index < @entries.size
    and every index, entry in @entries {
      if index >= earlier.entries.size {
        entry.stored is none and (entry.wanted is none or index == record.index)
      } else if index == record.index {
        was = earlier.entries[index]
        identical(entry, Entry { ..was, wanted: entry.wanted, state: entry.state })
      } else {
        identical(entry, earlier.entries[index])
      }
    }
}

// The record has all the fields that it had, except perhaps this one.
spec fn Session.only_sets(self, earlier: Session, record: Record, field: Str) -> Bool {
  @only_edits(earlier, record)
    and record.index < earlier.entries.size
    and @entries[record.index].state == earlier.entries[record.index].state
    and earlier.entries[record.index].wanted is some(before)
    and @entries[record.index].wanted is some(after)
    and (every other: Text {
      other == field or identical(after.values.get(other), before.values.get(other))
    })
    and after.links.size == before.links.size
    and every slot, link in after.links {
      link == before.links[slot] or @table_of(record.index).slot_of(field) == slot
    }
}
