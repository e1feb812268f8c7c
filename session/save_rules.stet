// The terms for the claims in saving.stet, and the proof that a key is known before any write needs
// it. None of this is compiled.

part of session

// Whether a record has the key of this first entry, and is new or still has its row.
spec fn keeps_key(entries: [Entry], index: Size, first: Size, removed: Set<Size>) -> Bool {
  entry = entries[index]
  entry.first == first
    and (entry.stored is not none or entry.wanted is not none)
    and not removed.has(index)
}

// Whether every key that a step's write needs has a value.
spec fn Session.can_write(self, step: Step) -> Bool {
  step.record < @entries.size
    and (if @entries[step.record].key is some(key) {
      every part in key { meaning_of(@entries, part) is :known(_) }
    } else {
      step.before is none and step.after is not none
    })
    and if step.after is some(links) {
      every link in links {
        if link.target is some(target) { @has_key_value(target) }
      }
    }
}

spec fn Session.has_key_value(self, index: Size) -> Bool {
  meaning_of(@entries, :key_of(index)) is :known(_)
}

spec fn awaits_no_key(write: Write<Planned>) -> Bool {
  match write {
    :insert(insert) => are_known(insert.fields)
    :update(update) => are_known(update.key) and are_known(update.fields)
    :delete(delete) => are_known(delete.key)
  }
}

spec fn are_known(fields: [(Text, Planned)]) -> Bool {
  every (_, planned) in fields { planned is :known(_) }
}

// Once the earlier steps have been given their keys, a step has all those that it needs.
proof fn can_write_in_turn(session: Session, done: [Step], step: Step) {
  require have_their_keys(session, done), is_in_turn(session.entries, done, step)
  require step.before is not none or step.after is not none
  claim session.can_write(step)

  prove every index in 0..session.entries.size {
    if is_reached(session.entries, done, index) { session.has_key_value(index) }
  } by {
    reached_has_key_value(session, done, index)
  }

  if session.entries[step.record].key is some(key) {
    prove every position, part in key { meaning_of(session.entries, part) is :known(_) } by {
      if part is :key_of(first) {
        same_key_means_the_same(session, key_target(session, step.record, position), first)
      }
    }
  }
}

spec fn have_their_keys(session: Session, done: [Step]) -> Bool {
  every step in done {
    key_is_reached(session.entries, done, step.record)
      and session.entries[step.record].key is not none
  }
}

// A key leads only to records that were reached earlier, and each of those has been given its own.
proof fn reached_has_key_value(session: Session, done: [Step], index: Size) {
  require have_their_keys(session, done), is_reached(session.entries, done, index)
  claim session.has_key_value(index)
  decreases session.entries[index].first

  entry = session.entries[index]
  if entry.key is some(key) and key[0] is :key_of(first) {
    target = key_target(session, index, 0)
    reached_has_key_value(session, done, target)
    same_key_means_the_same(session, target, first)
  }
}

// The record that a part of another's key leads to, as that one is stored or else as it's wanted.
spec fn key_target(session: Session, index: Size, position: Size) -> Size {
  entry = session.entries[index]
  table = session.table_of(index)
  image = (entry.stored else entry.wanted) else return index
  slot = table.slot_of(table.key_names()[position]) else return index
  image.links[slot].target else index
}

proof fn same_key_means_the_same(session: Session, index: Size, other: Size) {
  require have_same_key(session.entries, index, other)
  claim session.has_key_value(index) == session.has_key_value(other)
}
