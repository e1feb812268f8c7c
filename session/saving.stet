// Hands a session's writes to the caller, and takes in the keys that they generate.

part of session

pub table KeyFault | explanation: Str {
  not_reported     | "wasn't reported"
  not_a_key        | "is null or a float"
  in_use           | "belongs to another record in the session"
}

// The record's insert has been performed, but the writes after it can't be.
pub data BadGeneratedKey { record: Record, name: Text, fault: KeyFault }

pub BadGeneratedKey is Shown {
  fn text(self) -> Text { "the key generated for {@name} {@fault.explanation}" }
}

// Calls `perform` with each write in order, and returns the session as it is once they're all done.
// For an insert that has a `generated_key`, `perform` returns that key. Its other results are
// ignored.
//
// A Refusal comes before the first write. Any other failure stops the writes partway, so perform
// them in a transaction. This session doesn't change, and after a rollback it can be saved again.
// Carry on with the one that's returned once the transaction has been committed.
pub fn Session.save<E>(self, perform: fn(Write<Value>) -> Value? fails E) -> Session
    fails Refusal | BadGeneratedKey | E {
  // The saved session shows what this one does, and has nothing left to write.
  claim if succeeds {
    result.entries.size == @entries.size and every index, entry in result.entries {
      identical(entry.wanted, @entries[index].wanted) and not entry.is_pending()
    }
  }

  claim if succeeds { keeps_records(@entries, result.entries) }
  claim if succeeds { keeps_deletes(@entries, result.entries) }

  steps = @steps()
  var saved = copy self, removed = Set<Size>()
  for at, step in steps {
    invariant saved.entries.size == @entries.size and every index, entry in saved.entries {
      was = @entries[index]
      identical(entry, Entry { ..was, key: entry.key })
        and (entry.key == was.key
          or (was.key is none and entry.key is some([part]) and part is not :key_of(_)))
    }

    // A written record's key only leads to records that were there before it, so it has a value.
    invariant every earlier in steps[..at] {
      key_is_reached(saved.entries, steps[..at], earlier.record)
        and saved.entries[earlier.record].key is not none
    }

    prove saved.can_write(step) by { can_write_in_turn(saved, steps[..at], step) }
    reported = perform(resolved(saved.write_for(step)))
    if step.after is none { removed.add(step.record) }
    if saved.entries[step.record].key is none { saved.accept_key(step.record, reported, removed) }
  }

  saved.history = History()
  spec keyed = saved
  for done, step in steps {
    invariant saved.entries.size == keyed.entries.size and every index, each in saved.entries {
      was = keyed.entries[index]
      identical(each, was) or identical(each, Entry { ..was, stored: was.wanted })
    }

    invariant every earlier in steps[..done] { not saved.entries[earlier.record].is_pending() }

    edit entry = saved.entries[step.record]
    entry.stored = entry.wanted
  }

  prove every entry in saved.entries { not entry.is_pending() }
  saved
}

// The same write, now that every key in it has been generated.
fn resolved(take write: Write<Planned>) -> Write<Value> {
  proved require awaits_no_key(write)
  claim is_unwrapped(old write, result)

  match take write {
    :insert(Insert { record, table, fields, generated_key }) => {
      :insert(Insert { record, table, fields: known_fields(fields), generated_key })
    }
    :update(Update { record, table, key, fields }) => {
      :update(Update { record, table, key: known_fields(key), fields: known_fields(fields) })
    }
    :delete(Delete { record, table, key }) =>
      :delete(Delete { record, table, key: known_fields(key) })
  }
}

fn known_fields(take fields: List<(Text, Planned)>) -> List<Field> {
  proved require are_known(fields)
  claim never panics
  claim are_unwrapped(old fields, result)

  var known = List<Field>()
  known.reserve(fields.size)
  for (field, planned) in take fields {
    :known(value) =
      take planned else panic("a record is inserted before any write that needs its key")
    known.push((field, value))
  }

  known
}

// `removed` has the records whose deletes this save has performed so far.
fn Session.accept_key(edit self, index: Size, reported: Value?, removed: Set<Size>)
    fails BadGeneratedKey {
  proved require index < @entries.size and @entries[index].key is none
  claim identical(@schema, old @schema) and @entries.size == old @entries.size
  claim every other, entry in old @entries {
    identical(
      @entries[other],
      if other == index { Entry { ..entry, key: @entries[index].key } } else { entry },
    )
  }

  // The record gets the key that was reported, which mustn't be that of a new record, or of one
  // that still has its row.
  claim if succeeds {
    @entries[index].key is some([part])
      and part is not :key_of(_)
      and part.plain_value() == reported
  }

  claim if succeeds and @entries[index].key is some(accepted) {
    place = (@entries[index].table, accepted)
    @by_key.firsts.get(place) == index
      and if (old @by_key.firsts).get(place) is some(first) {
        every other in 0..@entries.size { not keeps_key(@entries, other, first, removed) }
      }
  }

  // Any other key is accepted.
  claim if fails and reported is some(given) and given is not (:null | :float(_)) {
    any (table, taken), first in @by_key.firsts {
      taken is [part]
        and part.plain_value() == given
        and table == @entries[index].table
        and any other in 0..@entries.size { keeps_key(@entries, other, first, removed) }
    }
  }

  value = reported else fail @bad_key(index, :not_reported)
  key: Key = [KeyPart.of_value(value) else fail @bad_key(index, :not_a_key)]
  table = @entries[index].table

  // A database may reuse the key of a row that has been deleted, by an earlier save or by this one.
  if @by_key.firsts.get((table, key)) is some(first) and @holders_of(first).any(holder => {
    @status(Record { index: holder }) is not :absent and not removed.has(holder)
  }) {
    fail @bad_key(index, :in_use)
  }

  @by_key.put(table, key, index)
  @entries[index].key = key
}

fn Session.bad_key(self, index: Size, fault: KeyFault) -> BadGeneratedKey {
  record = Record { index }
  BadGeneratedKey { record, name: @name(record), fault }
}
