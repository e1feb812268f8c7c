// Hands a session's writes to the caller, and takes in the keys that they generate.

part of session

pub table KeyFault | explanation: Str {
  not_reported     | "wasn't reported"
  not_a_key        | "is null or a float"
  in_use           | "belongs to another record in the session"
}

// The record's insert has been performed, but the writes after it can't be.
pub data BadGeneratedKey { record: Record, name: Text, fault: KeyFault }

pub BadGeneratedKey is Shown {
  fn text(self) -> Text { "the key generated for {@name} {@fault.explanation}" }
}

// Calls `perform` with each write in order, and returns the session as it is once they're all done.
// For an insert that has a `generated_key`, `perform` returns that key. Its other results are
// ignored.
//
// A Refusal comes before the first write. Any other failure stops the writes partway, so perform
// them in a transaction. This session doesn't change, and after a rollback it can be saved again.
// Carry on with the one that's returned once the transaction has been committed.
pub fn Session.save<E>(self, perform: fn(Write<Value>) -> Value? fails E) -> Session
    fails Refusal | BadGeneratedKey | E {
  steps = @steps()
  var saved = copy self
  for step in steps {
    reported = perform(saved.write_for(step, resolved))
    if saved.entries[step.record].key is none { saved.accept_key(step.record, reported) }
  }

  for step in steps {
    edit entry = saved.entries[step.record]
    entry.stored = entry.wanted
  }

  saved
}

fn resolved(planned: Planned) -> Value {
  :known(value) = planned else panic("a record is inserted before any write that needs its key")
  value
}

fn Session.accept_key(edit self, index: Size, reported: Value?) fails BadGeneratedKey {
  value = reported else fail @bad_key(index, :not_reported)
  key: Key = [KeyPart.of_value(value) else fail @bad_key(index, :not_a_key)]
  table = @entries[index].table

  // A database may reuse the key of a record that an earlier save deleted. It can't be one that
  // this save deletes, since the inserts come first.
  if @by_key.get((table, key)) is some(holder)
      and @status(Record { index: holder }) is not :absent {
    fail @bad_key(index, :in_use)
  }

  @by_key[(table, key)] = index
  @entries[index].key = key
}

fn Session.bad_key(self, index: Size, fault: KeyFault) -> BadGeneratedKey {
  record = Record { index }
  BadGeneratedKey { record, name: @name(record), fault }
}
