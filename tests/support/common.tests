// Helpers for reading and saving a session, whatever its schema.

import unitofwork { Record, Session, Value, Write }

pub fn planned(session: Session) -> List<Text> { session.plan().map(write => "{write}") }

pub fn refusal(session: Session) -> Text {
  _ = session.plan() catch e { return "{e}" }
  "accepted"
}

// The record that has this number as its key.
pub fn row(session: Session, table: Str, id: Int) -> Record {
  session.find(table, [:int(id)]) else panic("{table} {id} is loaded")
}

// What a write fails with when the database is down.
pub data Down {}

// Stands in for a database. It notes each write, and goes down once it has noted `fails_after`.
pub data Log { writes: List<Text> = [], next_key: Int = 100, fails_after: Int? = none }

pub fn Log.save(edit self, session: Session) -> Session { session.save(write => @perform(write)) }

// It reports a key even for a write that asks for none, which a session should ignore.
fn Log.perform(edit self, write: Write<Value>) -> Value? fails Down {
  if @fails_after == @writes.size { fail Down {} }
  @writes.push("{write}")
  key = Value.int(@next_key)
  if write is :insert(insert) and insert.generated_key is not none { @next_key += 1 }
  key
}

// Saves a session to a database that goes down partway.
pub fn fail_to_save(session: Session, after_writes: Int) {
  var log = Log { fails_after: after_writes }
  expect log.save(session) fails Down {}
}
