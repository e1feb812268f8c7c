# Notes

## Open questions about the spec
- **What about records that were never loaded?** The session can't see them, so the rules below
  cover the records that it was told of. The caller loads whatever refers to a record before
  deleting that record, and the database's own constraints catch the rest. That goes for a record
  that's known only by its key too. Refusing whenever one might refer to it would block most deletes.
- **What happens to a record that still refers to a deleted one?** The plan is refused, and names
  both. Deleting it too, or emptying its field, would lose data that nobody asked to lose.
- **Is a new record that requires itself a loop?** We take it as a loop of one, and refuse it, though
  most databases would accept it when the caller supplies the key.
- **What about a loop of required references among deleted records?** No order of single deletes
  keeps it valid, so it's refused and named too. A record that refers to itself can be deleted.
- **What's the net effect of deleting a record and creating one with the same key?** One update, or
  nothing if they're alike. References to the old record now mean the new one. Loaded fields that the
  new one leaves out become null, but columns that were never loaded keep their values. To get a real
  delete and insert, save in between. **This can hurt:** a new user with an old login gets the old
  one's documents, and their password if it wasn't loaded. The alternative is to reject that `create`,
  which would also forbid removing a joining record and adding it back.
- **Should a deleted record's `Record` come back with its key?** It does if that key is loaded, vouched
  for or created again, even after a save. So if the database has given the key to someone else's row,
  an old `Record` can edit or delete that row. The alternative is a new `Record` after each saved delete.
- **Should a `Record` be tied to its session?** It isn't. Given to an unrelated one, it panics or means
  another record, which may then be deleted without warning. Telling sessions apart would take an id
  from the caller, or a port for random numbers.
- **Should a save take time only for what changed?** It takes time for the whole session, since it
  returns a copy. So 400,000 records saved 1,000 at a time in one session take about 40 s, though
  one save of them all takes under 1 s. The alternative is a `save` that edits the session, with a call to undo it.
- **Should new records that bring their own keys be inserted first?** They aren't. If the database
  generates such a key for an earlier insert, the save stops, and where it always takes the highest key
  plus one, so does each retry. Putting them first would help only where their references allow it.

## Rules that must always hold
1. No write leaves a reference to a missing record, or a required reference empty.
2. Once the writes are done, the database holds just what the session showed. No edit is lost.
3. Only net changes are written. A record that was created and deleted, or changed and changed back,
   produces no write.
4. A loop of required references among new records is refused, with its members named, before any
   write is handed out. A loop that has an optional reference in it is never refused.
5. A reference to a new record is written with the key that the database gave that record.
6. A save that fails loses nothing, and what has been saved isn't written again.

## Other rules that a user would notice
- Keys are compared exactly, so `7` and `'7'` differ, and so do `'a'` and `'A'`. A key can't be null
  or a float, and can't be changed.
- A new record may bring its own key to a table that generates them.
- A reference that's left out of a new record is written as null. Any other field is left out of the
  insert, so it gets the database's default.
- Loading a record again refreshes the fields that don't have a pending change, and keeps the others.
- A new record that has taken a deleted one's key takes nothing from a load until it has been saved.
  The row's fields that it leaves out become null, just as if they'd been loaded before the delete.
- A record that's only known by its key has to be loaded before it's edited or deleted.
- Editing or deleting a record that has been deleted is rejected, unless its key has come back.
- Floats are compared by their bits, so a NaN that stays a NaN isn't a change, and 0 to -0 is one.
- A simple loop costs one extra update. Where loops overlap, the updates may not be the fewest, and
  can be one for nearly every record.
- If several things are wrong, a refusal names one of them.
- A save stops if a generated key isn't reported, or belongs to another record in the session. What
  `perform` returns for any other write is ignored.
- The numbers in names like `new customer #3` can skip, since each key that a call mentions takes one,
  even if the call is rejected.
