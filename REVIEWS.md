# Reviews

## 2027-01-06, of ec20637
One small bug. Used as README.md says, no save lost an edit, made a wrong write or panicked.

### Bug: after a revert, a reference that's part of a key can't be set again
`user` has the supplied key (`name`). `tag` has the supplied key (`user`, `word`), and its `user` is a
required reference.
```stet
ann = session.load("user", [("name", :text("ann"))])
session.delete(ann)
tag = session.create("tag", [("user", :text("ann")), ("word", :text("x"))])
session.revert(ann)
session.set(tag, "user", :text("ann"))
```
- **The right answer:** the `set` is accepted, and the plan inserts the tag. README.md says of a reference
  that was given a deleted record's key: "Set it again to have it lead to the reverted record." The tag's
  key is ('ann', 'x') before and after.
- **What it did:** the `set` is rejected with "tag.user is part of the key, so it can't be changed", and so
  is `link(tag, "user", ann)`. The plan stays refused, with "tag 'ann', 'x' refers by user to user 'ann',
  which is deleted or isn't in the session", though `find` gives ann. Reverting the tag and creating it
  again gets past it, but that drops the tag's values and gives it another `Record`.

### Known gaps, for the owner to decide
README.md or NOTES.md names each of these, and each was tried. The worst come first.
1. **A `Record` from another session acts on another row, without warning.** Session a loads user 1, and
   session b loads and edits user 2. Given a's `Record`, `b.revert` drops user 2's edit, and `b.delete`
   plans `delete user (id = 2)`. If b has no record at that position, `revert` panics.
2. **A delete can orphan a record that's known only by its key.** Load customer 1, vouch for its order 5,
   and delete the customer. The plan is that delete, so only a constraint in the database protects the order.
3. **Setting a field to the value that it has doesn't survive a load.** Load an email 'a', set it to 'a',
   and load the row again with 'b'. It reads 'b'.
4. **A revert doesn't mend a reference that was set during the delete, even to the value that it had,** as
   a form that sets all its fields would. Delete ann, set her post's `user` to 'ann', and revert ann. The
   post reads 'ann' and `find` gives ann, but the plan is refused, saying that ann "is deleted or isn't in
   the session". Setting the field again mends it, but the refusal doesn't say so.
5. **A generated key can take one that a later new record brings.** Create a row without an id, and then
   one with id 1. If the database gives the first id 1, the save stops, though the other order would work.
6. **A new record that requires itself is refused, even with its own key,** so a session can't create the
   top of a hierarchy such as employee 1, whose required boss is 1.

### What was tried
- About 17,000 random sessions of five saves each, against a model written for this review, on SQLite with
  its foreign keys and unique indexes on. Each had a random schema, with generated, supplied, shared or
  composite keys, overlapping unique sets and parking. They made 117,000 reverts among swaps, replacements,
  repeated loads and failed saves. Every row was loaded. SQLite turned down no write, and held just the
  wanted rows after each of the 59,000 saves that finished.
- A search of every series of writes for 5,000 of the `:no_order` refusals, which found no order. Another
  860 searches were cut short.
- 50,000 and 200,000 records: moving every referrer of one record, reversing a doubly linked ring, shuffling
  two sets among the spare numbers, stale rows that all tie, one long refused loop, 500 tables, and replacing
  and reverting one record over and over. Time grew about in proportion, to under 3 s.
- Slips in a scratch copy, to test what README.md calls proved. `stet prove` still passed when a swap parked
  a row at a number that another loaded row had, and when it was refused with spare numbers left. The
  committed code gets both right.

## 2027-01-06, of 0eb762b
No new bug. This review looked where the one above didn't, mainly at sessions that load only some of the
rows. The code hasn't changed since that one, so its bug and its gaps are still open.

### More gaps, for the owner to decide
Each was tried, and none breaks a rule as it's written. The worst come first.
1. **A reference whose name is spelled in another case is taken for a plain field, and isn't checked.** `order`
   has an optional `customer`. Load customer 1 and order 1, which has none. Set the order's `Customer` to 1,
   and delete the customer. The plan is `update order (id = 1) set Customer = 1` and then the delete. SQLite
   takes that for the same column, and with `on delete cascade` it loses the order. Setting `ID` likewise
   plans a change of key. README.md says that keys and values compare exactly, but not that names do.
2. **A loaded reference whose value is of another kind doesn't protect its target.** Load customer `7`, and an
   order whose `customer` is `'7'`, as a text column would give. Delete the customer. The plan is that
   delete, though the order is loaded. README.md says that `7` and `'7'` differ, but nothing warns of a
   table that has both.
3. **A reference to a row that the session doesn't know yet can pass to its replacement.** `profile` has the
   key (`user`), a reference, and `badge` has a required `profile`. Load user 'ann', but not her profile.
   Create a badge with the profile 'ann', and then replace ann. Create her new profile, and then load and
   delete the old one, as NOTES.md allows. The plan gives the badge to the new profile. If the old profile is
   loaded and deleted before the new one is created, the plan is refused because of the badge.
4. **A key that the session has only seen in a reference can block its saves.** Load order 1 of customer 9.
   Someone else deletes that customer, and you load the order again, with none. Create a customer. If the
   database reuses the id 9, the save stops, since that "belongs to another record in the session", and so
   does a retry. Customer 9 can't be deleted, since it "has to be loaded first", and reverting it does nothing.
5. **Values that only the database takes to be the same can make a valid save fail.** With a unique `email`,
   delete the user with 'Ann' and create one with 'ann'. The insert comes first, which an index that ignores
   case would turn down. And a swap of float positions parks a line at `-1` though a loaded one has `-1.0`.

### What was tried
- Adding the package to a new program with `stet add`, and building that. All the trials used that program,
  whose `perform` waited for each answer from another process.
- About 85,000 random sessions with random schemas, against a new model, on SQLite with its foreign keys and
  unique indexes on. Rows were loaded only when needed, often after their targets had been deleted or
  replaced, so at a save about a tenth were known only by their keys, and a quarter not at all. There were
  also inserts and updates by someone else, references set before their targets were vouched for, rejected
  calls, failed saves, chains of shared keys, and keys such as '', empty bytes and the least and greatest Int.
  SQLite turned down no write, and held just the wanted rows after each of the 390,000 saves that finished.
  An earlier run found gap 3, and these left that case out.
- The number of writes in 145,000 of those saves. The 127,000 with no loop of waits wrote each record once,
  and the 18,000 with only simple loops took just one extra update for each.
- 50,000 and 200,000 records: keys that differ only in their high bits or in the middle of a long text, unique
  floats, replacing a record while all its referrers swap positions, a shuffled ring of required and
  optional references, and chains of keys that are only vouched for. Also 4,000 rows of 1,000 fields with 60
  overlapping sets, and 160,000 calls around a row of 10 MB. Time grew about in proportion, to under 3 s.
