# Reviews

## 2027-01-06, of ec20637
One small bug. Used as README.md says, no save lost an edit, made a wrong write or panicked.

### Bug: after a revert, a reference that's part of a key can't be set again
`user` has the supplied key (`name`). `tag` has the supplied key (`user`, `word`), and its `user` is a
required reference.
```stet
ann = session.load("user", [("name", :text("ann"))])
session.delete(ann)
tag = session.create("tag", [("user", :text("ann")), ("word", :text("x"))])
session.revert(ann)
session.set(tag, "user", :text("ann"))
```
- **The right answer:** the `set` is accepted, and the plan inserts the tag. README.md says of a reference
  that was given a deleted record's key: "Set it again to have it lead to the reverted record." The tag's
  key is ('ann', 'x') before and after.
- **What it did:** the `set` is rejected with "tag.user is part of the key, so it can't be changed", and so
  is `link(tag, "user", ann)`. The plan stays refused, with "tag 'ann', 'x' refers by user to user 'ann',
  which is deleted or isn't in the session", though `find` gives ann. Reverting the tag and creating it
  again gets past it, but that drops the tag's values and gives it another `Record`.

### Known gaps, for the owner to decide
README.md or NOTES.md names each of these, and each was tried. The worst come first.
1. **A `Record` from another session acts on another row, without warning.** Session a loads user 1, and
   session b loads and edits user 2. Given a's `Record`, `b.revert` drops user 2's edit, and `b.delete`
   plans `delete user (id = 2)`. If b has no record at that position, `revert` panics.
2. **A delete can orphan a record that's known only by its key.** Load customer 1, vouch for its order 5,
   and delete the customer. The plan is that delete, so only a constraint in the database protects the order.
3. **Setting a field to the value that it has doesn't survive a load.** Load an email 'a', set it to 'a',
   and load the row again with 'b'. It reads 'b'.
4. **A revert doesn't mend a reference that was set during the delete, even to the value that it had,** as
   a form that sets all its fields would. Delete ann, set her post's `user` to 'ann', and revert ann. The
   post reads 'ann' and `find` gives ann, but the plan is refused, saying that ann "is deleted or isn't in
   the session". Setting the field again mends it, but the refusal doesn't say so.
5. **A generated key can take one that a later new record brings.** Create a row without an id, and then
   one with id 1. If the database gives the first id 1, the save stops, though the other order would work.
6. **A new record that requires itself is refused, even with its own key,** so a session can't create the
   top of a hierarchy such as employee 1, whose required boss is 1.

### What was tried
- About 17,000 random sessions of five saves each, against a model written for this review, on SQLite with
  its foreign keys and unique indexes on. Each had a random schema, with generated, supplied, shared or
  composite keys, overlapping unique sets and parking. They made 117,000 reverts among swaps, replacements,
  repeated loads and failed saves. Every row was loaded. SQLite turned down no write, and held just the
  wanted rows after each of the 59,000 saves that finished.
- A search of every series of writes for 5,000 of the `:no_order` refusals, which found no order. Another
  860 searches were cut short.
- 50,000 and 200,000 records: moving every referrer of one record, reversing a doubly linked ring, shuffling
  two sets among the spare numbers, stale rows that all tie, one long refused loop, 500 tables, and replacing
  and reverting one record over and over. Time grew about in proportion, to under 3 s.
- Slips in a scratch copy, to test what README.md calls proved. `stet prove` still passed when a swap parked
  a row at a number that another loaded row had, and when it was refused with spare numbers left. The
  committed code gets both right.
