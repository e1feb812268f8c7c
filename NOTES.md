# Notes

## Open questions about the spec
- Should a new record's key be mendable if the record that it refers to was dropped, and no stored one has
  come back? Create user 'cy' and his tag, revert him, and create 'cy' again. A reference that's broken after
  a revert should be mendable, but other changes of key stay rejected, and a dropped record is as if it had
  been deleted (rule 11). So setting the tag's `user` again is still rejected with `:fixed_key`.

## Rules that must always hold
1. After every write, no two rows of a table share a key, no reference leads to a missing record, and no
   required reference is empty.
2. Once the writes are done, the database holds just what the session showed. No edit is lost.
3. Only net changes are written. A record that was created and deleted, or changed and changed back,
   produces no write. A record and its replacement are two records, however alike they look.
4. A session is refused only for a broken reference, for a clash, or where required references and unique
   sets leave no order even with parking, and then before any write is handed out. A loop of required
   references among new records is refused, with its members named. A loop that has an optional
   reference in it is never refused.
5. A reference to a new record is written with the key that the database gave that record.
6. A save that fails loses nothing, and what has been saved isn't written again.
7. A new record gets no value and no referrer from a deleted one, in whatever order they're loaded, and a
   deleted record's `Record` never edits or deletes another row.
8. No value is made up, except that for part of a save an optional reference may be null, and a stored
   row's field may be parked as its table allows. No parked value outlasts a save.
9. If no two rows clash in a unique set before a save or after it, none clash after any of its writes,
   even rows that aren't loaded. So a set's changed fields go in one write, unless one of its fields is
   parked meanwhile, and a record takes another's values only after that one has given them up.
10. A record with no changes is never written, not even to park it.
11. A reverted record produces no write, unless it's changed again. A stored one is as it was last loaded
    or saved, and a new one is dropped as if it had been deleted.
12. A revert changes no other record, and loses no other record's edits. A rejected one changes nothing.
13. Only a revert undoes a delete. A delete that has been saved is final, and so is a new record's.
14. No spelling in another case gets a field past the checks on keys, references or unique sets.
15. A reference that's broken after a revert, because it meant a replacement, can be mended without losing
    its record's edits.

## Other rules that a user would notice
- A key can't be null or a float, and can't be changed.
- `create`, `set` and `save` don't check a number against its text. If a save has stored both, `load` and
  `assume_stored` are rejected if they give either, and not otherwise.
- A new record may bring its own key to a table that generates them.
- A reference or a plain field of a unique set that's left out of a new record is null, and is written so.
  Any other field is left out of the insert, so it gets the database's default.
- Loading a record again refreshes the fields that don't have a pending change, and keeps the others.
- A record that's only known by its key has to be loaded before it's edited or deleted.
- A record that was created and then deleted stays deleted, and what referred to it still does.
- Reverting a record that's `:absent` is rejected with `:no_such_record`. That includes the target of a
  reference to a key that the session doesn't know.
- A row that's loaded again while it's deleted comes back from a revert with what that load gave it.
- A record whose key refers to a replaced one, as a tag's does to its user, keeps that key until it's
  deleted too. So `find` gives it, and creating one with the same key is rejected. So is setting its key
  field to the same value, since that now means the replacement.
- Such a record can be loaded, to delete it, after the replacement has been given one with the same key.
  The two have different `Record`s, and `find` gives the new one.
- A reference to a profile is left behind by any later delete of its user, even if that user was new, or had
  been deleted and reverted before. In a longer chain of keys, deleting an old row that was only loaded after
  its replacement had been created leaves nothing behind.
- If a replacement leaves some references behind, the `Record` that `target` gave for its key stays with
  them, and the others lead to the one that `create` returns.
- A reference that was left behind can be set again in a new record's key too, unless the old record was
  already loaded or vouched for when the new one was created.
- A new record whose key refers to a replacement, as the new user's profile does, counts as a replacement
  itself. If it's dropped, a reference to it has to be set again once that user is reverted and the key means
  a record that isn't one.
- Replacements are written first, with the writes that they wait for. The other inserts, updates and
  deletes follow, in that order, except that a write that gives up unique values is brought forward to
  come before the one that takes them.
- If a stored record takes several updates, its plain fields go in the last, apart from those of a unique
  set that has to move or be parked sooner.
- An extra update gives a set its wanted values if it can, and otherwise parks the first of its fields
  that can be parked. A parked field stays so until its record's last write.
- A new record's plain fields are never parked.
- A set's changed fields go in one write even if one of them is null, unless that one can be parked.
- If several loaded rows have the same values, a record takes them only after all have given them up.
- A record that's only known by its key can clash in a set that has just key fields, and in no other.
- If a save would need a spare number below the least Int, it's refused for want of an order.
- Floats are compared by their bits, so a NaN that stays a NaN isn't a change, and 0 to -0 is one.
- If several things are wrong, a refusal names one of them.
- A save stops if a generated key isn't reported, or belongs to another record in the session, even one
  that the save would delete later. What `perform` returns for any other write is ignored.
- The numbers in names like `new customer #3` can skip, since each key that a call mentions takes one,
  even if the call is rejected.
