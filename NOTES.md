# Notes

## Rules that must always hold
1. After every write, no two rows of a table share a key, no reference leads to a missing record, and no
   required reference is empty.
2. If no two rows clash in a unique set before a save or after it, none clash after any of its writes,
   even rows that aren't loaded. So a set's changed fields go in one write, even if one of them is null,
   unless one of its fields is parked meanwhile. A record takes another's values only after that one has
   given them up.
3. Once the writes are done, the database holds just what the session showed. No edit is lost, even by a
   save that fails, and what has been saved isn't written again.
4. Only net changes are written. A record with no changes is never written, not even to park it. That
   includes one that was created and deleted, changed and changed back, or reverted and not changed again.
5. No value is made up, and a reference to a new record is written with the key that the database gave it.
   For part of a save, an optional reference may be null, and a stored row's field may be parked as its
   table allows. No parked value outlasts a save.
6. A session is refused only for a broken reference, for a clash, or where required references and unique
   sets leave no order even with parking, and then before any write is handed out. A loop of required
   references among new records is refused, with its members named. A loop that has an optional
   reference in it is never refused.
7. A deleted record and a later one with its key are two records, however alike they look. The new one
   gets no value and no referrer from the deleted one, in whatever order they're loaded, and the deleted
   one's `Record` never edits or deletes another row.
8. A revert leaves a stored record as it was last loaded or saved, and drops a new one as if it had been
   deleted. It changes no other record, and a rejected one changes nothing.
9. Only a revert undoes a delete. A delete that has been saved is final, and so is a new record's.
10. A reference that's broken after a revert, because it meant a replacement, can be set again without
    losing its record's edits.
11. No spelling in another case gets a field past the checks on keys, references or unique sets.

## Other rules that a user would notice

### Creating and loading
- A reference that's left out of a new record is written as null, whatever the database's default.
- `save` doesn't check a number against its text. If it has stored both, `load` and `assume_stored` are
  rejected if they give either, and not otherwise.

### Deletes, reverts and replacements
- What referred to a new record still does after that's deleted or reverted. If such a reference is in a
  key, and its target wasn't a replacement, it can't be set again to a later record with that target's key.
  That's rejected with `:fixed_key`, so revert the referrer and create it again.
- The target of a reference to a key that the session doesn't know is `:absent`, so it can't be reverted.
- A row that's loaded again while it's deleted comes back from a revert with what that load gave it.
- A record whose key refers to a replaced one, as a tag's does to its user, keeps that key until it's
  deleted too. So `find` gives it, and creating one with the same key is rejected. So is setting its key
  field to the same value, since that now means the replacement. If it hadn't been loaded, it still can be
  after the replacement has been given one with the same key. The two have different `Record`s, and `find`
  gives the new one.
- A reference to a profile is left behind by any later delete of its user, even if that user was new, or had
  been deleted and reverted before. In a longer chain of keys, deleting an old row that was only loaded after
  its replacement had been created leaves nothing behind.
- If a replacement leaves some references behind, the `Record` that `target` gave for its key stays with
  them, and the others lead to the one that `create` returns. One that was left behind can be set again in a
  new record's key too, unless the old record was already loaded or vouched for when the new one was created.
- A new record whose key refers to a replacement, as the new user's profile does, counts as a replacement
  itself. If it's dropped, a reference to it has to be set again once that user is reverted and the key means
  a record that isn't one.

### Unique sets
- An extra update gives a set its wanted values if it can, and otherwise parks the first of its fields
  that can be parked. A parked field stays so until its record's last write.
- If several loaded rows have the same values, a record takes them only after all have given them up.
- A record that's only known by its key can clash in a set that has just key fields, and in no other.
- If a save would need a spare number below the least Int, it's refused for want of an order.

### Writes and refusals
- Replacements are written first, with the writes that they wait for. The other inserts, updates and
  deletes follow, in that order, except that a write that gives up unique values is brought forward to
  come before the one that takes them.
- If a stored record takes several updates, its plain fields go in the last, apart from those of a unique
  set that has to move or be parked sooner.
- A NaN that stays a NaN isn't a change, and 0 to -0 is one.
- If several things are wrong, a refusal names one of them.
- The numbers in names like `new customer #3` can skip, since each key that a call mentions takes one,
  even if the call is rejected.
