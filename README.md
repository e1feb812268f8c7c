# unitofwork
Code that works with a database often touches many related records before it saves any. This package lets
you load, create, change and delete them in any order, in a *session*. It then gives you the inserts,
updates and deletes in an order that keeps every reference valid and every unique field unique.

It doesn't talk to a database. You perform each write, and report the keys that the database generates.

## A first save
Add the package to a Stet program with `stet add DIR local/unitofwork`, where DIR is this folder. This
program moves Ann to a new team, makes her its captain, and deletes her old team.

```stet
import local/unitofwork { Reference, Schema, Session, Table, Value, Write }

// Run your statement here. If an insert asks for a generated key, return that key.
fn perform(write: Write<Value>) -> Value? {
  Console.print("{write}")
  if write is :insert(insert) and insert.generated_key is not none { :int(42) } else { none }
}

fn main() {
  // Declare each table's key and references. Other fields needn't be declared.
  var session = Session(Schema([
    Table { name: "team", key: :generated("id"), references: [Reference.optional("captain", "player")] },
    Table { name: "player", key: :generated("id"), references: [Reference.required("team", "team")] },
  ]))

  // Load the rows that you've read from the database.
  larks = session.load("team", [("id", :int(1)), ("captain", :null)])
  ann = session.load("player", [("id", :int(7)), ("team", :int(1))])

  // Make your changes, in any order.
  session.delete(larks)
  owls = session.create("team", [("name", :text("Owls"))], links: [("captain", ann)])
  session.link(ann, "team", owls)

  // Begin a transaction here.
  saved = session.save(perform)
  // Commit it, and only then carry on with the saved session.
  Console.print("The Owls are {saved.name(owls)}")
}
```
```text
insert team (name = 'Owls', captain = 7) -> id
update player (id = 7) set team = 42
delete team (id = 1)
The Owls are team 42
```
demo/main.stet is a longer example, in which two new records refer to each other.

Three mistakes can cost you data, and the session can't catch them.
- **`save` doesn't change the session that it's called on.** Once you've committed, use the one that it
  returned, or you'll repeat the writes. If a write or the commit fails, roll back and save the old one again.
- **The session only knows the references of the records that you load,** and leaves the rest to the
  database's constraints. Before you delete a record, load those that refer to it, even if the session
  has their keys. Deletes don't cascade.
- **Only use a `Record` with its own session,** or with one that `save` made from that. It isn't tied to
  its session, so in another it can mean another record, which you'd edit or delete without warning.

## Declaring tables
A `Table` declares its key, its references and any [unique fields](#unique-fields). Any field that's neither
a reference nor part of the key is called *plain*.

A key is either `:generated("id")` or `:supplied(["order", "product"])`, and a supplied key's fields may be
references. A new record may bring its own key to a table that generates them. A key can't be null or a
float, and can't be changed.

A reference is either required or optional, and leads to a table whose key has one field.

## Loading and editing
- `load(table, fields)` adds a stored row, and returns its `Record`. Give it the row's key, its references
  and the fields of its unique sets. Loading it again refreshes the fields that have no pending change.
- `assume_stored(table, key)` vouches for a stored record, so that you can refer to it without loading it.
  You have to load it before you edit or delete it.
- `create(table, fields, links)` adds a new record. A reference that you leave out is null. A plain field
  that you leave out gets the database's default, unless it's in a unique set.
- `set(record, field, value)` sets a field. For a reference, the value is the target's key, or null.
- `link(record, field, target)` points a reference at a record, which needn't have a key yet.
- `delete(record)` deletes a record.
- `revert(record)` [drops a record's pending changes](#reverting-a-record), even a delete.
- `find`, `get`, `target`, `status` and `name` read the session, with your edits.

A `Record` stands for one record for good. While that record is deleted, you can't edit it or delete it
again, and once the delete is saved it's final. A record that later takes its key has another `Record`.

A call that doesn't fit the schema or the session fails with `Rejected`, and changes no record.

## Saving
`save(perform)` calls `perform` with each write, and returns the session as it is afterward. `plan()` lists
the same writes without performing them, and shows a key that's yet to be generated as `:key_of(record)`.

Only net changes are written, so a record that you create and then delete produces no write. Inserts come
first, then updates, then deletes, unless a record is [replaced](#replacing-a-record) or takes another's
unique values. If new records refer to each other in a loop, one is inserted with an optional reference
empty, and an update fills that afterward.

When an insert has a `generated_key`, `perform` has to return that key. Whatever it returns for another write
is ignored. The save stops with `BadGeneratedKey` if the key is missing, or belongs to another record in the
session, even one that the save would delete later.

`plan` and `save` fail with a `Refusal`, before any write, in these cases. The refusal names the records and
their fields.
- A required reference is empty, or a reference leads to a record that's deleted or unknown.
- Required references form a loop among new records or among deleted ones, or hold up a replacement.
- Two records would clash in a unique set, or such sets leave no order for the writes.

## Unique fields
Declare each unique index as a *set* of plain fields, references or key fields. Sets may overlap. A record
then takes another's values only after that one has given them up. A swap needs somewhere to put one of
the values meanwhile, so say which plain fields can be *parked*, with `Parking.at_null` or `Parking.at_spares`.

```stet
import local/unitofwork { Parking, Reference, Schema, Session, Table }

fn main() {
  var session = Session(Schema([
    Table { name: "order", key: :generated("id") },
    Table {
      name: "line",
      key: :generated("id"),
      references: [Reference.required("order", "order")],
      unique: [["order", "pos"]],
      parking: [Parking.at_spares("pos", from: -1)],
    },
  ]))

  first = session.load("line", [("id", :int(1)), ("order", :int(7)), ("pos", :int(1))])
  second = session.load("line", [("id", :int(2)), ("order", :int(7)), ("pos", :int(2))])
  session.set(first, "pos", :int(2))
  session.set(second, "pos", :int(1))
  for write in session.plan() { Console.print("{write}") }
}
```
```text
update line (id = 1) set pos = -1
update line (id = 2) set pos = 1
update line (id = 1) set pos = 2
```

- Two rows clash if they agree in every field of a set, and none of those is null. Values compare exactly,
  and floats by their bits. References agree if they lead to the same record, even one with no key yet.
- A loaded row has to give every field of its table's sets. A plain one that's left out of a new record is
  null, and is written so, whatever the database's default.
- Edits and loads may clash along the way. If two records would clash at the end, and either is new or has
  changed in that set, the refusal is `:clash`.
- A set's changed fields go in one write, unless one of its fields is parked meanwhile. A record's other
  sets and fields may go in another.
- Where writes wait for each other in a loop, an extra update may park a field of a stored row, which
  later gets its wanted value or is deleted. An optional reference can always be parked at null. A chain
  costs no extra update. If even parking leaves no order, the refusal is `:no_order`.
- In each save, a field's spare numbers count down from the one that you give, and skip any that a record
  in the session has there, as stored or as wanted, even as a float such as `-1.0`.
  **You vouch that no other row uses them.**

## Reverting a record
`session.revert(record)` is a Cancel button for one record. That record then produces no write, unless
you change it again, and every other keeps its edits. A revert takes no longer in a larger session.

| The record's `status` | What a revert does |
|-|-|
| `:changed` | It gets back the values and references that it had when it was last loaded or saved. A field that was set, but never loaded or saved, has no value again. |
| `:deleted` | It comes back in the same way, as the same `Record`. Its key finds it, you can edit it, and references that still lead to it are good again. |
| `:new` | It's dropped, just as if you had deleted it. |
| `:unchanged`, `:not_loaded` | It stays as it is. |
| `:absent` | The revert is rejected with `:no_such_record`. A record is absent once its delete has been saved, or if it was new and has been deleted or dropped. |

**A revert doesn't cascade.** Like any edit, it may leave a broken reference or a clash, for the plan to refuse.

## Replacing a record
If you delete a stored record and create one with its key, the new one is a *replacement*. The save has a real
delete and then a real insert, even if the two look alike. The new record gets no value and no referrer from
the old one. **To keep a record's referrers, edit it** rather than replace it.

- References that led to the old record still do, so the plan is refused until you change them or delete
  their records.
- A required reference can't be emptied, so it can't move from the old record to its replacement. If
  required references leave no order, the refusal is `:no_order`.
- Other writes go before or after the pair, as their references need. An optional reference may be
  emptied and filled later, so a stored record may take several updates.
- After the delete, the key means the new record in `create` and `set`, even if you create it later, and
  in `find` once it exists. Until the save it means the old record in `load` and `assume_stored`, also
  where a loaded row refers to it.
- References are also left behind where a key refers to the replaced record, directly or through further keys.
  Say that a profile's key is its user. A reference that was given the profile's key before the user's delete
  never passes to the new user's profile, even if you never load the old one. Setting it again moves it.
- A generated key may be one that an earlier delete in the same save freed, unless a new record in the
  session brings that key.

### Calling a replacement off
A deleted record can't come back while a new one has its key. That's rejected with `:duplicate_key`, so revert
the replacement first.

A reference that was given a record's key while that record was deleted means a replacement, and still does
after the revert. The plan is refused with `:meant_replacement` until you set the reference to the same key
again, or link it to the reverted record. That works in a new record's key too, and the record keeps its edits.
There it's rejected with `:duplicate_key` while another record that isn't deleted has the new one's key.

## Limits
**Spell a key field, a reference or a unique field just as its table does.** Your database may take `Customer`
for `customer`, so `load`, `create` and `set` reject a name that differs from one of those only in case, with
`:wrong_case`. A table that spells one of them in two such ways is a `BadSchema`. Only the case of A to Z is
checked, and only for those fields. So `Note` and `note` are two fields to the session, and so are `É` and `é`.
Any other name that your database has for a field, such as a quoted one or `rowid`, passes as a plain field.

**Give a key as the same kind of value everywhere.** Keys compare exactly, so `7` and `'7'` differ, and so do
`'a'` and `'A'`, whatever your database thinks. The session catches just one such mistake. If a table's key has
one field, `load` and `assume_stored` are rejected with `:number_and_text` when the session would then know both
a whole number and its plain decimal text as stored. That includes keys that it only knows from references, and
records whose delete isn't saved. Other look-alikes such as `'07'`, the plain fields of a composite key, and keys
that you give to `create` or `set` are left to the database.

**Start a new session for each batch of a long job.** A session never forgets a record, even a deleted one.
Planning and saving take time roughly in proportion to the whole session, however little has changed and
however much is replaced. test/large.stet creates, saves and deletes 200,000 records in about half a second,
and peaks at about 1 KB a record. test/replacements.stet replaces 100,000 in about a second, and
test/positions.stet shifts or reverses 100,000 lines in under half a second. test/left_behind.stet leaves
200,000 references behind and sets them again in about a second.

The other limits come up less often.
- A clash with a row that isn't loaded is left to the database. So is one that only the database sees, as
  when it ignores case, or takes `1` and `1.0` to be the same.
- A key that's once been seen in a loaded reference counts as stored from then on, even if you load that
  row again with another. That only ends when the session saves a delete of its record.
- A new record that requires itself is refused, even if it brings its own key. So is a loop of required
  references among deleted records, though one that only refers to itself can be deleted.
- New records that bring their own keys aren't inserted first. If the database generates such a key for
  another insert, the save stops with `BadGeneratedKey`, and a retry may meet the same key.
- A simple loop costs one extra update. Overlapping loops may cost more than they need, up to one for
  nearly every record.

## What's proved
In short, it's proved that no planned write leaves a broken reference, that just the records with changes are
written, and that a loop of required references among new records is refused. For some saves with unique
fields, the first two are checked on every call instead. The proofs go from the session's records to the list
of writes. Taking in the fields that you load or create, finding the record that a key means, and passing each
write to `perform` are [only tested](#whats-only-tested).

The rules below hold for every schema and session, of the calls that return, and of the references that the
session has been told of. Of a record that isn't loaded, it knows only those in its key. A record is *stored*
as it was last loaded or saved, and *wanted* as it is with your edits. Its *changes* are how the two differ. A
save *hands over* unique values if one record takes another's.

If a save hands over unique values, or replaces a record and changes several fields of one set, its order
comes from a search that isn't proved. The rules about its writes and its loops then hold because they're
**checked on every call,** before any write is handed out, and a plan that broke one would panic.

### The order of the writes
- After each write, no reference leads to a missing record, and no required reference is empty. After
  the last one, just the wanted records exist, with just the wanted references.
- Every record that has changes is written, and no other is, so nor is one that was created and then
  deleted.
- Only a new record is inserted, and only a deleted one is deleted. If nothing is replaced and no unique
  values are handed over, inserts come first, then updates, then deletes, and a record gets at most one
  of each.
- A reference is only ever written as null, as it's stored, or as it's wanted.
- After each write, no two rows have a key that the session knows to be the same, so a replacement's
  insert follows the delete. That holds if no two stored records share a key, and no two wanted ones do,
  which is checked on every call. Telling which keys are the same is only tested.
- A generated key is known before any write needs it.
- A loop of required references among new records is always refused.
- Unique sets aside, a session is only refused for a broken reference or a loop. That's a loop of required
  references among new or among deleted records, or a loop of inserts and deletes that wait for each other
  because of required references and a replaced record's key.
- A refusal for a loop names the records and fields that form it. For a `:no_order` in a schema that has
  unique sets, that's only tested.
- No series of calls can leave a session whose stored records refer to one that isn't stored. The
  planner depends on that, and also checks it on every call.

### Unique sets
Telling which records agree in a set, which of its fields have changed and which can be
parked is only tested. So is choosing spare numbers: the proofs take it that a parked row clashes with no
other, and that the numbers have run out when the planner says so. Given that, these rules hold.
- A plan is never accepted if two records would clash at the end and either is new or has changed in that
  set. A `:clash` names two such records, and the set's fields.
- After each write, each set of its record is as stored, is as wanted or has a parked field. If no two of
  the session's rows clash at the start, none do after any write. Both are checked on every call.
- A record that has a field parked is later written as it's wanted, or deleted.
- Sets only cause a `:no_order` in a save that hands over values or replaces a record. Then either the
  spare numbers have run out, or some records each wait for the next, in a loop, for a required reference,
  a key, or the values of a set in which nothing can be parked.

### What a write says
- An update or a delete names its row by its whole key. An insert has its whole key, or asks for it to
  be generated.
- An insert has all the record's values, and no others. An update that leaves a stored record as it's
  wanted has just the values that its row doesn't have by then. An earlier one can only write the plain
  fields of its sets, each as it's stored, as it's wanted or as it's parked. Floats are compared by their
  bits. A reference is written as its target's key.
- A value that's made into a part of a key comes back out as the same value.

### Edits, loads and saves
- No call changes a record's table or a key that it has, and none but `revert` undoes a delete. A deleted
  record that has no row stays deleted, and never gets one. `set`, `link` and `delete` are rejected for a
  deleted record.
- `set` and `link` change no other field or record, and `delete` no other record. Nor does `create`, except
  that references which were waiting for its key may now lead to it. It takes none from a record that
  exists or was deleted, and never returns such a record. Which of the waiting ones it takes is only tested.
- A plain field that's set reads back as that value, and a link as that target. A rejected call changes no
  record.
- `revert` changes no other record, and leaves its own with no changes, so that it isn't written. A changed
  or deleted record gets just its stored values and references, a new one is deleted, and one that had no
  changes is left as it is.
- `revert` is rejected just if the record is absent, or if it's deleted and a record that exists has a key
  that the session knows to be the same.
- `load` and `assume_stored` lose no pending edit, and leave a new record just as it is.
- A generated key is kept as it was reported. It's turned down just if it's missing, null or a float,
  or if looking it up finds a record that's new, or that's stored and isn't among those that this save
  has deleted so far. Keeping track of those is only tested.
- The session that `save` returns has the same records, values and links, and no changes left. `save`
  can't change the session that it's called on.

The proofs about `save` cover any answers from `perform`, and a failure at any write (proved.stet).

## What's only tested
Tests check these rules, but no proof covers them.
- A record takes in the fields that you give to `load` and `create`, and no others, so a load refreshes those
  that aren't edited.
- A call that fits is accepted, and one that doesn't is rejected for the right reason. The same goes for
  schemas. That includes names in another case, and a key that's both a number and text.
- `save` hands `perform` each write of the plan once and in order, or none if it's refused, and takes each
  generated key from what `perform` returns.
- `get`, `find`, `status` and `name` give the right answers, beyond what's proved above, and a refusal names
  the right broken reference.
- An update is never empty, and a value is written only once. A record is only written twice if it's part of a
  loop, or if a save with replacements has no order in which each is written once. A simple loop costs one
  extra update.
- Planning and saving end, and meet no other panic.
- A key means the right record, as when there's an old and a new one, or one that a revert brought back. The
  session can tell which references meant a replacement, and when one in a key can be set again.
- A reference from before a delete never passes to a record whose key refers to the replacement.
- When a plan is refused with `:no_order`, no other order would have worked, and the refusal names the right
  replaced records.
- A field is only parked where its table allows, and at a spare number that no other record has or is parked
  at. A loaded or new record has every field of its sets.

Some 6,500 random sessions are compared with a plain model, on a fake database that checks its
constraints after every write. They have generated, supplied, composite and shared keys, rows that are
loaded in part or known only by their keys, rows that change between loads, replaced records, reused
keys, unique sets, reverts, references that are set again, rejected calls and failed saves.
Another 1,500 small plans, and 3,000 small sessions with random unique sets, are compared with a search
of every series of writes. None of these tests uses a real database.
