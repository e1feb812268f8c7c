# unitofwork
Collects new, changed and deleted records that refer to each other, and turns them into an ordered
list of writes that keeps every reference valid. It doesn't talk to a database: you perform the
writes, and report the keys that they generate.

Add it to a Stet program with `stet add DIR local/unitofwork`, where DIR is this folder.

```stet
import local/unitofwork { Reference, Schema, Session, Table, Value, Write }

// Run your statement here. Return the new key if the insert asks for one.
fn perform(write: Write<Value>) -> Value? {
  Console.print("{write}")
  match write {
    :insert(insert) => if insert.generated_key is none { none } else { :int(42) }
    :update(_) | :delete(_) => none
  }
}

fn main() {
  var session = Session(Schema([
    Table { name: "team", key: :generated("id"), references: [Reference.optional("captain", "player")] },
    Table { name: "player", key: :generated("id"), references: [Reference.required("team", "team")] },
  ]))

  team = session.create("team", [("name", :text("Owls"))])
  ann = session.create("player", [("name", :text("Ann"))], links: [("team", team)])
  session.link(team, "captain", ann)

  // Begin a transaction here.
  saved = session.save(perform)
  // Commit it, and only then carry on with the saved session.
  Console.print("Ann is {saved.name(ann)}")
}
```
```text
insert team (name = 'Owls', captain = null) -> id
insert player (name = 'Ann', team = 42) -> id
update team (id = 42) set captain = 42
Ann is player 42
```
demo/main.stet is a longer example, which also loads and deletes.

## The calls
A `Table` declares its key and its references, and no other fields. A key is `:generated("id")` or
`:supplied(["order", "product"])`, and a supplied key's fields may be references. A reference leads to
a table whose key has one field.

| Call | What it does |
|-|-|
| `load(table, fields)` | Adds a stored record, and returns its `Record`. Give its key and all its references. |
| `assume_stored(table, key)` | Vouches for a stored record, so that you can refer to it without loading it. |
| `create(table, fields, links)` | Adds a new record. |
| `set(record, field, value)` | Sets a field. For a reference, the value is the target's key, or null. |
| `link(record, field, target)` | Points a reference at a record, which needn't have a key yet. |
| `delete(record)` | Deletes a record. |
| `find`, `get`, `target`, `status`, `name` | Read the session, with its edits. |
| `plan()` | Lists the writes without performing them. A key that's yet to be generated is `:key_of(record)`. |
| `save(perform)` | Calls `perform` with each write, and returns the session as it is afterward. |

- **`save` doesn't change the session that it's called on.** If a write or the commit fails, roll back
  and save it again. Once you've committed, use the one that it returned, or you'll repeat the writes.
- **`plan` and `save` fail with a `Refusal`, before any write,** if a required reference is empty, a
  reference leads to a record that's deleted or unknown, or required references form a loop among new
  records or among deleted ones. It names the records and their fields.
- **The session only knows the references of the records that you load.** Before you delete one, load
  those that refer to it, even if the session has their keys. Deletes don't cascade.
- **Deleting a record and creating one with its key is an update.** The new record inherits the old
  one's referrers, and any columns that you never loaded. Loaded fields that it leaves out become
  null, and not their defaults. For a fresh row, save in between.
- **Inserts come first, then updates, then deletes.** Unique columns aren't considered, so to move a
  unique value from a deleted record to a new one, save in between.

A call that doesn't fit the schema or the session fails with `Rejected`, and changes no record. Planning
and saving take time roughly in proportion to the size of the session. test/large.stet creates, saves
and deletes 200,000 records in about a third of a second, and peaks at about 1 KB a record. A session
never forgets a record, even a deleted one, so start a new session for each batch of a long job.

## What's proved
These hold for every schema and session, of the calls that return, and of the references that the
session has been told of. Of a record that isn't loaded, it knows only those in its key. A record's
*changes* are how it differs from what was last loaded or saved.

**The order of the writes**
- After each write, no reference leads to a missing record, and no required reference is empty. After
  the last one, just the wanted records exist, with just the wanted references.
- Every record that has changes is written, and no other is, so nor is one that was created and then
  deleted.
- Inserts come first, then updates, then deletes, and a record gets at most one of each. Only a new
  record is inserted, and only a deleted one is deleted.
- A generated key is known before any write needs it.
- A loop of required references among new records is always refused. A session is only refused if a
  reference is broken or there's such a loop among new or among deleted records, and a loop's members
  and fields are the ones that form it.
- No series of calls can leave a session whose stored records refer to one that isn't stored. The
  planner depends on that, and also checks it on every call.

**What a write says**
- An update or a delete names its row by its whole key. An insert has its whole key, or asks for it to
  be generated.
- An insert has all the record's values, and a stored record's update has just the ones that changed.
  Floats are compared by their bits. A reference is written as its target's key.
- A value that's made into a part of a key comes back out as the same value.

**Edits, loads and saves**
- `set` and `link` change no other field or record, and `create` and `delete` no other record. A plain
  field that's set reads back as that value, and a link as that target. `create` never overwrites a
  record that exists. A rejected call changes no record.
- `load` and `assume_stored` lose no pending edit and undo no delete. A record that you've created
  keeps all its values and links until it's saved, and gains nothing from a load but nulls.
- A generated key is kept as it was reported. It's turned down just if it's missing, null or a float,
  or if looking it up finds a record that's new or stored, even one that this save deletes.
- The session that `save` returns has the same records, values and links, and no changes left. `save`
  can't change the session that it's called on.

The proofs about `save` cover any answers from `perform`, and a failure at any write (proved.stet).

## What's only tested
- That a record takes in the fields you give to `load` and `create`, so that a load refreshes those
  that aren't edited, and that a record which takes a deleted one's key wipes that one's loaded fields.
- Finding the record that a key means, and that one key never means two records at once.
- That a call which fits is accepted, that one which doesn't is rejected, and the reason that's given.
  The same goes for schemas.
- That `save` hands `perform` each write of the plan once and in order, or none if it's refused, and
  takes each generated key from what `perform` returns.
- What `get`, `find`, `status` and `name` return, apart from the above, and which broken reference a
  refusal names.
- That an update is never empty, and that a record is only written twice if it's part of a loop.
- That planning and saving end, and meet no other panic.

Two thousand random sessions are compared with a plain model, on a fake database that checks its
constraints after every write. They have generated, supplied, composite and shared keys, rows that are
loaded in part or known only by their keys, rows that change between loads, reused keys, rejected calls
and failed saves. Nothing has been tried on a real database.
