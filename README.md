# unitofwork
Collects new, changed and deleted records that refer to each other, and turns them into an ordered
list of writes that keeps every reference valid. It doesn't talk to a database: you perform the
writes, and report the keys that they generate.

Add it to a Stet program with `stet add DIR local/unitofwork`, where DIR is this folder.

```stet
import local/unitofwork { Reference, Schema, Session, Table, Value, Write }

// Run your statement here. Return the new key if the insert asks for one.
fn perform(write: Write<Value>) -> Value? {
  Console.print("{write}")
  match write {
    :insert(insert) => if insert.generated_key is none { none } else { :int(42) }
    :update(_) | :delete(_) => none
  }
}

fn main() {
  var session = Session(Schema([
    Table { name: "team", key: :generated("id"), references: [Reference.optional("captain", "player")] },
    Table { name: "player", key: :generated("id"), references: [Reference.required("team", "team")] },
  ]))

  team = session.create("team", [("name", :text("Owls"))])
  ann = session.create("player", [("name", :text("Ann"))], links: [("team", team)])
  session.link(team, "captain", ann)

  // Begin a transaction here.
  saved = session.save(perform)
  // Commit it, and only then carry on with the saved session.
  Console.print("Ann is {saved.name(ann)}")
}
```
```text
insert team (name = 'Owls', captain = null) -> id
insert player (name = 'Ann', team = 42) -> id
update team (id = 42) set captain = 42
Ann is player 42
```
demo/main.stet is a longer example, which also loads and deletes.

## The calls
A `Table` declares its key and its references, and no other fields. A key is `:generated("id")` or
`:supplied(["order", "product"])`, and a supplied key's fields may be references. A reference leads to
a table whose key has one field.

| Call | What it does |
|-|-|
| `load(table, fields)` | Adds a stored record, and returns its `Record`. Give its key and all its references. |
| `assume_stored(table, key)` | Vouches for a stored record, so that you can refer to it without loading it. |
| `create(table, fields, links)` | Adds a new record. |
| `set(record, field, value)` | Sets a field. For a reference, the value is the target's key, or null. |
| `link(record, field, target)` | Points a reference at a record, which needn't have a key yet. |
| `delete(record)` | Deletes a record. |
| `find`, `get`, `target`, `status`, `name` | Read the session, with its edits. |
| `plan()` | Lists the writes without performing them. A key that's yet to be generated is `:key_of(record)`. |
| `save(perform)` | Calls `perform` with each write, and returns the session as it is afterward. |

- **`save` doesn't change the session that it's called on.** If a write or the commit fails, roll back
  and save it again. Once you've committed, use the one that it returned, or you'll repeat the writes.
- **`plan` and `save` fail with a `Refusal`, before any write,** if a required reference is empty, a
  reference leads to a record that's deleted or unknown, or required references form a loop among new
  records or among deleted ones. It names the records and their fields.
- **The session only knows the records that you load.** Before you delete one, load those that refer
  to it. Deletes don't cascade.
- **Inserts come first, then updates, then deletes.** Unique columns aren't considered, so to move a
  unique value from a deleted record to a new one, save in between.

A call that doesn't fit the schema or the session fails with `Rejected`, and changes nothing. Planning
and saving take time roughly in proportion to the size of the session. test/large.stet creates, saves
and deletes 200,000 records in about a third of a second, and peaks at about 1 KB a record.

## What's proved
The planner sees each record as a number with a list of references. For every such input, if it
returns:
- After each write, no reference leads to a missing record, and no required reference is empty.
- After the last write, just the wanted records exist, with just the wanted references, and each one
  that was marked as having new values has been written.
- A record that hasn't changed is never written, and nor is one that was created and then deleted.
- A loop of required references among new records is always refused. A refusal is always true: the
  loop that it names is a loop of required references, or the reference that it names is broken.

That the loaded references are valid to begin with is checked on every call.

## What's only tested
The rest: tracking edits and keys, passing them to the planner, turning its answer into writes and
names, and putting in generated keys. Over a thousand random sessions are compared with a plain model,
on a database that checks its constraints after every write. It's also only tested that planning ends
without a panic, and that a field is only filled afterward when it's part of a loop.
