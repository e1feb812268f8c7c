// A session keeps two images of each record: what the database holds, and what the caller wants it
// to hold. It keeps no log of edits, so the writes that it plans are always the net ones.

part session/keys, session/twins, session/loading
part session/creating, session/editing, session/changes, session/replacements
part session/planning, session/sets, session/refusals, session/writes, session/saving
part session/entry_rules, session/load_rules, session/edit_rules
part session/plan_rules, session/write_rules, session/save_rules

import ./history { History }
import ./key_index { Key, KeyIndex, KeyPart }
import ./ordering { Hop, Link, Links }
import ./planner { Need, Obstacle, Step }
import ./schema { Schema, Table }
import ./uniques { Holding, Layout, Seat, Spares, Spot, Stage, Stages, Uniques }
import ./value { Field, Value }
import ./write { Delete, Insert, Planned, Update, Write }

// Stands for one record for good. It works with the session that it came from, and with those that
// `save` makes from that one. In any other session it can mean another record.
pub type Record { index: Size }

pub Record is Equal

pub Record is Shown {
  fn text(self) -> Text { "#{@index}" }
}

// `values` has the fields that are neither references nor part of the key. `links` has one item for
// each of the table's references, and its targets are indexes of entries.
type Image { values: Map<Text, Value>, links: Links }

// How far the caller has got with a record. One that's `editable` has been loaded or created, and
// one that's `deleted` stays so, unless it's reverted while it still has its row.
type State = key_alone | editable | deleted

// An entry with neither image, unless it's deleted, reserves its key for the next record to have
// it. The key is none until the database has generated it.
type Entry {
  table: Size,
  key: Key?,
  // The first entry that had this key, which is this one unless the key has been reused.
  first: Size,
  stored: Image? = none,
  wanted: Image? = none,
  state: State = :key_alone,
}

pub type Session {
  schema: Schema,
  entries: List<Entry>,
  by_key: KeyIndex,
  // For the first entry of a key that has been reused, the entries that the key may mean now. A
  // deleted record and its replacement are both among them until the save. An entry that only
  // reserves the key is always the last, so a deleted record that's reverted gets its key back.
  holders: Map<Size, List<Size>>,
  history: History = History(),
}
  // No stored record refers to one that isn't stored, which is what the planner starts from.
  claim every entry in @entries {
    if entry.stored is some(image) { refers_to_stored(@entries, image) }
  }

  claim every index, entry in @entries {
    entry.table < @schema.tables.size
      and entry.is_well_keyed(@schema.tables.value_at(entry.table))
      and entry.is_well_linked(@schema.tables.value_at(entry.table))
      and (entry.state is :key_alone or (entry.wanted is none) == (entry.state is :deleted))
      and shares_key_with_first(@entries, index)
  }

  claim every entry in @entries {
    table = @schema.tables.value_at(entry.table)
    if entry.key is some(key) {
      (if entry.stored is some(image) { links_to_key(@entries, table, key, image) })
        and if entry.wanted is some(image) { links_to_key(@entries, table, key, image) }
    }
  }

  claim every place, index in @by_key.firsts {
    index < @entries.size
      and @entries[index].table == place.0
      and @entries[index].key == place.1
      and @entries[index].first == index
  }

  claim every first, holders in @holders {
    first < @entries.size
      and every holder in holders { holder < @entries.size and @entries[holder].first == first }
  }

  // Looking up a key overlooks no record but those that are gone.
  claim every index, entry in @entries {
    entry.is_gone()
      or if @holders.get(entry.first) is some(holders) {
        holders.has(index)
      } else {
        entry.first == index
      }
  }

  // A Record stands for one record for good.
  claim every pub method { keeps_records((old self).entries, @entries) }

  // Only a revert undoes a delete.
  claim every pub method except [revert] { keeps_deletes((old self).entries, @entries) }

// A record that's `not_loaded` is known to be stored, but only its key is known. One that's
// `absent` is neither stored nor going to be.
pub type Status = new | unchanged | changed | deleted | not_loaded | absent

pub table Reason  | explanation: Str {
  unknown_table   | "isn't a declared table"
  repeated_field  | "is given twice"
  missing_field   | "has to be given a value"
  wrong_key_size  | "has a different number of key fields"
  bad_key         | "is a key, so it can't be null or a float"
  duplicate_key   | "would be both a new record and one that already exists"
  fixed_key       | "is part of the key, so it can't be changed"
  not_a_reference | "isn't declared as a reference"
  wrong_table     | "refers to a different table"
  no_such_record  | "has been deleted, or never existed"
  not_loaded      | "has to be loaded first"
  wrong_case      | "differs only in case from a field that its table declares"
  number_and_text | "would have one key stored both as a number and as text"
}

// A call that was turned down, and changed nothing. The subject names a table, a record or a field.
pub data Rejected { subject: Text, reason: Reason }

pub Rejected is Shown {
  fn text(self) -> Text { "{@subject} {@reason.explanation}" }
}

fn rejected_field(table: Table, field: Str, reason: Reason) -> Rejected {
  Rejected { subject: "{table.name}.{field}", reason }
}

pub fn Session.new(take schema: Schema) -> Session {
  Session { schema, entries: [], by_key: KeyIndex(), holders: Map() }
}

// A field's value, with the session's edits. It's none if the record doesn't exist, the field was
// never loaded or set, or it holds a key that hasn't been generated yet.
pub fn Session.get(self, record: Record, field: Str) -> Value? {
  entry = @entries[record.index]
  image = try entry.wanted
  table = @table_of(record.index)
  if table.key_position(field) is some(position) { return @known_value((try entry.key)[position]) }
  slot = table.slot_of(field) else return image.values.get(field)
  if entry.state is :key_alone { return none }
  target = image.links[slot].target else return :null
  @known_value(:key_of(target))
}

// The record that a field refers to, in the cases where there's one to know.
pub fn Session.target(self, record: Record, field: Str) -> Record? {
  image = try @entries[record.index].wanted
  slot = try @table_of(record.index).slot_of(field)
  Record { index: try image.links[slot].target }
}

pub fn Session.status(self, record: Record) -> Status {
  entry = @entries[record.index]
  stored = entry.stored else return if entry.wanted is none { :absent } else { :new }
  wanted = entry.wanted else return :deleted
  if entry.state is :key_alone { return :not_loaded }
  if stored.links == wanted.links and not entry.has_new_values() { :unchanged } else { :changed }
}

// Names a record for people to read, as in `customer 7`, or `new customer #3` if it has no key yet.
pub fn Session.name(self, record: Record) -> Text {
  table = @table_of(record.index)
  unknown = "new {table.name} {record}"
  key = @entries[record.index].key else return unknown
  values = key.filter_map(part => @known_value(part)).map(value => "{value}")
  if values.size < key.size { unknown } else { "{table.name} {values.join(", ")}" }
}

fn Session.table_of(self, index: Size) -> read Table {
  @schema.tables.value_at(@entries[index].table)
}

fn Session.table_named(self, name: Str) -> Size fails Rejected {
  @schema.tables.position(name) else fail Rejected { subject: name, reason: :unknown_table }
}

// Every name that's taken for a plain field has to pass this.
fn Session.check_spelling(self, table: Size, field: Str) fails Rejected {
  if @schema.is_respelling(table, field) {
    fail rejected_field(@schema.tables.value_at(table), field, :wrong_case)
  }
}

// Whether an entry only holds its key for the next record to have it.
fn Entry.is_reserved(self) -> Bool { @state is :key_alone and @stored is none }

// Whether a record has been deleted and has no row, so that its key can never mean it again.
fn Entry.is_gone(self) -> Bool { @state is :deleted and @stored is none }

fn Entry.has_new_values(self) -> Bool {
  claim result
    == (@stored is some(before)
      and @wanted is some(after)
      and any field, _ in after.values { is_edited(before, after, field) })

  stored = @stored else return false
  wanted = @wanted else return false
  wanted.values.any((field, value) => not stored.holds(field, value))
}

fn Image.holds(self, field: Str, value: Value) -> Bool {
  claim result == identical(@values.get(field), value)

  @values.get(field) is some(held) and held.is_same_as(value)
}

// The image of a record whose references are all null, and which has no other fields.
fn Image.blank(table: Table) -> Image {
  links =
    table.references.map(reference => Link { target: none, is_required: reference.is_required })
  Image { values: Map(), links }
}
