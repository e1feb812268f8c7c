// Tells a session what the database holds.

part of session

// Adds a record as the database holds it. The fields have to include its key, all its references
// and all those of its unique sets, or its writes couldn't be ordered. The records that it refers
// to needn't be loaded.
//
// Loading a key again returns the same record. Its fields take the new values, except for those
// that have been edited, and a deleted record stays deleted. Until its delete is saved, its key
// means that record, in this row and in those that refer to it, and not one that's to replace it.
pub fn Session.load(edit self, table_name: Str, fields: [Field]) -> Record fails Rejected {
  claim if succeeds { is_stored(@entries, result.index) } else { @only_reserves(old self) }

  // No other record loses a change.
  claim if succeeds {
    every index, entry in old @entries {
      if index != result.index and entry.is_pending() { identical(@entries[index], entry) }
    }
  }

  // Nor does the one that's loaded.
  claim if succeeds and (old @entries).get(result.index) is some(was) {
    keeps_changes(was, @entries[result.index])
  }

  table = @table_named(table_name)
  image = @image_of(table, fields, :stored)
  declared = @schema.tables.value_at(table)
  for slot, reference in declared.references {
    is_given = fields.any(((field, _)) => field == reference.field)
    if not is_given or (reference.is_required and image.links[slot].target is none) {
      fail rejected_field(declared, reference.field, :missing_field)
    }
  }

  for field in @schema.plain_unique[table] {
    if not image.values.has(field) { fail rejected_field(declared, field, :missing_field) }
  }

  index = @entry_for(table, @key_from(table, fields, image.links), :stored)
  @check_twins(index, image.links)
  @note_stored([index] + image.links.filter_map(link => link.target))
  @entries[index].refresh(image)
  Record { index }
}

// Takes the caller's word that a record is stored, so that others can refer to it without its being
// loaded. It has to be loaded before it's edited or deleted.
pub fn Session.assume_stored(edit self, table_name: Str, key: [Value]) -> Record fails Rejected {
  claim if succeeds { is_stored(@entries, result.index) } else { @only_reserves(old self) }

  // It changes no record that the session already has, and doesn't undo a delete.
  claim every index, entry in old @entries {
    if entry.stored is not none or entry.wanted is not none { identical(@entries[index], entry) }
  }

  index = @entry_for_values(@table_with_key(table_name, key), key, :stored)
  @check_twins(index, @unloaded_image(index).links)
  @note_stored([index])
  Record { index }
}

// Reads fields into an image. A reference that isn't among them is null.
fn Session.image_of(edit self, table: Size, fields: [Field], side: Side) -> Image fails Rejected {
  claim @only_reserves(old self)
  claim if succeeds {
    has_links_of(@schema.tables.value_at(table), result)
      and can_all_be_meant(@entries, result.links, side)
  }

  var image = Image.blank(@schema.tables.value_at(table)), seen = Set<Str>()
  for (field, value) in fields {
    if not seen.add(field) {
      fail rejected_field(@schema.tables.value_at(table), field, :repeated_field)
    }

    if @schema.tables.value_at(table).slot_of(field) is some(slot) {
      image.links[slot].target = @target_of_value(table, field, value, side)
    } else if @schema.tables.value_at(table).key_position(field) is none {
      @check_spelling(table, field)
      image.values[field] = value
    }
  }

  image
}

fn Session.target_of_value(edit self, table: Size, field: Str, value: Value, side: Side) -> Size?
    fails Rejected {
  if value is :null { none } else { @target_for(table, field, value, side) }
}

// Collects a record's key from its fields, and from its links where a key field is a reference.
fn Session.key_from(self, table: Size, fields: [Field], links: Links) -> Key fails Rejected {
  claim if succeeds {
    names = @schema.tables.value_at(table).key_names()
    result.size == names.size and every position, part in result {
      if part is :key_of(first) {
        @schema.tables.value_at(table).slot_of(names[position]) is some(slot)
          and slot < links.size
          and links[slot].target is some(target)
          and have_same_key(@entries, target, first)
      }
    }
  }

  declared = @schema.tables.value_at(table)
  declared.key_fields().map(name => {
    if declared.slot_of(name) is some(slot) {
      target = links[slot].target else fail rejected_field(declared, name, :missing_field)
      KeyPart.key_of(@entries[target].first)
    } else {
      (_, value) = fields.first_where(((field, _)) => field == name)
        else fail rejected_field(declared, name, :missing_field)
      KeyPart.of_value(value) else fail rejected_field(declared, name, :bad_key)
    }
  })
}

// Notes that these entries' records are stored, and so are those that their keys refer to.
fn Session.note_stored(edit self, take waiting: List<Size>) fails Rejected {
  proved require every index in waiting { can_be_meant(@entries, index, :stored) }
  claim if fails { identical(self, old self) }
  claim if succeeds {
    every index in old waiting { is_stored(@entries, index) }
  }

  claim identical(@schema, old @schema) and @entries.size == old @entries.size
  claim every index, entry in old @entries {
    now = @entries[index]
    if entry.stored is not none or entry.wanted is not none or entry.state is :deleted {
      identical(now, entry)
    } else {
      now.table == entry.table and now.key == entry.key and now.first == entry.first
    }
  }

  // Everything is checked first, so that a rejected call changes nothing.
  var found = List<(Size, Image)>()
  while waiting.pop() is some(index) {
    invariant every start in old waiting { is_covered(@entries, found, waiting, start) }
    invariant every next in waiting { can_be_meant(@entries, next, :stored) }
    invariant every (at, image) in found {
      can_be_meant(@entries, at, :stored)
        and @entries[at].stored is none
        and @entries[at].wanted is none
        and @entries[at].key is some(key)
        and links_to_key(@entries, @table_of(at), key, image)
        and image.links.size == @table_of(at).references.size
        and every link in image.links {
          if link.target is some(target) {
            is_covered(@entries, found, waiting, target)
          } else {
            not link.is_required
          }
        }
    }

    if @entries[index].stored is not none { continue }
    if @entries[index].wanted is not none {
      fail Rejected { subject: @name(Record { index }), reason: :duplicate_key }
    }

    image = @unloaded_image(index)
    waiting.append(image.links.filter_map(link => link.target))
    found.push((index, image))
  }

  spec all = found
  for done, (index, image) in take found {
    invariant every (at, _) in all[..done] { is_stored(@entries, at) }
    invariant every at, entry in @entries {
      was = (old @entries)[at]
      identical(entry, was)
        or (was.stored is none
          and entry.table == was.table
          and entry.key == was.key
          and entry.first == was.first
          and entry.state is :key_alone
          and any (other, noted) in all {
            other == at and identical(entry.stored, noted) and identical(entry.wanted, noted)
          })
    }

    edit entry = @entries[index]
    entry.stored = image
    entry.wanted = image
    entry.state = :key_alone
  }
}

// What a key alone says of a record. Its other links are unknown, so they count as optional and
// null.
fn Session.unloaded_image(self, index: Size) -> Image {
  claim @entries[index].key is some(own) and links_to_key(@entries, @table_of(index), own, result)
  claim can_all_be_meant(@entries, result.links, :stored)
  claim result.links.size == @table_of(index).references.size
  claim every link in result.links { link.target is not none or not link.is_required }

  table = @table_of(index)
  key = @entries[index].key else panic("the entry was found by its key")
  links = table.references.map(reference => {
    if table.key_position(reference.field) is some(position) and key[position] is :key_of(first) {
      target =
        @holder(first, :stored) else panic("looking up a key reserves those that it refers to")
      Link { target, is_required: true }
    } else {
      Link { target: none, is_required: false }
    }
  })

  Image { values: Map(), links }
}

// Takes in what the database holds now, and keeps the caller's edits.
fn Entry.refresh(edit self, take fresh: Image) {
  spec was = old self
  claim @table == was.table and @key == was.key and @first == was.first
  claim @state == if was.state is :key_alone { State.editable } else { was.state }
  claim was.stored is some(before) and @stored is some(after) and takes_in(old fresh, before, after)
  claim (@wanted is none) == (was.wanted is none)
  claim if was.stored is some(base) and was.wanted is some(before) and @wanted is some(after) {
    keeps_edits(old fresh, base, before, after)
  }

  edit stored = @stored else panic("the record is stored")
  if edit @wanted is some(wanted) { wanted.follow(stored, fresh) }
  for field, value in fresh.values { stored.values[field] = value }

  stored.links = fresh.links
  if @state is :key_alone { @state = :editable }
}

// Takes the fresh row's values and links, except where this image has an edit to the stored one.
fn Image.follow(edit self, stored: Image, fresh: Image) {
  claim keeps_edits(fresh, stored, old self, self)

  for field, value in fresh.values {
    is_kept = @values.get(field) is some(held) and not stored.holds(field, held)
    if not is_kept { @values[field] = value }
  }

  for slot, link in fresh.links {
    if @links[slot] == stored.links[slot] { @links[slot] = link }
  }
}
