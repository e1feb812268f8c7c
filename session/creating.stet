// Adds new records.

part of session

// Adds a new record. A reference is given either among the fields, as its target's key, or among
// the links, as the target itself. One that's left out is null, and so is a plain field of a unique
// set. A generated key may be left out or null.
//
// A deleted record's key is free for a new one, which takes nothing over from it. Given as a
// reference, here or to `set`, such a key means the new record, even if that's created later.
pub fn Session.create(
  edit self,
  table_name: Str,
  fields: [Field],
  links: [(Text, Record)] = [],
) -> Record fails Rejected {
  claim if fails { @only_reserves(old self) }
  claim if succeeds {
    @only_creates(old self, result)
      and @entries[result.index].wanted is not none
      and @entries[result.index].stored is none
  }

  // It never overwrites a record that exists, or that has been deleted.
  claim if succeeds and (old @entries).get(result.index) is some(was) {
    was.wanted is none and was.state is not :deleted
  }

  table = @table_named(table_name)
  var image = @new_image(table, fields, links)
  index = @entry_for_new(table, fields, edit image)
  @add_record(index, image)
  Record { index }
}

// Reads a new record's fields and links into an image.
fn Session.new_image(edit self, table: Size, fields: [Field], links: [(Text, Record)]) -> Image
    fails Rejected {
  claim @only_reserves(old self)
  claim if succeeds { has_links_of(@schema.tables.value_at(table), result) }

  var image = @image_of(table, fields, :wanted)
  for (field, target) in links {
    slot = @slot_for_link(table, field, target)
    if image.links[slot].target is not none or fields.any(((name, _)) => name == field) {
      fail rejected_field(@schema.tables.value_at(table), field, :repeated_field)
    }

    image.links[slot].target = target.index
  }

  // The database's default isn't known here, and might clash.
  for field in @schema.plain_unique[table] { _ = image.values.get_or_insert(field, :null) }
  image
}

// Returns an entry that has the new record's key, and no record yet. It may move links that were
// waiting for that key, including the record's own.
fn Session.entry_for_new(edit self, table: Size, fields: [Field], edit image: Image) -> Size
    fails Rejected {
  proved require table < @schema.tables.size, has_links_of(@schema.tables.value_at(table), image)
  claim if succeeds { @can_add(result, image) }
  claim @only_reserves(old self) or (succeeds and @passes_over(old self, result))

  if needs_generated_key(@schema.tables.value_at(table), fields) {
    index = @entries.size
    @entries.push(Entry { table, key: none, first: index })
    return index
  }

  reserved = @entry_for(table, @key_from(table, fields, image.links), :wanted)
  if @entries[reserved].wanted is not none {
    fail Rejected { subject: @name(Record { index: reserved }), reason: :duplicate_key }
  }

  @leave_earlier_links_behind(reserved, edit image)
}

fn needs_generated_key(table: Table, fields: [Field]) -> Bool {
  :generated(key_field) = table.key else return false
  fields.all(((field, value)) => field != key_field or value is :null)
}
