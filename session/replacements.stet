// Tells which references meant a replacement, and which of those in a key may be set again.

part of session

// The keys that a record's own comes from, each as its first entry, as far as they mean records
// that aren't stored. For a theme, those are the keys of its profile and of that profile's user.
// With no image, a key leads to whatever it means now.
// allow(may-not-terminate): each level is another table, since a schema has no loop of keys.
fn Session.unsaved_above(self, index: Size, image: Image?) -> List<Size> {
  some([:key_of(first)]) = @entries[index].key else return []
  table = @table_of(index)
  slot = table.slot_of(table.key_fields()[0]) else panic("the key is a reference")
  meant = if image is some(own) { own.links[slot].target } else { @holder(first, :wanted) }
  target = meant else return [first] + @unsaved_above(first, none)
  if @entries[target].stored is not none { return [] }
  [first] + @unsaved_above(target, @entries[target].wanted)
}

// Whether a record is new, and a stored one has its key or one that its key comes from.
fn Session.is_replacement(self, index: Size) -> Bool {
  entry = @entries[index]
  entry.stored is none
    and (@is_key_stored(index) or @unsaved_above(index, entry.wanted).any(at => @is_key_stored(at)))
}

// Whether an entry stands for a replacement that was dropped or never created, while its key has
// gone back to a record that isn't one.
fn Session.is_called_off(self, index: Size) -> Bool {
  claim if result {
    @entries[index].stored is none and @entries[index].wanted is none
  }

  entry = @entries[index]
  if entry.stored is not none or entry.wanted is not none { return false }
  holder = @holder(index, :wanted) else return false
  if not entry.is_gone() { return @entries[holder].stored is not none }
  @replacements.has(index) and @entries[holder].wanted is not none and not @is_replacement(holder)
}

// A reference in a key stays with its target. Only a new record's can move, if it has been left
// without one, and only to the record that the same value means now.
fn Session.check_key_reference(self, record: Record, field: Str, target: Size) fails Rejected {
  current = (@target(record, field) else panic("a key's references are required")).index
  if target == current { return }
  can_move = @entries[record.index].stored is none and @is_called_off(current)
  if not can_move or @holder(current, :wanted) != target {
    fail rejected_field(@table_of(record.index), field, :fixed_key)
  }

  if @is_key_taken(record.index) {
    fail Rejected { subject: @name(record), reason: :duplicate_key }
  }
}
