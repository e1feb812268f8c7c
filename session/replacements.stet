// Tells which references mean a replacement, and which of those in a key may be set again.
//
// A delete moves its key on to another entry at once. It can't do that for the keys that come from
// its own, such as that of its profile, since an unloaded profile may exist or not. All references
// to such a key wait on one reserved entry, and are only told apart when a record is created there.

part of session

// Returns the entry for a new record whose key is reserved. That's the reserved one, unless a link
// to it dates from before the delete of a record that the key comes from. Such links then keep it,
// for the old record to be loaded into, and the others are moved to a fresh entry.
fn Session.leave_earlier_links_behind(edit self, reserved: Size, edit image: Image) -> Size {
  proved require reserved < @entries.size
    and @entries[reserved].is_reserved()
    and @entries[reserved].key is not none
  claim have_same_key(@entries, reserved, result) and @entries[result].is_reserved()
  claim identical(@schema, old @schema) and are_relinked(old @entries, @entries, reserved, result)
  claim is_relinked(old image, image, reserved, result)
  claim if result == reserved {
    identical(@entries, old @entries)
  } else {
    result >= (old @entries).size
  }

  if not @history.is_awaited(reserved) { return reserved }
  above = @unsaved_above(reserved, image)
  moving = @history.pass_over(reserved, above, hop => wanted_target(@entries, hop) == reserved)
    else return reserved

  fresh = @reserve_before(reserved)
  @relink(moving, reserved, fresh)
  for edit link in image.links {
    if link.target == reserved { link.target = fresh }
  }

  fresh
}

// Moves those of these links that lead to a reserved entry to another with its key.
fn Session.relink(edit self, hops: Set<Hop>, from: Size, to: Size) {
  proved require have_same_key(@entries, from, to) and @entries[from].is_reserved()
  claim identical(@schema, old @schema) and @entries.size == (old @entries).size
  claim are_relinked(old @entries, @entries, from, to)

  for hop in hops {
    invariant are_relinked(old @entries, @entries, from, to)

    if wanted_target(@entries, hop) == from {
      @wanted_image(hop.record).links[hop.slot].target = to
    }
  }
}

// Adds an entry with a reserved one's key, which the key means for as long as it isn't deleted.
fn Session.reserve_before(edit self, reserved: Size) -> Size {
  proved require reserved < @entries.size and @entries[reserved].key is not none
  claim @only_reserves(old self) and result == (old @entries).size and @entries.size == result + 1
  claim have_same_key(@entries, reserved, result)

  index = @entries.size
  Entry { table, key, first, .. } = copy @entries[reserved]
  others =
    @holders_of(reserved).filter(holder => holder != reserved and not @entries[holder].is_gone())
  @holders[first] = others + [index, reserved]
  @entries.push(Entry { table, key, first })
  index
}

// The keys that a record's own comes from, each as its first entry, as far as they mean records
// that aren't stored. For a theme, those are the keys of its profile and of that profile's user.
// With no image, a key leads to whatever it means now.
// allow(may-not-terminate): each level is another table, since a schema has no loop of keys.
fn Session.unsaved_above(self, index: Size, image: Image?) -> List<Size> {
  some([:key_of(first)]) = @entries[index].key else return []
  table = @table_of(index)
  slot = table.slot_of(table.key_fields()[0]) else panic("the key is a reference")
  meant = if image is some(own) { own.links[slot].target } else { @holder(first, :wanted) }
  target = meant else return [first] + @unsaved_above(first, none)
  if @entries[target].stored is not none { return [] }
  [first] + @unsaved_above(target, @entries[target].wanted)
}

// Whether a record is new, and a stored one has its key or one that its key comes from.
fn Session.is_replacement(self, index: Size) -> Bool {
  entry = @entries[index]
  entry.stored is none
    and entry.key is not none
    and (@is_key_stored(index) or @unsaved_above(index, entry.wanted).any(at => @is_key_stored(at)))
}

// Whether an entry stands for a replacement that was dropped or never created, while a revert has
// given its key back to a record that isn't one.
fn Session.is_called_off(self, index: Size) -> Bool {
  claim if result {
    @entries[index].stored is none and @entries[index].wanted is none
  }

  entry = @entries[index]
  if entry.stored is not none or entry.wanted is not none { return false }
  holder = @holder(index, :wanted) else return false
  if not entry.is_gone() { return @entries[holder].stored is not none }
  @history.was_replacement(index)
    and @was_restored(index)
    and @entries[holder].wanted is not none
    and not @is_replacement(holder)
}

// Whether a revert has brought back a record with this one's key, or one that its key comes from.
fn Session.was_restored(self, index: Size) -> Bool {
  var first = @entries[index].first
  while not @history.was_restored(first) {
    some([:key_of(above)]) = @entries[first].key else return false
    first = above
  }

  true
}

// A reference in a key stays with its target. Only a new record's can move, if it meant a
// replacement that's called off or was passed over by one, and only to the record that the same
// value means now.
fn Session.check_key_reference(self, record: Record, field: Str, target: Size) fails Rejected {
  current = (@target(record, field) else panic("a key's references are required")).index
  if target == current { return }
  can_move = @entries[record.index].stored is none
    and @entries[target].wanted is not none
    and (@is_called_off(current) or @history.was_passed_over(current))
  if not can_move or @holder(current, :wanted) != target {
    fail rejected_field(@table_of(record.index), field, :fixed_key)
  }

  if @is_key_taken(record.index) {
    fail Rejected { subject: @name(record), reason: :duplicate_key }
  }
}
