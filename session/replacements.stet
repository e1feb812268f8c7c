// Tells which references mean a replacement, and which of those in a key may be set again.
//
// A delete moves its key on to another entry at once. It can't do that for the keys that come from
// its own, such as that of its profile, since an unloaded profile may exist or not. All references
// to such a key wait on one reserved entry, and are only told apart when a record is created there.

part of session

// Returns the entry for a new record whose key is reserved. That's the reserved one, unless a link
// to it dates from before the delete of a record that the key comes from. Such links then keep it,
// for the old record to be loaded into, and the others are moved to a fresh entry.
fn Session.leave_earlier_links_behind(edit self, reserved: Size, edit image: Image) -> Size {
  proved require reserved < @entries.size
    and @entries[reserved].is_reserved()
    and @entries[reserved].key is not none
  claim have_same_key(@entries, reserved, result) and @entries[result].is_reserved()
  claim identical(@schema, old @schema) and are_relinked(old @entries, @entries, reserved, result)
  claim is_relinked(old image, image, reserved, result)
  claim if result == reserved {
    identical(@entries, old @entries)
  } else {
    result >= (old @entries).size
  }

  if not @history.is_awaited(reserved) { return reserved }
  above = @unsaved_above(reserved, image)
  moving = @history.pass_over(reserved, above, hop => wanted_target(@entries, hop) == reserved)
    else return reserved

  fresh = @reserve_before(reserved)
  @relink(moving, reserved, fresh)
  for edit link in image.links {
    if link.target == reserved { link.target = fresh }
  }

  fresh
}

// Moves those of these links that lead to a reserved entry to another with its key.
fn Session.relink(edit self, hops: Set<Hop>, from: Size, to: Size) {
  proved require have_same_key(@entries, from, to) and @entries[from].is_reserved()
  claim identical(@schema, old @schema) and @entries.size == (old @entries).size
  claim are_relinked(old @entries, @entries, from, to)

  for hop in hops {
    invariant are_relinked(old @entries, @entries, from, to)

    if wanted_target(@entries, hop) == from {
      @wanted_image(hop.record).links[hop.slot].target = to
    }
  }
}

// Adds an entry with a reserved one's key, which the key means for as long as it isn't deleted.
fn Session.reserve_before(edit self, reserved: Size) -> Size {
  proved require reserved < @entries.size and @entries[reserved].key is not none
  claim @only_reserves(old self) and result == (old @entries).size and @entries.size == result + 1
  claim have_same_key(@entries, reserved, result)

  index = @entries.size
  Entry { table, key, first, .. } = copy @entries[reserved]
  others =
    @holders_of(reserved).filter(holder => holder != reserved and not @entries[holder].is_gone())
  @holders[first] = others + [index, reserved]
  @entries.push(Entry { table, key, first })
  index
}

// The keys above a record's own, as far as they mean records that aren't stored. A key means the
// record that the one below it links to, or whatever it means now if there's no record below.
fn Session.unsaved_above(self, index: Size, image: Image?) -> List<Size> {
  var keys = List<Size>(), linked = @target_of_key(index, image)
  for key in @keys_above(index) {
    meant = linked else @holder(key, :wanted)
    if meant is some(at) and @entries[at].stored is not none { break }
    keys.push(key)
    linked = if meant is some(at) { @target_of_key(at, @entries[at].wanted) } else { none }
  }

  keys
}

// Where an image's key leads, if its entry's key is just a reference.
fn Session.target_of_key(self, index: Size, image: Image?) -> Size? {
  if @entries[index].key_above() is none { return none }
  links = (try image).links
  table = @table_of(index)
  links[table.slot_of(table.key_fields()[0]) else panic("the key is a reference")].target
}

// Whether a record is new, and a stored one has its key or one that its key comes from.
fn Session.is_replacement(self, index: Size) -> Bool {
  entry = @entries[index]
  entry.stored is none
    and entry.key is not none
    and (@is_key_stored(index) or @unsaved_above(index, entry.wanted).any(at => @is_key_stored(at)))
}

// Whether an entry stands for a replacement that was dropped or never created, while a revert has
// given its key back to a record that isn't one.
fn Session.is_called_off(self, index: Size) -> Bool {
  claim if result {
    @entries[index].stored is none and @entries[index].wanted is none
  }

  entry = @entries[index]
  if entry.stored is not none or entry.wanted is not none { return false }
  holder = @holder(index, :wanted) else return false

  // The entry was reserved while its key was free, for a replacement that was never created. Only a
  // revert can have put a stored record ahead of it.
  if not entry.is_gone() { return @entries[holder].stored is not none }

  // Any other new record that was dropped is just missing, whatever has its key now.
  if not @history.was_replacement(index) { return false }

  // So is a replacement until there's been a revert, though a row with its key may have been
  // loaded.
  if not @was_restored(index) { return false }

  // If the key is only reserved, setting a reference again wouldn't give it a target.
  if @entries[holder].wanted is none { return false }

  // If another replacement has the key, the old record is still being replaced.
  not @is_replacement(holder)
}

// Whether a revert has brought back a record with this one's key, or one that its key comes from.
fn Session.was_restored(self, index: Size) -> Bool {
  @history.was_restored(@entries[index].first)
    or @keys_above(index).any(key => @history.was_restored(key))
}

// A reference in a key stays with its target. Only a new record's can move, if it meant a
// replacement that's called off or was passed over by one, and only to the record that the same
// value means now.
fn Session.check_key_reference(self, record: Record, field: Str, target: Size) fails Rejected {
  current = (@target(record, field) else panic("a key's references are required")).index
  if target == current { return }
  can_move = @entries[record.index].stored is none
    and @entries[target].wanted is not none
    and (@is_called_off(current) or @history.was_passed_over(current))
  if not can_move or @holder(current, :wanted) != target {
    fail rejected_field(@table_of(record.index), field, :fixed_key)
  }

  if @is_key_taken(record.index) {
    fail Rejected { subject: @name(record), reason: :duplicate_key }
  }
}
