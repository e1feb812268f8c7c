// What a session remembers of its edits since the last save. Its images only say how each record is
// now, which isn't enough to tell whether a reference was meant for a record or for its
// replacement.
//
// Records are known here by the indexes of their entries, and a key by the first entry that had it.

import ./ordering { Hop }

pub type History {
  // Time is counted in deletes.
  now: Size = 0,
  // For each key, when the record that it meant was last deleted.
  deleted_at: Map<Size, Size> = Map(),
  // For a reserved entry whose key is a reference, the links that were given it and when, oldest
  // first. Some may lead elsewhere by now.
  waiting: Map<Size, List<(Hop, Size)>> = Map(),
  // The records that were created as replacements, even if they're gone.
  replacements: Set<Size> = Set(),
  // Each key whose record a revert has brought back.
  restored: Set<Size> = Set(),
  // The reserved entries that kept their earlier referrers when a replacement took their key.
  passed_over: Set<Size> = Set(),
}

pub fn History.new() -> History { History {} }

pub fn History.note_waiting(edit self, hop: Hop, reserved: Size) {
  @waiting.get_or_insert(reserved, []).push((hop, @now))
}

pub fn History.note_delete(edit self, key: Size) {
  @now += 1
  @deleted_at[key] = @now
}

pub fn History.note_replacement(edit self, record: Size) { @replacements.add(record) }
pub fn History.note_restored(edit self, key: Size) { @restored.add(key) }

pub fn History.has_waiting_links(self) -> Bool { not @waiting.is_empty() }
pub fn History.is_awaited(self, reserved: Size) -> Bool { @waiting.has(reserved) }
pub fn History.was_replacement(self, record: Size) -> Bool { @replacements.has(record) }
pub fn History.was_restored(self, key: Size) -> Bool { @restored.has(key) }
pub fn History.was_passed_over(self, reserved: Size) -> Bool { @passed_over.has(reserved) }

// Sorts out the links that wait on a reserved entry, now that a record is created with its key. One
// that was given before the last delete of any of these `keys` has to stay behind. If any does, the
// entry is passed over, and this returns the other links, which have to move.
pub fn History.pass_over(
  edit self,
  reserved: Size,
  keys: [Size],
  still_waits: fn(Hop) -> Bool,
) -> Set<Hop>? {
  var waiting = try @waiting.swap_remove(reserved)
  since = keys.filter_map(key => @deleted_at.get(key)).max() else 0

  // This stops at the first link that stays, so no create looks at those twice.
  var moving = Set<Hop>()
  while waiting.last() is some((hop, given_at)) {
    if still_waits(hop) and not moving.has(hop) {
      if given_at < since { break }
      moving.add(hop)
    }

    _ = waiting.pop()
  }

  if waiting.is_empty() { return none }
  @waiting[reserved] = waiting
  @passed_over.add(reserved)
  moving
}
