// The four changes that the history has to hear of. Each tells it, so the public calls only check
// their arguments, and then make one of these.

part of session

// Has a new record take a reserved entry.
fn Session.add_record(edit self, index: Size, take image: Image) {
  proved require @can_add(index, image)
  spec added = Entry { ..(old @entries)[index], wanted: old image, state: :editable }
  claim identical(@schema, old @schema)
  claim identical(@entries, (old @entries).with_item_at(index, added))

  edit entry = @entries[index]
  entry.wanted = image
  entry.state = :editable
  if @is_replacement(index) { @history.note_replacement(index) }
  for slot in 0..@table_of(index).references.size { @note_link(Hop { record: index, slot }) }
}

// Gives a link a target. That counts as a change even if it's the one that it had.
fn Session.set_link(edit self, hop: Hop, target: Size?) {
  proved require hop.record < @entries.size, @entries[hop.record].state is :editable
  proved require hop.slot < @table_of(hop.record).references.size, @keeps_own_key(hop, target)

  @wanted_image(hop.record).links[hop.slot].target = target
  @note_link(hop)
}

fn Session.remove_record(edit self, index: Size) {
  proved require index < @entries.size, @entries[index].state is :editable

  // A row that's loaded under its replacement isn't what any edit has meant by that key.
  if @history.has_waiting_links() and @holder(index, :wanted) == index {
    @history.note_delete(@entries[index].first)
  }

  edit entry = @entries[index]
  entry.wanted = none
  entry.state = :deleted
}

// Makes a changed or deleted record as it's stored.
fn Session.restore_record(edit self, index: Size) {
  proved require is_stored(@entries, index), @entries[index].state is not :key_alone

  if @entries[index].state is :deleted { @history.note_restored(@entries[index].first) }
  edit entry = @entries[index]
  entry.wanted = entry.stored
  entry.state = :editable
}

// A link waits if it leads to a key that comes from another, and that no record has yet.
fn Session.note_link(edit self, hop: Hop) {
  target = wanted_target(@entries, hop) else return
  entry = @entries[target]
  if entry.is_reserved() and entry.key_above() is not none { @history.note_waiting(hop, target) }
}

fn Session.wanted_image(self, index: Size) -> edit Image {
  @entries[index].wanted else panic("the record was checked to be editable")
}

fn wanted_target(entries: [Entry], hop: Hop) -> Size? {
  (try entries[hop.record].wanted).links[hop.slot].target
}
