// Keeps a session from knowing both 7 and '7' as stored keys of one table. The database may take
// them for one row, and then a reference to one wouldn't protect the other from a delete.

part of session

// Checks each key that's about to count as stored: an entry's own, and those of its links' targets.
fn Session.check_twins(self, index: Size, links: Links) fails Rejected {
  table = @table_of(index)
  for slot, link in links {
    if link.target is some(target) and @clashing_twins(target, index, links) is some(twins) {
      fail rejected_field(table, "{table.references[slot].field} ({twins})", :number_and_text)
    }
  }

  if @clashing_twins(index, index, links) is some(twins) {
    fail rejected_field(table, "{table.key_fields()[0]} ({twins})", :number_and_text)
  }
}

// Shows an entry's key and its twin, if the twin is stored or comes in this row or its links.
fn Session.clashing_twins(self, index: Size, row: Size, links: Links) -> Text? {
  origin = @key_origin(index)
  twin = try @by_key.find_twin(@entries[origin].table, try @entries[origin].key)
  is_given =
    ([row] + links.filter_map(link => link.target)).any(other => @key_origin(other) == twin)
  if not is_given and not @is_key_stored(twin) { return none }
  "{@planned_value(:key_of(origin))} and {@planned_value(:key_of(twin))}"
}

// The first entry with the key at the top of this one's chain, which may be its own. A record is
// only stored if one with that key is.
fn Session.key_origin(self, index: Size) -> Size {
  @keys_above(index).last() else @entries[index].first
}
