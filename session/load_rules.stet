// The terms for the claims in loading.stet. None of this is compiled.

part of session

// After a load, the stored image is the fresh row, and any older fields that the row leaves out.
spec fn takes_in(fresh: Image, before: Image, after: Image) -> Bool {
  after.links == fresh.links and every field: Text {
    identical(after.values.get(field), fresh.values.get(field) else before.values.get(field))
  }
}

// After a load, the wanted image has each of its edits still, and otherwise follows the fresh row.
spec fn keeps_edits(fresh: Image, stored: Image, before: Image, after: Image) -> Bool {
  after.links.size == before.links.size
    and (every slot in 0..min(fresh.links.size, min(stored.links.size, before.links.size)) {
      link = before.links[slot]
      after.links[slot] == if link != stored.links[slot] { link } else { fresh.links[slot] }
    })
    and every field: Text {
      held = before.values.get(field)
      identical(
        after.values.get(field),
        if is_edited(stored, before, field) { held } else { fresh.values.get(field) else held },
      )
    }
}

// What the caller asked for still stands: a delete, and each edit.
spec fn keeps_changes(was: Entry, now: Entry) -> Bool {
  before = was.wanted else return was.stored is none or now.wanted is none
  after = now.wanted else return false
  stored = was.stored else return false
  after.links.size == before.links.size
    and (every slot, link in before.links {
      if stored.links.get(slot) != link { after.links[slot] == link }
    })
    and every field: Text {
      not is_edited(stored, before, field)
        or identical(after.values.get(field), before.values.get(field))
    }
}

// Whether a record is stored, or is on its way to being noted as stored.
spec fn is_covered(entries: [Entry], found: [(Size, Image)], waiting: [Size], index: Size) -> Bool {
  is_stored(entries, index) or waiting.has(index) or any (other, _) in found { other == index }
}
