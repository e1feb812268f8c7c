// The terms that the session's claims are stated in. None of this is compiled.

part of session

// The value that a part holds, unless it's a reference.
spec fn KeyPart.plain_value(self) -> Value? {
  match self {
    :bool(flag) => :bool(flag)
    :int(number) => :int(number)
    :text(text) => :text(text)
    :bytes(bytes) => :bytes(bytes)
    :key_of(_) => none
  }
}

// Whether a plain field has a pending change. Floats are the same only if their bits are.
spec fn is_edited(stored: Image, wanted: Image, field: Text) -> Bool {
  wanted.values.has(field) and not identical(wanted.values.get(field), stored.values.get(field))
}

// After a load, the stored image is the fresh row, and any older fields that the row leaves out.
spec fn takes_in(fresh: Image, before: Image, after: Image) -> Bool {
  after.links == fresh.links and every field: Text {
    identical(after.values.get(field), fresh.values.get(field) else before.values.get(field))
  }
}

// After a load, the wanted image has each of its edits still, and otherwise follows the fresh row.
spec fn keeps_edits(fresh: Image, stored: Image, before: Image, after: Image) -> Bool {
  after.links.size == before.links.size
    and (every slot in 0..min(fresh.links.size, min(stored.links.size, before.links.size)) {
      link = before.links[slot]
      after.links[slot] == if link != stored.links[slot] { link } else { fresh.links[slot] }
    })
    and every field: Text {
      held = before.values.get(field)
      identical(
        after.values.get(field),
        if is_edited(stored, before, field) { held } else { fresh.values.get(field) else held },
      )
    }
}
