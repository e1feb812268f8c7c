// Keys, and the index that finds a session's entries by them.

import ./value { Value }

// A key field that's a reference holds the first entry with its target's key, and not a value. So
// the key stays the same when the target's is generated, and whichever record has the target's key.
pub type KeyPart = bool(Bool) | int(Int) | text(Text) | bytes(List<u8>) | key_of(Size)
pub type Key = List<KeyPart>

// Null identifies nothing, and databases disagree about which floats are equal.
pub fn KeyPart.of_value(value: Value) -> KeyPart? {
  claim (result is none) == (value is :null | :float(_))
  claim if result is some(part) { part.plain_value() == value }

  match value {
    :bool(flag) => :bool(flag)
    :int(number) => :int(number)
    :text(text) => :text(text)
    :bytes(bytes) => :bytes(bytes)
    :null | :float(_) => none
  }
}

// The value that a part holds, unless it's a reference.
pub spec fn KeyPart.plain_value(self) -> Value? {
  match self {
    :bool(flag) => :bool(flag)
    :int(number) => :int(number)
    :text(text) => :text(text)
    :bytes(bytes) => :bytes(bytes)
    :key_of(_) => none
  }
}

pub type KeyIndex {
  // For a table and a key, the first entry that had it.
  pub readonly firsts: Map<(Size, Key), Size>,
  // The tables in which a key has been a whole number's text. No other has twins to look for.
  with_numerals: Set<Size>,
}

pub fn KeyIndex.new() -> KeyIndex { KeyIndex { firsts: Map(), with_numerals: Set() } }

// Returns a key's first entry, which is this one if the key is new.
pub fn KeyIndex.get_or_add(edit self, table: Size, key: Key, entry: Size) -> Size {
  first = copy @firsts.get_or_insert((table, key), entry)
  if first == entry { @note_numeral(table, key) }
  first
}

// Makes an entry the first with a key, whichever had it before.
pub fn KeyIndex.put(edit self, table: Size, key: Key, entry: Size) {
  @firsts[(table, key)] = entry
  @note_numeral(table, key)
}

fn KeyIndex.note_numeral(edit self, table: Size, key: Key) {
  if key is [part] and part is :text(_) and part.twin() is not none { @with_numerals.add(table) }
}

// The first entry whose key is this one's twin, as '7' is of 7 and 7 is of '7'.
pub fn KeyIndex.find_twin(self, table: Size, key: Key) -> Size? {
  if not @with_numerals.has(table) { return none }
  [part] = key else return none
  @firsts.get((table, [try part.twin()]))
}

// A whole number's plain decimal text, or the number that a text is that of.
fn KeyPart.twin(self) -> KeyPart? {
  match self {
    :int(number) => :text("{number}")
    :text(text) => {
      number = try text.to_int()
      if "{number}" == text { :int(number) } else { none }
    }
    :bool(_) | :bytes(_) | :key_of(_) => none
  }
}
