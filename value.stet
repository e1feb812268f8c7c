// The values that a record's fields hold.

import codec

pub type Value = null | bool(Bool) | int(Int) | float(F64) | text(Text) | bytes(List<u8>)

// A field's name and its value.
pub type Field = (Text, Value)

// Shows a value much as SQL would. This is for people to read, and not for building a statement.
pub Value is Shown {
  fn text(self) -> Text {
    match self {
      :null => "null"
      :bool(flag) => "{flag}"
      :int(number) => "{number}"
      :float(number) => "{number}"
      :text(text) => "'{text.replace("'", "''")}'"
      :bytes(bytes) => "x'{codec.hex(bytes)}'"
    }
  }
}

// Whether writing one value over the other would change nothing. Floats are compared by their bits,
// since with `==` a NaN would be written at every save, and a change from 0 to -0 would be lost.
pub fn Value.is_same_as(self, other: Value) -> Bool {
  claim result == identical(self, other)

  if self is :float(a) and other is :float(b) { a.bits() == b.bits() } else { self == other }
}
