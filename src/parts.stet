// In the binary format and the flat one, a value is one part, followed by the values inside it.

pub data Malformed {}

// These are the cases of a `bytes.Tree`, without what's inside them.
pub type Part =
  | absent
  | int(Int)
  | large(u64)
  | f32(F32)
  | f64(F64)
  | raw([u8])
  | list(Size)
  | record(List<u16>)
  | case(u16, Size)

// How many values are directly inside it.
pub fn Part.count(self) -> Size {
  match self {
    :list(count) | :case(_, count) => count
    :record(names) => names.size
    else => 0
  }
}

// A reader of either format, which can look at a list's items before it reads them.
pub trait Lookahead {
  // Returns the text or bytes that are `offset` bytes ahead, and moves `offset` past them. It's
  // none if the item there is of another kind.
  peek_raw(self, edit offset: Int) -> [u8]?
}

// Goes through `count` whole values. `read_part` deals with the next part, and returns how many
// values inside that are still to be read. This only counts those, and doesn't recurse, since
// what's kept or forged may nest to any depth, and Wasm has little stack.
pub fn walk<E>(count: Size, read_part: fn() -> Size fails E) fails E {
  var values_left: Int = count

  // allow(may-not-terminate): each turn reads more of the input.
  while values_left > 0 { values_left += read_part() - 1 }
}
