// A sorted Set or Map is written as a list of its members' bytes. A `bytes.Unknown` would keep a
// newer type's as just that, and couldn't tell it from a real list of the same bytes. So an older
// type may keep neither: a load fails on such a list, and a save refuses it.

import ./flat
import ./parts { Lookahead }

// Whether the list that has just been opened could be a sorted Set or Map that isn't empty.
pub fn is_next<R: Lookahead>(input: R, count: Size) -> Bool {
  var offset = 0, previous: ([u8], Size)? = none
  for _ in 0..count {
    member = input.peek_raw(edit offset) else return false
    size = member_size(member) else return false
    if previous is some((before, size_before)) and (member < before or size != size_before) {
      return false
    }

    previous = (member, size)
  }

  count > 0
}

// It's 1 for bytes that could be a Set's item, and 2 for a Map's entry.
fn member_size(member: [u8]) -> Size? {
  var input = flat.Reader.new(member)
  {
    :list(size) = input.next() else return none
    if size is not 1 | 2 { return none }
    parts.walk(size, () => input.next().count())
    if input.is_at_end() { some(size) } else { none }
  } catch _ {
    none
  }
}
