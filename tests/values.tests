// Types of values that several files of tests use.
import bytes { Anywhere, Bytes }
import format

// Its layout doesn't say what it's written as.
pub data ByHand<T> { inner: T }

pub ByHand<T: Bytes<Anywhere> + Owned> is Bytes<Anywhere> {
  fn put_to(self, edit out: bytes.Out, depth: format.Levels) { @inner.put_to(edit out, depth) }

  fn get_from<I: format.Reader of bytes.In>(edit input: I, depth: format.Levels) -> ByHand<T>? {
    ByHand { inner: try T.get_from(edit input, depth) }
  }
}

// An older build's record and variant, which keep what they don't know.
pub data Older is Bytes { tags: Set<Int>, rest: bytes.Unknown }

pub type OlderCase = plain(Set<Int>) | other(bytes.Unknown)
pub OlderCase is Bytes

// A newer build has added a T to each.
pub data Added<T> { tags: Set<Int>, added: T }
pub Added<T: Bytes<For>> is Bytes

pub type NewerCase<T> = plain(Set<Int>) | added(T)
pub NewerCase<T: Bytes<For>> is Bytes

// What one build reads when another sends it a value, without going through a map.
pub fn passed_on_as<To: Owned + Bytes<Anywhere>, From: Bytes<Anywhere>>(value: From) -> To? {
  bytes.try_decode<To>(bytes.encode(value))
}

// The same, for a type that has an Unknown, and so can't refuse.
pub fn kept_as<Old: Owned + Bytes<Anywhere>, New: Bytes<Anywhere>>(value: New) -> Old {
  passed_on_as<Old, New>(value) else panic("an Unknown keeps what's new")
}
