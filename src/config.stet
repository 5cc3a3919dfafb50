// What a user brings to a map: an ordering, a hash, and the bytes that stand for keys and values.

import bytes { Anywhere, Bytes }
import sha256
import splitmix
import ./encoding
import ./layouts
import ./save_check { SaveCheck }

pub type Digest = [u8; 32]

// With one part to a chunk, no level of the tree would be narrower than the one below it.
pub type ChunkSize = Int where it >= 2

pub const default_chunk_size = 16

pub data Config<K, V> {
  // A strict order, as `<` is. If neither of two keys is before the other, they're the same key.
  // Storing a key that's before itself panics, and nothing else about the order is checked.
  is_before: fn(K, K) -> Bool,

  // These have to give the same bytes for the same key or value, and other bytes for any other.
  encode_key: fn(K) -> List<u8>,
  encode_value: fn(V) -> List<u8>,

  // Diffs and merges trust equal digests, so they need this to resist collisions.
  hash: fn([u8]) -> Digest = sha256_of,

  // The average number of entries in a leaf, and of children in a branch.
  chunk_size: ChunkSize = default_chunk_size,

  // `Config.standard()` sets this. Leave it out, or as it is.
  save_check: SaveCheck<K, V> = SaveCheck.unchecked(),
}

// Orders keys by `<`, with any that hold a NaN last. It hashes Stet's binary format with SHA-256,
// after sorting each Map and Set.
pub fn Config.standard<K: Ordered + Bytes<Anywhere>, V: Bytes<Anywhere>>() -> Config<K, V> {
  Config<K, V> {
    is_before: is_less,
    encode_key: encoding.encode,
    encode_value: encoding.encode,
    save_check: SaveCheck.standard(),
  }
}

// `<` would tie a NaN with every number, and so make them all one key. A key that holds a NaN, even
// in a tuple or a list, is the only kind that differs from itself.
fn is_less<K: Ordered + Bytes<Anywhere>>(a: K, b: K) -> Bool {
  if not layouts.may_hold_nan<K> { return a < b }
  match (a == a, b == b) {
    (true, true) => a < b
    (true, false) => true
    (false, true) => false
    (false, false) => encoding.encode(a) < encoding.encode(b)
  }
}

fn sha256_of(message: [u8]) -> Digest { sha256.sha256(message) }

// Each message that's hashed starts with its kind's tag, so no entry can pass for a chunk.
pub table Kind | tag: u8 {
  key          | 0
  entry        | 1
  leaf         | 2
  branch       | 3
}

// Returns the digest of an entry, given its encoded key and value.
internal fn Config.entry_digest(self, key: [u8], value: [u8]) -> Digest {
  // The key's size tells ("ab", "c") from ("a", "bc").
  @hash(concat([[Kind.entry.tag], u64(key.size).le_bytes(), key, value]))
}

// A rank counts digits of a 64-bit number.
internal const max_rank = 64

// The boundary rule. Returns the number of levels, from the leaves up, at which a chunk ends after
// this encoded key. The value has no say, so changing one never reshapes the tree.
internal fn Config.rank(self, key: [u8]) -> Size {
  digest = @hash(concat([[Kind.key.tag], key]))

  // Every byte counts, so a shorter hash works however it's padded.
  var number: u64 = 0
  for at in 0..digest.size by 8 { number = splitmix.mix(number ^ digest.load_le64(at)) }
  trailing_top_digits(number, @chunk_size)
}

// Counts the trailing nines of a number, or their like in another base. One number in `base` has at
// least one, one in `base` of those has two, and so on.
fn trailing_top_digits(number: u64, base: ChunkSize) -> Size {
  var rest = number, count: Size = 0
  while rest % u64(base) == base - 1 {
    decreases rest

    rest /= u64(base)
    count += 1
  }

  count
}
