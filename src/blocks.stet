// The bytes that a store keeps for a chunk. README.md gives their layout. A block holds nothing
// that its digest doesn't cover, such as a level or a cut, so any damage shows in that very block.

import bytes { Anywhere, Bytes }
import cursor { Cursor }
import ./config { Config, Digest, Kind }
import ./encoding
import ./tree { Chunk, EncodedEntry, Entry }

// `encode_entry` gives the bytes of an entry's key and value.
pub fn encode<K: Copy + Owned, V: Copy + Owned, E>(
  chunk: Chunk<K, V>,
  encode_entry: fn(Entry<K, V>) -> (List<u8>, List<u8>) fails E,
) -> List<u8> fails E {
  var block = List<u8>()
  match chunk.body {
    :leaf(items) => {
      block.reserve(1 + 8 * items.size)  // Few entries are smaller, and growing is slow.
      block.push(Kind.leaf.tag)
      for item in items {
        (key, value) = encode_entry(item.entry())
        cursor.put_length_prefixed(edit block, key)
        cursor.put_length_prefixed(edit block, value)
      }
    }
    :branch(_, children) => {
      block.reserve(1 + 32 * children.size)
      block.push(Kind.branch.tag)
      for child in children { block.extend(child.hashed()) }
    }
  }

  block
}

// These undo a config's encoders, and return none to refuse some bytes. They may be given any bytes
// at all, so they mustn't panic.
pub data Decoders<K, V> { decode_key: fn([u8]) -> K?, decode_value: fn([u8]) -> V? }

// Undoes the encoders of `Config.standard()`.
pub fn Decoders.standard<K: Bytes<Anywhere> + Owned, V: Bytes<Anywhere> + Owned>() -> Decoders<K, V> {
  Decoders { decode_key: encoding.decode, decode_value: encoding.decode }
}

// A branch's block only names its children, so it isn't a chunk until they're loaded too.
pub type Decoded<K: Copy + Owned, V: Copy + Owned> = leaf(Chunk<K, V>) | branch(List<Digest>)

// Returns none unless this config would write just these bytes under this digest.
pub fn decode<K: Copy + Owned, V: Copy + Owned>(
  block: [u8],
  digest: Digest,
  config: Config<K, V>,
  decoders: Decoders<K, V>,
) -> Decoded<K, V>? {
  claim if result is some(:leaf(leaf)) and tree.is_order(config) { leaf.is_subtree(config) }

  tag = try block.first()
  if tag == Kind.branch.tag {
    if config.hash(block) != digest { return none }
    return :branch(try digests_in(block[1..]))
  }

  if tag != Kind.leaf.tag { return none }
  :leaf(try Chunk.leaf_of(try entries_in(block[1..]), digest, config, encoded => {
    Entry {
      key: try decoders.decode_key(encoded.key),
      value: try decoders.decode_value(encoded.value),
    }
  }))
}

fn digests_in(body: [u8]) -> List<Digest>? {
  if body.is_empty() or body.size % 32 != 0 { return none }
  body.chunks(32).map(part => {
    var digest: Digest = [0; 32]
    for at, byte in part { digest[at] = byte }
    digest
  })
}

fn entries_in(body: [u8]) -> List<EncodedEntry>? {
  var input = cursor.new(body), entries = List<EncodedEntry>()
  while not input.is_at_end() {
    key = try sized_part(edit input)
    value = try sized_part(edit input)
    entries.push(EncodedEntry { key, value })
  }

  entries
}

// No digest covers how a size is written, so only its shortest form is valid. A longer one ends
// with a zero.
fn sized_part(edit input: Cursor) -> [u8]? {
  from input

  before = input.rest
  part = input.length_prefixed() catch _ { return none }
  prefix_size = before.size - input.remaining() - part.size
  if prefix_size > 1 and before[prefix_size - 1] == 0 { none } else { part }
}
