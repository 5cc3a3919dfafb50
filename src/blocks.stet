// The bytes that a store keeps for a chunk. README.md gives their layout. A block holds nothing
// that its digest doesn't cover, such as a level or a cut, so any damage shows in that very block.

import bytes { Anywhere, Bytes }
import cursor
import ./config { Config, Digest, Kind }
import ./encoding
import ./tree { Chunk, Entry }

pub fn encode<K: Copy + Owned, V: Copy + Owned>(
  chunk: Chunk<K, V>,
  config: Config<K, V>,
) -> List<u8> {
  var block = List<u8>()
  match chunk.body {
    :leaf(items) => {
      block.push(Kind.leaf.tag)
      for item in items {
        cursor.put_length_prefixed(edit block, config.encode_key(item.entry().key))
        cursor.put_length_prefixed(edit block, config.encode_value(item.entry().value))
      }
    }
    :branch(_, children) => {
      block.push(Kind.branch.tag)
      for child in children { block.extend(child.hashed()) }
    }
  }

  block
}

// These undo a config's encoders, and return none to refuse some bytes. They may be given any bytes
// at all, so they mustn't panic.
pub data Decoders<K, V> { decode_key: fn([u8]) -> K?, decode_value: fn([u8]) -> V? }

// Undoes the encoders of `Config.standard()`.
pub fn Decoders.standard<K: Bytes<Anywhere> + Owned, V: Bytes<Anywhere> + Owned>() -> Decoders<K, V> {
  Decoders { decode_key: encoding.decode, decode_value: encoding.decode }
}

// A branch's block only names its children, so it isn't a chunk until they're loaded too.
pub type Decoded<K: Copy + Owned, V: Copy + Owned> = leaf(Chunk<K, V>) | branch(List<Digest>)

// Returns none unless this config would write just these bytes under this digest.
pub fn decode<K: Copy + Owned, V: Copy + Owned>(
  block: [u8],
  digest: Digest,
  config: Config<K, V>,
  decoders: Decoders<K, V>,
) -> Decoded<K, V>? {
  claim if result is some(:leaf(leaf)) and tree.is_order(config) { leaf.is_subtree(config) }

  tag = try block.first()
  if tag == Kind.branch.tag {
    if config.hash(block) != digest { return none }
    return :branch(try digests_in(block[1..]))
  }

  if tag != Kind.leaf.tag { return none }
  leaf = try Chunk.leaf_of(try entries_in(block[1..], decoders), config)

  // A decoder may accept other bytes for a value than those that the digest covers.
  if leaf.digest == digest and encode(leaf, config) == block { :leaf(leaf) } else { none }
}

fn digests_in(body: [u8]) -> List<Digest>? {
  if body.is_empty() or body.size % 32 != 0 { return none }
  body.chunks(32).map(part => {
    var digest: Digest = [0; 32]
    for at, byte in part { digest[at] = byte }
    digest
  })
}

fn entries_in<K: Copy + Owned, V: Copy + Owned>(
  body: [u8],
  decoders: Decoders<K, V>,
) -> List<Entry<K, V>>? {
  var input = cursor.new(body), entries = List<Entry<K, V>>()
  while not input.is_at_end() {
    key = input.length_prefixed() catch _ { return none }
    value = input.length_prefixed() catch _ { return none }
    entries.push(Entry {
      key: try decoders.decode_key(key),
      value: try decoders.decode_value(value),
    })
  }

  entries
}
