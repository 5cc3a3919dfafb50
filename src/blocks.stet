// The bytes that a store keeps for a chunk. README.md gives their layout. A block holds nothing
// that its digest doesn't cover, such as a level or a cut, so any damage shows in that very block.

import cursor
import ./config { Config, Kind }
import ./tree { Chunk }

pub fn encode<K: Copy + Owned, V: Copy + Owned>(
  chunk: Chunk<K, V>,
  config: Config<K, V>,
) -> List<u8> {
  var block = List<u8>()
  match chunk.body {
    :leaf(items) => {
      block.push(Kind.leaf.tag)
      for item in items {
        cursor.put_length_prefixed(edit block, config.encode_key(item.entry().key))
        cursor.put_length_prefixed(edit block, config.encode_value(item.entry().value))
      }
    }
    :branch(_, children) => {
      block.push(Kind.branch.tag)
      for child in children { block.extend(child.hashed()) }
    }
  }

  block
}
