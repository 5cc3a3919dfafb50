// Writes the chunks of a tree that a store lacks.

import ../prolly { Unloadable }
import ./blocks
import ./config { Config, Digest }
import ./tree { Chunk }

// What a save needs of a place that keeps blocks of bytes under digests.
pub trait Store {
  type Failure

  has(edit self, digest: Digest) -> Bool fails Self.Failure

  // This has to keep the whole block or none of it, and never lose it while keeping a later one.
  write(edit self, digest: Digest, take block: List<u8>) fails Self.Failure
}

pub fn save<K: Copy + Owned, V: Copy + Owned, S: Store>(
  chunk: Chunk<K, V>,
  config: Config<K, V>,
  edit store: S,
  edit written: Set<Digest>,
) fails Unloadable<K> | S.Failure {
  digest = chunk.hashed()
  if store.has(digest) { return }

  // The children go first. So wherever a save stops, a store that has a chunk has all beneath it.
  for child in chunk.children() {
    // allow(may-not-terminate): each call is a level lower, and no rank is above 64.
    save(child, config, edit store, edit written)
  }

  // Under a weak hash, one of those may have taken this chunk's digest.
  if written.add(digest) { store.write(digest, blocks.encode(chunk, config)) }
}
