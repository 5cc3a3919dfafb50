// Writes the chunks of a tree that a store lacks. This is a part of the public module so that it
// can declare `Unloadable` there. Behind an alias, callers would have to spell out its key's type.

part of prolly

// What a save needs of a place that keeps blocks of bytes under digests.
pub trait Store {
  type Failure

  has(edit self, digest: Digest) -> Bool fails Self.Failure

  // This has to keep the whole block or none of it, and never lose it while keeping a later one.
  write(edit self, digest: Digest, take block: List<u8>) fails Self.Failure
}

// A load couldn't read back the entry that has this key.
pub data Unloadable<K: Owned> { key: K, obstacle: Obstacle }

Unloadable<K: Owned> is Shown {
  fn text(self) -> LogLine {
    match @obstacle {
      :own_code => "an entry wouldn't load, so it can't be saved: a load reorders each Map and Set, and its type's own condition or reading code then refuses it, or reads something else"
      :kept_lookalike => "an entry wouldn't load, so it can't be saved: a `bytes.Unknown` in it keeps a list that a load couldn't tell from a sorted Map or Set"
    }
  }
}

fn save_chunk<K: Copy + Owned, V: Copy + Owned, S: Store>(
  chunk: Chunk<K, V>,
  config: Config<K, V>,
  edit store: S,
  edit written: Set<Digest>,
) fails Unloadable<K> | S.Failure {
  digest = chunk.hashed()
  if store.has(digest) { return }

  // The children go first. So wherever a save stops, a store that has a chunk has all beneath it.
  for child in chunk.children() {
    // allow(may-not-terminate): each call is a level lower, and no rank is above 64.
    save_chunk(child, config, edit store, edit written)
  }

  // Under a weak hash, one of those may have taken this chunk's digest.
  if not written.add(digest) { return }
  block = blocks.encode(chunk, entry => {
    save_check.encode_entry(config, entry.key, entry.value) catch obstacle {
      fail Unloadable { key: entry.key, obstacle }
    }
  })

  store.write(digest, block)
}
