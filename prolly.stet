// A persistent ordered map whose tree depends only on its entries, and not on how they got there.

pub module

import ./src/config as configs
import ./src/tree { Chunk, Item }

pub type Config<K, V> = configs.Config<K, V>
pub type ChunkSize = configs.ChunkSize
pub type Digest = configs.Digest
pub type Entry<K: Copy + Owned, V: Copy + Owned> = tree.Entry<K, V>

// Copying a map takes constant time, and the copies share every chunk that neither has changed.
pub type ProllyMap<K: Copy + Owned, V: Copy + Owned> {
  // The root digest. It's the same for any two maps that have the same config and entries.
  pub readonly digest: Digest,
  pub readonly size: Size,
  pub readonly config: Config<K, V>,
  root: Chunk<K, V>,
}

pub fn ProllyMap.new(take config: Config<K, V>) -> ProllyMap<K, V> {
  var root = Chunk<K, V>.empty()
  digest = root.rehash(config)
  ProllyMap { digest, size: 0, config, root }
}

pub fn ProllyMap.is_empty(self) -> Bool { @size == 0 }

pub fn ProllyMap.get(self, key: K) -> read V? {
  from self

  (try @root.find(key, @config)).entry().value
}

pub fn ProllyMap.has(self, key: K) -> Bool { @root.find(key, @config) is not none }
