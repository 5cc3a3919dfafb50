// The prolly tree. Entries are in the leaves, at level 0. At each level, a chunk ends after every
// key whose rank is above that level, and the level's last chunk has whatever is left, which may be
// no entries at all. The root is at the lowest level that has just one chunk. None of that depends
// on the order of the edits, so neither does the tree.
//
// An edit only clears the digests on its path, and `rehash` fills them in. So a batch of edits
// hashes each chunk once.

import ./config { Config, Digest, Kind }

pub data Entry<K: Copy + Owned, V: Copy + Owned> { key: K, value: V }

// An entry and its hashes. Copying a leaf copies no key or value, and rehashing it reads none.
pub data Item<K: Copy + Owned, V: Copy + Owned> {
  shared: Frozen<Entry<K, V>>,
  rank: Size,
  digest: Digest,
}

pub data Chunk<K: Copy + Owned, V: Copy + Owned> {
  level: Size,
  body: Body<K, V>,
  digest: Digest? = none,
}

// A branch's keys are its cuts: the key that ends each of its children but the last.
pub type Body<K: Copy + Owned, V: Copy + Owned> =
  | leaf(Frozen<List<Item<K, V>>>)
  | branch(Frozen<List<K>>, Frozen<List<Chunk<K, V>>>)

pub fn Item.new(take entry: Entry<K, V>, config: Config<K, V>) -> Item<K, V> {
  key = config.encode_key(entry.key)
  digest = config.entry_digest(key, config.encode_value(entry.value))
  Item { shared: Frozen.of(entry), rank: config.rank(key), digest }
}

pub fn Item.entry(self) -> read Entry<K, V> { @shared }

// Whether this item's key and value are encoded as the same bytes as those of `entry`.
pub fn Item.holds(self, entry: Entry<K, V>, config: Config<K, V>) -> Bool {
  config.encode_key(@entry().key) == config.encode_key(entry.key)
    and config.encode_value(@entry().value) == config.encode_value(entry.value)
}

// This only copies the value if another version of the map still has it.
pub fn Item.into_value(take self) -> V { @shared.into_owned().value }

pub fn Chunk.empty() -> Chunk<K, V> { Chunk { level: 0, body: :leaf(Frozen.of(List())) } }

// Returns where `key` is or would go among a leaf's items.
fn item_index<K: Copy + Owned, V: Copy + Owned>(
  items: [Item<K, V>],
  key: K,
  config: Config<K, V>,
) -> Size {
  items.partition_point(item => config.is_before(item.entry().key, key))
}

// Returns which of a branch's children `key` belongs in.
fn child_index<K: Copy + Owned, V: Copy + Owned>(cuts: [K], key: K, config: Config<K, V>) -> Size {
  cuts.partition_point(cut => config.is_before(cut, key))
}

pub fn Chunk.find(self, key: K, config: Config<K, V>) -> read Item<K, V>? {
  from self

  match @body {
    :leaf(items) => {
      item = try items.get(item_index(items, key, config))
      if config.is_before(key, item.entry().key) { none } else { item }
    }
    :branch(cuts, children) => children[child_index(cuts, key, config)].find(key, config)
  }
}

// Adds an item to the tree that this is the root of. Its key mustn't be there already.
pub fn Chunk.insert(edit self, item: Item<K, V>, config: Config<K, V>) {
  while @level < item.rank {
    self = Chunk { level: @level + 1, body: :branch(Frozen.of(List()), Frozen.of([self].list())) }
  }

  @insert_below(item, config)
}

// Adds an item, and makes the cuts that it calls for inside this chunk.
fn Chunk.insert_below(edit self, item: Item<K, V>, config: Config<K, V>) {
  key = item.entry().key
  @digest = none
  match edit @body {
    :leaf(items) => {
      at = item_index(items, key, config)
      items.edit_value(list => list.insert(at, item))
    }
    :branch(cuts, children) => {
      at = child_index(cuts, key, config)
      children.edit_value(list => list[at].insert_below(item, config))
      if item.rank >= @level {
        rest = children.edit_value(list => list[at].split_after(key, config))
        children.edit_value(list => list.insert(at + 1, rest))
        cuts.edit_value(list => list.insert(at, key))
      }
    }
  }
}

// Ends this chunk at `key`, which is one of its items or cuts, and returns the rest.
fn Chunk.split_after(edit self, key: K, config: Config<K, V>) -> Chunk<K, V> {
  @digest = none
  match edit @body {
    :leaf(items) => {
      at = item_index(items, key, config)
      Chunk { level: @level, body: :leaf(split_off(edit items, at + 1)) }
    }
    :branch(cuts, children) => {
      at = child_index(cuts, key, config)
      later_cuts = split_off(edit cuts, at + 1)
      cuts.edit_value(list => list.truncate(at))
      Chunk { level: @level, body: :branch(later_cuts, split_off(edit children, at + 1)) }
    }
  }
}

fn split_off<T: Copy + Owned>(edit parts: Frozen<List<T>>, at: Size) -> Frozen<List<T>> {
  Frozen.of(parts.edit_value(list => list.split_off(at)))
}

// Removes a key from the tree that this is the root of. The key has to be there.
pub fn Chunk.remove(edit self, key: K, config: Config<K, V>) {
  @remove_below(key, config)
  while @body is :branch(_, [only]) { self = copy only }
}

// Removes a key, and undoes the cuts that it made inside this chunk.
fn Chunk.remove_below(edit self, key: K, config: Config<K, V>) {
  @digest = none
  match edit @body {
    :leaf(items) => {
      at = item_index(items, key, config)
      items.edit_value(list => { _ = list.remove(at) })
    }
    :branch(cuts, children) => {
      at = child_index(cuts, key, config)
      if at < cuts.size and not config.is_before(key, cuts[at]) {
        cut = cuts.edit_value(list => list.remove(at))
        rest = children.edit_value(list => list.remove(at + 1))
        children.edit_value(list => list[at].join(cut, rest))
      }

      children.edit_value(list => list[at].remove_below(key, config))
    }
  }
}

// Undoes `rest = split_after(cut)`.
fn Chunk.join(edit self, cut: K, rest: Chunk<K, V>) {
  @digest = none
  match edit @body {
    :leaf(items) => {
      :leaf(later_items) = rest.body else panic("a leaf's sibling is a leaf")
      items.edit_value(list => list.extend(later_items))
    }
    :branch(cuts, children) => {
      :branch(later_cuts, later_children) = rest.body else panic("a branch's sibling is a branch")
      cuts.edit_value(list => list.push(cut))
      cuts.edit_value(list => list.extend(later_cuts))
      children.edit_value(list => list.extend(later_children))
    }
  }
}

// Fills in the digests that edits have cleared, and returns this chunk's.
pub fn Chunk.rehash(edit self, config: Config<K, V>) -> Digest {
  if @digest is some(digest) { return digest }

  var message = List<u8>()
  match edit @body {
    :leaf(items) => {
      message.reserve(1 + 32 * items.size)
      message.push(Kind.leaf.tag)
      for item in items { message.extend(item.digest) }
    }
    :branch(_, children) => {
      message.reserve(1 + 32 * children.size)
      message.push(Kind.branch.tag)
      children.edit_value(list => {
        for edit child in list { message.extend(child.rehash(config)) }
      })
    }
  }

  digest = config.hash(message)
  @digest = digest
  digest
}
