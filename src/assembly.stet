// Puts a tree together from the leaves up, out of parts that nobody has vouched for. Each step
// refuses what the edits in tree.stet would never build.

part of tree

// The item whose rank ends this chunk. Only the last chunk of a level has none.
fn Chunk.ending(self) -> read Item<K, V>? {
  claim identical(result, @last_ranked())

  match @body {
    :leaf(items) => {
      last = try items.last()
      if last.rank > 0 { last } else { none }
    }
    :branch(_, children) => (try children.last()).ending()
  }
}

// Whether this chunk's first key, if it has one, is after `cut`.
fn Chunk.can_follow(self, cut: K, config: Config<K, V>) -> Bool {
  claim if result and @is_subtree(config) { @starts_after(cut, config) }

  proof if @is_subtree(config) {
    children_are_subtrees(self, config)

    // The first cut is a key of the first child.
    if @body is :branch([first, ..], children) {
      prove @is_right_at(first, config)
      prove children[0].item_at(first, config) is not none
      nothing_is_past_a_bound(children[0], cut, first, config)
    }
  }

  match @body {
    :leaf(items) => items.is_empty() or config.is_before(cut, items[0].entry().key)
    :branch(_, children) => children[0].can_follow(cut, config)
  }
}

// A root is the last chunk of its level, and has no level to spare.
pub fn Chunk.can_be_root(self) -> Bool {
  claim result == @is_root()

  @ending() is none and @body is not :branch([], _)
}

pub data EncodedEntry { key: [u8], value: [u8] }

// Returns none unless these are the very bytes of the entries of a leaf that has this digest.
pub fn Chunk.leaf_of(
  entries: [EncodedEntry],
  digest: Digest,
  config: Config<K, V>,
  decode: fn(EncodedEntry) -> Entry<K, V>?,
) -> Chunk<K, V>? {
  claim if result is some(leaf) and is_order(config) { leaf.is_subtree(config) }

  // This holds under any ordering at all.
  claim if result is some(leaf) {
    every item in leaf.items() { not config.is_before(item.entry().key, item.entry().key) }
  }

  // This comes before any decoding, since a value may take far more memory than its bytes do.
  digests = entries.map(encoded => config.entry_digest(encoded.key, encoded.value))
  if hash_digests(:leaf, digests, config) != digest { return none }

  var items = List<Item<K, V>>()
  items.reserve(entries.size)
  for at, encoded in entries {
    invariant items.size == at and every i in 0..at { digests[i] == items[i].digest }
    invariant every item in items { not config.is_before(item.entry().key, item.entry().key) }
    invariant are_fresh(items, config) and every i in 0..items.size - 1 { items[i].rank == 0 }
    invariant if is_order(config) { items_ascend(items, config) }

    entry = try decode(encoded)

    // A decoder may accept other bytes for an entry than those that it's encoded as.
    if config.encode_key(entry.key) != encoded.key { return none }
    if config.encode_value(entry.value) != encoded.value { return none }
    if config.is_before(entry.key, entry.key) { return none }
    if items.last() is some(previous) {
      if previous.rank > 0 or not config.is_before(previous.entry().key, entry.key) { return none }
    }

    items.push(Item {
      shared: Frozen.of(entry),
      rank: config.rank(encoded.key),
      digest: digests[at],
    })
  }

  leaf = Chunk<K, V> { level: 0, entry_count: items.size, body: :leaf(Frozen.of(items)), digest }
  prove if is_order(config) {
    leaf.is_ordered(config) and every key: K { leaf.is_right_at(key, config) }
  }

  leaf
}

// A branch that's still getting its children.
pub type PartialBranch<K: Copy + Owned, V: Copy + Owned> {
  cuts: List<K>,
  children: List<Chunk<K, V>>,
}

pub fn PartialBranch.new(take first: Chunk<K, V>) -> PartialBranch<K, V> {
  PartialBranch { cuts: [], children: [first] }
}

// Returns false if this child can't come next.
pub fn PartialBranch.add(edit self, take child: Chunk<K, V>, config: Config<K, V>) -> Bool {
  spec can_add = (old self).is_valid(config) and (old child).is_subtree(config)

  claim if can_add { @is_valid(config) }

  previous = @children[@children.size - 1]
  ending = previous.ending() else return false

  // A higher rank would end this branch too.
  if child.level != previous.level or ending.rank != child.level + 1 { return false }
  if not child.can_follow(ending.entry().key, config) { return false }
  proof if can_add {
    ending_is_last(previous, config)
    prove previous.is_cut_at(ending.entry().key, config)
    prove previous.is_right_at(ending.entry().key, config)
    prove previous.ends_by(ending.entry().key, config)
    if @cuts.last() is some(last) {
      nothing_is_past_a_bound(previous, last, ending.entry().key, config)
      prove config.is_before(last, ending.entry().key)
    }

    prove every cut in @cuts { config.is_before(cut, ending.entry().key) }
  }

  @cuts.push(ending.entry().key)
  @children.push(child)
  true
}

// Returns none if the branch can't end here.
pub fn PartialBranch.finish(take self, config: Config<K, V>) -> Chunk<K, V>? {
  spec partial = old self

  claim if result is some(branch) and partial.is_valid(config) { branch.is_subtree(config) }

  level = @children[0].level + 1
  var branch = Chunk<K, V> { level, body: :branch(Frozen.of(@cuts), Frozen.of(@children)) }
  if branch.ending() is some(ending) and ending.rank <= level { return none }
  proof if partial.is_valid(config) { branch_is_right(branch, partial, config) }
  spec unhashed = branch
  _ = branch.rehash(config)
  proof if partial.is_valid(config) { rehash_makes_subtree(branch, unhashed, config) }
  branch
}
