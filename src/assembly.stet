// Puts a tree together from the leaves up, out of parts that nobody has vouched for. Each step
// refuses what the edits in tree.stet would never build.

part of tree

// The item whose rank ends this chunk. Only the last chunk of a level has none.
fn Chunk.ending(self) -> read Item<K, V>? {
  match @body {
    :leaf(items) => {
      last = try items.last()
      if last.rank > 0 { last } else { none }
    }
    :branch(_, children) => (try children.last()).ending()
  }
}

// Whether this chunk's first key, if it has one, is after `cut`.
fn Chunk.can_follow(self, cut: K, config: Config<K, V>) -> Bool {
  match @body {
    :leaf(items) => items.is_empty() or config.is_before(cut, items[0].entry().key)
    :branch(_, children) => children[0].can_follow(cut, config)
  }
}

// A root is the last chunk of its level, and has no level to spare.
pub fn Chunk.can_be_root(self) -> Bool { @ending() is none and @body is not :branch([], _) }

pub fn Chunk.leaf_of(take entries: List<Entry<K, V>>, config: Config<K, V>) -> Chunk<K, V>? {
  var items = List<Item<K, V>>()
  items.reserve(entries.size)
  for entry in take entries {
    if config.is_before(entry.key, entry.key) { return none }
    if items.last() is some(previous) {
      if previous.rank > 0 or not config.is_before(previous.entry().key, entry.key) { return none }
    }

    items.push(Item.new(entry, config))
  }

  var leaf = Chunk<K, V> { level: 0, body: :leaf(Frozen.of(items)) }
  _ = leaf.rehash(config)
  leaf
}

// A branch that's still getting its children.
pub type PartialBranch<K: Copy + Owned, V: Copy + Owned> {
  cuts: List<K>,
  children: List<Chunk<K, V>>,
}

pub fn PartialBranch.new(take first: Chunk<K, V>) -> PartialBranch<K, V> {
  PartialBranch { cuts: [], children: [first] }
}

// Returns false if this child can't come next.
pub fn PartialBranch.add(edit self, take child: Chunk<K, V>, config: Config<K, V>) -> Bool {
  previous = @children[@children.size - 1]
  ending = previous.ending() else return false

  // A higher rank would end this branch too.
  if child.level != previous.level or ending.rank != child.level + 1 { return false }
  if not child.can_follow(ending.entry().key, config) { return false }
  @cuts.push(ending.entry().key)
  @children.push(child)
  true
}

// Returns none if the branch can't end here.
pub fn PartialBranch.finish(take self, config: Config<K, V>) -> Chunk<K, V>? {
  level = @children[0].level + 1
  var branch = Chunk<K, V> { level, body: :branch(Frozen.of(@cuts), Frozen.of(@children)) }
  if branch.ending() is some(ending) and ending.rank <= level { return none }
  _ = branch.rehash(config)
  branch
}
