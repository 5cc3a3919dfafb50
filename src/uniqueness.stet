// Proves that a set of items has only one canonical tree.

part of tree

// The two trees have the same chunks in the same places, with the same items and digests.
pub spec fn Chunk.has_chunks_of(self, other: Chunk<K, V>) -> Bool {
  @level == other.level and @digest == other.digest and match @body {
    :leaf(items) => other.body is :leaf(other_items) and identical(items, other_items)
    :branch(_, children) => other.body is :branch(_, other_children)
      and children.size == other_children.size
      and every i in 0..children.size { children[i].has_chunks_of(other_children[i]) }
  }
}

pub proof fn canonical_trees_match<K: Copy + Owned, V: Copy + Owned>(
  a: Chunk<K, V>,
  b: Chunk<K, V>,
  config: Config<K, V>,
) {
  require a.is_canonical(config), a.is_fresh(config), a.digest is not none
  require b.is_canonical(config), b.is_fresh(config), b.digest is not none
  require every key: K { identical(a.item_at(key, config), b.item_at(key, config)) }
  claim a.has_chunks_of(b)

  top_cut_shows(a, config)
  top_cut_shows(b, config)

  // The same items have the same ranks, so both roots are at the level of the highest one.
  prove a.searches_like(b, config) and a.level == b.level
  alike_trees_match(a, b, config)
}

// Trees that no search can tell apart have the same cuts. So their children can't be told apart
// either, and so on down to the leaves.
proof fn alike_trees_match<K: Copy + Owned, V: Copy + Owned>(
  a: Chunk<K, V>,
  b: Chunk<K, V>,
  config: Config<K, V>,
) {
  require are_alike(a, b, config)
  require a.is_fresh(config), a.digest is not none, b.is_fresh(config), b.digest is not none
  decreases a.level
  claim a.has_chunks_of(b)

  if a.body is :leaf(items) and b.body is :leaf(other_items) {
    items_match(a, b, items, other_items, max(items.size, other_items.size), config)
  }

  if a.body is :branch(cuts, children) and b.body is :branch(other_cuts, other_children) {
    cuts_match(a, b, cuts, other_cuts, max(cuts.size, other_cuts.size), config)
    prove cuts.size == other_cuts.size
    prove every i in 0..children.size { children[i].has_chunks_of(other_children[i]) } by {
      prove every key: K {
        identical(children[i].item_at(key, config), other_children[i].item_at(key, config))
          and children[i].cut_level(key, config) == other_children[i].cut_level(key, config)
      } by {
        prove cut_slot(cuts, key, config) == cut_slot(other_cuts, key, config)
        child_has_its_share(a, cuts, children, i, key, config)
        child_has_its_share(b, other_cuts, other_children, i, key, config)
      }

      alike_trees_match(children[i], other_children[i], config)
    }
  }
}

spec fn are_alike<K: Copy + Owned, V: Copy + Owned>(
  a: Chunk<K, V>,
  b: Chunk<K, V>,
  config: Config<K, V>,
) -> Bool {
  a.is_ordered(config)
    and b.is_ordered(config)
    and a.level == b.level
    and a.searches_like(b, config)
}

// The first `count` items of two such leaves are the same.
proof fn items_match<K: Copy + Owned, V: Copy + Owned>(
  a: Chunk<K, V>,
  b: Chunk<K, V>,
  items: [Item<K, V>],
  other_items: [Item<K, V>],
  count: Int,
  config: Config<K, V>,
) {
  require are_alike(a, b, config), 0 <= count <= max(items.size, other_items.size)
  require a.body is :leaf(held) and identical(held.value, items)
  require b.body is :leaf(other_held) and identical(other_held.value, other_items)
  decreases count
  claim count <= items.size
    and count <= other_items.size
    and every i in 0..count { identical(items[i], other_items[i]) }

  if count == 0 { return }
  last = count - 1
  items_match(a, b, items, other_items, last, config)
  if last < items.size {
    prove identical(a.item_at(items[last].entry().key, config), some(items[last]))
  }

  if last < other_items.size {
    prove identical(b.item_at(other_items[last].entry().key, config), some(other_items[last]))
  }
}

// The first `count` cuts of two such branches are the same keys.
proof fn cuts_match<K: Copy + Owned, V: Copy + Owned>(
  a: Chunk<K, V>,
  b: Chunk<K, V>,
  cuts: [K],
  other_cuts: [K],
  count: Int,
  config: Config<K, V>,
) {
  require are_alike(a, b, config), 0 <= count <= max(cuts.size, other_cuts.size)
  require a.body is :branch(held, _) and identical(held.value, cuts)
  require b.body is :branch(other_held, _) and identical(other_held.value, other_cuts)
  decreases count
  claim count <= cuts.size
    and count <= other_cuts.size
    and every i in 0..count { ties(cuts[i], other_cuts[i], config) }

  if count == 0 { return }
  last = count - 1
  cuts_match(a, b, cuts, other_cuts, last, config)
  if last < cuts.size {
    prove a.cut_level(cuts[last], config) == a.level
    prove last <= cut_slot(other_cuts, cuts[last], config) < other_cuts.size
  }

  if last < other_cuts.size {
    prove b.cut_level(other_cuts[last], config) == b.level
    prove last <= cut_slot(cuts, other_cuts[last], config) < cuts.size
  }
}

// A child has its parent's items and lower cuts for the keys that lead to it, and nothing else.
proof fn child_has_its_share<K: Copy + Owned, V: Copy + Owned>(
  parent: Chunk<K, V>,
  cuts: [K],
  children: [Chunk<K, V>],
  at: Int,
  key: K,
  config: Config<K, V>,
) {
  require parent.is_ordered(config), 0 <= at < children.size
  require parent.body is :branch(held_cuts, held)
    and identical(held_cuts.value, cuts)
    and identical(held.value, children)
  claim if cut_slot(cuts, key, config) == at {
    identical(children[at].item_at(key, config), parent.item_at(key, config))
      and children[at].cut_level(key, config)
        == if parent.cut_level(key, config) == parent.level {
          0
        } else {
          parent.cut_level(key, config)
        }
  } else {
    children[at].lacks(key, config)
  }

  if at > 0 {
    nothing_is_past_a_bound(children[at], cuts[at - 1], key, config)
  }

  if at < cuts.size { nothing_is_past_a_bound(children[at], cuts[at], key, config) }
}

proof fn nothing_is_past_a_bound<K: Copy + Owned, V: Copy + Owned>(
  chunk: Chunk<K, V>,
  bound: K,
  key: K,
  config: Config<K, V>,
) {
  require chunk.is_ordered(config)
  decreases chunk.level
  claim if chunk.starts_after(bound, config) and not config.is_before(bound, key) {
    chunk.lacks(key, config)
  }

  claim if chunk.ends_by(bound, config) and config.is_before(bound, key) {
    chunk.lacks(key, config)
  }

  claim if chunk.ends_by(bound, config) and ties(bound, key, config) {
    chunk.cut_level(key, config) == 0
  }

  if chunk.body is :branch(cuts, children) {
    nothing_is_past_a_bound(children[cut_slot(cuts, key, config)], bound, key, config)
  }
}
