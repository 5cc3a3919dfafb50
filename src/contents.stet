// A tree's items as one plain list, which is what sizes, scans and diffs are stated in terms of.

part of tree

pub spec fn Chunk.items(self) -> [Item<K, V>] {
  match @body {
    :leaf(items) => items
    :branch(_, children) => children.flat_map(child => child.items())
  }
}

// The first item for `key`, by a plain search from the start.
pub spec fn look_up<K: Copy + Owned, V: Copy + Owned>(
  items: [Item<K, V>],
  key: K,
  config: Config<K, V>,
) -> Item<K, V>? {
  claim (result is none) == every item in items { not ties(item.entry().key, key, config) }
  claim if result is some(found) {
    ties(found.entry().key, key, config) and any item in items { identical(item, found) }
  }

  first = items.first() else return none
  if ties(first.entry().key, key, config) { first } else { look_up(items[1..], key, config) }
}

// The list is in order, and has just the items that searches of the tree find.
pub proof fn items_are_the_contents<K: Copy + Owned, V: Copy + Owned>(
  chunk: Chunk<K, V>,
  config: Config<K, V>,
) {
  require chunk.is_ordered(config)
  claim items_ascend(chunk.items(), config)
  claim every key: K {
    identical(look_up(chunk.items(), key, config), chunk.item_at(key, config))
  }

  items_are_in_order(chunk, config)
  prove every key: K {
    identical(look_up(chunk.items(), key, config), chunk.item_at(key, config))
  } by {
    search_agrees(chunk, key, config)
  }
}

pub proof fn order_is_transitive<K: Copy + Owned, V: Copy + Owned>(
  a: K,
  b: K,
  c: K,
  config: Config<K, V>,
) {
  require is_order(config)
  claim if config.is_before(a, c) { config.is_before(a, b) or config.is_before(b, c) }
}

// If a chunk starts after `edge`, its items are after any `bound` that's no later.
proof fn items_start_after<K: Copy + Owned, V: Copy + Owned>(
  chunk: Chunk<K, V>,
  edge: K,
  bound: K,
  config: Config<K, V>,
) {
  require chunk.is_ordered(config),
    chunk.starts_after(edge, config),
    not config.is_before(edge, bound)
  decreases chunk.level
  claim are_after(chunk.items(), bound, config)

  if chunk.body is :leaf(items) {
    prove every item in items { config.is_before(bound, item.entry().key) } by {
      order_is_transitive(edge, bound, item.entry().key, config)
    }
  }

  if chunk.body is :branch(cuts, children) {
    prove every i in 0..children.size { are_after(children[i].items(), bound, config) } by {
      items_start_after(children[i], if i == 0 { edge } else { cuts[i - 1] }, bound, config)
    }
  }
}

proof fn items_end_by<K: Copy + Owned, V: Copy + Owned>(
  chunk: Chunk<K, V>,
  edge: K,
  bound: K,
  config: Config<K, V>,
) {
  require chunk.is_ordered(config), chunk.ends_by(edge, config), not config.is_before(bound, edge)
  decreases chunk.level
  claim are_up_to(chunk.items(), bound, config)

  if chunk.body is :leaf(items) {
    prove every item in items { not config.is_before(bound, item.entry().key) } by {
      order_is_transitive(bound, edge, item.entry().key, config)
    }
  }

  if chunk.body is :branch(cuts, children) {
    prove every i in 0..children.size { are_up_to(children[i].items(), bound, config) } by {
      items_end_by(children[i], if i == cuts.size { edge } else { cuts[i] }, bound, config)
    }
  }
}

pub spec fn are_after<K: Copy + Owned, V: Copy + Owned>(
  items: [Item<K, V>],
  bound: K,
  config: Config<K, V>,
) -> Bool {
  every item in items { config.is_before(bound, item.entry().key) }
}

pub spec fn are_up_to<K: Copy + Owned, V: Copy + Owned>(
  items: [Item<K, V>],
  bound: K,
  config: Config<K, V>,
) -> Bool {
  every item in items { not config.is_before(bound, item.entry().key) }
}

// A cut has the items of the children up to it on one side, and the rest on the other.
pub proof fn cut_divides_items<K: Copy + Owned, V: Copy + Owned>(
  chunk: Chunk<K, V>,
  cuts: [K],
  children: [Chunk<K, V>],
  at: Int,
  config: Config<K, V>,
) {
  require chunk.is_ordered(config), chunk.is_branch_of(cuts, children), 0 <= at < cuts.size
  claim are_up_to(items_of(children[..at + 1]), cuts[at], config)
  claim are_after(items_of(children[at + 1..]), cuts[at], config)

  prove every i in 0..at + 1 { are_up_to(children[i].items(), cuts[at], config) } by {
    items_end_by(children[i], cuts[i], cuts[at], config)
  }

  prove every i in at + 1..children.size { are_after(children[i].items(), cuts[at], config) } by {
    items_start_after(children[i], cuts[i - 1], cuts[at], config)
  }
}

pub spec fn items_of<K: Copy + Owned, V: Copy + Owned>(chunks: [Chunk<K, V>]) -> [Item<K, V>] {
  chunks.flat_map(chunk => chunk.items())
}

pub spec fn Chunk.is_branch_of(self, cuts: [K], children: [Chunk<K, V>]) -> Bool {
  @body is :branch(held_cuts, held)
    and identical(held_cuts.value, cuts)
    and identical(held.value, children)
}

proof fn items_are_in_order<K: Copy + Owned, V: Copy + Owned>(
  chunk: Chunk<K, V>,
  config: Config<K, V>,
) {
  require chunk.is_ordered(config)
  decreases chunk.level
  claim items_ascend(chunk.items(), config)

  if chunk.body is :branch(cuts, children) {
    prove every i in 0..children.size { items_ascend(children[i].items(), config) } by {
      items_are_in_order(children[i], config)
    }

    prove every n in 1..children.size + 1 { items_ascend(items_of(children[..n]), config) } by {
      if n > 1 {
        cut_divides_items(chunk, cuts, children, n - 2, config)
        items_start_after(children[n - 1], cuts[n - 2], cuts[n - 2], config)
        joined_items_ascend(
          items_of(children[..n - 1]),
          cuts[n - 2],
          children[n - 1].items(),
          config,
        )
        prove identical(
          items_of(children[..n]),
          items_of(children[..n - 1]) + children[n - 1].items(),
        )
      }
    }

    prove items_ascend(items_of(children[..children.size]), config)
  }
}

proof fn joined_items_ascend<K: Copy + Owned, V: Copy + Owned>(
  first: [Item<K, V>],
  cut: K,
  rest: [Item<K, V>],
  config: Config<K, V>,
) {
  require is_order(config), items_ascend(first, config), items_ascend(rest, config)
  require are_up_to(first, cut, config), are_after(rest, cut, config)
  claim items_ascend(first + rest, config)
}

pub proof fn look_up_in_both<K: Copy + Owned, V: Copy + Owned>(
  first: [Item<K, V>],
  rest: [Item<K, V>],
  key: K,
  config: Config<K, V>,
) {
  decreases first.size
  claim identical(
    look_up(first + rest, key, config),
    look_up(first, key, config) else look_up(rest, key, config),
  )

  if first.size > 0 { look_up_in_both(first[1..], rest, key, config) }
}

proof fn search_agrees<K: Copy + Owned, V: Copy + Owned>(
  chunk: Chunk<K, V>,
  key: K,
  config: Config<K, V>,
) {
  require chunk.is_ordered(config)
  decreases chunk.level
  claim identical(look_up(chunk.items(), key, config), chunk.item_at(key, config))

  if chunk.body is :branch(cuts, children) {
    at = cut_slot(cuts, key, config)
    (earlier, later) = (items_of(children[..at]), items_of(children[at + 1..]))
    prove identical(chunk.items(), earlier + (children[at].items() + later))
    if at > 0 { cut_divides_items(chunk, cuts, children, at - 1, config) }
    if at < cuts.size { cut_divides_items(chunk, cuts, children, at, config) }
    prove look_up(earlier, key, config) is none
    prove look_up(later, key, config) is none
    search_agrees(children[at], key, config)
    look_up_in_both(children[at].items(), later, key, config)
    look_up_in_both(earlier, children[at].items() + later, key, config)
  }
}

pub proof fn count_is_right<K: Copy + Owned, V: Copy + Owned>(
  chunk: Chunk<K, V>,
  config: Config<K, V>,
) {
  require chunk.is_ordered(config), chunk.is_fresh(config), chunk.digest is not none
  decreases chunk.level
  claim chunk.entry_count == chunk.items().size

  if chunk.body is :branch(_, children) {
    prove every i in 0..children.size { children[i].entry_count == children[i].items().size } by {
      count_is_right(children[i], config)
    }

    prove every n in 0..children.size + 1 {
      children[..n].sum(child => child.entry_count) == items_of(children[..n]).size
    }
  }
}

pub spec fn are_fresh<K: Copy + Owned, V: Copy + Owned>(
  items: [Item<K, V>],
  config: Config<K, V>,
) -> Bool {
  every item in items { item.is_fresh(config) }
}

pub proof fn items_are_fresh<K: Copy + Owned, V: Copy + Owned>(
  chunk: Chunk<K, V>,
  config: Config<K, V>,
) {
  require chunk.is_sound(config)
  claim are_fresh(chunk.items(), config)

  items_are_the_contents(chunk, config)
  prove every item in chunk.items() { item.is_fresh(config) } by {
    prove identical(chunk.item_at(item.entry().key, config), some(item))
  }
}

// `part` is this chunk, or one that's below it.
pub spec fn Chunk.contains(self, part: Chunk<K, V>) -> Bool {
  identical(self, part)
    or (@body is :branch(_, children) and any child in children { child.contains(part) })
}

// Where the two lists have the same digest, they have the same entry.
pub spec fn items_never_collide<K: Copy + Owned, V: Copy + Owned>(
  items: [Item<K, V>],
  others: [Item<K, V>],
) -> Bool {
  every item in items {
    every other in others {
      if item.digest == other.digest { identical(item.entry(), other.entry()) }
    }
  }
}

// Where the two trees have the same digest, they have the same contents. That's what skipping
// trusts.
pub spec fn never_collide<K: Copy + Owned, V: Copy + Owned>(
  one: Chunk<K, V>,
  other: Chunk<K, V>,
) -> Bool {
  items_never_collide(one.items(), other.items()) and every a: Chunk<K, V> {
    every b: Chunk<K, V> {
      if one.contains(a) and other.contains(b) and a.digest == b.digest {
        identical(a.items(), b.items())
      }
    }
  }
}

pub proof fn entry_decides_digest<K: Copy + Owned, V: Copy + Owned>(
  a: Item<K, V>,
  b: Item<K, V>,
  config: Config<K, V>,
) {
  require a.is_fresh(config), b.is_fresh(config)
  claim if identical(a.entry(), b.entry()) { a.digest == b.digest }
}
