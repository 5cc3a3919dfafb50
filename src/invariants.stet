// The terms that the tree's claims are written in, and some lemmas about them.

part of tree

// What the map asks of a user's ordering, which is known as a strict weak order.
pub spec fn is_order<K: Copy + Owned, V: Copy + Owned>(config: Config<K, V>) -> Bool {
  (every a: K {
    every b: K { not (config.is_before(a, b) and config.is_before(b, a)) }
  })
    and every a: K {
      every b: K {
        every c: K {
          if config.is_before(a, c) { config.is_before(a, b) or config.is_before(b, c) }
        }
      }
    }
}

pub spec fn ties<K: Copy + Owned, V: Copy + Owned>(a: K, b: K, config: Config<K, V>) -> Bool {
  not config.is_before(a, b) and not config.is_before(b, a)
}

// The positions of the first item and the first cut that aren't before `key`.
spec fn item_slot<K: Copy + Owned, V: Copy + Owned>(
  items: [Item<K, V>],
  key: K,
  config: Config<K, V>,
) -> Int {
  opaque

  claim 0 <= result <= items.size
  claim every i in 0..result { config.is_before(items[i].entry().key, key) }
  claim result == items.size or not config.is_before(items[result].entry().key, key)

  for at, item in items {
    if not config.is_before(item.entry().key, key) { return at }
  }

  items.size
}

spec fn cut_slot<K: Copy + Owned, V: Copy + Owned>(cuts: [K], key: K, config: Config<K, V>) -> Int {
  opaque

  claim 0 <= result <= cuts.size
  claim every i in 0..result { config.is_before(cuts[i], key) }
  claim result == cuts.size or not config.is_before(cuts[result], key)

  for at, cut in cuts {
    if not config.is_before(cut, key) { return at }
  }

  cuts.size
}

pub spec fn items_ascend<K: Copy + Owned, V: Copy + Owned>(
  items: [Item<K, V>],
  config: Config<K, V>,
) -> Bool {
  every j in 0..items.size {
    every i in 0..j { config.is_before(items[i].entry().key, items[j].entry().key) }
  }
}

spec fn cuts_ascend<K: Copy + Owned, V: Copy + Owned>(cuts: [K], config: Config<K, V>) -> Bool {
  every j in 0..cuts.size {
    every i in 0..j { config.is_before(cuts[i], cuts[j]) }
  }
}

// The item that a search for `key` leads to.
pub spec fn Chunk.item_at(self, key: K, config: Config<K, V>) -> Item<K, V>? {
  match @body {
    :leaf(items) => {
      at = item_slot(items, key, config)
      if at < items.size and ties(items[at].entry().key, key, config) { items[at] } else { none }
    }
    :branch(cuts, children) => {
      at = cut_slot(cuts, key, config)
      if at < children.size { children[at].item_at(key, config) } else { none }
    }
  }
}

// The level of the branch that has `key` as a cut, or 0 if none does. A chunk ends after `key` at
// each level below that.
pub spec fn Chunk.cut_level(self, key: K, config: Config<K, V>) -> Int {
  claim if @is_ordered(config) { 0 <= result <= @level }

  :branch(cuts, children) = @body else return 0
  at = cut_slot(cuts, key, config)
  if at < cuts.size and ties(cuts[at], key, config) { return @level }
  if at < children.size { children[at].cut_level(key, config) } else { 0 }
}

spec fn Chunk.lacks(self, key: K, config: Config<K, V>) -> Bool {
  @item_at(key, config) is none and @cut_level(key, config) == 0
}

// This is a search tree, with all of its leaves at level 0.
pub spec fn Chunk.is_ordered(self, config: Config<K, V>) -> Bool {
  is_order(config) and match @body {
    :leaf(items) => @level == 0 and items_ascend(items, config)
    :branch(cuts, children) => @level > 0
      and children.size == cuts.size + 1
      and cuts_ascend(cuts, config)
      and (every i in 0..children.size {
        children[i].level == @level - 1 and children[i].is_ordered(config)
      })
      and (every i in 0..cuts.size { children[i].ends_by(cuts[i], config) })
      and every i in 0..cuts.size { children[i + 1].starts_after(cuts[i], config) }
  }
}

// In an ordered tree, these two only have to look down one edge.
spec fn Chunk.starts_after(self, bound: K, config: Config<K, V>) -> Bool {
  match @body {
    :leaf(items) => every item in items { config.is_before(bound, item.entry().key) }
    :branch(cuts, children) => (every cut in cuts { config.is_before(bound, cut) })
      and children.size > 0
      and children[0].starts_after(bound, config)
  }
}

spec fn Chunk.ends_by(self, bound: K, config: Config<K, V>) -> Bool {
  match @body {
    :leaf(items) => every item in items { not config.is_before(bound, item.entry().key) }
    :branch(cuts, children) => (every cut in cuts { config.is_before(cut, bound) })
      and children.size > 0
      and children[children.size - 1].ends_by(bound, config)
  }
}

// This chunk differs from `before` only at `key`, and can take its place in an ordered tree.
spec fn Chunk.differs_only_at(self, key: K, before: Chunk<K, V>, config: Config<K, V>) -> Bool {
  @is_ordered(config)
    and @level == before.level
    and (every other: K {
      ties(other, key, config) or identical(@item_at(other, config), before.item_at(other, config))
    })
    and (every other: K {
      ties(other, key, config) or @cut_level(other, config) == before.cut_level(other, config)
    })
    and (every bound: K {
      if before.starts_after(bound, config) and config.is_before(bound, key) {
        @starts_after(bound, config)
      }
    })
    and every bound: K {
      if before.ends_by(bound, config) and config.is_before(key, bound) { @ends_by(bound, config) }
    }
}

// This chunk is what `first` and `rest` make without the cut between them.
spec fn Chunk.is_join_of(
  self,
  first: Chunk<K, V>,
  cut: K,
  rest: Chunk<K, V>,
  config: Config<K, V>,
) -> Bool {
  @is_ordered(config)
    and @level == first.level
    and are_neighbors(first, cut, rest, config)
    and (every key: K {
      identical(
        @item_at(key, config),
        if config.is_before(cut, key) {
          rest.item_at(key, config)
        } else {
          first.item_at(key, config)
        },
      )
    })
    and (every key: K {
      @cut_level(key, config)
        == if config.is_before(cut, key) {
          rest.cut_level(key, config)
        } else if config.is_before(key, cut) {
          first.cut_level(key, config)
        } else {
          @level
        }
    })
    and (every bound: K {
      if config.is_before(bound, cut) {
        @starts_after(bound, config) == first.starts_after(bound, config)
      }
    })
    and every bound: K {
      if config.is_before(cut, bound) { @ends_by(bound, config) == rest.ends_by(bound, config) }
    }
}

spec fn are_neighbors<K: Copy + Owned, V: Copy + Owned>(
  first: Chunk<K, V>,
  cut: K,
  rest: Chunk<K, V>,
  config: Config<K, V>,
) -> Bool {
  first.is_ordered(config)
    and rest.is_ordered(config)
    and first.level == rest.level
    and first.ends_by(cut, config)
    and rest.starts_after(cut, config)
}

// This is the root of a tree that's cut just where its keys' ranks say, and has no level to spare.
pub spec fn Chunk.is_canonical(self, config: Config<K, V>) -> Bool {
  @is_ordered(config) and @body is not :branch([], _) and every key: K {
    @cut_level(key, config) == (@item_at(key, config)?.rank else 0)
  }
}

// What holds of a map's tree between edits, even before a rehash.
pub spec fn Chunk.is_sound(self, config: Config<K, V>) -> Bool {
  @is_canonical(config) and @is_fresh(config) and every key: K {
    if @item_at(key, config) is some(item) { item.is_fresh(config) }
  }
}

// This item's rank and digest are those of its entry.
pub spec fn Item.is_fresh(self, config: Config<K, V>) -> Bool {
  opaque
  key = config.encode_key(@entry().key)
  @rank == config.rank(key)
    and @digest == config.entry_digest(key, config.encode_value(@entry().value))
}

pub spec fn is_fresh<K: Copy + Owned, V: Copy + Owned>(
  item: Item<K, V>?,
  config: Config<K, V>,
) -> Bool {
  if item is some(held) { held.is_fresh(config) } else { true }
}

pub spec fn is_for<K: Copy + Owned, V: Copy + Owned>(
  item: Item<K, V>?,
  key: K,
  config: Config<K, V>,
) -> Bool {
  if item is some(held) { ties(held.entry().key, key, config) } else { true }
}

// This tree has the items of `before`, except that `key` has `item`.
pub spec fn Chunk.is_edit_of(
  self,
  before: Chunk<K, V>,
  key: K,
  item: Item<K, V>?,
  config: Config<K, V>,
) -> Bool {
  every other: K {
    identical(
      @item_at(other, config),
      if ties(other, key, config) { item } else { before.item_at(other, config) },
    )
  }
}

// No search can tell the two trees apart.
pub spec fn Chunk.searches_like(self, other: Chunk<K, V>, config: Config<K, V>) -> Bool {
  (every key: K { identical(@item_at(key, config), other.item_at(key, config)) })
    and every key: K { @cut_level(key, config) == other.cut_level(key, config) }
}

// This chunk can take the place of `before` in an ordered tree, with no effect on any search.
spec fn Chunk.has_shape_of(self, before: Chunk<K, V>, config: Config<K, V>) -> Bool {
  @is_ordered(config)
    and @level == before.level
    and @searches_like(before, config)
    and (@body is :branch([], _)) == (before.body is :branch([], _))
    and (every bound: K {
      @starts_after(bound, config) == before.starts_after(bound, config)
    })
    and every bound: K { @ends_by(bound, config) == before.ends_by(bound, config) }
}

spec fn Chunk.is_rehash_of(self, before: Chunk<K, V>, config: Config<K, V>) -> Bool {
  (if before.is_ordered(config) { @has_shape_of(before, config) })
    and (if before.is_fresh(config) { @is_fresh(config) })
    and @digest is not none
}

// No digest in this tree is out of date, nor the count beside it, though some may have been
// cleared.
pub spec fn Chunk.is_fresh(self, config: Config<K, V>) -> Bool {
  match @body {
    :leaf(items) => @digest is none
      or (@digest == hash_digests(:leaf, items.map(item => item.digest), config)
        and @entry_count == items.size)
    :branch(_, children) => {
      // The zeros never count, since a branch that has a digest has no child without one.
      digests = children.map(child => child.digest else [0; 32])
      (@digest is none or @digest == hash_digests(:branch, digests, config))
        and (@digest is none or @entry_count == children.sum(child => child.entry_count))
        and every i in 0..children.size {
          children[i].is_fresh(config) and (@digest is none or children[i].digest is not none)
        }
    }
  }
}

proof fn tied_keys_are_alike<K: Copy + Owned, V: Copy + Owned>(
  chunk: Chunk<K, V>,
  a: K,
  b: K,
  config: Config<K, V>,
) {
  require chunk.is_ordered(config), ties(a, b, config)
  decreases chunk.level
  claim identical(chunk.item_at(a, config), chunk.item_at(b, config))
  claim chunk.cut_level(a, config) == chunk.cut_level(b, config)
  claim chunk.starts_after(a, config) == chunk.starts_after(b, config)
  claim chunk.ends_by(a, config) == chunk.ends_by(b, config)

  if chunk.body is :branch(cuts, children) {
    tied_keys_are_alike(children[cut_slot(cuts, a, config)], a, b, config)
    tied_keys_are_alike(children[0], a, b, config)
    tied_keys_are_alike(children[children.size - 1], a, b, config)
  }
}

pub proof fn spelling_is_ignored<K: Copy + Owned, V: Copy + Owned>(
  chunk: Chunk<K, V>,
  key: K,
  config: Config<K, V>,
) {
  require chunk.is_ordered(config)
  claim every other: K {
    if ties(other, key, config) {
      identical(chunk.item_at(other, config), chunk.item_at(key, config))
        and chunk.cut_level(other, config) == chunk.cut_level(key, config)
    }
  }
}

// Searches show whether a branch has a cut of its own.
proof fn top_cut_shows<K: Copy + Owned, V: Copy + Owned>(chunk: Chunk<K, V>, config: Config<K, V>) {
  require chunk.is_ordered(config)
  claim if chunk.body is :branch([first, ..], _) { chunk.cut_level(first, config) == chunk.level }
  claim if chunk.body is :branch([], _) {
    every key: K { chunk.cut_level(key, config) < chunk.level }
  }
}
