// The terms that the claims on removing a range are written in, and some lemmas about them.

part of tree

// This tree has the items of `before`, except for those in the range.
pub spec fn Chunk.is_rest_of(
  self,
  before: Chunk<K, V>,
  range: KeyRange<K>,
  config: Config<K, V>,
) -> Bool {
  every key: K {
    identical(
      @item_at(key, config),
      if range.has(key, config) { none } else { before.item_at(key, config) },
    )
  }
}

spec fn Chunk.lacks_range(self, range: KeyRange<K>, config: Config<K, V>) -> Bool {
  every key: K {
    if range.has(key, config) { @lacks(key, config) }
  }
}

// This chunk differs from `before` only in the range, and can take its place in an ordered tree.
spec fn Chunk.differs_only_in(
  self,
  range: KeyRange<K>,
  before: Chunk<K, V>,
  config: Config<K, V>,
) -> Bool {
  @is_ordered(config)
    and @level == before.level
    and (every key: K {
      range.has(key, config) or identical(@item_at(key, config), before.item_at(key, config))
    })
    and (every key: K {
      range.has(key, config) or @cut_level(key, config) == before.cut_level(key, config)
    })
    and (every bound: K {
      if before.starts_after(bound, config) { @starts_after(bound, config) }
    })
    and every bound: K {
      if before.ends_by(bound, config) { @ends_by(bound, config) }
    }
}

// Once a branch has lost its cuts in the range, all that's left of the range is in the child
// `first`.
proof fn range_is_left_in_one_child<K: Copy + Owned, V: Copy + Owned>(
  whole: Chunk<K, V>,
  joined: Chunk<K, V>,
  first: Int,
  last: Int,
  range: KeyRange<K>,
  config: Config<K, V>,
) {
  require whole.is_ordered(config), joined.level == whole.level
  require whole.body is :branch(cuts, _) and are_range_ends(cuts, first, last, range, config)
  require if first < last {
    whole.body is :branch(cuts, children)
      and joined.body is :branch(cuts_left, left)
      and identical(cuts_left.value, cuts[..first] + cuts[last..])
      and left.size == cuts_left.size + 1
      and identical(left.value, children[..first] + [left[first]] + children[last + 1..])
      and left[first].is_join_of(children[first], cuts[first], children[last], config)
  } else {
    identical(joined.body, whole.body)
  }

  claim joined.differs_only_in(range, whole, config)
  claim joined.body is :branch(cuts, _) and are_range_ends(cuts, first, first, range, config)
}

// The cuts from `first` up to `last` are in the range, and the others are on either side of it.
spec fn are_range_ends<K: Copy + Owned, V: Copy + Owned>(
  cuts: [K],
  first: Int,
  last: Int,
  range: KeyRange<K>,
  config: Config<K, V>,
) -> Bool {
  end = max(first, last)
  0 <= first <= end <= cuts.size and every key: K {
    if range.has(key, config) {
      (first == 0 or config.is_before(cuts[first - 1], key))
        and (end == cuts.size or config.is_before(key, cuts[end]))
    } else {
      first == end or config.is_before(key, cuts[first]) or config.is_before(cuts[end - 1], key)
    }
  }
}

proof fn starts_after_earlier<K: Copy + Owned, V: Copy + Owned>(
  chunk: Chunk<K, V>,
  edge: K,
  bound: K,
  config: Config<K, V>,
) {
  require chunk.is_ordered(config), chunk.starts_after(edge, config)
  require not config.is_before(edge, bound)
  decreases chunk.level
  claim chunk.starts_after(bound, config)

  if chunk.body is :branch(_, children) { starts_after_earlier(children[0], edge, bound, config) }
}

// Searches tell all about a sorted list, so if they find only what's outside the range, that's it.
pub proof fn rest_is_outside_range<K: Copy + Owned, V: Copy + Owned>(
  whole: [Item<K, V>],
  rest: [Item<K, V>],
  range: KeyRange<K>,
  config: Config<K, V>,
) {
  require is_order(config), items_ascend(whole, config), items_ascend(rest, config)
  require every key: K {
    identical(
      look_up(rest, key, config),
      if range.has(key, config) { none } else { look_up(whole, key, config) },
    )
  }

  decreases whole.size
  claim identical(
    rest.map(item => item.entry()),
    whole.map(item => item.entry()).filter(entry => not range.has(entry.key, config)),
  )

  claim whole.size - rest.size
    == whole.map(item => item.entry()).filter(entry => range.has(entry.key, config)).size

  if rest.size > 0 {
    prove identical(look_up(rest, rest[0].entry().key, config), some(rest[0]))
  }

  if whole.size == 0 { return }
  first = whole[0]
  prove identical(look_up(whole, first.entry().key, config), some(first))
  prove identical(whole, [first] + whole[1..])
  if range.has(first.entry().key, config) {
    rest_is_outside_range(whole[1..], rest, range, config)
  } else {
    prove rest.size > 0 and identical(rest[0], first)
    prove identical(rest, [first] + rest[1..])
    rest_is_outside_range(whole[1..], rest[1..], range, config)
  }
}
