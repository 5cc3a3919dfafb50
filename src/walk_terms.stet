// The terms that a scan's claims are written in, and some lemmas about them.

part of walk

pub spec fn within<K: Copy + Owned, V: Copy + Owned>(
  items: [Item<K, V>],
  range: KeyRange<K>,
  config: Config<K, V>,
) -> [Item<K, V>] {
  items.filter(item => range.has(item.entry().key, config))
}

// The entries that a scan has yet to give, in the order that it gives them.
pub spec fn Scan.remaining(self) -> [Entry<K, V>] {
  entries = @items_left().map(item => item.entry())
  if @direction is :ascending { entries } else { entries.reversed() }
}

// Their items, in key order.
internal spec fn Scan.items_left(self) -> [Item<K, V>] {
  waiting = within(stacked_items(@unopened, @direction), @range, @config)
  if @direction is :ascending { @items + waiting } else { waiting + @items }
}

// The items of a chunk that are in this scan's range.
internal spec fn Scan.share_of(self, chunk: Chunk<K, V>) -> [Item<K, V>] {
  within(chunk.items(), @range, @config)
}

spec fn stacked_items<K: Copy + Owned, V: Copy + Owned>(
  stack: [read Chunk<K, V>],
  direction: Direction,
) -> [Item<K, V>] {
  top = stack.last() else return []
  below = stacked_items(stack[..stack.size - 1], direction)
  if direction is :ascending { top.items() + below } else { below + top.items() }
}

// True of every scan of a valid map.
pub spec fn Scan.is_valid(self) -> Bool {
  @has_ordered_chunks() and tree.are_fresh(@items_left(), @config)
}

internal spec fn Scan.has_ordered_chunks(self) -> Bool {
  tree.is_order(@config) and every chunk in @unopened { chunk.is_ordered(@config) }
}

// The chunk is one that the scan has yet to open or skip, or is below such a one.
internal spec fn Scan.may_reach(self, part: Chunk<K, V>) -> Bool {
  any chunk in @unopened { chunk.contains(part) }
}

internal spec fn Scan.reaches_no_more_than(self, other: Scan<K, V>) -> Bool {
  every part: Chunk<K, V> {
    if @may_reach(part) { other.may_reach(part) }
  }
}

// An ascending scan could get here from `earlier`.
internal spec fn Scan.follows(self, earlier: Scan<K, V>) -> Bool {
  passed = earlier.items_left().size - @items_left().size
  @is_like(earlier)
    and @reaches_no_more_than(earlier)
    and passed >= 0
    and identical(@items_left(), earlier.items_left()[passed..])
}

// This scan has the config, range and direction of `other`.
internal spec fn Scan.is_like(self, other: Scan<K, V>) -> Bool {
  identical(@config, other.config)
    and identical(@range, other.range)
    and @direction == other.direction
}

internal spec fn Scan.ascends_by(self, config: Config<K, V>) -> Bool {
  @is_valid() and @direction is :ascending and identical(@config, config)
}

// In a sorted leaf, the items in a range are next to each other.
proof fn range_is_a_run<K: Copy + Owned, V: Copy + Owned>(
  items: [Item<K, V>],
  from: Int,
  to: Int,
  range: KeyRange<K>,
  config: Config<K, V>,
) {
  require 0 <= from <= to <= items.size
  require every i in 0..items.size { range.has(items[i].entry().key, config) == (from <= i < to) }
  claim identical(within(items, range, config), items[from..to])

  prove within(items[..from], range, config).is_empty()
  prove within(items[to..], range, config).is_empty()
  prove identical(within(items[from..to], range, config), items[from..to])
}

// The children before `first` and after `last` have nothing in the range.
proof fn range_skips_children<K: Copy + Owned, V: Copy + Owned>(
  chunk: Chunk<K, V>,
  cuts: [K],
  children: [Chunk<K, V>],
  first: Int,
  last: Int,
  range: KeyRange<K>,
  config: Config<K, V>,
) {
  require chunk.is_ordered(config), chunk.is_branch_of(cuts, children)
  require 0 <= first <= cuts.size, 0 <= last <= cuts.size
  require first == 0 or range.starts_after(cuts[first - 1], config)
  require last == cuts.size or range.ends_before(cuts[last], config)
  claim identical(
    within(chunk.items(), range, config),
    within(tree.items_of(children[first..max(first, last + 1)]), range, config),
  )

  end = max(first, last + 1)
  (earlier, later) = (tree.items_of(children[..first]), tree.items_of(children[end..]))
  prove identical(children, children[..first] + children[first..end] + children[end..])
  prove every item in earlier { not range.has(item.entry().key, config) } by {
    if first > 0 {
      tree.cut_divides_items(chunk, cuts, children, first - 1, config)
    }
  }

  prove every item in later { not range.has(item.entry().key, config) } by {
    if last < cuts.size {
      tree.cut_divides_items(chunk, cuts, children, end - 1, config)
    }
  }

  prove within(earlier, range, config).is_empty() and within(later, range, config).is_empty()
}

pub proof fn entries_follow_items<K: Copy + Owned, V: Copy + Owned>(
  items: [Item<K, V>],
  range: KeyRange<K>,
  config: Config<K, V>,
) {
  decreases items.size
  claim identical(
    within(items, range, config).map(item => item.entry()),
    items.map(item => item.entry()).filter(entry => range.has(entry.key, config)),
  )

  if items.size > 0 {
    last = items.size - 1
    entries_follow_items(items[..last], range, config)
  }
}

proof fn part_is_fresh<K: Copy + Owned, V: Copy + Owned>(
  items: [Item<K, V>],
  range: KeyRange<K>,
  config: Config<K, V>,
) {
  require tree.are_fresh(items, config)
  claim tree.are_fresh(within(items, range, config), config)
}

pub proof fn range_keeps_order<K: Copy + Owned, V: Copy + Owned>(
  items: [Item<K, V>],
  range: KeyRange<K>,
  config: Config<K, V>,
) {
  spec kept = within(items, range, config)

  require tree.is_order(config), tree.items_ascend(items, config)
  decreases items.size

  claim tree.items_ascend(kept, config)
  claim every key: K {
    identical(
      tree.look_up(kept, key, config),
      if range.has(key, config) { tree.look_up(items, key, config) } else { none },
    )
  }

  if items.size == 0 { return }
  (first, rest) = (items[0], within(items[1..], range, config))
  range_keeps_order(items[1..], range, config)
  prove identical(items, [first] + items[1..])
}
