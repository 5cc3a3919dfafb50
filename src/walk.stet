// Goes through the part of a tree that's in a range of keys.

part walk_terms

import ./config { Config }
import ./ranges { KeyRange }
import ./tree { Chunk, Entry, Item }

pub type Direction = ascending | descending

// An iterator over the entries in a range. It borrows the map, and only opens a chunk on reaching
// it.
pub type Scan<K: Copy + Owned, V: Copy + Owned> {
  config: read Config<K, V>,
  range: KeyRange<K>,
  direction: Direction,

  // What's left is the rest of the open leaf, and then the unopened chunks, from the last one back.
  items: [Item<K, V>],
  unopened: List<read Chunk<K, V>>,
}

pub fn start<K: Copy + Owned, V: Copy + Owned>(
  root: Chunk<K, V>,
  config: Config<K, V>,
  take range: KeyRange<K>,
  direction: Direction,
) -> Scan<K, V> {
  claim if root.is_sound(config) { result.is_valid() }
  claim every part: Chunk<K, V> { result.may_reach(part) == root.contains(part) }
  claim identical(result.items_left(), within(root.items(), range, config))

  proof if root.is_sound(config) {
    tree.items_are_fresh(root, config)
    part_is_fresh(root.items(), range, config)
  }

  prove identical(stacked_items([root], direction), root.items())
  Scan { config, range, direction, items: [], unopened: [root] }
}

pub Scan<K, V> is Iterator {
  fn next(edit self) -> read Entry<K, V>? {
    claim if (old self).is_valid() {
      @is_valid() and match result {
        some(entry) => identical((old self).remaining(), [entry] + @remaining())
        none => (old self).remaining().is_empty() and @remaining().is_empty()
      }
    }

    while @next_chunk() is not none {
      invariant if (old self).is_valid() {
        @is_valid() and identical(@items_left(), (old self).items_left())
      }

      @open_chunk()
    }

    (try @pop_item()).entry()
  }
}

// Returns none if a chunk comes next, or nothing does.
internal fn Scan.next_item(self) -> read Item<K, V>? {
  if @direction is :ascending { @items.first() } else { @items.last() }
}

// Returns what `next_item` would, and moves past it.
internal fn Scan.pop_item(edit self) -> read Item<K, V>? {
  claim @is_like(old self) and identical(result, (old self).next_item())
  claim @reaches_no_more_than(old self)
  claim if (old self).is_valid() { @is_valid() }
  claim match result {
    none => identical(self, old self)
    some(item) => identical(
      (old self).items_left(),
      if @direction is :ascending { [item] + @items_left() } else { @items_left() + [item] },
    )
  }

  items = @items
  if items.is_empty() { return none }
  last = items.size - 1
  @items = if @direction is :ascending { items[1..] } else { items[..last] }
  items[if @direction is :ascending { 0 } else { last }]
}

// Returns none if an item comes next, or nothing does.
internal fn Scan.next_chunk(self) -> read Chunk<K, V>? {
  claim if result is some(chunk) { @may_reach(chunk) }
  claim if result is none and @direction is :ascending {
    identical(@next_item(), @items_left().first())
  }

  if @items.is_empty() { @unopened.last() } else { none }
}

internal fn Scan.skip_chunk(edit self) {
  claim @is_like(old self) and @reaches_no_more_than(old self)
  claim if (old self).is_valid() { @is_valid() }
  claim if (old self).next_chunk() is some(chunk) and @direction is :ascending {
    identical((old self).items_left(), @share_of(chunk) + @items_left())
  }

  _ = @unopened.pop()
}

// Replaces the next chunk with those of its parts that may be in the range.
internal fn Scan.open_chunk(edit self) {
  proved require @items.is_empty()
  claim @is_like(old self) and @reaches_no_more_than(old self)
  claim if (old self).has_ordered_chunks() {
    @has_ordered_chunks() and identical(@items_left(), (old self).items_left())
  }

  chunk = @unopened.pop() else panic("a chunk comes next")
  spec below = stacked_items(@unopened, @direction)
  prove identical(
    stacked_items(old @unopened, @direction),
    if @direction is :ascending { chunk.items() + below } else { below + chunk.items() },
  )

  match chunk.body {
    :leaf(items) => {
      (first, last) = @range.find_ends(items, item => item.entry().key, @config)
      @items = items[first..max(first, last)]
      proof if (old self).has_ordered_chunks() {
        prove chunk.is_ordered(@config)
        prove every i in 0..items.size {
          @range.starts_after(items[i].entry().key, @config) == (i < first)
        }

        prove every i in first..items.size {
          @range.ends_before(items[i].entry().key, @config) == (i >= first + @items.size)
        }

        range_is_a_run(items, first, first + @items.size, @range, @config)
        prove identical(within(chunk.items(), @range, @config), @items)
      }
    }
    :branch(cuts, children) => {
      (first, last) = @range.find_ends(cuts, cut => cut, @config)
      proof if (old self).has_ordered_chunks() {
        range_skips_children(chunk, cuts, children, first, last, @range, @config)
      }

      prove every child in children {
        every part: Chunk<K, V> {
          if child.contains(part) { (old self).may_reach(part) }
        }
      }

      match @direction {
        :ascending => for at in reverse first..last + 1 {
          invariant @reaches_no_more_than(old self)
          invariant if (old self).has_ordered_chunks() { @has_ordered_chunks() }
          invariant if (old self).has_ordered_chunks() and first <= last {
            identical(
              stacked_items(@unopened, :ascending),
              tree.items_of(children[at..last + 1]) + below,
            )
          }

          invariant if first > last { identical(stacked_items(@unopened, :ascending), below) }

          @unopened.push(children[at])
        }
        :descending => for at in first..last + 1 {
          invariant @reaches_no_more_than(old self)
          invariant if (old self).has_ordered_chunks() { @has_ordered_chunks() }
          invariant if (old self).has_ordered_chunks() {
            identical(
              stacked_items(@unopened, :descending),
              below + tree.items_of(children[first..at]),
            )
          }

          @unopened.push(children[at])
        }
      }
    }
  }
}
