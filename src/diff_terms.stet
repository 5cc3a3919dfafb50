// The terms that a diff's claims are written in, and some lemmas about them.

part of diffs

// True of every diff of two valid maps.
pub spec fn Diff.is_valid(self) -> Bool {
  @older.ascends_by(@config) and @newer.ascends_by(@config)
}

pub spec fn Diff.goes_by(self, config: Config<K, V>) -> Bool { identical(@config, config) }

// The changes that a diff has yet to give, if it `is_exact`.
pub spec fn Diff.remaining(self) -> [Change<K, V>] {
  changes_between(@older.items_left(), @newer.items_left(), @config)
}

// The diff is valid, and none of the digests that it may yet compare is a collision.
pub spec fn Diff.is_exact(self) -> Bool {
  opaque
  @is_valid()
    and @older.is_like(@newer)
    and chunks_never_collide(@older, @newer)
    and tree.items_never_collide(@older.items_left(), @newer.items_left())
}

spec fn chunks_never_collide<K: Copy + Owned, V: Copy + Owned>(
  older: Scan<K, V>,
  newer: Scan<K, V>,
) -> Bool {
  every a: Chunk<K, V> {
    every b: Chunk<K, V> {
      if older.may_reach(a) and newer.may_reach(b) and a.digest == b.digest {
        identical(a.items(), b.items())
      }
    }
  }
}

proof fn advancing_stays_exact<K: Copy + Owned, V: Copy + Owned>(
  later: Diff<K, V>,
  earlier: Diff<K, V>,
) {
  require earlier.is_exact(), later.is_valid()
  require later.older.follows(earlier.older), later.newer.follows(earlier.newer)
  claim later.is_exact()
}

// Compares two sorted lists entry by entry, with no digests.
pub spec fn changes_between<K: Copy + Owned, V: Copy + Owned>(
  older: [Item<K, V>],
  newer: [Item<K, V>],
  config: Config<K, V>,
) -> [Change<K, V>] {
  decreases older.size + newer.size

  if older.is_empty() and newer.is_empty() { return [] }
  if is_ahead(older, newer, config) {
    return [Change<K, V>.removed(older[0].entry())] + changes_between(older[1..], newer, config)
  }

  if is_ahead(newer, older, config) {
    return [Change<K, V>.added(newer[0].entry())] + changes_between(older, newer[1..], config)
  }

  rest = changes_between(older[1..], newer[1..], config)
  if identical(older[0].entry(), newer[0].entry()) { return rest }
  [Change<K, V>.updated(older[0].entry(), newer[0].entry())] + rest
}

// This list's first key comes before all of the other's.
inline spec fn is_ahead<K: Copy + Owned, V: Copy + Owned>(
  items: [Item<K, V>],
  others: [Item<K, V>],
  config: Config<K, V>,
) -> Bool {
  items.size > 0
    and (others.size == 0 or config.is_before(items[0].entry().key, others[0].entry().key))
}

proof fn shared_start_is_no_change<K: Copy + Owned, V: Copy + Owned>(
  start: [Item<K, V>],
  older: [Item<K, V>],
  newer: [Item<K, V>],
  config: Config<K, V>,
) {
  require tree.is_order(config)
  decreases start.size
  claim identical(
    changes_between(start + older, start + newer, config),
    changes_between(older, newer, config),
  )

  if start.size > 0 { shared_start_is_no_change(start[1..], older, newer, config) }
}

pub spec fn changes_ascend<K: Copy + Owned, V: Copy + Owned>(
  changes: [Change<K, V>],
  config: Config<K, V>,
) -> Bool {
  every j in 0..changes.size {
    every i in 0..j { config.is_before(changes[i].key(), changes[j].key()) }
  }
}

pub spec fn has_key<K: Copy + Owned, V: Copy + Owned>(
  changes: [Change<K, V>],
  key: K,
  config: Config<K, V>,
) -> Bool {
  any change in changes { tree.ties(change.key(), key, config) }
}

// The change goes from one of these entries to the other, and they aren't the same.
pub spec fn Change.is_between(self, before: Entry<K, V>?, after: Entry<K, V>?) -> Bool {
  identical(@before(), before) and identical(@after(), after) and not identical(before, after)
}

pub spec fn entry_in<K: Copy + Owned, V: Copy + Owned>(
  items: [Item<K, V>],
  key: K,
  config: Config<K, V>,
) -> Entry<K, V>? {
  (try tree.look_up(items, key, config)).entry()
}

// That comparison gives one change for each key that differs, in order, and no others.
pub proof fn changes_are_the_differences<K: Copy + Owned, V: Copy + Owned>(
  older: [Item<K, V>],
  newer: [Item<K, V>],
  config: Config<K, V>,
) {
  spec changes = changes_between(older, newer, config)

  require tree.is_order(config), tree.items_ascend(older, config), tree.items_ascend(newer, config)
  decreases older.size + newer.size

  claim changes_ascend(changes, config)
  claim every change in changes {
    change.is_between(entry_in(older, change.key(), config), entry_in(newer, change.key(), config))
  }

  claim every key: K {
    has_key(changes, key, config)
      or identical(entry_in(older, key, config), entry_in(newer, key, config))
  }

  if older.is_empty() and newer.is_empty() { return }
  (is_removed, is_added) = (is_ahead(older, newer, config), is_ahead(newer, older, config))
  first = if is_added { newer[0].entry().key } else { older[0].entry().key }
  older_rest = if is_added { older } else { older[1..] }
  newer_rest = if is_removed { newer } else { newer[1..] }
  rest_after(older, older_rest, first, config)
  rest_after(newer, newer_rest, first, config)
  changes_are_the_differences(older_rest, newer_rest, config)

  rest = changes_between(older_rest, newer_rest, config)
  (before, after) = (entry_in(older, first, config), entry_in(newer, first, config))
  prove every change in rest { config.is_before(first, change.key()) }
  prove every change in rest {
    change.is_between(entry_in(older, change.key(), config), entry_in(newer, change.key(), config))
  }

  prove identical(before, if is_added { none } else { some(older[0].entry()) })
  prove identical(after, if is_removed { none } else { some(newer[0].entry()) })
  if identical(before, after) {
    prove identical(changes, rest)
  } else {
    prove changes.size > 0 and identical(changes, [changes[0]] + rest)
    prove changes[0].is_between(before, after) and tree.ties(changes[0].key(), first, config)
    prove every key: K {
      if has_key(rest, key, config) { has_key(changes, key, config) }
    }

    prove every key: K {
      if tree.ties(key, first, config) { has_key(changes, key, config) }
    }
  }
}

// `first` is no later than any of the items, and `rest` is those that are after it.
proof fn rest_after<K: Copy + Owned, V: Copy + Owned>(
  items: [Item<K, V>],
  rest: [Item<K, V>],
  first: K,
  config: Config<K, V>,
) {
  spec has_first = items.size > 0 and not config.is_before(first, items[0].entry().key)

  require tree.is_order(config), tree.items_ascend(items, config)
  require items.size == 0 or not config.is_before(items[0].entry().key, first)
  require identical(rest, if has_first { items[1..] } else { items })

  claim tree.items_ascend(rest, config)
  claim every key: K {
    identical(
      entry_in(rest, key, config),
      if config.is_before(first, key) { entry_in(items, key, config) } else { none },
    )
  }

  claim every key: K {
    if not config.is_before(first, key) {
      identical(
        entry_in(items, key, config),
        if has_first and tree.ties(key, first, config) { some(items[0].entry()) } else { none },
      )
    }
  }
}

pub proof fn first_key_is_done<K: Copy + Owned, V: Copy + Owned>(
  changes: [Change<K, V>],
  config: Config<K, V>,
) {
  require tree.is_order(config), changes_ascend(changes, config), changes.size > 0
  claim changes_ascend(changes[1..], config)
  claim every key: K {
    if tree.ties(key, changes[0].key(), config) {
      has_key(changes, key, config) and not has_key(changes[1..], key, config)
    } else {
      has_key(changes[1..], key, config) == has_key(changes, key, config)
    }
  }
}
