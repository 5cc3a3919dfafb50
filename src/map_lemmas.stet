// Lemmas for the claims on a map's calls. A caller's own proofs may use the public ones.

part of prolly

// `entries` lists just what lookups find, once each and in key order, and `size` counts them.
pub proof fn entries_are_the_contents<K: Copy + Owned, V: Copy + Owned>(map: ProllyMap<K, V>) {
  spec entries = map.entries()

  require map.is_valid()

  claim map.size == entries.size
  claim every j in 0..entries.size {
    every i in 0..j { map.config.is_before(entries[i].key, entries[j].key) }
  }

  claim every entry in entries { identical(map.entry_at(entry.key), some(entry)) }
  claim every key: K {
    if map.entry_at(key) is some(found) {
      any entry in entries { identical(entry, found) }
    }
  }

  tree.items_are_the_contents(map.root, map.config)
  tree.count_is_right(map.root, map.config)
}

// History independence: maps with the same config and entries have the same chunks and root digest.
pub proof fn same_entries_same_tree<K: Copy + Owned, V: Copy + Owned>(
  a: ProllyMap<K, V>,
  b: ProllyMap<K, V>,
) {
  require a.is_valid(), b.is_valid(), identical(a.config, b.config)
  require every key: K { identical(a.entry_at(key), b.entry_at(key)) }
  claim a.digest == b.digest and a.root.has_chunks_of(b.root)

  tree.canonical_trees_match(a.root, b.root, a.config)
}

// `apply` accepts a full diff, and ends with the entries of the new map.
pub proof fn full_diff_applies<K: Copy + Owned, V: Copy + Owned>(
  older: ProllyMap<K, V>,
  newer: ProllyMap<K, V>,
  changes: [Change<K, V>],
) {
  require older.goes_with(newer), older.differs_by(changes, newer, KeyRange {})
  claim every at in 0..changes.size { older.fits(changes, at) }
  claim every key: K {
    identical(older.entry_after(changes, key), newer.entry_at(key))
  }

  // No earlier change has a change's key, so that still has its old entry.
  prove every at in 0..changes.size { older.fits(changes, at) } by {
    diff_applies_so_far(older, newer, changes, at, changes[at].key())
  }

  prove every key: K {
    identical(older.entry_after(changes, key), newer.entry_at(key))
  } by {
    diff_applies_so_far(older, newer, changes, changes.size, key)
  }
}

proof fn comparing_entries_gives_the_diff<K: Copy + Owned, V: Copy + Owned>(
  older: ProllyMap<K, V>,
  newer: ProllyMap<K, V>,
  range: KeyRange<K>,
) {
  spec config = older.config
  spec before = walk.within(older.root.items(), range, config)
  spec after = walk.within(newer.root.items(), range, config)

  require older.goes_with(newer)

  claim older.differs_by(diffs.changes_between(before, after, config), newer, range)

  tree.items_are_the_contents(older.root, config)
  tree.items_are_the_contents(newer.root, config)
  walk.range_keeps_order(older.root.items(), range, config)
  walk.range_keeps_order(newer.root.items(), range, config)

  diffs.changes_are_the_differences(before, after, config)
}

proof fn spelling_is_ignored<K: Copy + Owned, V: Copy + Owned>(map: ProllyMap<K, V>, key: K) {
  require map.is_sound()
  claim every other: K {
    if tree.ties(other, key, map.config) { identical(map.entry_at(other), map.entry_at(key)) }
  }

  tree.spelling_is_ignored(map.root, key, map.config)
}

proof fn empty_range_has_no_key<K: Copy + Owned, V: Copy + Owned>(
  map: ProllyMap<K, V>,
  range: KeyRange<K>,
) {
  require map.is_valid(), map.entries().filter(entry => range.has(entry.key, map.config)).is_empty()
  claim every key: K {
    if range.has(key, map.config) { map.entry_at(key) is none }
  }

  claim identical(
    map.entries(),
    map.entries().filter(entry => not range.has(entry.key, map.config)),
  )

  tree.items_are_the_contents(map.root, map.config)
}

// A map whose searches find all of another's items but those in a range lists just those entries.
proof fn rest_is_the_other_entries<K: Copy + Owned, V: Copy + Owned>(
  whole: ProllyMap<K, V>,
  rest: ProllyMap<K, V>,
  range: KeyRange<K>,
) {
  spec config = whole.config

  require whole.goes_with(rest), rest.root.is_rest_of(whole.root, range, config)

  claim identical(rest.entries(), whole.entries().filter(entry => not range.has(entry.key, config)))
  claim whole.size - rest.size == whole.entries().filter(entry => range.has(entry.key, config)).size

  prove whole.is_sound() and rest.is_sound()
  tree.items_are_the_contents(whole.root, config)
  tree.items_are_the_contents(rest.root, config)
  tree.count_is_right(whole.root, config)
  tree.count_is_right(rest.root, config)
  tree.rest_is_outside_range(whole.root.items(), rest.root.items(), range, config)
}

// The first `count` changes of a full diff bring their own keys up to date, and leave the others.
proof fn diff_applies_so_far<K: Copy + Owned, V: Copy + Owned>(
  older: ProllyMap<K, V>,
  newer: ProllyMap<K, V>,
  changes: [Change<K, V>],
  count: Int,
  key: K,
) {
  require older.goes_with(newer),
    older.differs_by(changes, newer, KeyRange {}),
    0 <= count <= changes.size
  decreases count
  claim identical(
    older.entry_after(changes[..count], key),
    if diffs.has_key(changes[..count], key, older.config) {
      newer.entry_at(key)
    } else {
      older.entry_at(key)
    },
  )

  if count == 0 { return }
  last = changes[count - 1]
  diff_applies_so_far(older, newer, changes, count - 1, key)
  spelling_is_ignored(newer, key)
  prove diffs.has_key(changes[..count], key, older.config)
    == (diffs.has_key(changes[..count - 1], key, older.config)
      or tree.ties(last.key(), key, older.config))
}

spec fn ProllyMap.item_at(self, key: K) -> Item<K, V>? { @root.item_at(key, @config) }
