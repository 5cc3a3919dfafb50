// Lemmas for the claims on a map's calls.

part of prolly

proof fn comparing_entries_gives_the_diff<K: Copy + Owned, V: Copy + Owned>(
  older: ProllyMap<K, V>,
  newer: ProllyMap<K, V>,
  range: KeyRange<K>,
) {
  spec config = older.config
  spec before = walk.within(older.root.items(), range, config)
  spec after = walk.within(newer.root.items(), range, config)

  require older.goes_with(newer)

  claim older.differs_by(diffs.changes_between(before, after, config), newer, range)

  tree.items_are_the_contents(older.root, config)
  tree.items_are_the_contents(newer.root, config)
  walk.range_keeps_order(older.root.items(), range, config)
  walk.range_keeps_order(newer.root.items(), range, config)
  prove every key: K {
    identical(
      diffs.entry_in(before, key, config),
      if range.has(key, config) { older.entry_at(key) } else { none },
    )
  }

  prove every key: K {
    identical(
      diffs.entry_in(after, key, config),
      if range.has(key, config) { newer.entry_at(key) } else { none },
    )
  }

  diffs.changes_are_the_differences(before, after, config)
}
