// Lemmas for the claims on a map's calls.

part of prolly

proof fn comparing_entries_gives_the_diff<K: Copy + Owned, V: Copy + Owned>(
  older: ProllyMap<K, V>,
  newer: ProllyMap<K, V>,
  range: KeyRange<K>,
) {
  spec config = older.config
  spec before = walk.within(older.root.items(), range, config)
  spec after = walk.within(newer.root.items(), range, config)

  require older.goes_with(newer)

  claim older.differs_by(diffs.changes_between(before, after, config), newer, range)

  tree.items_are_the_contents(older.root, config)
  tree.items_are_the_contents(newer.root, config)
  walk.range_keeps_order(older.root.items(), range, config)
  walk.range_keeps_order(newer.root.items(), range, config)
  prove every key: K {
    identical(
      diffs.entry_in(before, key, config),
      if range.has(key, config) { older.entry_at(key) } else { none },
    )
  }

  prove every key: K {
    identical(
      diffs.entry_in(after, key, config),
      if range.has(key, config) { newer.entry_at(key) } else { none },
    )
  }

  diffs.changes_are_the_differences(before, after, config)
}

proof fn spelling_is_ignored<K: Copy + Owned, V: Copy + Owned>(map: ProllyMap<K, V>, key: K) {
  require map.is_sound()
  claim every other: K {
    if tree.ties(other, key, map.config) { identical(map.entry_at(other), map.entry_at(key)) }
  }

  tree.spelling_is_ignored(map.root, key, map.config)
}

// The first `count` changes of a full diff bring their own keys up to date, and leave the others.
proof fn diff_applies_so_far<K: Copy + Owned, V: Copy + Owned>(
  older: ProllyMap<K, V>,
  newer: ProllyMap<K, V>,
  changes: [Change<K, V>],
  count: Int,
  key: K,
) {
  require older.goes_with(newer),
    older.differs_by(changes, newer, KeyRange {}),
    0 <= count <= changes.size
  decreases count
  claim identical(
    older.entry_after(changes[..count], key),
    if diffs.has_key(changes[..count], key, older.config) {
      newer.entry_at(key)
    } else {
      older.entry_at(key)
    },
  )

  if count == 0 { return }
  last = changes[count - 1]
  diff_applies_so_far(older, newer, changes, count - 1, key)
  spelling_is_ignored(newer, key)
  prove identical(last.after(), newer.entry_at(last.key()))
  prove identical(changes[..count], changes[..count - 1] + [last])
  prove diffs.has_key(changes[..count], key, older.config)
    == (diffs.has_key(changes[..count - 1], key, older.config)
      or tree.ties(last.key(), key, older.config))
}
