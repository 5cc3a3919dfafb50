// Lemmas for the claims on a map's calls. A caller's own proofs may use the public ones.

part of prolly

// `entries` lists just what lookups find, once each and in key order, and `size` counts them.
pub proof fn entries_are_the_contents<K: Copy + Owned, V: Copy + Owned>(map: ProllyMap<K, V>) {
  spec entries = map.entries()

  require map.is_valid()

  claim map.size == entries.size
  claim every j in 0..entries.size {
    every i in 0..j { map.config.is_before(entries[i].key, entries[j].key) }
  }

  claim every entry in entries { identical(map.entry_at(entry.key), some(entry)) }
  claim every key: K {
    if map.entry_at(key) is some(found) {
      any entry in entries { identical(entry, found) }
    }
  }

  tree.items_are_the_contents(map.root, map.config)
  tree.count_is_right(map.root, map.config)
}

// History independence: maps with the same config and entries have the same chunks and root digest.
pub proof fn same_entries_same_tree<K: Copy + Owned, V: Copy + Owned>(
  a: ProllyMap<K, V>,
  b: ProllyMap<K, V>,
) {
  require a.is_valid(), b.is_valid(), identical(a.config, b.config)
  require every key: K { identical(a.entry_at(key), b.entry_at(key)) }
  claim a.digest == b.digest and a.root.has_chunks_of(b.root)

  tree.canonical_trees_match(a.root, b.root, a.config)
}

// `apply` accepts a full diff, and ends with the entries of the new map.
pub proof fn full_diff_applies<K: Copy + Owned, V: Copy + Owned>(
  older: ProllyMap<K, V>,
  newer: ProllyMap<K, V>,
  changes: [Change<K, V>],
) {
  require older.goes_with(newer), older.differs_by(changes, newer, KeyRange {})
  claim every at in 0..changes.size { older.fits(changes, at) }
  claim every key: K {
    identical(older.entry_after(changes, key), newer.entry_at(key))
  }

  // No earlier change has a change's key, so that still has its old entry.
  prove every at in 0..changes.size { older.fits(changes, at) } by {
    diff_applies_so_far(older, newer, changes, at, changes[at].key())
  }

  prove every key: K {
    identical(older.entry_after(changes, key), newer.entry_at(key))
  } by {
    diff_applies_so_far(older, newer, changes, changes.size, key)
  }
}

proof fn comparing_entries_gives_the_diff<K: Copy + Owned, V: Copy + Owned>(
  older: ProllyMap<K, V>,
  newer: ProllyMap<K, V>,
  range: KeyRange<K>,
) {
  spec config = older.config
  spec before = walk.within(older.root.items(), range, config)
  spec after = walk.within(newer.root.items(), range, config)

  require older.goes_with(newer)

  claim older.differs_by(diffs.changes_between(before, after, config), newer, range)

  tree.items_are_the_contents(older.root, config)
  tree.items_are_the_contents(newer.root, config)
  walk.range_keeps_order(older.root.items(), range, config)
  walk.range_keeps_order(newer.root.items(), range, config)

  diffs.changes_are_the_differences(before, after, config)
}

proof fn spelling_is_ignored<K: Copy + Owned, V: Copy + Owned>(map: ProllyMap<K, V>, key: K) {
  require map.is_sound()
  claim every other: K {
    if tree.ties(other, key, map.config) { identical(map.entry_at(other), map.entry_at(key)) }
  }

  tree.spelling_is_ignored(map.root, key, map.config)
}

proof fn empty_range_has_no_key<K: Copy + Owned, V: Copy + Owned>(
  map: ProllyMap<K, V>,
  range: KeyRange<K>,
) {
  require map.is_valid(), map.entries().filter(entry => range.has(entry.key, map.config)).is_empty()
  claim every key: K {
    if range.has(key, map.config) { map.entry_at(key) is none }
  }

  claim identical(
    map.entries(),
    map.entries().filter(entry => not range.has(entry.key, map.config)),
  )

  tree.items_are_the_contents(map.root, map.config)
}

// A map whose searches find all of another's items but those in a range lists just those entries.
proof fn rest_is_the_other_entries<K: Copy + Owned, V: Copy + Owned>(
  whole: ProllyMap<K, V>,
  rest: ProllyMap<K, V>,
  range: KeyRange<K>,
) {
  spec config = whole.config

  require whole.goes_with(rest), rest.root.is_rest_of(whole.root, range, config)

  claim identical(rest.entries(), whole.entries().filter(entry => not range.has(entry.key, config)))
  claim whole.size - rest.size == whole.entries().filter(entry => range.has(entry.key, config)).size

  prove whole.is_sound() and rest.is_sound()
  tree.items_are_the_contents(whole.root, config)
  tree.items_are_the_contents(rest.root, config)
  tree.count_is_right(whole.root, config)
  tree.count_is_right(rest.root, config)
  tree.rest_is_outside_range(whole.root.items(), rest.root.items(), range, config)
}

// The first `count` changes of a full diff bring their own keys up to date, and leave the others.
proof fn diff_applies_so_far<K: Copy + Owned, V: Copy + Owned>(
  older: ProllyMap<K, V>,
  newer: ProllyMap<K, V>,
  changes: [Change<K, V>],
  count: Int,
  key: K,
) {
  require older.goes_with(newer),
    older.differs_by(changes, newer, KeyRange {}),
    0 <= count <= changes.size
  decreases count
  claim identical(
    older.entry_after(changes[..count], key),
    if diffs.has_key(changes[..count], key, older.config) {
      newer.entry_at(key)
    } else {
      older.entry_at(key)
    },
  )

  if count == 0 { return }
  last = changes[count - 1]
  diff_applies_so_far(older, newer, changes, count - 1, key)
  spelling_is_ignored(newer, key)
  prove diffs.has_key(changes[..count], key, older.config)
    == (diffs.has_key(changes[..count - 1], key, older.config)
      or tree.ties(last.key(), key, older.config))
}

spec fn ProllyMap.item_at(self, key: K) -> Item<K, V>? { @root.item_at(key, @config) }

spec fn Sides.kept(self, plan: merges.Plan) -> ProllyMap<K, V> {
  if plan.replays_ours { @theirs } else { @ours }
}

spec fn Sides.replayed(self, plan: merges.Plan) -> ProllyMap<K, V> {
  if plan.replays_ours { @ours } else { @theirs }
}

// The map that the replayed side is diffed from.
spec fn Sides.near(self, plan: merges.Plan) -> ProllyMap<K, V> {
  if plan.diffs_the_sides { @kept(plan) } else { @base }
}

proof fn kept_side_is_sound<K: Copy + Owned, V: Copy + Owned>(
  sides: Sides<K, V>,
  plan: merges.Plan,
  kept: ProllyMap<K, V>,
) {
  require sides.are_valid(), identical(kept, sides.kept(plan))
  claim kept.is_sound()
}

// Whatever the plan, its maps meet the conditions of a diff.
proof fn replay_can_start<K: Copy + Owned, V: Copy + Owned>(
  sides: Sides<K, V>,
  plan: merges.Plan,
  near: ProllyMap<K, V>,
  replayed: ProllyMap<K, V>,
) {
  spec config = sides.base.config

  require sides.are_valid()
  require identical(near, sides.near(plan)), identical(replayed, sides.replayed(plan))

  claim sides.base.root.is_sound(config) and sides.kept(plan).root.is_sound(config)
  claim near.root.is_sound(config) and replayed.root.is_sound(config)
  claim if sides.are_comparable() { tree.never_collide(near.root, replayed.root) }
  claim near.differs_by(
    diffs.changes_between(
      walk.within(near.root.items(), KeyRange {}, config),
      walk.within(replayed.root.items(), KeyRange {}, config),
      config,
    ),
    replayed,
    KeyRange {},
  )

  prove sides.base.is_sound() and sides.ours.is_sound() and sides.theirs.is_sound()
  prove near.goes_with(replayed)
  comparing_entries_gives_the_diff(near, replayed, KeyRange {})
}

// Partway through a merge, `pending` is the changes that have yet to be replayed. Their keys are
// still as the other side has them, and the rest are done.
spec fn Sides.is_under_way(
  self,
  merged: ProllyMap<K, V>,
  plan: merges.Plan,
  pending: [Change<K, V>],
) -> Bool {
  opaque
  (near, replayed) = (@near(plan), @replayed(plan))
  diffs.changes_ascend(pending, @base.config)
    and (every change in pending {
      change.is_between(near.entry_at(change.key()), replayed.entry_at(change.key()))
    })
    and every key: K {
      if diffs.has_key(pending, key, @base.config) {
        identical(merged.item_at(key), @kept(plan).item_at(key))
      } else {
        @conflict_at(key) is not none or identical(merged.entry_at(key), @unopposed_at(key))
      }
    }
}

proof fn replay_starts<K: Copy + Owned, V: Copy + Owned>(
  sides: Sides<K, V>,
  plan: merges.Plan,
  changes: [Change<K, V>],
) {
  require sides.are_valid(), sides.near(plan).differs_by(changes, sides.replayed(plan), KeyRange {})

  claim sides.is_under_way(sides.kept(plan), plan, changes)
  claim every key: K {
    sides.conflict_at(key) is none or diffs.has_key(changes, key, sides.base.config)
  }
}

// In maps that never collide, digests tell whether a key's entries are the same.
proof fn digests_tell_at<K: Copy + Owned, V: Copy + Owned>(
  a: ProllyMap<K, V>,
  b: ProllyMap<K, V>,
  key: K,
) {
  require a.goes_with(b), a.never_collides_with(b)
  claim merges.digests_tell(a.item_at(key), b.item_at(key))

  tree.items_are_the_contents(a.root, a.config)
  tree.items_are_the_contents(b.root, b.config)
  if a.item_at(key) is some(one) and b.item_at(key) is some(other) {
    prove any item in a.root.items() { identical(item, one) }
    prove any item in b.root.items() { identical(item, other) }
    prove one.is_fresh(a.config) and other.is_fresh(a.config)
  }
}

// The items that a merge has for the next change are those of the three maps.
proof fn change_has_the_items<K: Copy + Owned, V: Copy + Owned>(
  sides: Sides<K, V>,
  plan: merges.Plan,
  merged: ProllyMap<K, V>,
  pending: [Change<K, V>],
  base: Item<K, V>?,
  ours: Item<K, V>?,
  theirs: Item<K, V>?,
) {
  spec key = pending[0].key()
  spec config = sides.base.config
  spec kept = if plan.replays_ours { theirs } else { ours }
  spec replayed = if plan.replays_ours { ours } else { theirs }

  require sides.are_comparable(), pending.size > 0, sides.is_under_way(merged, plan, pending)
  require tree.is_fresh(base, config), tree.is_fresh(ours, config), tree.is_fresh(theirs, config)
  require pending[0].is_between(
    if plan.diffs_the_sides { kept?.entry() } else { base?.entry() },
    replayed?.entry(),
  )
  require if plan.diffs_the_sides {
    identical(base, sides.base.item_at(key))
  } else {
    identical(kept, sides.kept(plan).item_at(key))
  }

  claim identical(base, sides.base.item_at(key))
    and identical(ours, sides.ours.item_at(key))
    and identical(theirs, sides.theirs.item_at(key))
  claim merges.digests_tell(base, ours)
    and merges.digests_tell(base, theirs)
    and merges.digests_tell(ours, theirs)
  claim tree.is_for(ours, key, config) and tree.is_for(theirs, key, config)

  // The same goes for each of the three maps, and for each two of them.
  entry_decides_item(sides.base, key, base)
  entry_decides_item(sides.ours, key, ours)
  entry_decides_item(sides.theirs, key, theirs)
  digests_tell_at(sides.base, sides.ours, key)
  digests_tell_at(sides.base, sides.theirs, key)
  digests_tell_at(sides.ours, sides.theirs, key)
}

proof fn entry_decides_item<K: Copy + Owned, V: Copy + Owned>(
  map: ProllyMap<K, V>,
  key: K,
  item: Item<K, V>?,
) {
  require map.is_valid(),
    tree.is_fresh(item, map.config),
    identical(item?.entry(), map.entry_at(key))
  claim identical(item, map.item_at(key)) and tree.is_for(item, key, map.config)

  tree.items_are_the_contents(map.root, map.config)
  prove tree.is_fresh(map.item_at(key), map.config)
}

// Replaying the next change settles its key, in any spelling, and leaves the other keys alone.
proof fn replay_goes_on<K: Copy + Owned, V: Copy + Owned>(
  sides: Sides<K, V>,
  plan: merges.Plan,
  earlier: ProllyMap<K, V>,
  merged: ProllyMap<K, V>,
  pending: [Change<K, V>],
  settled: Item<K, V>?,
) {
  spec key = pending[0].key()
  spec config = sides.base.config
  spec kept = sides.kept(plan)

  require sides.are_comparable(), pending.size > 0, sides.is_under_way(earlier, plan, pending)
  require identical(earlier.config, config), identical(merged.config, config)
  require if settled?.digest == kept.item_at(key)?.digest {
    identical(merged, earlier)
  } else {
    merged.root.is_edit_of(earlier.root, key, settled, config)
  }

  require if sides.conflict_at(key) is none {
    identical(settled?.entry(), sides.unopposed_at(key))
      and merges.digests_tell(settled, kept.item_at(key))
  }

  claim sides.is_under_way(merged, plan, pending[1..])
  claim every other: K {
    if tree.ties(other, key, config) {
      merged.item_at(other)?.digest == settled?.digest
        and identical(sides.conflict_at(other), sides.conflict_at(key))
    } else {
      identical(merged.item_at(other), earlier.item_at(other))
        and diffs.has_key(pending[1..], other, config) == diffs.has_key(pending, other, config)
    }
  }

  spelling_is_ignored(sides.base, key)
  spelling_is_ignored(sides.ours, key)
  spelling_is_ignored(sides.theirs, key)
  tree.spelling_is_ignored(kept.root, key, config)
  diffs.first_key_is_done(pending, config)
  prove every other: K {
    if tree.ties(other, key, config) { identical(earlier.item_at(other), kept.item_at(key)) }
  }

  prove every other: K {
    if tree.ties(other, key, config) {
      identical(sides.conflict_at(other), sides.conflict_at(key))
        and identical(sides.unopposed_at(other), sides.unopposed_at(key))
    }
  }

  prove every other: K {
    if tree.ties(other, key, config) and sides.conflict_at(key) is none {
      identical(merged.entry_at(other), sides.unopposed_at(other))
    }
  }

  prove every other: K {
    tree.ties(other, key, config) or identical(merged.item_at(other), earlier.item_at(other))
  }
}
