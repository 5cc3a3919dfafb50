// The terms that a replay's claims are written in, and some lemmas about them.

part of prolly

// This holds throughout, whatever the hash and the resolver.
spec fn Replay.is_sound(self, config: Config<K, V>) -> Bool {
  identical(@merged.config, config)
    and @merged.is_sound()
    and @changes.goes_by(config)
    and @changes.is_valid()
}

// The diff can be trusted, and no edit has been lost so far.
spec fn Replay.is_on_course(self, sides: Sides<K, V>) -> Bool {
  @changes.is_exact() and sides.is_under_way(@merged, @plan, @changes.remaining())
}

// Each conflict that has been reached has the resolver's answer.
spec fn Replay.has_answers<K: Copy + Owned, V: Copy + Owned, E>(
  self,
  sides: Sides<K, V>,
  resolve: fn(Conflict<K, V>) -> V? fails E,
) -> Bool {
  every key: K {
    if sides.conflict_at(key) is some(conflict)
        and not diffs.has_key(@changes.remaining(), key, sides.base.config) {
      merges.answer_to(conflict, resolve) is some(answer)
        and @merged.has_answer(key, conflict.key, answer)
    }
  }
}

spec fn Sides.kept(self, plan: merges.Plan) -> ProllyMap<K, V> {
  if plan.replays_ours { @theirs } else { @ours }
}

spec fn Sides.replayed(self, plan: merges.Plan) -> ProllyMap<K, V> {
  if plan.replays_ours { @ours } else { @theirs }
}

// The map that the replayed side is diffed from.
spec fn Sides.near(self, plan: merges.Plan) -> ProllyMap<K, V> {
  if plan.diffs_the_sides { @kept(plan) } else { @base }
}

proof fn kept_side_is_sound<K: Copy + Owned, V: Copy + Owned>(
  sides: Sides<K, V>,
  plan: merges.Plan,
  kept: ProllyMap<K, V>,
) {
  require sides.are_valid(), identical(kept, sides.kept(plan))
  claim kept.is_sound()
}

// Whatever the plan, its maps meet the conditions of a diff.
proof fn replay_can_start<K: Copy + Owned, V: Copy + Owned>(
  sides: Sides<K, V>,
  plan: merges.Plan,
  near: ProllyMap<K, V>,
  replayed: ProllyMap<K, V>,
) {
  spec config = sides.base.config

  require sides.are_valid()
  require identical(near, sides.near(plan)), identical(replayed, sides.replayed(plan))

  claim sides.base.root.is_sound(config) and sides.kept(plan).root.is_sound(config)
  claim near.root.is_sound(config) and replayed.root.is_sound(config)
  claim if sides.are_comparable() { tree.never_collide(near.root, replayed.root) }
  claim near.differs_by(
    diffs.changes_between(
      walk.within(near.root.items(), KeyRange {}, config),
      walk.within(replayed.root.items(), KeyRange {}, config),
      config,
    ),
    replayed,
    KeyRange {},
  )

  prove sides.base.is_sound() and sides.ours.is_sound() and sides.theirs.is_sound()
  prove near.goes_with(replayed)
  comparing_entries_gives_the_diff(near, replayed, KeyRange {})
}

// Partway through a merge, `pending` is the changes that have yet to be replayed. Their keys are
// still as the other side has them, and the rest are done.
spec fn Sides.is_under_way(
  self,
  merged: ProllyMap<K, V>,
  plan: merges.Plan,
  pending: [Change<K, V>],
) -> Bool {
  opaque
  (near, replayed) = (@near(plan), @replayed(plan))
  diffs.changes_ascend(pending, @base.config)
    and (every change in pending {
      change.is_between(near.entry_at(change.key()), replayed.entry_at(change.key()))
    })
    and every key: K {
      if diffs.has_key(pending, key, @base.config) {
        identical(merged.item_at(key), @kept(plan).item_at(key))
      } else {
        @conflict_at(key) is not none or identical(merged.entry_at(key), @unopposed_at(key))
      }
    }
}

proof fn replay_starts<K: Copy + Owned, V: Copy + Owned>(
  sides: Sides<K, V>,
  plan: merges.Plan,
  changes: [Change<K, V>],
) {
  require sides.are_valid(), sides.near(plan).differs_by(changes, sides.replayed(plan), KeyRange {})

  claim sides.is_under_way(sides.kept(plan), plan, changes)
  claim every key: K {
    sides.conflict_at(key) is none or diffs.has_key(changes, key, sides.base.config)
  }
}

// In maps that never collide, digests tell whether a key's entries are the same.
proof fn digests_tell_at<K: Copy + Owned, V: Copy + Owned>(
  a: ProllyMap<K, V>,
  b: ProllyMap<K, V>,
  key: K,
) {
  require a.goes_with(b), a.never_collides_with(b)
  claim merges.digests_tell(a.item_at(key), b.item_at(key))

  tree.items_are_the_contents(a.root, a.config)
  tree.items_are_the_contents(b.root, b.config)
  if a.item_at(key) is some(one) and b.item_at(key) is some(other) {
    prove any item in a.root.items() { identical(item, one) }
    prove any item in b.root.items() { identical(item, other) }
    prove one.is_fresh(a.config) and other.is_fresh(a.config)
  }
}

// The items that a merge has for the next change are those of the three maps.
proof fn change_has_the_items<K: Copy + Owned, V: Copy + Owned>(
  sides: Sides<K, V>,
  plan: merges.Plan,
  merged: ProllyMap<K, V>,
  pending: [Change<K, V>],
  base: Item<K, V>?,
  ours: Item<K, V>?,
  theirs: Item<K, V>?,
) {
  spec key = pending[0].key()
  spec config = sides.base.config
  spec kept = if plan.replays_ours { theirs } else { ours }
  spec replayed = if plan.replays_ours { ours } else { theirs }

  require sides.are_comparable(), pending.size > 0, sides.is_under_way(merged, plan, pending)
  require tree.is_fresh(base, config), tree.is_fresh(ours, config), tree.is_fresh(theirs, config)
  require pending[0].is_between(
    if plan.diffs_the_sides { kept?.entry() } else { base?.entry() },
    replayed?.entry(),
  )
  require if plan.diffs_the_sides {
    identical(base, sides.base.item_at(key))
  } else {
    identical(kept, sides.kept(plan).item_at(key))
  }

  claim identical(base, sides.base.item_at(key))
    and identical(ours, sides.ours.item_at(key))
    and identical(theirs, sides.theirs.item_at(key))
  claim merges.digests_tell(base, ours)
    and merges.digests_tell(base, theirs)
    and merges.digests_tell(ours, theirs)
  claim tree.is_for(ours, key, config) and tree.is_for(theirs, key, config)

  // The same goes for each of the three maps, and for each two of them.
  entry_decides_item(sides.base, key, base)
  entry_decides_item(sides.ours, key, ours)
  entry_decides_item(sides.theirs, key, theirs)
  digests_tell_at(sides.base, sides.ours, key)
  digests_tell_at(sides.base, sides.theirs, key)
  digests_tell_at(sides.ours, sides.theirs, key)
}

proof fn entry_decides_item<K: Copy + Owned, V: Copy + Owned>(
  map: ProllyMap<K, V>,
  key: K,
  item: Item<K, V>?,
) {
  require map.is_valid(),
    tree.is_fresh(item, map.config),
    identical(item?.entry(), map.entry_at(key))
  claim identical(item, map.item_at(key)) and tree.is_for(item, key, map.config)

  tree.items_are_the_contents(map.root, map.config)
  prove tree.is_fresh(map.item_at(key), map.config)
}

// Replaying the next change settles its key, in any spelling, and leaves the other keys alone.
proof fn replay_goes_on<K: Copy + Owned, V: Copy + Owned>(
  sides: Sides<K, V>,
  plan: merges.Plan,
  earlier: ProllyMap<K, V>,
  merged: ProllyMap<K, V>,
  pending: [Change<K, V>],
  settled: Item<K, V>?,
) {
  spec key = pending[0].key()
  spec config = sides.base.config
  spec kept = sides.kept(plan)

  require sides.are_comparable(), pending.size > 0, sides.is_under_way(earlier, plan, pending)
  require identical(earlier.config, config), identical(merged.config, config)
  require if settled?.digest == kept.item_at(key)?.digest {
    identical(merged, earlier)
  } else {
    merged.root.is_edit_of(earlier.root, key, settled, config)
  }

  require if sides.conflict_at(key) is none {
    identical(settled?.entry(), sides.unopposed_at(key))
      and merges.digests_tell(settled, kept.item_at(key))
  }

  claim sides.is_under_way(merged, plan, pending[1..])
  claim every other: K {
    if tree.ties(other, key, config) {
      merged.item_at(other)?.digest == settled?.digest
        and identical(sides.conflict_at(other), sides.conflict_at(key))
    } else {
      identical(merged.item_at(other), earlier.item_at(other))
        and diffs.has_key(pending[1..], other, config) == diffs.has_key(pending, other, config)
    }
  }

  spelling_is_ignored(sides.base, key)
  spelling_is_ignored(sides.ours, key)
  spelling_is_ignored(sides.theirs, key)
  tree.spelling_is_ignored(kept.root, key, config)
  diffs.first_key_is_done(pending, config)
  prove every other: K {
    if tree.ties(other, key, config) { identical(earlier.item_at(other), kept.item_at(key)) }
  }

  prove every other: K {
    if tree.ties(other, key, config) {
      identical(sides.conflict_at(other), sides.conflict_at(key))
        and identical(sides.unopposed_at(other), sides.unopposed_at(key))
    }
  }

  prove every other: K {
    if tree.ties(other, key, config) and sides.conflict_at(key) is none {
      identical(merged.entry_at(other), sides.unopposed_at(other))
    }
  }

  prove every other: K {
    tree.ties(other, key, config) or identical(merged.item_at(other), earlier.item_at(other))
  }
}
