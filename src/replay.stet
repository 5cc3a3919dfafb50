// Carries out a merge. It starts with one side, whose chunks go into the result without being read,
// and replays the other side's changes on that.

part of prolly

// `changes` has the keys that are still to be settled.
type Replay<K: Copy + Owned, V: Copy + Owned> {
  plan: merges.Plan,
  merged: ProllyMap<K, V>,
  changes: Diff<K, V>,
}

fn Replay.new(
  base: ProllyMap<K, V>,
  ours: ProllyMap<K, V>,
  theirs: ProllyMap<K, V>,
) -> Replay<K, V> {
  spec sides = Sides { base, ours, theirs }

  claim if sides.are_valid() { result.is_sound(base.config) }
  claim if sides.are_comparable() {
    result.is_on_course(sides) and every key: K {
      sides.conflict_at(key) is none or diffs.has_key(result.changes.remaining(), key, base.config)
    }
  }

  plan = merges.plan(base.root, ours.root, theirs.root, base.config)
  kept = if plan.replays_ours { theirs } else { ours }
  replayed = if plan.replays_ours { ours } else { theirs }
  near = if plan.diffs_the_sides { kept } else { base }
  changes = diffs.between(near.root, replayed.root, base.config, KeyRange {})

  proof if sides.are_valid() {
    replay_can_start(sides, plan, near, replayed)
    kept_side_is_sound(sides, plan, kept)
    if sides.are_comparable() { replay_starts(sides, plan, changes.remaining()) }
  }

  Replay { plan, merged: copy kept, changes }
}

// Returns false if no key is left.
fn Replay.settle_next_key<K: Copy + Owned, V: Copy + Owned, E>(
  edit self,
  base: ProllyMap<K, V>,
  ours: ProllyMap<K, V>,
  theirs: ProllyMap<K, V>,
  resolve: fn(Conflict<K, V>) -> V? fails E,
) -> Bool fails E {
  spec sides = Sides { base, ours, theirs }
  spec pending = (old @changes).remaining()
  spec was_sound = sides.are_valid() and (old self).is_sound(base.config)
  spec was_on_course = was_sound and sides.are_comparable() and (old self).is_on_course(sides)

  claim if succeeds and was_sound { @is_sound(base.config) }
  claim if succeeds and was_on_course {
    @is_on_course(sides) and (result or @changes.remaining().is_empty())
  }

  claim if succeeds and was_on_course and (old self).has_answers(sides, resolve) {
    @has_answers(sides, resolve)
  }

  (before, after) = diffs.next_items(edit @changes) else return false
  key = (after else before else panic("a change has an item")).entry().key
  third = third_item(base, ours, theirs, @plan, key)
  (original, kept) = if @plan.diffs_the_sides { (third, before) } else { (before, third) }
  (our_item, their_item) = if @plan.replays_ours { (after, kept) } else { (kept, after) }
  proof if was_on_course {
    prove identical(key, pending[0].key())
    change_has_the_items(sides, @plan, @merged, pending, original, our_item, their_item)
  }

  settled = merges.settle(original, our_item, their_item, base.config, resolve)
  proof if was_sound {
    prove @changes.is_valid()
    prove @merged.is_sound() and tree.is_fresh(settled, @merged.config)
    prove if was_on_course { tree.is_for(settled, key, base.config) }
  }

  if settled?.digest != kept?.digest { @merged.set_unhashed(key, settled) }
  prove if was_sound { @merged.is_sound() }
  proof if was_on_course {
    replay_goes_on(sides, @plan, old @merged, @merged, pending, settled)
  }

  true
}

// The diff gives two maps' items for a key, so only the third has to be looked up.
fn third_item<K: Copy + Owned, V: Copy + Owned>(
  base: ProllyMap<K, V>,
  ours: ProllyMap<K, V>,
  theirs: ProllyMap<K, V>,
  plan: merges.Plan,
  key: K,
) -> read Item<K, V>? {
  spec sides = Sides { base, ours, theirs }

  from base, ours, theirs
  claim if sides.are_valid() {
    tree.is_fresh(result, base.config)
      and identical(
        result,
        if plan.diffs_the_sides { base.item_at(key) } else { sides.kept(plan).item_at(key) },
      )
  }

  prove if sides.are_valid() { base.is_sound() and ours.is_sound() and theirs.is_sound() }
  if plan.diffs_the_sides { return base.root.find(key, base.config) }
  if plan.replays_ours {
    theirs.root.find(key, base.config)
  } else {
    ours.root.find(key, base.config)
  }
}

fn Replay.finish(take self) -> ProllyMap<K, V> {
  spec unhashed = old @merged

  claim identical(result.config, unhashed.config)
  claim if unhashed.is_sound() {
    result.is_valid() and every key: K { identical(result.item_at(key), unhashed.item_at(key)) }
  }

  @merged.rehash()
  @merged
}
