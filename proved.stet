// Generic code is proved for the types that it's given. This file gives it Int keys and values,
// with any config, and has the claims that take several calls. Nothing imports it.
import ./prolly {
  Change, Config, Conflict, Decoders, Digest, Direction, Entry, KeyRange, Mismatch, ProllyMap,
  Sides,
}

pub fn use_each_method(config: Config<Int, Int>, key: Int, changes: [Change<Int, Int>]) -> Bool {
  var map = ProllyMap.of_pairs(config, [(key, 0)])
  map.apply(changes) catch _ { return false }
  map.put(key, map.get(key) else 0)
  map.remove(key)
  map.has(key)
}

// The claims fit together, and the standard config meets their conditions: two routes to the same
// entries end at the same digest.
pub fn two_routes(pairs: [(Int, Int)], first: Int, second: Int) -> (Digest, Digest) {
  require first != second
  claim result.0 == result.1

  var direct = ProllyMap<Int, Int>.of_pairs(Config.standard(), pairs), roundabout = copy direct
  direct.put(first, 1)
  direct.put(second, 2)

  roundabout.remove(first)
  roundabout.put(second, 2)
  roundabout.put(first, 1)

  proof prolly.same_entries_same_tree(direct, roundabout)
  (direct.digest, roundabout.digest)
}

// The harm in a wrong size: a map says that it's empty, though it has a key.
pub fn is_empty_with_a_key(map: ProllyMap<Int, Int>, key: Int) -> Bool {
  claim if map.is_valid() { not result }

  proof if map.is_valid() { prolly.entries_are_the_contents(map) }
  map.is_empty() and map.has(key)
}

// A loop over a scan gets exactly the entries in its range, in order.
pub fn scanned(
  map: ProllyMap<Int, Int>,
  range: KeyRange<Int>,
  direction: Direction,
) -> List<Entry<Int, Int>> {
  spec in_range = map.entries().filter(entry => range.has(entry.key, map.config))

  claim if map.is_valid() {
    result == if direction is :ascending { in_range } else { in_range.reversed() }
  }

  scan = map.scan(range, direction)
  spec expected = scan.remaining()
  spec is_valid = scan.is_valid()
  var entries = List<Entry<Int, Int>>()
  for entry in scan {
    invariant if is_valid {
      _rest.is_valid() and identical(entries + _rest.remaining(), expected)
    }

    entries.push(entry)
  }

  entries
}

// A removal takes out just what a real scan of its range gives, and counts it.
pub fn scanned_and_removed(
  edit map: ProllyMap<Int, Int>,
  range: KeyRange<Int>,
) -> (List<Entry<Int, Int>>, Size) {
  claim if (old map).is_valid() {
    result.0 == (old map).entries().filter(entry => range.has(entry.key, map.config))
      and result.1 == result.0.size
      and map.size == (old map).size - result.1
  }

  claim if (old map).is_valid() {
    every entry in (old map).entries() {
      map.entry_at(entry.key) == if result.0.has(entry) { none } else { some(entry) }
    }
  }

  entries = scanned(map, range, :ascending)
  proof if map.is_valid() { prolly.entries_are_the_contents(map) }
  count = map.remove_range(range)
  proof if map.is_valid() { prolly.entries_are_the_contents(map) }
  (entries, count)
}

// The harm in a removal: it takes a neighbor, or its ends are swapped and it takes anything at all.
pub fn drop_between(edit map: ProllyMap<Int, Int>, low: Int, high: Int) -> Size {
  claim if (old map).is_valid() {
    every key: Int {
      if map.config.is_before(key, low) or map.config.is_before(high, key) {
        map.entry_at(key) == (old map).entry_at(key)
      } else {
        map.entry_at(key) is none
      }
    }
  }

  claim if (old map).is_valid() and map.config.is_before(high, low) {
    result == 0 and identical(map, old map)
  }

  map.remove_range(KeyRange { low: :including(low), high: :including(high) })
}

// A half-open range has its low key, in any spelling, and stops just short of its high one.
pub proof fn half_open_has(config: Config<Int, Int>, low: Int, high: Int, key: Int) {
  claim KeyRange.half_open(low, high).has(key, config)
    == (not config.is_before(key, low) and config.is_before(key, high))
}

// History independence goes on after a merge: whatever else has the same entries has its digest.
pub fn merged_like<E>(
  base: ProllyMap<Int, Int>,
  ours: ProllyMap<Int, Int>,
  theirs: ProllyMap<Int, Int>,
  resolve: fn(Conflict<Int, Int>) -> Int? fails E,
) -> ProllyMap<Int, Int> {
  claim if succeeds and base.goes_with(ours) and base.goes_with(theirs) {
    every other: ProllyMap<Int, Int> {
      if other.is_valid()
          and identical(other.config, base.config)
          and every key: Int { other.entry_at(key) == result.entry_at(key) } {
        other.digest == result.digest
      }
    }
  }

  merged = prolly.merge(base, ours, theirs, resolve)
  prove every other: ProllyMap<Int, Int> {
    if merged.is_valid()
        and other.is_valid()
        and identical(other.config, merged.config)
        and every key: Int { other.entry_at(key) == merged.entry_at(key) } {
      other.digest == merged.digest
    }
  } by {
    prolly.same_entries_same_tree(other, merged)
  }

  merged
}

// The harm in a forged store: it passes off a map that has another's entries, but not its digest.
pub fn loaded_like<E>(
  config: Config<Int, Int>,
  decoders: Decoders<Int, Int>,
  digest: Digest,
  read_block: fn(Digest) -> List<u8>? fails E,
  at_hand: ProllyMap<Int, Int>?,
) -> ProllyMap<Int, Int> {
  claim if succeeds and prolly.can_load(config, at_hand) {
    every other: ProllyMap<Int, Int> {
      if other.is_valid()
          and identical(other.config, config)
          and every key: Int { other.entry_at(key) == result.entry_at(key) } {
        other.digest == digest
      }
    }
  }

  loaded = prolly.load_with(config, decoders, digest, read_block, at_hand)
  prove every other: ProllyMap<Int, Int> {
    if loaded.is_valid()
        and other.is_valid()
        and identical(other.config, loaded.config)
        and every key: Int { other.entry_at(key) == loaded.entry_at(key) } {
      other.digest == loaded.digest
    }
  } by {
    prolly.same_entries_same_tree(other, loaded)
  }

  loaded
}

// A loop over a diff gets just what comparing entry by entry finds.
pub fn diffed(
  older: ProllyMap<Int, Int>,
  newer: ProllyMap<Int, Int>,
  range: KeyRange<Int>,
) -> List<Change<Int, Int>> {
  claim fails == (older.config != newer.config)
  claim if succeeds and older.goes_with(newer) and older.never_collides_with(newer) {
    older.differs_by(result, newer, range)
  }

  diff = older.diff(newer, range)
  spec expected = diff.remaining()
  spec is_exact = diff.is_exact()
  var changes = List<Change<Int, Int>>()
  for change in diff {
    invariant if is_exact {
      _rest.is_exact() and identical(changes + _rest.remaining(), expected)
    }

    changes.push(change)
  }

  changes
}

// Applying a full diff to the old map is never refused, and gives the new one.
pub fn patched(older: ProllyMap<Int, Int>, newer: ProllyMap<Int, Int>) -> ProllyMap<Int, Int> {
  spec are_comparable = older.goes_with(newer) and older.never_collides_with(newer)

  claim if are_comparable { never fails Mismatch }
  claim if succeeds and are_comparable {
    result.digest == newer.digest and every key: Int { result.entry_at(key) == newer.entry_at(key) }
  }

  changes = diffed(older, newer, KeyRange {})
  proof if are_comparable { prolly.full_diff_applies(older, newer, changes) }
  var map = copy older
  map.apply(changes)
  proof if are_comparable { prolly.same_entries_same_tree(map, newer) }
  map
}

// The standard ordering is a strict one for floats, NaNs and all, so the claims apply to them.
pub fn float_keyed() -> ProllyMap<F64, Int> {
  claim result.is_valid()

  // No key takes the place of another: numbers keep their order, and a NaN is after all of them.
  claim every a: F64 {
    every b: F64 {
      if a < b or (b.is_nan() and not a.is_nan()) { result.config.is_before(a, b) }
    }
  }

  ProllyMap.new(Config.standard())
}

// Keys that can't hold a NaN skip the test for one, and are ordered just as `<` orders them.
pub fn int_keyed() -> ProllyMap<Int, Int> {
  claim result.is_valid()
  claim every a: Int {
    every b: Int { result.config.is_before(a, b) == (a < b) }
  }

  ProllyMap.new(Config.standard())
}

pub fn text_keyed() -> ProllyMap<Text, Text> {
  claim result.is_valid()
  claim every a: Text {
    every b: Text { result.config.is_before(a, b) == (a < b) }
  }

  ProllyMap.new(Config.standard())
}

// No edit is lost even if the resolver keeps notes of its own, and drops every key that it's given.
pub fn merged_with_notes(
  base: ProllyMap<Int, Int>,
  ours: ProllyMap<Int, Int>,
  theirs: ProllyMap<Int, Int>,
  edit asked: List<Int>,
) -> ProllyMap<Int, Int> {
  claim if succeeds and Sides { base, ours, theirs }.are_comparable() {
    result.is_valid() and every key: Int {
      (if theirs.entry_at(key) == base.entry_at(key) { result.entry_at(key) == ours.entry_at(key) })
        and (if ours.entry_at(key) == base.entry_at(key) {
          result.entry_at(key) == theirs.entry_at(key)
        })
        and (if ours.entry_at(key) == theirs.entry_at(key) {
          result.entry_at(key) == ours.entry_at(key)
        })
    }
  }

  prolly.merge(base, ours, theirs, conflict => {
    asked.push(conflict.key)
    none
  })
}
