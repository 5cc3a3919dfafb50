// A persistent ordered map whose tree depends only on its entries, and not on how they got there.
// This file has its public calls. The terms that their claims use are in src/map_terms.stet.

pub module

part src/batches, src/map_lemmas, src/map_terms, src/replay, src/replay_terms, src/saving

import bytes { Anywhere, Bytes }
import ./src/blocks
import ./src/config as configs
import ./src/diffs
import ./src/loading
import ./src/merges
import ./src/ranges
import ./src/save_check
import ./src/tree { Chunk, Item }
import ./src/walk

pub type SaveCheck<K, V> = save_check.SaveCheck<K, V>

pub type Config<K, V> = configs.Config<K, V>
pub type ChunkSize = configs.ChunkSize
pub type Digest = configs.Digest
pub type Entry<K: Copy + Owned, V: Copy + Owned> = tree.Entry<K, V>
pub type Bound<K: Copy + Owned> = ranges.Bound<K>
pub type KeyRange<K: Copy + Owned> = ranges.KeyRange<K>
pub type Direction = walk.Direction
pub type Scan<K: Copy + Owned, V: Copy + Owned> = walk.Scan<K, V>
pub type Change<K: Copy + Owned, V: Copy + Owned> = diffs.Change<K, V>
pub type Diff<K: Copy + Owned, V: Copy + Owned> = diffs.Diff<K, V>
pub type Conflict<K: Copy + Owned, V: Copy + Owned> = merges.Conflict<K, V>
pub type Decoders<K, V> = blocks.Decoders<K, V>
pub type BadBlock = loading.BadBlock
pub type Obstacle = save_check.Obstacle

// Copying a map takes constant time, and the copies share every chunk that neither has changed.
pub type ProllyMap<K: Copy + Owned, V: Copy + Owned> {
  // The root digest. It's the same for any two maps that have the same config and entries.
  pub readonly digest: Digest,
  pub readonly size: Size,
  pub readonly config: Config<K, V>,
  root: Chunk<K, V>,
}
  claim every pub method {
    if (old self).is_valid() { @is_valid() }
  }
  claim every pub method { identical(@config, old @config) }

// `==` compares configs and entries in full, and trusts no digest.
ProllyMap is Equal

pub fn ProllyMap.new(take config: Config<K, V>) -> ProllyMap<K, V> {
  claim identical(result.config, config)
  claim if tree.is_order(config) {
    result.is_valid() and every key: K { result.value_at(key) is none }
  }

  var root = Chunk<K, V>.empty()
  digest = root.rehash(config)
  ProllyMap { digest, size: root.entry_count, config, root }
}

// Makes a map of these keys and values, which may be in any order. The last value for a key wins.
// This hashes each chunk once, so it's faster than a `put` for each.
pub fn ProllyMap.of_pairs(take config: Config<K, V>, pairs: [(K, V)]) -> ProllyMap<K, V> {
  claim identical(result.config, config)
  claim if tree.is_order(config) {
    result.is_valid() and every key: K {
      identical(result.entry_at(key), last_entry(pairs, key, config))
    }
  }

  var map = ProllyMap.new(config)
  for done, (key, value) in pairs {
    invariant if tree.is_order(map.config) { map.is_sound() }
    invariant if tree.is_order(map.config) {
      every other: K {
        identical(map.entry_at(other), last_entry(pairs[..done], other, map.config))
      }
    }

    _ = map.put_unhashed(Item.new(Entry { key, value }, map.config))
  }

  map.rehash()
  map
}

pub fn ProllyMap.is_empty(self) -> Bool {
  claim if @is_valid() { result == @entries().is_empty() }

  proof if @is_valid() { tree.count_is_right(@root, @config) }
  @size == 0
}

pub fn ProllyMap.get(self, key: K) -> read V? {
  from self
  claim if @is_valid() { identical(result, @value_at(key)) }

  (try @root.find(key, @config)).entry().value
}

pub fn ProllyMap.has(self, key: K) -> Bool {
  claim if @is_valid() { result == (@value_at(key) is not none) }

  @root.find(key, @config) is not none
}

// Returns an iterator over the entries in a range, without copying them. To edit a map as you go,
// scan a copy of it.
pub fn ProllyMap.scan(
  self,
  take range: KeyRange<K> = KeyRange {},
  direction: Direction = :ascending,
) -> Scan<K, V> {
  spec in_range = @entries().filter(entry => (old range).has(entry.key, @config))

  claim if @is_valid() { result.is_valid() }
  claim identical(
    result.remaining(),
    if direction is :ascending { in_range } else { in_range.reversed() },
  )

  proof walk.entries_follow_items(@root.items(), range, @config)
  walk.start(@root, @config, range, direction)
}

// Sets a key's value, and returns the value that it had. If the ordering ties `key` with a key in
// the map, as it might "Tea" with "tea", then `key` replaces that too.
pub fn ProllyMap.put(edit self, take key: K, take value: V) -> ignorable V? {
  claim if (old self).is_valid() {
    identical(result, (old self).value_at(key)) and @is_edit_of(old self, key, Entry { key, value })
  }

  replaced = @put_unhashed(Item.new(Entry { key, value }, @config))
  @rehash()
  (try replaced).into_value()
}

// Removes a key, and returns the value that it had.
pub fn ProllyMap.remove(edit self, key: K) -> ignorable V? {
  claim if (old self).is_valid() {
    identical(result, (old self).value_at(key)) and @is_edit_of(old self, key, none)
  }

  removed = try @remove_unhashed(key)
  @rehash()
  removed.into_value()
}

// Removes the entries that a scan of this range would give, and returns how many there were. Apart
// from freeing their memory, that takes about as long as a few calls of `remove`.
pub fn ProllyMap.remove_range(edit self, range: KeyRange<K>) -> ignorable Size {
  spec before = old self

  claim if before.is_valid() {
    result == before.entries().filter(entry => range.has(entry.key, before.config)).size
      and identical(
        @entries(),
        before.entries().filter(entry => not range.has(entry.key, before.config)),
      )
  }

  claim if before.is_valid() {
    every key: K {
      identical(@entry_at(key), if range.has(key, @config) { none } else { before.entry_at(key) })
    }
  }

  claim if before.is_valid() and result == 0 { identical(self, before) }

  // If there's nothing to remove, no chunk is copied or hashed.
  if @scan(range).first() is none {
    proof if @is_valid() { empty_range_has_no_key(self, range) }
    return 0
  }

  size_before = @size
  @root.remove_range(range, @config)
  prove if before.is_valid() { @is_sound() }
  @rehash()
  proof if before.is_valid() { rest_is_the_other_entries(before, self, range) }
  size_before - @size
}

// Maps with different configs have digests, and perhaps orders, that can't be compared.
pub data DifferentConfigs {}

DifferentConfigs is Shown {
  fn text(self) -> LogLine {
    "the maps have different orderings, encodings, hashes or chunk sizes"
  }
}

// Returns an iterator over the changes that turn this map into `newer`, within a range of keys.
pub fn ProllyMap.diff(
  self,
  newer: ProllyMap<K, V>,
  take range: KeyRange<K> = KeyRange {},
) -> Diff<K, V> fails DifferentConfigs {
  claim fails == (@config != newer.config)
  claim if succeeds and @goes_with(newer) { result.is_valid() and result.goes_by(@config) }
  claim if succeeds and @goes_with(newer) { @differs_by(result.remaining(), newer, range) }
  claim if succeeds and @goes_with(newer) and @never_collides_with(newer) { result.is_exact() }

  if @config != newer.config { fail DifferentConfigs {} }
  proof if @goes_with(newer) {
    prove @root.is_sound(@config) and newer.root.is_sound(@config)
    comparing_entries_gives_the_diff(self, newer, range)
  }

  diffs.between(@root, newer.root, @config, range)
}

// The change at this position in a list doesn't start from what the map has for its key.
pub data Mismatch { index: Size }

Mismatch is Shown {
  fn text(self) -> LogLine {
    "change {@index} doesn't start from what the map has for its key"
  }
}

// Makes each change in turn. If one would overwrite or remove anything but the entry that it names,
// or that entry is missing, this fails and leaves the map as it was.
pub fn ProllyMap.apply(edit self, changes: [Change<K, V>]) fails Mismatch {
  claim if fails { identical(self, old self) }
  claim if (old self).is_valid() and succeeds {
    (every at in 0..changes.size { (old self).fits(changes, at) }) and every key: K {
      identical(@entry_at(key), (old self).entry_after(changes, key))
    }
  }

  // It only refuses a list for a change that doesn't fit, and names the first.
  claim if (old self).is_valid() and fails Mismatch { index } {
    index < changes.size
      and not (old self).fits(changes, index)
      and every at in 0..index { (old self).fits(changes, at) }
  }

  var edited = copy self
  for index, change in changes {
    invariant if @is_valid() { edited.is_sound() }

    // The changes so far all fit, and have been made.
    invariant if @is_valid() {
      every at in 0..index { @fits(changes, at) }
    }

    invariant if @is_valid() {
      every key: K {
        identical(edited.entry_at(key), @entry_after(changes[..index], key))
      }
    }

    found = edited.remove_unhashed(change.key())
    is_expected = match (found, change.before()) {
      (some(item), some(entry)) => item.holds(entry, @config)
      (none, none) => true
      else => false
    }

    prove if @is_valid() {
      identical(found?.entry(), @entry_after(changes[..index], change.key()))
    }

    if not is_expected { fail Mismatch { index } }
    if change.after() is some(entry) { edited.insert_unhashed(Item.new(entry, @config)) }
  }

  edited.rehash()
  self = edited
}

// Combines the edits that `ours` and `theirs` have each made since `base`. For each key that they
// changed differently, in key order, `resolve` returns the value to keep, or none to remove the
// key. If it fails, so does the merge.
pub fn merge<K: Copy + Owned, V: Copy + Owned, E>(
  base: ProllyMap<K, V>,
  ours: ProllyMap<K, V>,
  theirs: ProllyMap<K, V>,
  resolve: fn(Conflict<K, V>) -> V? fails E,
) -> ProllyMap<K, V> fails DifferentConfigs | E {
  spec sides = Sides { base, ours, theirs }

  claim (fails DifferentConfigs) == (base.config != ours.config or base.config != theirs.config)

  // So all that's proved of a map goes on holding after a merge, whatever the hash and the
  // resolver.
  claim if succeeds and sides.are_valid() {
    result.is_valid() and identical(result.config, base.config)
  }

  // Nobody's edit is lost, unless the resolver was asked about that key.
  claim if succeeds and sides.are_comparable() {
    every key: K {
      if sides.conflict_at(key) is none { identical(result.entry_at(key), sides.unopposed_at(key)) }
    }
  }

  // The resolver answered each conflict, and its answer was kept.
  claim if succeeds and sides.are_comparable() {
    every key: K {
      if sides.conflict_at(key) is some(conflict) {
        merges.answer_to(conflict, resolve) is some(answer)
          and result.has_answer(key, conflict.key, answer)
      }
    }
  }

  if base.config != ours.config or base.config != theirs.config { fail DifferentConfigs {} }

  var replay = Replay.new(base, ours, theirs)
  while replay.settle_next_key(base, ours, theirs, resolve) {
    invariant if sides.are_valid() { replay.is_sound(base.config) }
    invariant if sides.are_comparable() { replay.is_on_course(sides) }
    invariant if sides.are_comparable() { replay.has_answers(sides, resolve) }
  }

  replay.finish()
}

// Writes the chunks that the store lacks, each as a block under its digest. The map's digest then
// names this version. If a call on the store fails, so does the save, and it's safe to try again.
// It also fails, before it writes the root, if it finds an entry that a load couldn't read back.
pub fn ProllyMap.save<K: Copy + Owned, V: Copy + Owned, S: Store>(self, edit store: S)
    fails Unloadable<K> | S.Failure {
  var written = Set<Digest>()
  save_chunk(@root, @config, edit store, edit written)
}

// Loads the version that has this digest, for a config that has the standard encoders. `read_block`
// returns none for a block that the store lacks, and if it fails, so does the load. The chunks that
// `at_hand` has aren't read, but shared with it.
pub fn load<K: Copy + Owned + Bytes<Anywhere>, V: Copy + Owned + Bytes<Anywhere>, E>(
  take config: Config<K, V>,
  digest: Digest,
  read_block: fn(Digest) -> List<u8>? fails E,
  at_hand: ProllyMap<K, V>? = none,
) -> ProllyMap<K, V> fails BadBlock | DifferentConfigs | E {
  claim if succeeds {
    result.digest == digest and identical(result.config, old config)
  }

  claim if succeeds and can_load(old config, at_hand) { result.is_valid() }

  load_with(config, Decoders.standard(), digest, read_block, at_hand)
}

// The same as `load`, for a config whose encoders are undone by `decoders`.
pub fn load_with<K: Copy + Owned, V: Copy + Owned, E>(
  take config: Config<K, V>,
  decoders: Decoders<K, V>,
  digest: Digest,
  read_block: fn(Digest) -> List<u8>? fails E,
  at_hand: ProllyMap<K, V>? = none,
) -> ProllyMap<K, V> fails BadBlock | DifferentConfigs | E {
  // So all that's proved of a map holds for a loaded one, whatever the blocks and the decoders.
  claim if succeeds {
    result.digest == digest and identical(result.config, old config)
  }

  claim if succeeds and can_load(old config, at_hand) { result.is_valid() }

  if at_hand is some(held) and held.config != config { fail DifferentConfigs {} }
  proof if can_load(config, at_hand) and at_hand is some(held) {
    tree.root_is_subtree(held.root, config)
  }

  root = loading.load(config, decoders, digest, read_block, at_hand?.root)
  ProllyMap { digest, size: root.entry_count, config, root }
}

// A leaf is at level 0, and its size counts its entries. A branch's counts its children.
pub data ChunkInfo { level: Size, size: Size, digest: Digest }

// Describes every chunk, a level at a time from the root down, and in key order within a level.
pub fn ProllyMap.chunks(self) -> List<ChunkInfo> {
  var infos = List<ChunkInfo>(), row: List<Chunk<K, V>> = [@root]
  for level in reverse 0..=@root.level {
    var below = List<Chunk<K, V>>()
    for chunk in row {
      digest = chunk.hashed()
      match chunk.body {
        :leaf(items) => infos.push(ChunkInfo { level, size: items.size, digest })
        :branch(_, children) => {
          infos.push(ChunkInfo { level, size: children.size, digest })
          below.extend(children)
        }
      }
    }

    row = below
  }

  infos
}
