// The terms that the claims on a map's calls are written in. None of this runs.

part of prolly

// True of every map whose config has a proper ordering.
pub spec fn ProllyMap.is_valid(self) -> Bool {
  @is_sound() and @root.digest == @digest and @size == @root.entry_count
}

// What holds between the edits of a batch, while the digests and the size are out of date.
spec fn ProllyMap.is_sound(self) -> Bool {
  opaque
  @root.is_sound(@config)
}

pub spec fn ProllyMap.entries(self) -> [Entry<K, V>] { @root.items().map(item => item.entry()) }

pub spec fn ProllyMap.entry_at(self, key: K) -> Entry<K, V>? {
  (try @root.item_at(key, @config)).entry()
}

pub spec fn ProllyMap.value_at(self, key: K) -> V? { (try @entry_at(key)).value }

// This map has the entries of `before`, except that `key` has `entry`.
pub spec fn ProllyMap.is_edit_of(
  self,
  before: ProllyMap<K, V>,
  key: K,
  entry: Entry<K, V>?,
) -> Bool {
  every other: K {
    if tree.ties(other, key, @config) {
      identical(@entry_at(other), entry)
    } else {
      identical(@entry_at(other), before.entry_at(other))
    }
  }
}

// The last of the pairs that has this key, in any spelling.
pub spec fn last_entry<K: Copy + Owned, V: Copy + Owned>(
  pairs: [(K, V)],
  key: K,
  config: Config<K, V>,
) -> Entry<K, V>? {
  (spelling, value) = try pairs.last()
  if tree.ties(spelling, key, config) { return Entry { key: spelling, value } }
  last_entry(pairs[..pairs.size - 1], key, config)
}

// Both maps are valid, and have the same config.
pub spec fn ProllyMap.goes_with(self, other: ProllyMap<K, V>) -> Bool {
  @is_valid() and other.is_valid() and identical(@config, other.config)
}

// No digest in this map is also in the other for different contents.
pub spec fn ProllyMap.never_collides_with(self, other: ProllyMap<K, V>) -> Bool {
  opaque
  tree.never_collide(@root, other.root)
}

// There's one change for each key in the range whose entry differs in `newer`, and they're in
// order.
pub spec fn ProllyMap.differs_by(
  self,
  changes: [Change<K, V>],
  newer: ProllyMap<K, V>,
  range: KeyRange<K>,
) -> Bool {
  diffs.changes_ascend(changes, @config)
    and (every change in changes {
      range.has(change.key(), @config)
        and change.is_between(@entry_at(change.key()), newer.entry_at(change.key()))
    })
    and every key: K {
      if range.has(key, @config) and not identical(@entry_at(key), newer.entry_at(key)) {
        diffs.has_key(changes, key, @config)
      }
    }
}

// What the last of the changes to a key leaves it with, or else what it has in this map.
pub spec fn ProllyMap.entry_after(self, changes: [Change<K, V>], key: K) -> Entry<K, V>? {
  last = changes.last() else return @entry_at(key)
  if tree.ties(last.key(), key, @config) { return last.after() }
  @entry_after(changes[..changes.size - 1], key)
}

// The change at this position starts from what the earlier ones leave its key with, byte for byte.
pub spec fn ProllyMap.fits(self, changes: [Change<K, V>], at: Int) -> Bool {
  require 0 <= at < changes.size

  match (@entry_after(changes[..at], changes[at].key()), changes[at].before()) {
    (some(found), some(named)) => @config.encode_key(found.key) == @config.encode_key(named.key)
      and @config.encode_value(found.value) == @config.encode_value(named.value)
    (none, none) => true
    else => false
  }
}

// The three maps that a merge is given.
pub spec data Sides<K: Copy + Owned, V: Copy + Owned> {
  base: ProllyMap<K, V>,
  ours: ProllyMap<K, V>,
  theirs: ProllyMap<K, V>,
}

pub spec fn Sides.are_valid(self) -> Bool { @base.goes_with(@ours) and @base.goes_with(@theirs) }

pub spec fn Sides.are_comparable(self) -> Bool {
  @are_valid()
    and @base.never_collides_with(@ours)
    and @base.never_collides_with(@theirs)
    and @ours.never_collides_with(@theirs)
}

pub spec fn Sides.conflict_at(self, key: K) -> Conflict<K, V>? {
  merges.conflict_between(@base.entry_at(key), @ours.entry_at(key), @theirs.entry_at(key))
}

pub spec fn Sides.unopposed_at(self, key: K) -> Entry<K, V>? {
  merges.unopposed(@base.entry_at(key), @ours.entry_at(key), @theirs.entry_at(key))
}

// This map's entry for `key` has the digest of `spelling` with `value`, or neither is there.
pub spec fn ProllyMap.has_answer(self, key: K, spelling: K, value: V?) -> Bool {
  merges.is_answer(@root.item_at(key, @config), spelling, value, @config)
}

// The ordering is a proper one, and any map at hand is valid and has this config.
pub spec fn can_load<K: Copy + Owned, V: Copy + Owned>(
  config: Config<K, V>,
  at_hand: ProllyMap<K, V>?,
) -> Bool {
  tree.is_order(config)
    and if at_hand is some(held) {
      held.is_valid() and identical(held.config, config)
    } else {
      true
    }
}
