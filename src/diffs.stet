// Finds the entries that differ between two trees, without opening the chunks that they share.

import ./config { Config }
import ./tree { Entry, Item }
import ./walk { Scan }

// `updated` has the old entry and then the new one. Each has its key, since keys that the ordering
// ties may be spelled differently.
pub type Change<K: Copy + Owned, V: Copy + Owned> =
  | added(Entry<K, V>)
  | removed(Entry<K, V>)
  | updated(Entry<K, V>, Entry<K, V>)

pub fn Change.key(self) -> read K {
  match self {
    :added(entry) | :removed(entry) | :updated(_, entry) => entry.key
  }
}

pub fn Change.before(self) -> read Entry<K, V>? {
  match self {
    :added(_) => none
    :removed(entry) | :updated(entry, _) => entry
  }
}

pub fn Change.after(self) -> read Entry<K, V>? {
  match self {
    :removed(_) => none
    :added(entry) | :updated(_, entry) => entry
  }
}

// An iterator over the changes from one map to another, in key order. It borrows both maps.
pub type Diff<K: Copy + Owned, V: Copy + Owned> {
  config: read Config<K, V>,
  older: Scan<K, V>,
  newer: Scan<K, V>,
}

// True of every diff of two valid maps.
pub spec fn Diff.is_valid(self) -> Bool {
  @older.ascends_by(@config) and @newer.ascends_by(@config)
}

pub spec fn Diff.goes_by(self, config: Config<K, V>) -> Bool { identical(@config, config) }

// The two scans have to be ascending, and over the same range.
pub fn between<K: Copy + Owned, V: Copy + Owned>(
  take older: Scan<K, V>,
  take newer: Scan<K, V>,
  config: Config<K, V>,
) -> Diff<K, V> {
  Diff { config, older, newer }
}

pub Diff<K, V> is Iterator {
  fn next(edit self) -> Change<K, V>? {
    match try next_items(edit self) {
      (none, none) => panic("a key that differs is on at least one side")
      (none, some(after)) => :added(after.entry())
      (some(before), none) => :removed(before.entry())
      (some(before), some(after)) => :updated(before.entry(), after.entry())
    }
  }
}

// Whether `a` has fewer changes than `b`. This only reads as far as the shorter one goes.
pub fn is_shorter<K: Copy + Owned, V: Copy + Owned>(
  take a: Diff<K, V>,
  take b: Diff<K, V>,
) -> Bool {
  while next_items(edit b) is not none {
    if next_items(edit a) is none { return true }
  }

  false
}

// Returns the old and new items of the next key that differs. At least one of them is there.
pub fn next_items<K: Copy + Owned, V: Copy + Owned>(
  edit diff: Diff<K, V>,
) -> (read Item<K, V>?, read Item<K, V>?)? {
  claim identical(diff.config, old diff.config)
  claim if (old diff).is_valid() { diff.is_valid() }
  claim if (old diff).is_valid() and result is some((before, after)) {
    tree.is_fresh(before, diff.config) and tree.is_fresh(after, diff.config)
  }

  diff.skip_shared()
  (is_older_next, is_newer_next) = match (diff.older.next_item(), diff.newer.next_item()) {
    (none, none) => return none
    (some(_), none) => (true, false)
    (none, some(_)) => (false, true)
    (some(a), some(b)) => (
      not diff.config.is_before(b.entry().key, a.entry().key),
      not diff.config.is_before(a.entry().key, b.entry().key),
    )
  }

  before = if is_older_next { diff.older.pop_item() } else { none }
  after = if is_newer_next { diff.newer.pop_item() } else { none }
  (before, after)
}

// Advances until each side is at its end, or at an item that the other isn't at. The higher chunk
// is opened first, since the other may be one of its parts.
fn Diff.skip_shared(edit self) {
  claim identical(@config, old @config)
  claim if (old self).is_valid() { @is_valid() }

  loop {
    invariant identical(@config, old @config)
    invariant if (old self).is_valid() { @is_valid() }

    match (@older.next_chunk(), @newer.next_chunk()) {
      (some(a), some(b)) if a.digest == b.digest => {
        @older.skip_chunk()
        @newer.skip_chunk()
      }
      (some(a), some(b)) if a.level < b.level => @newer.open_chunk()
      (some(_), _) => @older.open_chunk()
      (none, some(_)) => @newer.open_chunk()
      (none, none) => {
        item = @older.next_item() else return
        if @newer.next_item()?.digest != item.digest { return }
        _ = @older.pop_item()
        _ = @newer.pop_item()
      }
    }
  }
}
