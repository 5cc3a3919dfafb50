// Finds the entries that differ between two trees, without opening the chunks that they share.

import ./config { Config }
import ./tree { Entry, Item }
import ./walk { Scan }

// `updated` has the old entry and then the new one. Each has its key, since keys that the ordering
// ties may be spelled differently.
pub type Change<K: Copy + Owned, V: Copy + Owned> =
  | added(Entry<K, V>)
  | removed(Entry<K, V>)
  | updated(Entry<K, V>, Entry<K, V>)

pub fn Change.key(self) -> read K {
  match self {
    :added(entry) | :removed(entry) | :updated(_, entry) => entry.key
  }
}

pub fn Change.before(self) -> read Entry<K, V>? {
  match self {
    :added(_) => none
    :removed(entry) | :updated(entry, _) => entry
  }
}

pub fn Change.after(self) -> read Entry<K, V>? {
  match self {
    :removed(_) => none
    :added(entry) | :updated(_, entry) => entry
  }
}

// An iterator over the changes from one map to another, in key order. It borrows both maps.
pub type Diff<K: Copy + Owned, V: Copy + Owned> {
  config: read Config<K, V>,
  older: Scan<K, V>,
  newer: Scan<K, V>,
}

// The two scans have to be ascending, and over the same range.
pub fn between<K: Copy + Owned, V: Copy + Owned>(
  take older: Scan<K, V>,
  take newer: Scan<K, V>,
  config: Config<K, V>,
) -> Diff<K, V> {
  Diff { config, older, newer }
}

pub Diff<K, V> is Iterator {
  fn next(edit self) -> Change<K, V>? {
    match @next_items() {
      (none, none) => none
      (none, some(after)) => :added(after.entry())
      (some(before), none) => :removed(before.entry())
      (some(before), some(after)) => :updated(before.entry(), after.entry())
    }
  }
}

// Returns the old and new items of the next key that differs. Both are none if there's no such key.
fn Diff.next_items(edit self) -> (read Item<K, V>?, read Item<K, V>?) {
  loop {
    @skip_shared_chunks()
    before = @older.next_item() else return (none, @newer.pop_item())
    after = @newer.next_item() else return (@older.pop_item(), none)
    if before.digest != after.digest {
      if @config.is_before(before.entry().key, after.entry().key) {
        return (@older.pop_item(), none)
      }

      if @config.is_before(after.entry().key, before.entry().key) {
        return (none, @newer.pop_item())
      }

      return (@older.pop_item(), @newer.pop_item())
    }

    _ = @older.pop_item()
    _ = @newer.pop_item()
  }
}

// Advances until each side is at an item or at its end. The higher chunk is opened first, since the
// other may be one of its parts.
fn Diff.skip_shared_chunks(edit self) {
  loop {
    match (@older.next_chunk(), @newer.next_chunk()) {
      (none, none) => return
      (some(a), some(b)) if a.digest == b.digest => {
        @older.skip_chunk()
        @newer.skip_chunk()
      }
      (some(a), some(b)) if a.level < b.level => @newer.open_chunk()
      (some(_), _) => @older.open_chunk()
      (none, some(_)) => @newer.open_chunk()
    }
  }
}
