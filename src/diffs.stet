// Finds the entries that differ between two trees, without opening the chunks that they share.

part diff_terms

import ./config { Config }
import ./ranges { KeyRange }
import ./tree { Chunk, Entry, Item }
import ./walk { Scan }

// `updated` has the old entry and then the new one. Each has its key, since keys that the ordering
// ties may be spelled differently.
pub type Change<K: Copy + Owned, V: Copy + Owned> =
  | added(Entry<K, V>)
  | removed(Entry<K, V>)
  | updated(Entry<K, V>, Entry<K, V>)

pub fn Change.key(self) -> read K {
  match self {
    :added(entry) | :removed(entry) | :updated(_, entry) => entry.key
  }
}

pub fn Change.before(self) -> read Entry<K, V>? {
  match self {
    :added(_) => none
    :removed(entry) | :updated(entry, _) => entry
  }
}

pub fn Change.after(self) -> read Entry<K, V>? {
  match self {
    :removed(_) => none
    :added(entry) | :updated(_, entry) => entry
  }
}

// An iterator over the changes from one map to another, in key order. It borrows both maps.
pub type Diff<K: Copy + Owned, V: Copy + Owned> {
  config: read Config<K, V>,
  older: Scan<K, V>,
  newer: Scan<K, V>,
}

pub fn between<K: Copy + Owned, V: Copy + Owned>(
  older: Chunk<K, V>,
  newer: Chunk<K, V>,
  config: Config<K, V>,
  take range: KeyRange<K>,
) -> Diff<K, V> {
  spec are_sound = older.is_sound(config) and newer.is_sound(config)

  claim result.goes_by(config)
  claim if are_sound { result.is_valid() }
  claim if are_sound and tree.never_collide(older, newer) { result.is_exact() }
  claim identical(
    result.remaining(),
    changes_between(
      walk.within(older.items(), range, config),
      walk.within(newer.items(), range, config),
      config,
    ),
  )

  Diff {
    config,
    older: walk.start(older, config, range, :ascending),
    newer: walk.start(newer, config, range, :ascending),
  }
}

pub Diff<K, V> is Iterator {
  fn next(edit self) -> Change<K, V>? {
    claim if (old self).is_exact() {
      @is_exact() and match result {
        some(change) => identical((old self).remaining(), [change] + @remaining())
        none => (old self).remaining().is_empty() and @remaining().is_empty()
      }
    }

    match try next_items(edit self) {
      (none, none) => panic("a key that differs is on at least one side")
      (none, some(after)) => :added(after.entry())
      (some(before), none) => :removed(before.entry())
      (some(before), some(after)) => :updated(before.entry(), after.entry())
    }
  }
}

// Returns the old and new items of the next key that differs. At least one of them is there.
pub fn next_items<K: Copy + Owned, V: Copy + Owned>(
  edit diff: Diff<K, V>,
) -> (read Item<K, V>?, read Item<K, V>?)? {
  claim identical(diff.config, old diff.config)
  claim if (old diff).is_valid() { diff.is_valid() }
  claim if (old diff).is_valid() and result is some((before, after)) {
    tree.is_fresh(before, diff.config) and tree.is_fresh(after, diff.config)
  }

  claim if (old diff).is_exact() { diff.is_exact() }
  claim if (old diff).is_exact() {
    changes = (old diff).remaining()
    match result {
      none => changes.is_empty() and diff.remaining().is_empty()
      some((before, after)) => changes.size > 0
        and changes[0].is_between(before?.entry(), after?.entry())
        and identical(changes[1..], diff.remaining())
    }
  }

  diff.skip_shared()
  spec (older, newer) = (diff.older.items_left(), diff.newer.items_left())
  spec skipped = diff
  (is_older_next, is_newer_next) = match (diff.older.next_item(), diff.newer.next_item()) {
    (none, none) => return none
    (some(_), none) => (true, false)
    (none, some(_)) => (false, true)
    (some(a), some(b)) => (
      not diff.config.is_before(b.entry().key, a.entry().key),
      not diff.config.is_before(a.entry().key, b.entry().key),
    )
  }

  before = if is_older_next { diff.older.pop_item() } else { none }
  after = if is_newer_next { diff.newer.pop_item() } else { none }
  prove if (old diff).is_valid() { diff.older.ascends_by(diff.config) }
  prove if (old diff).is_valid() { diff.newer.ascends_by(diff.config) }
  proof if (old diff).is_exact() {
    prove identical(diff.older.items_left(), if is_older_next { older[1..] } else { older })
    prove identical(diff.newer.items_left(), if is_newer_next { newer[1..] } else { newer })
    prove identical(before, if is_older_next { some(older[0]) } else { none })
    prove identical(after, if is_newer_next { some(newer[0]) } else { none })
    prove is_older_next == not is_ahead(newer, older, diff.config)
    prove is_newer_next == not is_ahead(older, newer, diff.config)
    if before is some(one) and after is some(other) {
      prove one.digest != other.digest
      prove one.is_fresh(diff.config) and other.is_fresh(diff.config)
      tree.entry_decides_digest(one, other, diff.config)
    }

    prove not identical(before?.entry(), after?.entry())
    advancing_stays_exact(diff, skipped)
  }

  (before, after)
}

// Advances until each side is at its end, or at an item that the other isn't at. The higher chunk
// is opened first, since the other may be one of its parts.
fn Diff.skip_shared(edit self) {
  claim identical(@config, old @config)
  claim if (old self).is_valid() { @is_valid() }
  claim if (old self).is_exact() {
    @is_exact() and identical(@remaining(), (old self).remaining())
  }

  claim @older.next_chunk() is none and @newer.next_chunk() is none
  claim if @older.next_item() is some(item) { @newer.next_item()?.digest != item.digest }

  loop {
    invariant identical(@config, old @config)
    invariant if (old self).is_valid() { @is_valid() }
    invariant if (old self).is_exact() {
      @is_exact() and identical(@remaining(), (old self).remaining())
    }

    spec before = self
    match (@older.next_chunk(), @newer.next_chunk()) {
      (some(a), some(b)) if a.digest == b.digest => {
        spec shared = @older.share_of(a)
        prove if before.is_exact() { identical(shared, @newer.share_of(b)) }
        @older.skip_chunk()
        @newer.skip_chunk()
        proof if before.is_exact() {
          shared_start_is_no_change(shared, @older.items_left(), @newer.items_left(), @config)
          advancing_stays_exact(self, before)
        }
      }
      (some(a), some(b)) if a.level < b.level => @newer.open_chunk()
      (some(_), _) => @older.open_chunk()
      (none, some(_)) => @newer.open_chunk()
      (none, none) => {
        item = @older.next_item() else return
        if @newer.next_item()?.digest != item.digest { return }
        _ = @older.pop_item()
        _ = @newer.pop_item()
        proof if before.is_exact() {
          prove identical(@older.items_left(), before.older.items_left()[1..])
          prove identical(@newer.items_left(), before.newer.items_left()[1..])
          prove identical(
            before.older.items_left()[0].entry(),
            before.newer.items_left()[0].entry(),
          )
        }
      }
    }

    proof if before.is_exact() {
      advancing_stays_exact(self, before)
      prove identical(@remaining(), before.remaining())
    }
  }
}
