// Which keys a three-way merge goes through, and what it does with each.

import ./config { Config, Digest }
import ./diffs
import ./ranges { KeyRange }
import ./tree { Chunk, Entry, Item }

// A key that the two sides changed differently. A value is none where that map doesn't have the
// key.
pub data Conflict<K: Copy + Owned, V: Copy + Owned> { key: K, base: V?, ours: V?, theirs: V? }

// A merge starts with the side that has more changes, or ours in a tie, and replays the other on
// it. Only a key on which the replayed side differs from both of the other maps needs any work, so
// its diff from either one will do.
pub data Plan { replays_ours: Bool, diffs_the_sides: Bool }

// Going by the sides' diff takes an extra pass, so it only pays if that diff is several times
// shorter. Reading it more slowly than the others also spares the merges that can't use it.
const changes_per_disagreement = 4

// Reads the three diffs by turns until one ends, so this only pays for the closest two trees.
pub fn plan<K: Copy + Owned, V: Copy + Owned>(
  base: Chunk<K, V>,
  ours: Chunk<K, V>,
  theirs: Chunk<K, V>,
  config: Config<K, V>,
) -> Plan {
  var their_changes = diffs.between(base, theirs, config, KeyRange {})
  var our_changes = diffs.between(base, ours, config, KeyRange {})
  var disagreements = diffs.between(ours, theirs, config, KeyRange {})
  loop {
    for _ in 0..changes_per_disagreement {
      if diffs.next_items(edit their_changes) is none {
        return Plan { replays_ours: false, diffs_the_sides: false }
      }

      if diffs.next_items(edit our_changes) is none {
        return Plan { replays_ours: true, diffs_the_sides: false }
      }
    }

    if diffs.next_items(edit disagreements) is none {
      return Plan {
        replays_ours: ours_changed_less(base, ours, theirs, config),
        diffs_the_sides: true,
      }
    }
  }
}

// A key on which the sides agree counts the same for both, so this only looks at the others.
fn ours_changed_less<K: Copy + Owned, V: Copy + Owned>(
  base: Chunk<K, V>,
  ours: Chunk<K, V>,
  theirs: Chunk<K, V>,
  config: Config<K, V>,
) -> Bool {
  var disagreements = diffs.between(ours, theirs, config, KeyRange {})
  var our_count = 0, their_count = 0
  while diffs.next_items(edit disagreements) is some((our_item, their_item)) {
    key = (our_item else their_item else panic("a change has an item")).entry().key
    original = base.find(key, config)?.digest
    our_count += Int(our_item?.digest != original)
    their_count += Int(their_item?.digest != original)
  }

  our_count < their_count
}

type Choice = ours | theirs | ask

// Chooses by the digest of the key's entry in each map, which is none if there's no entry.
fn choose(base: Digest?, ours: Digest?, theirs: Digest?) -> Choice {
  // The user is asked just when all three differ.
  claim (result is :ask) == (ours != base and theirs != base and ours != theirs)

  // Otherwise, nobody's edit is dropped.
  claim if result is :ours and theirs != base { ours == theirs }
  claim if result is :theirs and ours != base { theirs == ours }

  if theirs == base or theirs == ours { :ours } else if ours == base { :theirs } else { :ask }
}

// There's a conflict just if a key's three entries all differ.
pub spec fn conflict_between<K: Copy + Owned, V: Copy + Owned>(
  base: Entry<K, V>?,
  ours: Entry<K, V>?,
  theirs: Entry<K, V>?,
) -> Conflict<K, V>? {
  if identical(ours, base) or identical(theirs, base) or identical(ours, theirs) { return none }
  Conflict {
    key: (try (ours else theirs)).key,
    base: base?.value,
    ours: ours?.value,
    theirs: theirs?.value,
  }
}

// Where there's no conflict, this has the edit of whichever side made one.
pub spec fn unopposed<K: Copy + Owned, V: Copy + Owned>(
  base: Entry<K, V>?,
  ours: Entry<K, V>?,
  theirs: Entry<K, V>?,
) -> Entry<K, V>? {
  if identical(ours, base) { theirs } else { ours }
}

// For claims, to which this is none if the resolver fails or panics.
pub fn answer_to<K: Copy + Owned, V: Copy + Owned, E>(
  conflict: Conflict<K, V>,
  resolve: fn(Conflict<K, V>) -> V? fails E,
) -> V?? {
  some(resolve(conflict) catch _ { return none })
}

// The item has the digest of this key with this value, or else neither of them is there.
pub spec fn is_answer<K: Copy + Owned, V: Copy + Owned>(
  item: Item<K, V>?,
  key: K,
  value: V?,
  config: Config<K, V>,
) -> Bool {
  match (item, value) {
    (some(held), some(answer)) =>
      held.digest == config.entry_digest(config.encode_key(key), config.encode_value(answer))
    (none, none) => true
    else => false
  }
}

// The two have the same digest just if they have the same entry.
pub spec fn digests_tell<K: Copy + Owned, V: Copy + Owned>(a: Item<K, V>?, b: Item<K, V>?) -> Bool {
  (a?.digest == b?.digest) == identical(a?.entry(), b?.entry())
}

// Returns the merged map's item for a key, given the three maps' items for it.
pub fn settle<K: Copy + Owned, V: Copy + Owned, E>(
  base: read Item<K, V>?,
  ours: read Item<K, V>?,
  theirs: read Item<K, V>?,
  config: Config<K, V>,
  resolve: fn(Conflict<K, V>) -> V? fails E,
) -> Item<K, V>? fails E {
  claim if succeeds and tree.is_fresh(ours, config) and tree.is_fresh(theirs, config) {
    tree.is_fresh(result, config)
  }

  spec conflict = conflict_between(base?.entry(), ours?.entry(), theirs?.entry())
  spec can_tell =
    digests_tell(base, ours) and digests_tell(base, theirs) and digests_tell(ours, theirs)

  claim if succeeds and result is some(item) {
    identical(some(item.entry().key), ours?.entry().key)
      or identical(some(item.entry().key), theirs?.entry().key)
  }

  claim if can_tell and conflict is none {
    succeeds
      and identical(result?.entry(), unopposed(base?.entry(), ours?.entry(), theirs?.entry()))
      and (identical(result, ours) or identical(result, theirs))
  }

  claim if succeeds and can_tell and conflict is some(asked) {
    answer_to(asked, resolve) is some(answer) and is_answer(result, asked.key, answer, config)
  }

  match choose(base?.digest, ours?.digest, theirs?.digest) {
    :ours => try ours
    :theirs => try theirs
    :ask => {
      key = (ours else theirs else panic("two removals don't conflict")).entry().key
      value = try resolve(Conflict {
        key,
        base: base?.entry().value,
        ours: ours?.entry().value,
        theirs: theirs?.entry().value,
      })

      Item.new(Entry { key, value }, config)
    }
  }
}
