// What a three-way merge does with one key.

import ./config { Config, Digest }
import ./tree { Entry, Item }

// A key that the two sides changed differently. A value is none where that map doesn't have the
// key.
pub data Conflict<K: Copy + Owned, V: Copy + Owned> { key: K, base: V?, ours: V?, theirs: V? }

type Choice = ours | theirs | ask

// Chooses by the digest of the key's entry in each map, which is none if there's no entry.
fn choose(base: Digest?, ours: Digest?, theirs: Digest?) -> Choice {
  // The user is asked just when all three differ.
  claim (result is :ask) == (ours != base and theirs != base and ours != theirs)

  // Otherwise, nobody's edit is dropped.
  claim if result is :ours and theirs != base { ours == theirs }
  claim if result is :theirs and ours != base { theirs == ours }

  if theirs == base or theirs == ours { :ours } else if ours == base { :theirs } else { :ask }
}

// Returns the merged map's item for a key, given the three maps' items for it.
pub fn settle<K: Copy + Owned, V: Copy + Owned, E>(
  base: read Item<K, V>?,
  ours: read Item<K, V>?,
  theirs: read Item<K, V>?,
  config: Config<K, V>,
  resolve: fn(Conflict<K, V>) -> V? fails E,
) -> Item<K, V>? fails E {
  claim if succeeds and tree.is_fresh(ours, config) and tree.is_fresh(theirs, config) {
    tree.is_fresh(result, config)
  }

  match choose(base?.digest, ours?.digest, theirs?.digest) {
    :ours => try ours
    :theirs => try theirs
    :ask => {
      key = (ours else theirs else panic("two removals don't conflict")).entry().key
      value = try resolve(Conflict {
        key,
        base: base?.entry().value,
        ours: ours?.entry().value,
        theirs: theirs?.entry().value,
      })

      Item.new(Entry { key, value }, config)
    }
  }
}
