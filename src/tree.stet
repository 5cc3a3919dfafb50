// The prolly tree. Entries are in the leaves, at level 0. At each level, a chunk ends after every
// key whose rank is above that level, and the level's last chunk has whatever is left, which may be
// no entries at all. The root is at the lowest level that has just one chunk. None of that depends
// on the order of the edits, so neither does the tree.
//
// An edit only clears the digests on its path, and `rehash` fills them in. So a batch of edits
// hashes each chunk once.

part assembly, assembly_terms, contents, invariants, range_terms, uniqueness

import ./config { Config, Digest, Kind }
import ./ranges { KeyRange }

pub data Entry<K: Copy + Owned, V: Copy + Owned> { key: K, value: V }

// An entry and its hashes. Copying a leaf copies no key or value, and rehashing it reads none.
pub data Item<K: Copy + Owned, V: Copy + Owned> {
  shared: Frozen<Entry<K, V>>,
  rank: Size,
  digest: Digest,
}

pub data Chunk<K: Copy + Owned, V: Copy + Owned> {
  level: Size,
  body: Body<K, V>,
  digest: Digest? = none,

  // How many entries are in or beneath it, so that a load needn't go through the chunks that it
  // shares. This is out of date while the digest is cleared.
  entry_count: Size = 0,
}

// A branch's keys are its cuts: the key that ends each of its children but the last.
pub type Body<K: Copy + Owned, V: Copy + Owned> =
  | leaf(Frozen<List<Item<K, V>>>)
  | branch(Frozen<List<K>>, Frozen<List<Chunk<K, V>>>)

pub fn Item.new(take entry: Entry<K, V>, config: Config<K, V>) -> Item<K, V> {
  claim identical(result.entry(), entry) and result.is_fresh(config)

  key = config.encode_key(entry.key)
  digest = config.entry_digest(key, config.encode_value(entry.value))
  Item { shared: Frozen.of(entry), rank: config.rank(key), digest }
}

pub fn Item.entry(self) -> read Entry<K, V> { @shared }

// Whether this item's key and value are encoded as the same bytes as those of `entry`.
pub fn Item.holds(self, entry: Entry<K, V>, config: Config<K, V>) -> Bool {
  config.encode_key(@entry().key) == config.encode_key(entry.key)
    and config.encode_value(@entry().value) == config.encode_value(entry.value)
}

// This only copies the value if another version of the map still has it.
pub fn Item.into_value(take self) -> V { @shared.into_owned().value }

pub fn Chunk.empty() -> Chunk<K, V> { Chunk { level: 0, body: :leaf(Frozen.of(List())) } }

// The digest of a chunk that isn't in the middle of an edit.
pub fn Chunk.hashed(self) -> Digest { @digest else panic("every edit ends with a rehash") }

pub fn Chunk.children(self) -> [Chunk<K, V>] {
  if @body is :branch(_, children) { children } else { [] }
}

// Returns where `key` is or would go among a leaf's items.
fn item_index<K: Copy + Owned, V: Copy + Owned>(
  items: [Item<K, V>],
  key: K,
  config: Config<K, V>,
) -> Size {
  claim if is_order(config) and items_ascend(items, config) {
    result == item_slot(items, key, config)
  }

  items.partition_point(item => config.is_before(item.entry().key, key))
}

// Returns which of a branch's children `key` belongs in.
fn child_index<K: Copy + Owned, V: Copy + Owned>(cuts: [K], key: K, config: Config<K, V>) -> Size {
  claim if is_order(config) and cuts_ascend(cuts, config) { result == cut_slot(cuts, key, config) }

  cuts.partition_point(cut => config.is_before(cut, key))
}

pub fn Chunk.find(self, key: K, config: Config<K, V>) -> read Item<K, V>? {
  from self
  claim if @is_ordered(config) { identical(result, @item_at(key, config)) }

  match @body {
    :leaf(items) => {
      item = try items.get(item_index(items, key, config))
      if config.is_before(key, item.entry().key) { none } else { item }
    }
    :branch(cuts, children) => children[child_index(cuts, key, config)].find(key, config)
  }
}

// Adds an item to the tree that this is the root of. Its key mustn't be there already.
pub fn Chunk.insert(edit self, item: Item<K, V>, config: Config<K, V>) {
  spec key = item.entry().key

  // This and `leaf_of` are the only ways into a tree, so none holds a key that's before itself.
  proved require not config.is_before(key, key)

  claim if (old self).is_fresh(config) { @is_fresh(config) }
  claim if (old self).is_canonical(config) and (old self).item_at(key, config) is none {
    @is_canonical(config) and @is_edit_of(old self, key, item, config)
  }

  while @level < item.rank {
    invariant if (old self).is_ordered(config) {
      @is_ordered(config) and @searches_like(old self, config)
    }

    invariant identical(self, old self) or @level <= item.rank

    self = Chunk { level: @level + 1, body: :branch(Frozen.of(List()), Frozen.of([self].list())) }
  }

  proof if @is_ordered(config) { top_cut_shows(self, config) }
  @insert_below(item, config)
  proof if @is_ordered(config) { top_cut_shows(self, config) }
  proof if @is_ordered(config) { spelling_is_ignored(self, key, config) }
}

// Adds an item, and makes the cuts that it calls for inside this chunk.
fn Chunk.insert_below(edit self, item: Item<K, V>, config: Config<K, V>) {
  spec added = item.entry().key

  claim if (old self).is_fresh(config) { @is_fresh(config) }
  claim terminates
  claim if (old self).is_ordered(config) and (old self).lacks(added, config) {
    @differs_only_at(added, old self, config)
      and identical(@item_at(added, config), some(item))
      and @cut_level(added, config) == min(item.rank, @level)
  }

  key = item.entry().key
  @digest = none
  match edit @body {
    :leaf(items) => {
      at = item_index(items, key, config)
      items.edit_value(list => list.insert(at, item))
    }
    :branch(cuts, children) => {
      at = child_index(cuts, key, config)
      children.edit_value(list => list[at].insert_below(item, config))
    }
  }

  if item.rank >= @level { @add_cut(key, config) }
}

// Splits the child that has `key` in two. A leaf has no children, so it stays as it is.
fn Chunk.add_cut(edit self, key: K, config: Config<K, V>) {
  claim if (old self).is_fresh(config) { @is_fresh(config) }
  claim if (old self).is_ordered(config)
      and (old self).item_at(key, config) is not none
      and (old self).cut_level(key, config) == max(old @level - 1, 0) {
    @differs_only_at(key, old self, config)
      and identical(@item_at(key, config), (old self).item_at(key, config))
      and @cut_level(key, config) == @level
  }

  @digest = none
  :branch(cuts, children) = edit @body else return
  at = child_index(cuts, key, config)
  rest = children.edit_value(list => list[at].split_after(key, config))
  children.edit_value(list => list.insert(at + 1, rest))
  cuts.edit_value(list => list.insert(at, key))
}

// Ends this chunk at `key`, which is one of its items or cuts, and returns the rest.
fn Chunk.split_after(edit self, key: K, config: Config<K, V>) -> Chunk<K, V> {
  claim if (old self).is_fresh(config) { @is_fresh(config) and result.is_fresh(config) }
  claim if (old self).is_ordered(config)
      and (old self).item_at(key, config) is not none
      and (old self).cut_level(key, config) == old @level {
    (old self).is_join_of(self, key, result, config)
  }

  @digest = none
  match edit @body {
    :leaf(items) => {
      at = item_index(items, key, config)
      Chunk { level: @level, body: :leaf(split_off(edit items, at + 1)) }
    }
    :branch(cuts, children) => {
      at = child_index(cuts, key, config)
      proof if (old self).is_ordered(config) and (old self).cut_level(key, config) == old @level {
        prove at < cuts.size and ties(cuts[at], key, config)
        tied_keys_are_alike(children[at], cuts[at], key, config)
        tied_keys_are_alike(children[at + 1], cuts[at], key, config)
      }

      later_cuts = split_off(edit cuts, at + 1)
      cuts.edit_value(list => list.truncate(at))
      Chunk { level: @level, body: :branch(later_cuts, split_off(edit children, at + 1)) }
    }
  }
}

fn split_off<T: Copy + Owned>(edit parts: Frozen<List<T>>, at: Size) -> Frozen<List<T>> {
  Frozen.of(parts.edit_value(list => list.split_off(at)))
}

// Removes a key from the tree that this is the root of. The key has to be there.
pub fn Chunk.remove(edit self, key: K, config: Config<K, V>) {
  claim if (old self).is_fresh(config) { @is_fresh(config) }
  claim if (old self).is_canonical(config) and (old self).item_at(key, config) is not none {
    @is_canonical(config) and @is_edit_of(old self, key, none, config)
  }

  @remove_below(key, config)
  proof if @is_ordered(config) { spelling_is_ignored(self, key, config) }
  @drop_spare_levels(config)
}

// Undoes the levels that `insert` added for keys that have gone.
fn Chunk.drop_spare_levels(edit self, config: Config<K, V>) {
  while @body is :branch(_, [only]) {
    invariant if (old self).is_ordered(config) {
      @is_ordered(config) and @searches_like(old self, config)
    }

    self = copy only
  }
}

// Removes a key, and undoes the cuts that it made inside this chunk.
fn Chunk.remove_below(edit self, key: K, config: Config<K, V>) {
  claim if (old self).is_fresh(config) { @is_fresh(config) }
  claim if (old self).is_ordered(config) and (old self).item_at(key, config) is not none {
    @differs_only_at(key, old self, config) and @lacks(key, config)
  }

  @digest = none
  match edit @body {
    :leaf(items) => {
      at = item_index(items, key, config)
      items.edit_value(list => { _ = list.remove(at) })
    }
    :branch(cuts, children) => {
      at = child_index(cuts, key, config)
      if at < cuts.size and not config.is_before(key, cuts[at]) {
        remove_cuts(edit cuts, edit children, at, at + 1, config)
      }

      // allow(may-not-terminate): each call is a level lower, and no rank is above 64.
      children.edit_value(list => list[at].remove_below(key, config))
    }
  }
}

// Removes the keys in a range from the tree that this is the root of.
pub fn Chunk.remove_range(edit self, range: KeyRange<K>, config: Config<K, V>) {
  claim if (old self).is_fresh(config) { @is_fresh(config) }
  claim if (old self).is_canonical(config) {
    @is_canonical(config) and @is_rest_of(old self, range, config)
  }

  @remove_range_below(range, config)
  @drop_spare_levels(config)
}

// Once a branch has no cut in the range, all that's left of the range is in one child. So this goes
// down a single path, however wide the range is.
fn Chunk.remove_range_below(edit self, range: KeyRange<K>, config: Config<K, V>) {
  claim if (old self).is_fresh(config) { @is_fresh(config) }
  claim if (old self).is_ordered(config) {
    @differs_only_in(range, old self, config) and @lacks_range(range, config)
  }

  @digest = none
  match edit @body {
    :leaf(items) => {
      (first, last) = range.find_ends(items, item => item.entry().key, config)
      items.edit_value(list => list.remove_range(first, max(first, last)))
    }
    :branch(cuts, children) => {
      (first, last) = range.find_ends(cuts, cut => cut, config)
      proof if (old self).is_ordered(config) and first < last {
        starts_after_earlier(children[last], cuts[last - 1], cuts[first], config)
        prove are_neighbors(children[first], cuts[first], children[last], config)
      }

      if first < last { remove_cuts(edit cuts, edit children, first, last, config) }
      proof if (old self).is_ordered(config) {
        spec joined = Chunk<K, V> { level: old @level, body: :branch(cuts, children) }
        range_is_left_in_one_child(old self, joined, first, last, range, config)
      }

      // allow(may-not-terminate): each call is a level lower, and no rank is above 64.
      children.edit_value(list => list[first].remove_range_below(range, config))
    }
  }
}

// Removes a branch's cuts from `first` up to `last`. The children between them are dropped
// unopened, and the two on either side are joined.
fn remove_cuts<K: Copy + Owned, V: Copy + Owned>(
  edit cuts: Frozen<List<K>>,
  edit children: Frozen<List<Chunk<K, V>>>,
  first: Size,
  last: Size,
  config: Config<K, V>,
) {
  cuts.edit_value(list => list.remove_range(first + 1, last))
  children.edit_value(list => list.remove_range(first + 1, last))
  cut = cuts.edit_value(list => list.remove(first))
  rest = children.edit_value(list => list.remove(first + 1))
  children.edit_value(list => list[first].join(cut, rest, config))
}

// Undoes `rest = split_after(cut)`.
fn Chunk.join(edit self, cut: K, rest: Chunk<K, V>, config: Config<K, V>) {
  claim if (old self).is_fresh(config) and rest.is_fresh(config) { @is_fresh(config) }
  claim if are_neighbors(old self, cut, rest, config) { @is_join_of(old self, cut, rest, config) }

  @digest = none
  match edit @body {
    :leaf(items) => {
      :leaf(later_items) = rest.body else panic("a leaf's sibling is a leaf")
      items.edit_value(list => list.extend(later_items))
    }
    :branch(cuts, children) => {
      :branch(later_cuts, later_children) = rest.body else panic("a branch's sibling is a branch")
      cuts.edit_value(list => list.push(cut))
      cuts.edit_value(list => list.extend(later_cuts))
      children.edit_value(list => list.extend(later_children))
    }
  }
}

// Fills in the digests that edits have cleared, and the counts beside them. Returns this chunk's.
pub fn Chunk.rehash(edit self, config: Config<K, V>) -> Digest {
  claim @digest == result
  claim @is_rehash_of(old self, config)

  if @digest is some(digest) { return digest }

  if edit @body is :branch(_, children) {
    children.edit_value(list => {
      spec before = list
      for at in 0..list.size {
        invariant list.size == before.size
        invariant every i in at..list.size { identical(list[i], before[i]) }
        invariant every i in 0..at { list[i].is_rehash_of(before[i], config) }

        // allow(may-not-terminate): each call is a level lower, and no rank is above 64.
        _ = list[at].rehash(config)
      }
    })
  }

  digest = @body.digest(config)
  @digest = digest
  @entry_count = @body.entry_count()
  digest
}

fn Body.entry_count(self) -> Size {
  match self {
    :leaf(items) => items.size
    :branch(_, children) => children.sum(child => child.entry_count)
  }
}

fn Body.digest(self, config: Config<K, V>) -> Digest {
  match self {
    :leaf(items) => hash_digests(:leaf, items.map(item => item.digest), config)
    :branch(_, children) => hash_digests(:branch, children.map(child => child.hashed()), config)
  }
}

fn hash_digests<K, V>(kind: Kind, digests: [Digest], config: Config<K, V>) -> Digest {
  var message = List<u8>()
  message.reserve(1 + 32 * digests.size)
  message.push(kind.tag)
  for digest in digests { message.extend(digest) }
  config.hash(message)
}
