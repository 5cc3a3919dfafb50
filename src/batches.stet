// The steps of a batch of edits. Each leaves the map's digests and size out of date until `rehash`
// ends the batch, so no chunk is hashed twice.

part of prolly

fn ProllyMap.set_unhashed(edit self, key: K, item: Item<K, V>?) {
  claim identical(@config, old @config)
  claim if (old self).is_sound() and tree.is_fresh(item, @config) { @is_sound() }
  claim if (old self).is_sound()
      and tree.is_fresh(item, @config)
      and tree.is_for(item, key, @config) {
    @root.is_edit_of(old @root, key, item, @config)
  }

  _ = match item {
    some(held) => @put_unhashed(held)
    none => @remove_unhashed(key)
  }
}

fn ProllyMap.put_unhashed(edit self, item: Item<K, V>) -> Item<K, V>? {
  spec key = item.entry().key

  claim identical(@config, old @config)
  claim if (old self).is_sound() and item.is_fresh(@config) {
    @is_sound()
      and @root.is_edit_of(old @root, key, item, @config)
      and identical(result, (old @root).item_at(key, @config))
  }

  // A key that's spelled another way may have another rank, so the old item's cuts go too.
  replaced = @remove_unhashed(item.entry().key)
  @insert_unhashed(item)
  replaced
}

// The item's key mustn't be in the map already.
fn ProllyMap.insert_unhashed(edit self, item: Item<K, V>) {
  spec can_add = (old self).is_sound()
    and item.is_fresh(old @config)
    and (old self).item_at(item.entry().key) is none

  claim identical(@config, old @config)
  claim if can_add {
    @is_sound() and @root.is_edit_of(old @root, item.entry().key, item, @config)
  }

  // No search would find such a key again.
  key = item.entry().key
  if @config.is_before(key, key) {
    panic("`is_before` has to be strict, like `<` and unlike `<=`")
  }

  @root.insert(item, @config)
}

fn ProllyMap.remove_unhashed(edit self, key: K) -> Item<K, V>? {
  claim identical(@config, old @config)
  claim if (old self).is_sound() {
    @is_sound()
      and @root.is_edit_of(old @root, key, none, @config)
      and identical(result, (old @root).item_at(key, @config))
  }

  proof if @is_sound() { tree.spelling_is_ignored(@root, key, @config) }
  item: Item<K, V> = try @root.find(key, @config)
  @root.remove(key, @config)
  item
}

fn ProllyMap.rehash(edit self) {
  claim identical(@config, old @config)
  claim if (old self).is_sound() { @is_valid() and @root.searches_like(old @root, @config) }

  @digest = @root.rehash(@config)
  @size = @root.entry_count
}
