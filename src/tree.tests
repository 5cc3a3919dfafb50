const tiny_chunks = Config<u8, u8> { ..Config.standard(), chunk_size: 2 }

fn tree_of(keys: [u8]) -> Chunk<u8, u8> {
  var root = Chunk<u8, u8>.empty()
  for key in Set.of(keys) {
    root.insert(Item.new(Entry { key, value: ~key }, tiny_chunks), tiny_chunks)
    _ = root.rehash(tiny_chunks)
  }

  _ = root.rehash(tiny_chunks)
  root
}

test "a tree has just the keys that were inserted" (keys: List<u8>) {
  root = tree_of(keys)
  for n in 0..256 {
    key = u8(n)
    expect root.find(key, tiny_chunks)?.entry().value
      == if keys.has(key) { some(~key) } else { none }
  }
}

test "the order of the inserts doesn't matter" (keys: List<u8>) {
  expect tree_of(keys) == tree_of(keys.sorted())
}
