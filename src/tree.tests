const tiny_chunks = Config<u8, u8> { ..Config.standard(), chunk_size: 2 }

fn tree_of(keys: [u8]) -> Chunk<u8, u8> {
  var root = Chunk<u8, u8>.empty()
  for key in Set.of(keys) {
    root.insert(Item.new(Entry { key, value: ~key }, tiny_chunks), tiny_chunks)
    _ = root.rehash(tiny_chunks)
  }

  _ = root.rehash(tiny_chunks)
  root
}

test "a tree has just the keys that were inserted" (keys: List<u8>) {
  root = tree_of(keys)
  for n in 0..256 {
    key = u8(n)
    expect root.find(key, tiny_chunks)?.entry().value
      == if keys.has(key) { some(~key) } else { none }
  }
}

test "the order of the inserts doesn't matter" (keys: List<u8>) {
  expect tree_of(keys) == tree_of(keys.sorted())
}

fn chunks_in(chunk: Chunk<u8, u8>) -> List<Chunk<u8, u8>> {
  match chunk.body {
    :leaf(_) => [chunk]
    :branch(_, children) => [chunk] + children.flat_map(chunks_in)
  }
}

fn entries_in(chunk: Chunk<u8, u8>) -> List<Entry<u8, u8>> {
  match chunk.body {
    :leaf(items) => items.map(item => copy item.entry())
    :branch(_, children) => children.flat_map(entries_in)
  }
}

// The proofs of diffs and merges take this as their condition.
test "chunks with the same digest have the same entries" (keys: List<u8>, more: List<u8>) {
  original = tree_of(keys)
  var revalued = copy original
  if keys.first() is some(key) {
    revalued.remove(key, tiny_chunks)
    revalued.insert(Item.new(Entry { key, value: key }, tiny_chunks), tiny_chunks)
    _ = revalued.rehash(tiny_chunks)
  }

  var seen = Map<Digest?, List<Entry<u8, u8>>>()
  for chunk in [original, revalued, tree_of(keys + more), tree_of(more)].flat_map(chunks_in) {
    expect seen.get_or_insert(chunk.digest, entries_in(chunk)) == entries_in(chunk)
  }
}
