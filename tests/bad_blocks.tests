// Whatever a store holds, a load names a block that's at fault, or gives the very map that was
// asked for.
import bytes { Bytes }
import codec
import cursor
import prolly { BadBlock, Config, Decoders, Digest }
import ../src/encoding
import ./model { Pair, Setup, SmallKey, Step, is_after, is_at_most, is_before_in_lower_case }
import ./stores { MemoryStore, Texts, as_utf8, children_in, from_utf8, map_a, store_of, texts_of }

// Returns none if the load succeeds.
fn fault_of(
  store: MemoryStore,
  digest: Digest,
  config: Config<Text, Text> = as_utf8,
  at_hand: Texts? = none,
) -> BadBlock? {
  _ = store.load_texts(digest, config, at_hand) catch BadBlock(fault) { return fault }
  none
}

test "a leaf that's deleted, emptied, cut or replaced is named" {
  a = map_a()
  var store = store_of(a)
  leaves = a.chunks().filter(chunk => chunk.level == 0 and chunk.size > 0)
  leaf = leaves[each(0, 100, leaves.size - 1)].digest
  block = store.blocks.swap_remove(leaf) else panic("it was saved")
  expect fault_of(store, a.digest) == :missing(leaf)
  expect store.load_texts(a.digest, at_hand: a).map == a

  for damaged in [block[..0], block[..block.size / 2], store_of(a).blocks[leaves[1].digest]] {
    store.blocks[leaf] = damaged
    expect fault_of(store, a.digest) == :invalid(leaf)
    expect store.load_texts(a.digest, at_hand: a).map == a
  }
}

test "any damage to any block is blamed on that block" {
  map = texts_of(Pair.of(Setup { salt: 0, chunk_size: 3 }.config(), [:fill(0, 12)]))
  at_hand = each(none, some(Texts.of_pairs(map.config, [("egg", "1")])))
  var store = store_of(map)
  for digest, block in store_of(map).blocks {
    // Both maps may end with an empty leaf, which then isn't read.
    is_read = not (at_hand is some(held) and stores.digests_of(held).has(digest))
    for at in 0..block.size {
      var flipped = copy block
      flipped[at] ^= 1
      for damaged in [flipped, copy block[..at], block + block[at..], block + [0, 0]] {
        store.blocks[digest] = damaged
        expect fault_of(store, map.digest, map.config, at_hand)
          == if is_read { some(BadBlock.invalid(digest)) } else { none }
      }
    }

    store.blocks[digest] = block
  }
}

fn refuse_zero(encoded: [u8]) -> Text? {
  if encoded == "0" { none } else { encoded.utf8() }
}

fn trimmed(encoded: [u8]) -> Text? { encoded.trim().utf8() }

test "another ordering, chunk size or decoder finds a version invalid" {
  a = map_a()
  store = store_of(a)
  expect fault_of(store, a.digest, Config { ..as_utf8, is_before: is_after }) is some(:invalid(_))
  expect fault_of(store, a.digest, Config { ..as_utf8, chunk_size: 4 }) is some(:invalid(_))

  decoders = Decoders { ..from_utf8, decode_value: refuse_zero }
  expect store.load_texts(a.digest, decoders: decoders) fails :invalid(_)
}

test "keys that the ordering ties are invalid" {
  teas = Texts.of_pairs(as_utf8, [("Tea", "1"), ("tea", "2")])
  config = Config { ..as_utf8, is_before: is_before_in_lower_case }
  expect fault_of(store_of(teas), teas.digest, config) is some(:invalid(_))
}

test "a key that's before itself is invalid, and no panic" {
  map = Texts.of_pairs(as_utf8, [("egg", "1")])
  config = Config { ..as_utf8, is_before: is_at_most }
  expect fault_of(store_of(map), map.digest, config) == :invalid(map.digest)
}

test "a leaf has only one block, even if a decoder takes others" {
  map = Texts.of_pairs(as_utf8, [("egg", "1")])
  block = concat([[2, 3], "egg", each(concat([[2], "1 "]), concat([[129, 0], "1"]))])
  decoders = Decoders { ..from_utf8, decode_value: trimmed }
  expect prolly.load_with(as_utf8, decoders, map.digest, _ => block) fails :invalid(_)
}

test "a size has only its shortest form" {
  map = Texts.of_pairs(as_utf8, [("egg", "1")])
  longer = concat([[128 + 3], List.filled(each(0..10), u8(128)), [u8(each(0..128))]])
  block = concat([[2], longer, "egg", [1], "1"])
  expect prolly.load_with(as_utf8, from_utf8, map.digest, _ => block) fails :invalid(_)
}

test "a size that's far beyond its block is refused" {
  digest: Digest = [0; 32]
  block = concat([[2], List.filled(each(4..12), u8(255)), [1]])
  expect fault_of(MemoryStore { blocks: Map.of_pairs([(digest, block)]) }, digest)
    == :invalid(digest)
}

// Even with no pixels, it takes 4 KB of memory, and one byte of a block.
data Icon is Bytes { pixels: [u8; 4096]? = none }

fn load_undecoded(block: [u8], digest: Digest) {
  tested claim encoding.decode.calls.size == 0

  _ = prolly.load(Config<Int, List<Icon>>.standard(), digest, _ => block)
}

test "a million icons that don't match their digest are refused before they take any memory" {
  var block: List<u8> = [2, 1, 0]
  header = concat([[96 + 26], u32(1_000_000).le_bytes()[..3]])
  cursor.put_length_prefixed(edit block, header + List.filled(1_000_000, u8(128)))
  expect load_undecoded(block, [0; 32]) fails :invalid(_)

  icons = stores.with_value(List.filled(1000, Icon {}))
  expect stores.reloaded(icons) == icons
}

// These two add a block that matches its digest, whatever it holds.
fn forge_branch(
  edit store: MemoryStore,
  children: [Digest],
  config: Config<Text, Text> = as_utf8,
) -> Digest {
  block = concat([[3], children.flat_map(child => child.list())])
  store.blocks[config.hash(block)] = block
  config.hash(block)
}

fn forge_leaf(edit store: MemoryStore, keys: [Text], config: Config<Text, Text>) -> Digest {
  var block: List<u8> = [2], message: List<u8> = [2]
  for key in keys {
    block.extend(concat([[u8(key.size)], key, [1], "0"]))
    message.extend(config.hash(concat([[1], u64(key.size).le_bytes(), key, "0"])))
  }

  store.blocks[config.hash(message)] = block
  config.hash(message)
}

fn unwanted(_: [u8]) -> Text? {
  panic("a decoder was given bytes that no digest vouches for")
}

// A value of the user's type may be any number of times as large as its bytes.
test "no part of a leaf reaches a decoder unless all of it matches the digest" (
  keys: FewKeys,
  entries: List<(Text, Text)>,
  spare: List<u8>,
) {
  var store = MemoryStore {}
  leaf = forge_leaf(edit store, keys.map(key => "{key}"), as_utf8)
  real = copy store.blocks[leaf]
  var forged = copy real[..each(1, real.size)]
  for (key, value) in entries {
    cursor.put_length_prefixed(edit forged, key)
    cursor.put_length_prefixed(edit forged, value)
  }

  forged.extend(each([], spare))
  if forged == real { return }
  store.blocks[leaf] = forged
  root = each(leaf, forge_branch(edit store, [leaf]))
  decoders = Decoders { decode_key: unwanted, decode_value: unwanted }
  at_hand = each(none, some(Texts.of_pairs(as_utf8, [("egg", "1")])))
  expect store.load_texts(root, at_hand: at_hand, decoders: decoders) fails :invalid(_)
}

test "spare levels above a root are invalid, however many" {
  a = map_a()
  var store = store_of(a), top = a.digest
  for _ in 0..each(1, 100_000) { top = forge_branch(edit store, [top]) }
  expect fault_of(store, top, at_hand: each(none, some(a))) == :invalid(top)
}

test "branches that each list a chunk twice are invalid" {
  a = map_a()
  var store = store_of(a)
  leaves = a.chunks().filter(chunk => chunk.level == 0).map(chunk => chunk.digest)
  empty = forge_leaf(edit store, [], as_utf8)
  var top = each(leaves[0], leaves[leaves.size - 1], empty)
  for _ in 0..40 { top = forge_branch(edit store, [top, top]) }
  expect fault_of(store, top, at_hand: each(none, some(a))) is some(:invalid(_))
}

test "a branch is blamed for how it lists good chunks" {
  a = map_a()
  var store = store_of(a)
  children = children_in(store.blocks[a.digest])
  (first, last) = (children[0], children[children.size - 1])
  lower = children_in(store.blocks[last]).last() else panic("it's a branch")
  lists: List<List<Digest>> = [[], [first], [last, first], [first, first, last], [first, lower]]
  for listed in lists {
    root = forge_branch(edit store, listed)
    expect fault_of(store, root) == :invalid(root)
    expect fault_of(store, root, at_hand: a) == :invalid(root)
  }

  // Its last key calls for another chunk after it.
  expect fault_of(store, first) == :invalid(first)
}

fn constant(_: [u8]) -> Digest { [0; 32] }

test "a branch that lists itself is invalid" {
  config = Config { ..as_utf8, hash: constant }
  var store = MemoryStore {}
  root = forge_branch(edit store, [[0; 32], [0; 32]], config)
  expect fault_of(store, root, config) == :invalid(root)
}

// Builds a tree of this height, as if each key had the rank beside it.
fn forge_tree(
  edit store: MemoryStore,
  ranked: [(Text, Int)],
  level: Int,
  config: Config<Text, Text>,
) -> Digest {
  if level == 0 {
    return forge_leaf(edit store, ranked.map(((key, _)) => key), config)
  }

  var children = List<Digest>(), start = 0
  for at, (_, rank) in ranked {
    if rank < level { continue }
    children.push(forge_tree(edit store, ranked[start..at + 1], level - 1, config))
    start = at + 1
  }

  children.push(forge_tree(edit store, ranked[start..], level - 1, config))
  forge_branch(edit store, children, config)
}

type FewKeys = List<SmallKey> where it.size <= 3

test "of all the ways to cut some keys, only the map's own loads" (
  setup: Setup,
  numbers: FewKeys,
  is_sorted: Bool,
) {
  var keys = numbers.map(number => "{number}")
  if is_sorted { keys.sort() }
  map = texts_of(Pair.of(setup.config(), numbers.map(number => Step.put(number, 0))))
  at_hand = each(none, some(map))
  for height in 0..4 {
    for choice in 0..(height + 1).pow(keys.size) {
      ranked =
        List.filled_by(keys.size, at => (keys[at], choice / (height + 1).pow(at) % (height + 1)))
      var store = MemoryStore {}
      root = forge_tree(edit store, ranked, height, map.config)
      if root == map.digest {
        expect store.load_texts(root, map.config, at_hand).map == map
      } else {
        expect fault_of(store, root, map.config, at_hand) is some(:invalid(_))
      }
    }
  }
}

test "a fault prints its kind and its digest" {
  digest: Digest = [171; 32]
  expect "{BadBlock.missing(digest)}" == "block \"{codec.hex(digest)}\" is missing"
  expect "{BadBlock.invalid(digest)}" == "block \"{codec.hex(digest)}\" is invalid"
}
