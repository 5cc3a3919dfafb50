// Loads blocks that nest deeply, in every way and in every place that a value can. A panic ends
// the program before its last line.
import bytes { Anywhere, Bytes }
import cursor
import format
import json
import local/prolly { BadBlock, Config, Digest, ProllyMap, Store }
import sha256

data Note is Bytes { tags: Set<Text> }
data Open is Bytes { tags: Set<Int>, rest: bytes.Unknown }
data ByHand { open: Open }

ByHand is Bytes<Anywhere> {
  fn put_to(self, edit out: bytes.Out, depth: format.Levels) { put(@open, edit out, depth) }

  fn get_from<I: format.Reader of bytes.In>(edit input: I, depth: format.Levels) -> ByHand? {
    ByHand { open: try get<Open, I>(edit input, depth) }
  }
}

fn put<T: Bytes<Anywhere>>(value: T, edit out: bytes.Out, depth: format.Levels) {
  value.put_to(edit out, depth)
}

fn get<T: Bytes<Anywhere> + Owned, I: format.Reader of bytes.In>(
  edit input: I,
  depth: format.Levels,
) -> T? {
  T.get_from(edit input, depth)
}

type Shelf { blocks: Map<Digest, List<u8>> = Map() }

Shelf is Store {
  fn has(edit self, digest: Digest) -> Bool { @blocks.has(digest) }
  fn write(edit self, digest: Digest, take block: List<u8>) { @blocks[digest] = block }
}

fn repeated(part: [u8], count: Size) -> List<u8> { List.filled(count, copy part).join([]) }

// Adds a leaf with this value at the key 0.
fn Shelf.add_leaf(edit self, value: [u8]) -> Digest {
  var block: List<u8> = [2, 1, 0]
  cursor.put_length_prefixed(edit block, value)
  entry = sha256.sha256(concat([[1], u64(1).le_bytes(), [0], value]))
  digest = sha256.sha256(concat([[2], entry]))
  @blocks[digest] = block
  digest
}

// A load goes down all of these branches before it reads the leaf, so it has the least stack left.
fn Shelf.add_tower(edit self, leaf: Digest) -> Digest {
  var top = leaf
  for _ in 0..64 {
    block = concat([[3], top])
    top = sha256.sha256(block)
    @blocks[top] = block
  }

  top
}

// Returns the block that a load calls invalid.
fn Shelf.invalid_block<V: Copy + Owned + Bytes<Anywhere>>(self, root: Digest) -> Digest? {
  _ = prolly.load(Config<Int, V>.standard(), root, digest => @blocks.get(digest)) catch e {
    return if e is BadBlock(:invalid(named)) { named } else { none }
  }

  none
}

fn expect_invalid<V: Copy + Owned + Bytes<Anywhere>>(value: [u8]) {
  var shelf = Shelf {}
  leaf = shelf.add_leaf(value)
  shelf.blocks[[0; 32]] = shelf.blocks[leaf]
  tower = shelf.add_tower(leaf)
  for (root, blamed) in [(leaf, leaf), ([0; 32], [0; 32]), (tower, leaf)] {
    if shelf.invalid_block<V>(root) != blamed { panic("a forged leaf wasn't called invalid") }
  }
}

fn expect_loads<V: Copy + Owned + Bytes<Anywhere>>(value: V) {
  map = ProllyMap<Int, V>.of_pairs(Config.standard(), [(0, value)])
  var shelf = Shelf {}
  map.save(edit shelf)
  if shelf.invalid_block<V>(map.digest) is not none { panic("a deep value didn't load") }

  leaf = map.chunks().first_where(chunk => chunk.level == 0)?.digest else panic("it has a leaf")
  tower = shelf.add_tower(leaf)
  if shelf.invalid_block<V>(tower) is none { panic("a forged tree wasn't called invalid") }
}

// The start of an Open with no tags, whose last field is one that it keeps.
fn open_start() -> List<u8> {
  concat([[130], bytes.number_of_name("tags").le_bytes(), [255, 255, 96]])
}

fn try_forged(depth: Size) {
  tags = bytes.number_of_name("tags")
  for level in [bytes.encode(("l", 1)), bytes.encode(("r", [257])), bytes.encode(("c", 257, 1))] {
    nested = repeated(level, depth) + bytes.encode(("i", 0))
    member = bytes.encode(("b", concat([bytes.encode(("l", 1)), nested])))
    expect_invalid<Note>(nested)
    expect_invalid<Note>(concat([bytes.encode(("r", [tags])), nested]))
    expect_invalid<Note>(concat([bytes.encode(("r", [tags])), bytes.encode(("l", 1)), member]))
    expect_invalid<Note>(bytes.encode(("b", repeated([97], depth) + [0])))

    // An Open would keep this nesting, so it has a spare byte to make it invalid.
    kept = concat([bytes.encode(("r", [tags, 65_535])), bytes.encode(("l", 0)), nested, [0]])
    expect_invalid<Open>(kept)
    expect_invalid<(ByHand, Set<Int>)>(concat([bytes.encode(("l", 2)), kept]))
  }

  nested_json = "[".repeat(depth) + "]".repeat(depth)
  if depth > 100 {
    tree = concat([[193], bytes.number_of_name("stet_json").le_bytes(), bytes.encode(nested_json)])
    expect_invalid<json.Tree>(tree)
    expect_invalid<json.AsText<List<Int>>>(bytes.encode(nested_json))
  }
}

// An Unknown keeps any nesting at all.
fn try_kept(level: [u8], depth: Size) {
  binary_bytes = concat([open_start(), repeated(level, depth), [0]])
  open = bytes.try_decode<Open>(binary_bytes) else panic("it's kept")
  expect_loads(open)
  expect_loads(Map.of_pairs([(0, open)]))
  expect_loads((ByHand { open }, Set.of([1])))
}

fn main() {
  for depth in [10, 800, 1000, 100_000] { try_forged(depth) }
  for depth in [10, 800, 996, 997, 998, 999, 1000, 100_000] {
    for list_record_or_case in [[u8(97)].list(), [129, 1, 1], [193, 1, 1]] {
      try_kept(list_record_or_case, depth)
    }
  }

  // These are tables of records, which don't load from about 500 to 1,000 deep, as README.md says.
  for depth in [10, 490, 1000, 100_000] { try_kept([161, 1, 1, 1], depth) }
  Console.print("done")
}
