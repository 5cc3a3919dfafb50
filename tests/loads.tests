// A load gives back what was saved.
import bytes { Bytes }
import codec
import prolly { Config, DifferentConfigs, ProllyMap }
import ../src/tree
import ./model { Ordering, Pair, Setup, Step, subsets }
import ./stores {
  MemoryStore, Outage, Texts, as_utf8, digests_of, from_utf8, map_a, map_b, store_of, texts_of,
}

test "each version in a store loads" {
  versions = [Texts.new(as_utf8), map_a(), map_b()]
  var store = MemoryStore {}
  for map in versions { store.add(map) }
  for map in versions { expect store.load_texts(map.digest).map == map }
}

type Steps = List<Step> where it.size <= 32

test "a loaded map is the one that was saved, and can be edited like it" (
  setup: Setup,
  steps: Steps,
  more: Steps,
) {
  pair = Pair.of(setup.config(), steps)
  (saved, edited) = (texts_of(pair), texts_of(pair.after(more)))
  var map = store_of(saved).load_texts(saved.digest, saved.config).map
  expect map == saved and map.chunks() == saved.chunks() and map.size == pair.model.size

  map.apply(saved.diff(edited).list())
  expect map == edited
}

test "a load stops at the store's error" {
  a = map_a()
  store = store_of(a)
  failing = each(1, 2, 100, 298)
  var reads = 0
  expect prolly.load_with(as_utf8, from_utf8, a.digest, digest => {
    reads += 1
    if reads == failing { fail Outage {} }
    store.blocks.get(digest)
  }) fails Outage {}

  expect reads == failing
}

test "with a map at hand, one change reads one path" {
  (a, b) = (map_a(), map_b())
  var store = store_of(a)
  store.add(b)
  loaded = store.load_texts(b.digest, at_hand: a)
  expect loaded.map == b and loaded.reads.size == 4
  expect store.load_texts(a.digest, at_hand: a).reads.is_empty()
}

test "a second device catches up, merges and saves" {
  (a, b) = (map_a(), map_b())
  var store = store_of(b), c = copy a
  c.remove("n2000")
  loaded = store.load_texts(b.digest, at_hand: c)
  expect loaded.reads.size == 7

  merged = prolly.merge(a, c, loaded.map, _ => panic("the edits don't conflict"))
  expect merged.size == 4095 and merged.get("n7") == "1"
  expect store.add(merged) == 4
}

test "a map at hand with another config fails the load before any read" {
  a = map_a()
  config = Config { ..as_utf8, chunk_size: 4 }
  expect prolly.load_with(
    config,
    from_utf8,
    a.digest,
    _ => panic("nothing is read"),
    a,
  ) fails DifferentConfigs {}
}

fn expect_catches_up(at_hand: Texts, saved: Texts) {
  loaded = store_of(saved).load_texts(saved.digest, saved.config, at_hand)
  expect loaded.map == saved
  expect loaded.reads == digests_of(saved).difference(digests_of(at_hand))
}

test "a load reads just what the map at hand lacks" (setup: Setup, steps: Steps, more: Steps) {
  pair = Pair.of(setup.config(), steps)
  (one, other) = (texts_of(pair), texts_of(pair.after(more)))
  expect_catches_up(one, other)
  expect_catches_up(other, one)
}

// Among these, one tree is often taller than the other, or has the other's root inside it.
test "any small map catches up with any other" {
  maps = subsets(Setup { salt: u8(each(0..6)), chunk_size: 2 }.config(), 5).map(texts_of)
  for at_hand in maps {
    for saved in maps { expect_catches_up(at_hand, saved) }
  }
}

// A's tree has 4 levels, and about 16 children to a branch.
fn expect_cheap(edit store: MemoryStore, at_hand: Texts, edited: Texts) {
  tested claim 0 < tree.Chunk.children.calls.size <= 8 * 4
  tested claim 0 < tree.hash_digests.calls.size <= 2 * 4
  tested claim 0 < tree.PartialBranch.add.calls.size <= 2 * 4 * 16

  store.add(edited)
  expect store.questions <= 2 * 4 * 16
  expect store.load_texts(edited.digest, at_hand: at_hand).map.size == edited.size
}

test "saving and loading one change only works on a few paths" {
  a = map_a()
  var store = store_of(a)
  for n in 0..4096 by 83 {
    var grown = copy a, shrunk = copy a
    grown.put("n{n}x", "0")
    shrunk.remove("n{n}")
    expect_cheap(edit store, a, grown)
    expect_cheap(edit store, a, shrunk)
  }
}

test "the standard encoders need no decoders, under any ordering" (
  setup: Setup,
  steps: Steps,
  more: Steps,
) {
  older = Pair.of(setup.config(), steps, each(Ordering.all))
  newer = older.after(more)
  store = store_of(newer.map)
  for at_hand in [none, some(older.map)] {
    map = store.load(newer.map.digest, newer.map.config, at_hand)
    expect map == newer.map and map.chunks() == model.chunks_of(newer.model, map.config)
  }
}

data Note is Bytes { title: Text, tags: Set<Text>, counts: Map<Text, Int> }

fn notes_with(tags: [Text]) -> ProllyMap<F64, Note> {
  ProllyMap.of_pairs(
    Config.standard(),
    [-0.0, 1.5, 0.0 / 0.0].map(key => {
      (
        key,
        Note { title: "{key}", tags: Set.of(tags), counts: Map.of(tags, tag => (tag, tag.size)) },
      )
    }),
  )
}

test "the standard config loads odd floats, Sets and Maps" {
  tags: List<Text> = ["work", "home", "someday"]
  saved = notes_with(tags)
  var store = store_of(saved)
  map = store.load(saved.digest, saved.config)
  expect map.digest == saved.digest
  expect map.scan().map(entry => entry.value) == saved.scan().map(entry => entry.value)
  expect map.scan().first()?.key.bits() == (-0.0).bits()
  expect store.add(notes_with(tags.reversed())) == 0
}

type Shape = dot | line(Int, List<Int>)

// With its Set, this is written as a tree that has each kind of part.
data Mixed is Bytes {
  missing: Int?,
  small: Int,
  large: u64,
  single: F32,
  double: F64,
  text: Text,
  list: List<Int>,
  shape: Shape,
  tags: Set<Text>,
}

// Users' stores hold blocks like this one, so never record it again from newer code.
const earlier_digest = "cc722ac18e2e8657765fd9867b32856dff7504a52aa5ec5d7d2995454c901912"

const earlier_block: List<Text> = [
  "0201018b0162416c02624172e909b61fca39e5447a5448566466e3aff3b4d8f362416c026241624962416c01",
  "62416241616241624962416c016241624162624166e10000c03f63416319fc0102624169026241624062416c",
  "026241690162416919e80362416939e7036241751fffffffffffffffff624164e2000000000000d0bf62412d",
  "006241624374656162412d00",
]

test "a block that an earlier build saved still loads, and is still what's saved" {
  mixed = Mixed {
    missing: none,
    small: -1000,
    large: u64.max_value(),
    single: 1.5,
    double: -0.25,
    text: "tea",
    list: [1, 1000],
    shape: :line(2, []),
    tags: Set.of(["b", "a"]),
  }

  map = ProllyMap<Int, (Mixed, Int?)>.of_pairs(Config.standard(), [(1, (mixed, none))])
  block = codec.from_hex(earlier_block.join("")) else panic("it's hex")
  expect codec.hex(map.digest) == earlier_digest
  expect prolly.load(map.config, map.digest, _ => block) == map
  expect store_of(map).blocks == Map.of_pairs([(map.digest, block)])
}
