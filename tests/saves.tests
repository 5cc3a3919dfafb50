// A save writes just the blocks that a store lacks, and may stop at any point.
import codec
import prolly { BadBlock, Config, Digest, ProllyMap, Store }
import tasks
import ./model { Pair, Setup, Step }
import ./stores {
  MemoryStore, Outage, Texts, as_utf8, digests_of, map_a, map_b, pairs_of_a, store_of,
}

test "each chunk is written once, and a twin adds nothing" {
  a = map_a()
  expect codec.hex(a.digest).starts_with("2e9eb8af") and a.chunks()[0].level == 3

  var store = MemoryStore {}
  expect store.add(a) == 298
  expect store.add(Texts.of_pairs(as_utf8, pairs_of_a().reversed())) == 0
  expect store.questions == 1
}

test "a map with no entries is one block" {
  empty = Texts.new(as_utf8)
  expect store_of(empty).blocks == Map.of_pairs([(empty.digest, [u8(2)].list())])
}

test "one change writes one path" {
  var store = store_of(map_a())
  expect store.add(map_b()) == 4
  expect store.questions <= 50
}

test "blocks are laid out as README.md says" {
  long = "x".repeat(300)
  leaf = Texts.of_pairs(as_utf8, [("egg", ""), ("ham", long)])
  expect store_of(leaf).blocks[leaf.digest]
    == concat([[2, 3], "egg", [0, 3], "ham", [172, 2], long])

  a = map_a()
  children = a.chunks().filter(chunk => chunk.level == 2).flat_map(chunk => chunk.digest.list())
  expect store_of(a).blocks[a.digest] == concat([[3], children])
}

test "a save fails with the store's error, and the next one writes the rest" {
  a = map_a()
  var store = MemoryStore { failing_write: 100 }
  expect a.save(edit store) fails Outage {}
  expect store.blocks.size == 99

  store.failing_write = none
  expect store.add(a) == 199
  expect store.load_texts(a.digest).map == a
}

type Call = Int where 1 <= it <= 40
data Save { steps: List<Step>, failing_question: Call?, failing_write: Call? }

test "saves add just what's lacking, and leave no gap wherever they stop" (
  setup: Setup,
  saves: List<Save>,
) {
  var store = MemoryStore {}, pair = Pair.of(setup.config(), [:fill(0, 30)])
  for save in saves {
    pair = pair.after(save.steps)
    wanted = Set.of(store.blocks.keys()).union(digests_of(pair.map))
    store.failing_question = save.failing_question
    store.failing_write = save.failing_write
    _ = store.add(pair.map) catch Outage(_) {
      expect store.questions == save.failing_question or store.writes == save.failing_write
      expect store.has_no_gap() and wanted.has_all(Set.of(store.blocks.keys()))
      continue
    }

    expect store.has_no_gap() and Set.of(store.blocks.keys()) == wanted
  }
}

// One store for several tasks.
shared port Shelf = SharedStore { holds, put, contents }

type SharedStore { store: MemoryStore = MemoryStore {} }

fn SharedStore.holds(self, digest: Digest) -> Bool { @store.blocks.has(digest) }
fn SharedStore.contents(self) -> MemoryStore { @store }

fn SharedStore.put(edit self, digest: Digest, take block: List<u8>) {
  if @store.blocks.get(digest) is some(earlier) { expect earlier == block }
  @store.blocks[digest] = block
  expect @store.has_no_gap()
}

// Other devices may act during each of its calls.
data Device { delay: Duration }

Device is Store {
  fn has(edit self, digest: Digest) -> Bool {
    _ = tasks.sleep(@delay)
    Shelf.holds(digest)
  }

  fn write(edit self, digest: Digest, take block: List<u8>) {
    _ = tasks.sleep(@delay)
    Shelf.put(digest, block)
  }
}

type Delay = Int where 1 <= it <= 5
type FewSteps = List<Step> where it.size <= 4
data Turn { steps: FewSteps, delay: Delay }

test "saves that share a store at the same time each leave their map whole" (
  setup: Setup,
  turns: [Turn; 3],
) {
  base = Pair.of(setup.config(), [:fill(0, 20)])
  with Shelf = SharedStore {} {
    _ = tasks.map(turns, turn => {
      map = base.after(turn.steps).map
      var device = Device { delay: Duration.from_ms(turn.delay) }
      map.save(edit device)
      store = Shelf.contents()
      expect store.load(map.digest, map.config) == map
    })
  }
}

test "deleting as README.md says keeps the other versions, and never leaves a gap" {
  (a, b) = (map_a(), map_b())
  unfinished = Texts.of_pairs(as_utf8, pairs_of_a() + [("n705", "2")])
  var store = store_of(a)
  store.add(b)
  store.failing_write = 3
  expect store.add(unfinished) fails Outage {}
  store.failing_write = none

  kept = digests_of(store.load_texts(b.digest).map)
  while store.blocks.size > kept.size {
    listed = Set.of(store.blocks.values().flat_map(block => stores.children_in(block)))
    store.blocks.retain((digest, _) => kept.has(digest) or listed.has(digest))
    expect store.has_no_gap() and store.load_texts(b.digest).map == b
  }

  store.add(unfinished)
  expect store.load_texts(unfinished.digest).map == unfinished
}

test "a save only mends a missing block once the branches above it have gone too" {
  map = ProllyMap<Int, Int>.of_pairs(Config.standard(), List.filled_by(1000, key => (Int(key), 0)))
  [leaf, branch, root] = [0, 1, 2].map(level => {
    map.chunks().first_where(chunk => chunk.level == level)?.digest else panic("it has that level")
  }) else panic("there are three")

  var store = store_of(map)
  expect store.blocks.size == 65 and root == map.digest

  _ = store.blocks.swap_remove(leaf)
  expect store.add(map) == 0
  expect store.load(root, map.config) fails BadBlock.missing(leaf)

  for digest in [root, branch] { _ = store.blocks.swap_remove(digest) }
  expect store.add(map) == 3
  expect store.load(root, map.config) == map
}

// Keys get their usual ranks, but all chunks have one digest.
fn colliding(message: [u8]) -> Digest {
  if message[0] < 2 { as_utf8.hash(message) } else { [0; 32] }
}

test "not even a collision makes a save overwrite a block" {
  map = Texts.of_pairs(Config { ..as_utf8, hash: colliding }, pairs_of_a())
  expect store_of(map).writes == 1
}
