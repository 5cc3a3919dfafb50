// A load reorders each Map and Set. So a save has to refuse what wouldn't be read back then.
import bytes { Anywhere, Bytes }
import codec
import prolly { Config, ProllyMap, Unloadable }
import time
import ../src/save_check
import ./stores { MemoryStore, with_value }

data Series is Bytes { points: Map<Int, Text> } where points.keys().is_sorted()

fn series(first: Int, second: Int) -> Series {
  Series { points: Map.of_pairs([(first, "a"), (second, "b")]) }
}

fn thousand_series() -> ProllyMap<Int, Series> {
  ProllyMap.of_pairs(Config.standard(), List.filled_by(1000, n => (Int(n), series(1, 2))))
}

// Returns false if the save is refused, and otherwise expects the version to load.
fn saves<K: Copy + Owned + Bytes<Anywhere>, V: Copy + Owned + Bytes<Anywhere>>(
  map: ProllyMap<K, V>,
  edit store: MemoryStore,
) -> Bool {
  map.save(edit store) catch Unloadable(refusal) {
    expect map.has(refusal.key)
    expect not store.blocks.has(map.digest) and store.has_no_gap()
    return false
  }

  expect store.load(map.digest, map.config).size == map.size
  true
}

fn saves_alone<V: Copy + Owned + Bytes<Anywhere>>(value: V) -> Bool {
  var store = MemoryStore {}
  saves(with_value(value), edit store)
}

test "a series that wouldn't load is refused, and the other versions are unharmed" {
  first = thousand_series()
  expect codec.hex(first.digest)
    == "75afec42fc92be9bd00712d021f465be8ac98ea27d81dca91b78dca28feefd0c"
  var store = MemoryStore {}, map = copy first
  expect saves(first, edit store)

  map.put(500, series(20261231, 20270101))
  expect map.get(500) == series(20261231, 20270101)
  expect not saves(map, edit store) and not saves(map, edit store)
  expect map.save(edit store) fails Unloadable { key: 500, obstacle: :own_code }
  expect store.load(first.digest, first.config).size == first.size

  map.remove(500)
  expect saves(map, edit store) and map.size == 999
}

test "each refusal names the first key that wouldn't load, until none is left" {
  var store = MemoryStore {}, map = thousand_series()
  map.put(700, series(511, 512))
  map.put(300, series(511, 512))
  expect map.save(edit store) fails Unloadable { key: 300, obstacle: :own_code }

  map.remove(300)
  expect map.save(edit store) fails Unloadable { key: 700, obstacle: :own_code }

  map.put(700, series(1, 2))
  expect saves(map, edit store) and map.size == 999
}

data Route is Bytes { stops: Set<Text> } where stops.keys().first() == "start"
data FewStops is Bytes { stops: Set<Text> } where stops.size <= 10

test "only a condition that a load's order would break is refused" {
  stops = Set<Text>.of(["start", "end"])
  expect not saves_alone(series(511, 512)) and not saves_alone(series(-1, 1))
  expect not saves_alone(Route { stops })
  expect saves_alone(FewStops { stops })
}

// A save goes ahead just if the blocks that it has to write would load.
fn expect_refused_just_if_lost<V: Copy + Owned + Bytes<Anywhere>>(value: V) {
  config = Config<Int, V>.standard()
  unchecked = Config {
    is_before: config.is_before,
    encode_key: config.encode_key,
    encode_value: config.encode_value,
  }

  map = ProllyMap.of_pairs(unchecked, [(0, value)])
  loaded = some(stores.store_of(map).load(map.digest, config)) catch _ { none }
  expect saves_alone(value) == (loaded is not none)
}

data Holder<T> { part: T, tags: Set<Int> = Set() }
Holder<T: Bytes<For>> is Bytes

type Choice<T> = nothing | something(T)
Choice<T: Bytes<For>> is Bytes

fn try_each_place<T: Copy + Owned + Bytes<Anywhere>>(part: T) {
  expect_refused_just_if_lost(part)
  expect_refused_just_if_lost(Holder { part: [some(Box.of(part))].list() })
  expect_refused_just_if_lost(Map.of_pairs([(0, Choice.something((0, part)))]))
}

// Each of these has its own way to depend on the order of a Set.
type Ascending is Bytes = Set<Int> where it.keys().is_sorted()
data InField is Bytes { items: Set<Int> where it.keys().is_sorted() }
data Outer is Bytes { inner: Holder<Int> } where inner.tags.keys().is_sorted()

type Claimed { items: Set<Int> }
  claim @items.keys().first() == @items.keys().min()

Claimed is Bytes

data Checked { items: Set<Int> }

Checked is StandIn {
  fn stand_in(self) -> Set<Int> { @items }

  fn from_stand_in(take items: Set<Int>) -> Checked? {
    if items.keys().is_sorted() { Checked { items } } else { none }
  }
}

// This one accepts any order, but may then be written as other bytes.
data Summed { items: Set<Int> }

Summed is StandIn {
  fn stand_in(self) -> (Set<Int>, Int?) { (@items, @items.keys().first()) }
  fn from_stand_in(take parts: (Set<Int>, Int?)) -> Summed? { Summed { items: parts.0 } }
}

type FewNumbers = List<i16> where it.size <= 4

test "whatever depends on an order, and wherever it is, a version that's saved loads" (
  numbers: FewNumbers,
) {
  items = Set.of(numbers.map(number => Int(number)).sorted())
  match each(0..7) {
    0 => try_each_place<Ascending>(items)
    1 => try_each_place(InField { items })
    2 => try_each_place(Outer { inner: Holder { part: 0, tags: items } })
    3 => try_each_place(claimed(items))
    4 => try_each_place(Checked { items })
    5 => try_each_place(Versioned { items })
    else => try_each_place(Summed { items })
  }
}

fn claimed(items: Set<Int>) -> Claimed {
  if items.keys().first() != items.keys().min() { panic("they're sorted") }
  Claimed { items }
}

data Earlier { count: Int }
data Versioned { items: Set<Int> } where items.keys().is_sorted()

Versioned is Bytes {
  is_saved = true
  version = 2
  fn upgrade(take earlier: Earlier) -> Versioned { Versioned { items: Set.of([earlier.count]) } }
}

// Two of these may be written alike, and a Set that has both can't be read.
data Word { text: Text, is_loud: Bool }

Word is Shown, FromText {
  fn text(self) -> Text { @text }
  fn read(text: Str) -> Word? { Word { text, is_loud: false } }
}

test "a Set's items or a Map's keys that would be read as one are refused" (
  loud: Bool,
  text: Text,
) {
  words = [Word { text: "", is_loud: false }, Word { text, is_loud: loud }]
  try_each_place(Set.of(words))
  expect_refused_just_if_lost(Map.of(words, word => ((0, word), 0)))
}

// As a key, this is ordered by the order in which its stand-in is read.
data Steps is Ordered { steps: List<Int> }

Steps is StandIn {
  fn stand_in(self) -> Set<Int> { Set.of(@steps) }
  fn from_stand_in(take steps: Set<Int>) -> Steps? { Steps { steps: steps.keys() } }
}

test "each key of a version that's saved is found once it's loaded" (lists: List<FewNumbers>) {
  keys = lists.map(numbers => Steps { steps: numbers.map(number => Int(number)) })
  config = Config { ..Config<Steps, Int>.standard(), chunk_size: 2 }

  // A save only checks what it writes, so each entry has to have bytes of its own.
  map = ProllyMap.of_pairs(config, List.filled_by(keys.size, at => (keys[at], Int(at))))
  var store = MemoryStore {}
  if saves(map, edit store) {
    loaded = store.load(map.digest, config)
    expect keys.all(key => loaded.has(key))
  } else {
    expect keys.any(key => key.steps.size > 1)
  }
}

test "a refusal says why" {
  expect "{Unloadable { key: 500, obstacle: :own_code }}".contains(
    "a load reorders each Map and Set"
  )

  expect "{Unloadable { key: 500, obstacle: :kept_lookalike }}"
    == "an entry wouldn't load, so it can't be saved: a `bytes.Unknown` in it keeps a list that a load couldn't tell from a sorted Map or Set"
}

fn in_own_order(value: Series) -> List<u8> { bytes.encode(value) }

test "an encoder of the user's own isn't checked, and the check is no part of a config" {
  standard = Config<Int, Series>.standard()
  own = Config { ..standard, encode_value: in_own_order }
  var store = MemoryStore {}
  expect store.add(ProllyMap.of_pairs(own, [(0, series(-1, 1))])) > 0
  expect own
    == Config { is_before: own.is_before, encode_key: own.encode_key, encode_value: in_own_order }
  expect own != standard
}

data Labeled is Bytes { label: Literal, tags: Set<Int> } where tags.size < 10

test "a type that can only be written still builds and saves" {
  expect stores.store_of(with_value(Labeled { label: "tea", tags: Set.of([1]) })).writes > 0
}

fn save_unread<V: Copy + Owned + Bytes<Anywhere>>(value: V) {
  tested claim save_check.is_read_back.calls.size == 0

  _ = stores.store_of(with_value(value))
}

data Counted is Bytes { count: Int } where count >= 0

test "a save reads nothing back unless a type's own code is given a Set, or reads its items" {
  save_unread(Counted { count: 1 })
  save_unread(Holder { part: Counted { count: 1 }, tags: Set.of([1]) })
  save_unread(Holder { part: Word { text: "tea", is_loud: true } })
  save_unread(Set<time.Date>())
}
