import prolly { Bound, Change, Config, KeyRange, ProllyMap }
import ./model {
  Edge, Ordering, Pair, Setup, SmallRange, Step, expect_agreement, is_after,
  is_before_in_lower_case,
}
import ./stores { Texts, as_utf8, map_a, store_of }

const letters: List<Text> = ["a", "b", "c", "d", "e"]

fn map_of(keys: [Text], config: Config<Text, Text> = as_utf8) -> Texts {
  Texts.of_pairs(config, keys.map(key => (copy key, Text("0"))))
}

fn keys_of(map: Texts) -> List<Text> { map.scan().map(entry => copy entry.key) }

fn closed(low: Str, high: Str) -> KeyRange<Text> {
  KeyRange { low: :including(low), high: :including(high) }
}

// Removes the range from a copy of the map, which then has to be just as if built from `left`.
fn expect_removal(map: Texts, range: KeyRange<Text>, count: Int, left: [Text]) {
  var edited = copy map
  expect edited.remove_range(range) == count
  expect keys_of(edited) == left and edited.size == left.size
  expect edited == map_of(left, map.config)
}

test "dropping a folder leaves its neighbors, and a copy that was kept" {
  files: List<Text> = ["docs/a", "src/a", "src/b", "src/util/c", "src0", "test/a"]
  var map = map_of(files)
  kept = copy map
  expect map.remove_range(KeyRange.half_open("src/", "src0")) == 3
  expect keys_of(map) == ["docs/a", "src0", "test/a"] and map.size == 3
  expect keys_of(kept) == files
}

test "each end of a removal includes its key, excludes it or is unbounded" {
  map = map_of(letters)
  expect_removal(map, closed("b", "d"), 3, ["a", "e"])
  expect_removal(map, KeyRange { low: :excluding("b"), high: :excluding("d") }, 1, [
    "a", "b", "d", "e",
  ])
  expect_removal(map, KeyRange { high: :excluding("c") }, 2, ["c", "d", "e"])
  expect_removal(map, KeyRange { low: :excluding("c") }, 2, ["a", "b", "c"])
  expect_removal(map, closed("c", "c"), 1, ["a", "b", "d", "e"])
}

test "removing an empty or backward range changes nothing" {
  for range in [KeyRange<Text>.half_open("c", "c"), closed("d", "b"), closed("x", "z")] {
    expect_removal(map_of(letters), range, 0, letters)
  }
}

test "an empty map has nothing in any range" (low: Bound<Text>, high: Bound<Text>) {
  expect_removal(map_of([]), KeyRange { low, high }, 0, [])
}

test "a range with no bounds empties the map, which keeps its config" {
  first = map_of(letters)
  var map = copy first
  expect map.remove_range(KeyRange {}) == 5
  expect map.is_empty() and map == Texts.new(as_utf8)

  map.put("a", "0")
  expect map.size == 1
  expect first.diff(map).list()
    == first.scan(closed("b", "e")).map(entry => Change<Text, Text>.removed(entry))
}

test "a removal follows the user's ordering" {
  map = map_of(letters, Config { ..as_utf8, is_before: is_after })
  expect_removal(map, closed("d", "b"), 3, ["e", "a"])
  expect_removal(map, closed("b", "d"), 0, letters.reversed())
}

test "a key that ties with an end counts as that end" {
  config = Config { ..as_utf8, is_before: is_before_in_lower_case }
  map = map_of(["Apple", "banana", "cherry", "Date"], config)
  expect_removal(map, KeyRange.half_open("BANANA", "date"), 2, ["Apple", "Date"])
}

test "a wide removal shows in a diff as just those entries, and saves and loads" {
  before = map_a()
  range = KeyRange<Text>.half_open("n1097", "n3456")
  var map = copy before
  expect map.remove_range(range) == 2621 and map.size == 1475
  expect map.scan(KeyRange { low: :excluding("n1096") }).first()?.key == "n3456"
  expect map.has("n1096")

  changes = before.diff(map).list()
  expect changes.size == 2621 and changes.all(change => change is :removed(_))
  expect changes[0].key() == "n1097" and changes[2620].key() == "n3455"

  var store = store_of(before)
  store.add(map)
  expect store.load_texts(map.digest).map == map
}

test "removals among other edits leave each version in the tree that's built from its entries" (
  setup: Setup,
  rounds: List<(Step, Step, SmallRange)>,
) {
  var pair = Pair.of(setup.config(), [:fill(0, 47)], each(Ordering.all))
  var versions = List<Pair>()
  for (first, second, range) in rounds {
    versions.push(pair)
    pair.remove_range(range)
    versions.push(pair)
    pair = pair.after([first, second])
  }

  for version in versions { expect_agreement(version) }
}

test "a removal may start and end on any key or between two, and may be backward" {
  config = Setup { salt: u8(each(0..4)), chunk_size: 2 }.config()
  full = Pair.of(config, List.filled_by(10, n => Step.put(2 * n + 1, 0)), each(Ordering.all))
  var edges: List<Edge> = [:open]
  for key in 0..=20 { edges += [:including(key), :excluding(key)] }
  for low in edges {
    for high in edges {
      var pair = copy full
      pair.remove_range(SmallRange { low, high })
      expect pair.map == ProllyMap.of_pairs(
        pair.map.config,
        pair.model.map((_, entry) => (entry.key, entry.value)),
      )
    }
  }
}
