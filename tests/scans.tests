import prolly { Config, Entry, KeyRange, ProllyMap }
import ./model { Ordering, Pair, Setup, SmallRange, Step, is_after }

fn expect_scans(pair: Pair, range: SmallRange) {
  expected = model.entries_of(pair.model).filter(entry => range.has(entry.key, pair.ordering))
  expect pair.map.scan(range.keys()).map(entry => copy entry) == expected
  expect pair.map.scan(range.keys(), :descending).map(entry => copy entry) == expected.reversed()
}

test "a scan gives the entries in its range, in order" (
  setup: Setup,
  steps: List<Step>,
  range: SmallRange,
) {
  expect_scans(Pair.of(setup.config(), steps, each(Ordering.all)), range)
}

test "a range may start and end on any key or between two, and may be backward" {
  config = Setup { salt: u8(each(0..4)), chunk_size: 2 }.config()
  pair = Pair.of(config, List.filled_by(10, n => Step.put(2 * n + 1, 0)), each(Ordering.all))
  var edges: List<model.Edge> = [:open]
  for key in 0..=20 { edges += [:including(key), :excluding(key)] }
  for low in edges {
    for high in edges { expect_scans(pair, SmallRange { low, high }) }
  }
}

test "a scan follows the user's ordering" {
  config = Config<Text, Int> { ..Config.standard(), is_before: is_after }
  map = ProllyMap.of_pairs(config, [("a", 1), ("c", 3), ("d", 4), ("b", 2)])
  expect map.scan().map(entry => entry.value) == [4, 3, 2, 1]
  expect map.scan(KeyRange.half_open("c", "a")).map(entry => entry.value) == [3, 2]
}

test "a map can be edited while a copy of it is scanned" {
  var map = Pair.of(Setup { salt: 0, chunk_size: 2 }.config(), [:fill(0, 47)]).map
  snapshot = copy map
  for entry in snapshot.scan() { map.remove(entry.key) }
  expect map.is_empty() and snapshot.scan().count() == 48
}
