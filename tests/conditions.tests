// A load reorders each Map and Set. So a save has to refuse what wouldn't be read back then.
import bytes { Anywhere, Bytes }
import codec
import prolly { Config, ProllyMap }
import ./stores { MemoryStore, with_value }

data Series is Bytes { points: Map<Int, Text> } where points.keys().is_sorted()

fn series(first: Int, second: Int) -> Series {
  Series { points: Map.of_pairs([(first, "a"), (second, "b")]) }
}

fn expect_loads<K: Copy + Owned + Bytes<Anywhere>, V: Copy + Owned + Bytes<Anywhere>>(
  map: ProllyMap<K, V>,
  store: MemoryStore,
) {
  expect prolly.load(map.config, map.digest, digest => store.blocks.get(digest)).size == map.size
}

// Returns false if the save is refused, and otherwise expects the version to load.
fn saves<K: Copy + Owned + Bytes<Anywhere>, V: Copy + Owned + Bytes<Anywhere>>(
  map: ProllyMap<K, V>,
  edit store: MemoryStore,
) -> Bool {
  map.save(edit store) catch _ {
    expect not store.blocks.has(map.digest) and store.has_no_gap()
    return false
  }

  expect_loads(map, store)
  true
}

fn saves_alone<V: Copy + Owned + Bytes<Anywhere>>(value: V) -> Bool {
  var store = MemoryStore {}
  saves(with_value(value), edit store)
}

test "a series that wouldn't load is refused, and the other versions are unharmed" {
  first = ProllyMap<Int, Series>.of_pairs(
    Config.standard(),
    List.filled_by(1000, n => (Int(n), series(1, 2))),
  )
  expect codec.hex(first.digest)
    == "75afec42fc92be9bd00712d021f465be8ac98ea27d81dca91b78dca28feefd0c"
  var store = MemoryStore {}, map = copy first
  expect saves(first, edit store)

  map.put(500, series(20261231, 20270101))
  expect map.get(500) == series(20261231, 20270101)
  expect not saves(map, edit store) and not saves(map, edit store)
  expect_loads(first, store)

  map.remove(500)
  expect saves(map, edit store) and map.size == 999
}

data Route is Bytes { stops: Set<Text> } where stops.keys().first() == "start"
data FewStops is Bytes { stops: Set<Text> } where stops.size <= 10

test "only a condition that a load's order would break is refused" {
  stops = Set<Text>.of(["start", "end"])
  expect not saves_alone(series(511, 512)) and not saves_alone(series(-1, 1))
  expect not saves_alone(Route { stops })
  expect saves_alone(FewStops { stops })
}
