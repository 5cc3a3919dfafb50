import prolly { Config, Digest, ProllyMap }
import ./model { Ordering, Pair, Setup, Step, expect_agreement }

test "every version keeps its entries, in the tree that's built from them alone" (
  setup: Setup,
  steps: List<Step>,
) {
  var versions: List<Pair> = [Pair.of(setup.config(), [], each(Ordering.all))]
  for at, step in steps { versions.push(versions[at].after([step])) }
  for version in versions { expect_agreement(version) }
}

test "a map that's built at once is the same as one that was edited" (
  setup: Setup,
  steps: List<Step>,
) {
  pair = Pair.of(setup.config(), steps, each(Ordering.all))

  // Each key is first given another value, in each of its spellings.
  stale = List.filled_by(48, key => (key, -1)).filter(((key, _)) => pair.entry_at(key) is not none)
  fresh = pair.model.map((_, entry) => (entry.key, entry.value))
  built = ProllyMap.of_pairs(pair.map.config, stale + fresh)
  expect_agreement(Pair { ..pair, map: built })
  expect built == pair.map
}

test "each single edit of each map of up to six keys gives the right tree" {
  config = Setup { salt: u8(each(0..8)), chunk_size: 2 }.config()
  maps = model.subsets(config, 6).map(pair => pair.map)
  for set, map in maps {
    for key in 0..6 {
      var edited = copy map
      if edited.remove(key) is none { edited.put(key, 0) }
      expect edited == maps[set ^ (1 << key)]
    }
  }
}

fn constant_hash(_message: [u8], byte: u8) -> Digest { [byte; 32] }

test "a useless hash loses no entry" (byte: u8, steps: List<Step>) {
  config = Config<Int, Int> { ..Config.standard(), hash: constant_hash(_, byte), chunk_size: 2 }
  expect_agreement(Pair.of(config, steps, each(Ordering.all)))
}

test "the largest chunk size gives one leaf" {
  pair =
    Pair.of(Config<Int, Int> { ..Config.standard(), chunk_size: Int.max_value() }, [:fill(0, 47)])
  expect_agreement(pair)
  expect pair.map.chunks().size == 1
}

test "a key's earlier spellings leave no trace" {
  upper = List.filled_by(100, n => ("KEY {n}", n))
  var map = ProllyMap.of_pairs(model.ignoring_case(), List.filled_by(100, n => ("key {n}", n)))
  for (key, value) in upper { expect map.put(key, value) == value }
  expect map == ProllyMap.of_pairs(map.config, upper)

  for n in 0..100 { expect map.remove("Key {n}") == n }
  expect map == ProllyMap.new(map.config)
}

test "a NaN is a key of its own, after all the numbers" {
  nan = 0.0 / 0.0
  numbers = ProllyMap<F64, Int>.of_pairs(Config.standard(), [(1.0, 1), (2.0, 2), (3.0, 3)])
  var map = copy numbers
  expect map.get(nan) is none and map.remove(nan) is none
  expect map.put(nan, 4) is none and map.put(-nan, 5) == 4
  expect map.get(1.0) == 1 and map.scan().map(entry => entry.value) == [1, 2, 3, 5]
  expect map.remove(nan) == 5 and map == numbers
}

test "keys that hold a NaN are told apart by the rest" {
  nan = 0.0 / 0.0
  pairs = [((nan, 1), 3), ((2.0, 1), 2), ((nan, 2), 4), ((1.0, 2), 1)]
  map = ProllyMap<(F64, Int), Int>.of_pairs(Config.standard(), pairs)
  expect map.scan().map(entry => entry.value) == [1, 2, 3, 4]
  expect map.digest == ProllyMap.of_pairs(map.config, pairs.reversed()).digest
}
