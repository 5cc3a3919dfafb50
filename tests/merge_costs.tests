// Merges of large maps, two of which are nearly the same. The work is counted as in costs.tests.
import prolly { Config, Conflict, ProllyMap }
import ../src/tree
import ../src/walk
import ./model { Setup, SmallValue }

type Numbers = ProllyMap<Int, Int>

const config = Config<Int, Int> { ..Config.standard(), chunk_size: 4 }

// Each call builds a new map, so only digests can show what it shares with another.
fn filled_with(value: Int) -> Numbers {
  Numbers.of_pairs(config, List.filled_by(4096, key => (key, value)))
}

data Sides<K: Copy + Owned> {
  base: ProllyMap<K, Int>,
  ours: ProllyMap<K, Int>,
  theirs: ProllyMap<K, Int>,
}

type Answer = ours | theirs | refuse
data Refused {}

// `merged` is none if the merge failed.
data Outcome<K: Copy + Owned> { merged: ProllyMap<K, Int>?, asked: List<Conflict<K, Int>> }

// The closest two maps differ on this many keys. The merge may go down a few paths for each of
// those, and for one more.
fn expect_cheap_merge<K: Copy + Owned + Equal>(
  differences: Int,
  sides: Sides<K>,
  answer: Answer,
  expected: Outcome<K>,
  paths_opened: Int = 10,
) {
  levels = [sides.base, sides.ours, sides.theirs].map(map => map.chunks()[0].level + 1)
  path_chunks = (differences + 1) * max(levels[0], max(levels[1], levels[2]))
  expect_merge_within(path_chunks, paths_opened * path_chunks, sides, answer, expected)
}

fn expect_merge_within<K: Copy + Owned + Equal>(
  path_chunks: Int,
  most_opened: Int,
  sides: Sides<K>,
  answer: Answer,
  expected: Outcome<K>,
) {
  tested claim tree.child_index.calls.size <= 5 * path_chunks
  tested claim tree.hash_digests.calls.size <= 2 * path_chunks
  tested claim walk.Scan.open_chunk.calls.size <= most_opened

  var asked = List<Conflict<K, Int>>()
  merged = some(prolly.merge(sides.base, sides.ours, sides.theirs, conflict => {
    asked.push(conflict)
    match answer {
      :ours => conflict.ours
      :theirs => conflict.theirs
      :refuse => fail Refused {}
    }
  })) catch Refused(_) {
    none
  }

  expect asked == expected.asked
  expect merged?.digest == expected.merged?.digest and merged == expected.merged
}

fn conflict(key: Int, base: Int?, ours: Int?, theirs: Int?) -> Conflict<Int, Int> {
  Conflict { key, base, ours, theirs }
}

test "a merge skips the additions that both sides made" {
  var sides = Sides { base: Numbers.new(config), ours: filled_with(0), theirs: filled_with(0) }
  sides.ours.put(-1, 1)
  sides.theirs.put(5000, 1)
  merged = Numbers.of_pairs(config, List.filled_by(4096, key => (key, 0)) + [(-1, 1), (5000, 1)])
  expect merged.size == 4098
  expect_cheap_merge(2, sides, :refuse, Outcome { merged, asked: [] })
}

test "a merge skips the updates that both sides made" {
  sides = Sides { base: filled_with(0), ours: filled_with(1), theirs: filled_with(1) }
  expect_cheap_merge(0, sides, :refuse, Outcome { merged: sides.ours, asked: [] })
}

test "a merge finds the undone edits and the conflicts among shared updates" {
  var sides = Sides { base: filled_with(0), ours: filled_with(1), theirs: filled_with(1) }
  sides.ours.put(7, 0)
  sides.ours.remove(8)
  sides.ours.put(9, 2)
  sides.theirs.put(10, 0)

  var merged = filled_with(1)
  merged.remove(8)
  merged.put(9, 2)
  expect merged.size == 4095
  asked: List<Conflict<Int, Int>> = [conflict(8, 0, none, 1), conflict(9, 0, 2, 1)]
  expect_cheap_merge(4, sides, :ours, Outcome { merged, asked })
  expect_cheap_merge(4, sides, :refuse, Outcome { merged: none, asked: [asked[0]] })
}

test "a merge skips the removals that both sides made" {
  rest = List.filled_by(96, at => (4000 + at, 0))
  ours = Numbers.of_pairs(config, rest + [(5, 0)])
  theirs = Numbers.of_pairs(config, rest + [(6, 3)])
  expect theirs.size == 97
  expected = Outcome { merged: theirs, asked: [conflict(6, 0, none, 3)] }
  expect_cheap_merge(2, Sides { base: filled_with(0), ours, theirs }, :theirs, expected)
}

test "a conflict among shared additions has our spelling" {
  base = ProllyMap.new(model.ignoring_case())
  names = List.filled_by(4096, n => ("n{n}", 0))
  ours = ProllyMap.of_pairs(base.config, names + [("Tea", 1)])
  theirs = ProllyMap.of_pairs(base.config, names + [("tea", 1)])
  expect ours.size == 4097 and ours.scan(direction: :descending).first()?.key == "Tea"
  tea = Conflict<Text, Int> { key: "Tea", base: none, ours: 1, theirs: 1 }
  expect_cheap_merge(1, Sides { base, ours, theirs }, :theirs, Outcome {
    merged: ours,
    asked: [tea],
  })
}

const key_count = 1024

// The value of each key from 0 up.
type Values = List<Int?>

// A change to a great many of the even keys, or of the gaps between them.
type Sweep = add | update | update_some | remove | remove_run | mixed

fn Sweep.value_at(self, key: Int) -> Int? {
  match self {
    :add => 0
    :update => even_value(key, 1)
    :update_some => even_value(key, Int(key % 10 == 0))
    :remove => if key % 4 == 0 { 0 } else { none }
    :remove_run => if key < key_count - 50 { none } else { even_value(key, 0) }
    :mixed => if key % 3 == 0 { none } else { 1 }
  }
}

fn even_value(key: Int, value: Int) -> Int? {
  if key % 2 == 0 { value } else { none }
}

type Spot = Int where 0 <= it < key_count
type FewEdits = List<(Spot, SmallValue?)> where it.size <= 3

fn edited(take values: Values, edits: FewEdits) -> Values {
  for (key, value) in edits { values[key] = value }
  values
}

fn map_of(values: Values, salted: Config<Int, Int>) -> Numbers {
  var pairs = List<(Int, Int)>()
  for key, value in values {
    if value is some(held) { pairs.push((key, held)) }
  }

  Numbers.of_pairs(salted, pairs)
}

// Two of the maps are a few edits apart, and the one at `far_at` is a sweep away from them.
fn expect_closest_two_pay(
  setup: Setup,
  sweep: Sweep,
  is_undone: Bool,
  first: FewEdits,
  second: FewEdits,
  far_at: Size,
) {
  before: Values = List.filled_by(key_count, key => even_value(key, 0))
  after: Values = List.filled_by(key_count, key => sweep.value_at(key))
  (near, far) = if is_undone { (before, after) } else { (after, before) }
  var maps: List<Values> = [edited(near, first), edited(near, second)]
  differences = List.filled_by(key_count, key => maps[0][key] != maps[1][key]).count(it => it)
  maps.insert(far_at, far)
  (base, ours, theirs) = (maps[0], maps[1], maps[2])

  var merged = copy ours, asked = List<Conflict<Int, Int>>()
  for key in 0..key_count {
    if ours[key] == base[key] {
      merged[key] = theirs[key]
    } else if theirs[key] != base[key] and theirs[key] != ours[key] {
      asked.push(conflict(key, base[key], ours[key], theirs[key]))
    }
  }

  salted = setup.config()
  sides = Sides {
    base: map_of(base, salted),
    ours: map_of(ours, salted),
    theirs: map_of(theirs, salted),
  }

  // For each difference, a merge reads up to 11 changes from its diffs. If those are far apart, or
  // have keys of high rank between them, each may open a path of its own in both maps.
  expected = Outcome { merged: map_of(merged, salted), asked }
  expect_cheap_merge(differences, sides, :ours, expected, paths_opened: 2 * 11)
}

test "a merge pays for the closest two of its maps, whichever they are" (
  setup: Setup,
  sweep: Sweep,
  is_undone: Bool,
  first: FewEdits,
  second: FewEdits,
) {
  expect_closest_two_pay(setup, sweep, is_undone, first, second, each(0..3))
}

test "a merge skips shared changes that are spread thinly over a tall tree" {
  expect_closest_two_pay(Setup { salt: 2, chunk_size: 2 }, :update_some, false, [(1, 0)], [], 0)
}

test "a merge skips shared changes that start among keys of high rank" {
  expect_closest_two_pay(Setup { salt: 20, chunk_size: 2 }, :add, false, [], [], 0)
}
