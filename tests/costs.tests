// Counts the work that each call does, so that no clock is needed. The limits go by the tree's
// height, and are far below what it takes to go through the map.
import prolly { Change, Config, Direction, KeyRange, ProllyMap }
import ../src/tree
import ../src/walk

type Numbers = ProllyMap<Int, Int>

const config = Config<Int, Int> { ..Config.standard(), chunk_size: 4 }

// A map has 4 to the power of 6 entries, so its tree has about this many levels.
const size = 4096
const levels = 7

// The keys are even, so that others fit between them.
fn even_keys_with(value: Int) -> Numbers {
  Numbers.of_pairs(config, List.filled_by(size, at => (2 * at, value)))
}

fn after_put(take map: Numbers, key: Int, value: Int) -> Numbers {
  map.put(key, value)
  map
}

// A job is data, since a claim doesn't count the calls of a closure that its function is given.
type Job =
  | get(Numbers, Int)
  | put(Numbers, Int)
  | remove(Numbers, Int)
  | remove_range(Numbers, KeyRange<Int>)
  | build
  | apply(Numbers, List<Change<Int, Int>>)
  | scan(Numbers, KeyRange<Int>, Direction)
  | scan_first(Numbers, KeyRange<Int>, Direction)
  | diff(Numbers, Numbers, KeyRange<Int>)
  | merge(Numbers, Numbers, Numbers)

// Returns the number of entries or changes that the job finds, or else the size of its new map.
fn Job.run(self) -> Int {
  match self {
    :get(map, key) => Int(map.has(key))
    :put(map, key) => after_put(map, key, 1).size
    :remove(map, key) => {
      var edited = copy map
      edited.remove(key)
      edited.size
    }
    :remove_range(map, range) => {
      var edited = copy map
      edited.remove_range(range)
      edited.size
    }
    :build => even_keys_with(0).size
    :apply(map, changes) => {
      var edited = copy map
      edited.apply(changes)
      edited.size
    }
    :scan(map, range, direction) => map.scan(range, direction).count()
    :scan_first(map, range, direction) => Int(map.scan(range, direction).first() is not none)
    :diff(older, newer, range) => older.diff(newer, range).count()
    :merge(base, ours, theirs) => prolly.merge(base, ours, theirs, _ => panic("no conflict")).size
  }
}

// The branches that are searched for a key, the chunks that are hashed, and those that a scan or a
// diff opens.
data Work { searched: Int = 0, hashed: Int = 0, opened: Int = 0 }

// Stet stops checking a test's claims once it has recorded a great many calls. So each job is
// judged by itself, on a map that's small enough for all of it to be gone through before then.
fn expect_within(limit: Work, answer: Int, job: Job) {
  tested claim tree.child_index.calls.size <= limit.searched
  tested claim tree.hash_digests.calls.size <= limit.hashed
  tested claim walk.Scan.open_chunk.calls.size <= limit.opened

  // Each kind of work that has a limit has to happen, which shows that it's being counted.
  tested claim limit.searched == 0 or tree.child_index called
  tested claim limit.hashed == 0 or tree.hash_digests called
  tested claim limit.opened == 0 or walk.Scan.open_chunk called

  expect job.run() == answer
}

// Tries a job on keys from all over the map.
fn expect_cost(limit: Work, answer: Int, job_for: fn(Int) -> Job) {
  for key in 0..2 * size by 166 { expect_within(limit, answer, job_for(key)) }
}

test "a lookup goes down one path" {
  map = even_keys_with(0)
  expect_cost(Work { searched: levels }, 1, key => :get(map, key))
}

test "an edit hashes one path, and goes down a few" {
  map = even_keys_with(0)
  limit = Work { searched: 5 * levels, hashed: 2 * levels }
  expect_cost(limit, size, key => :put(map, key))
  expect_cost(limit, size + 1, key => :put(map, key + 1))
  expect_cost(limit, size - 1, key => :remove(map, key))
}

test "removing a range hashes one path, however many entries go" {
  map = even_keys_with(0)
  limit = Work { hashed: levels, opened: 2 * levels }
  count = each(1, 10, 1000, 4000)
  for first in 0..=size - count by 83 {
    range = KeyRange<Int>.half_open(2 * first, 2 * (first + count))
    expect_within(limit, size - count, :remove_range(map, range))
  }

  expect_within(limit, 0, :remove_range(map, KeyRange {}))
}

test "removing an empty or backward range hashes nothing" {
  map = even_keys_with(0)
  limit = Work { opened: 2 * levels }
  expect_cost(limit, size, key => :remove_range(map, KeyRange.half_open(key + 1, key + 2)))
  expect_cost(limit, size, key => :remove_range(map, KeyRange.half_open(key + 1000, key)))
}

test "a batch of edits hashes each chunk once" {
  (zeros, ones) = (even_keys_with(0), even_keys_with(1))

  // A new map starts by hashing its empty leaf.
  limit = Work { searched: 5 * levels * size, hashed: zeros.chunks().size + 1 }
  changes = zeros.diff(ones).list()
  expect_within(limit, size, :build)
  expect_within(limit, size, :apply(zeros, changes))
}

test "a scan only opens the chunks on the way to what it gives" {
  map = even_keys_with(0)
  limit = Work { opened: 2 * levels }
  for direction in Direction.all {
    expect_cost(limit, 2, key => :scan(map, KeyRange.half_open(key, key + 3), direction))
  }

  expect_cost(limit, 1, key => :scan_first(map, KeyRange { low: :including(key) }, :ascending))
  expect_cost(limit, 1, key => :scan_first(map, KeyRange { high: :including(key) }, :descending))
}

test "a diff opens a few paths for a change, even if they were built apart" {
  (map, twin) = (even_keys_with(0), even_keys_with(0))
  expect_cost(Work {}, 0, _ => :diff(map, twin, KeyRange {}))

  // An odd key is a new one, which may split its path in two.
  offset = each(0, 1)
  limit = Work { opened: (2 + offset) * levels }
  expect_cost(limit, 1, key => :diff(map, after_put(twin, key + offset, 1), KeyRange {}))
  expect_cost(limit, 1, key => :diff(after_put(twin, key + offset, 1), map, KeyRange {}))
}

test "a range diff pays nothing for the changes outside its range" {
  (zeros, ones) = (even_keys_with(0), even_keys_with(1))
  odd_keys = Numbers.of_pairs(config, List.filled_by(size, at => (2 * at + 1, 0)))

  // In each map, it goes down to both ends of the range.
  limit = Work { opened: 4 * levels }
  expect_cost(limit, 2, key => :diff(zeros, ones, KeyRange.half_open(key, key + 4)))
  expect_cost(limit, 4, key => :diff(zeros, odd_keys, KeyRange.half_open(key, key + 4)))
}

test "a range diff skips what's shared inside a wide range" {
  range = KeyRange.half_open(size / 2, 3 * size / 2)
  zeros = even_keys_with(0)
  var others = even_keys_with(1)
  for entry in zeros.scan(range) { others.put(entry.key, 0) }

  // In each map, it goes down to both ends of the range and to the change.
  limit = Work { opened: 6 * levels }
  expect_cost(limit, 1, key => :diff(zeros, after_put(others, size / 2 + key % size, 1), range))
}

test "a merge only pays for the side that has fewer changes" {
  (base, rewritten) = (even_keys_with(0), even_keys_with(1))
  limit = Work { searched: 5 * levels, hashed: 2 * levels, opened: 10 * levels }
  expect_cost(limit, size + 1, key => :merge(base, rewritten, after_put(base, key + 1, 2)))
  expect_cost(limit, size + 1, key => :merge(base, after_put(base, key + 1, 2), rewritten))
}
