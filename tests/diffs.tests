import bytes { Bytes }
import prolly { Change, Config, DifferentConfigs, Entry, Mismatch, ProllyMap }
import ./model { Model, Ordering, Pair, Setup, SmallKey, SmallRange, SmallValue, Step }

fn plain_diff(older: Model, newer: Model) -> List<Change<Int, Int>> {
  var changes = List<Change<Int, Int>>()
  for place in Set.of(older.keys() + newer.keys()).keys().sorted() {
    match (older.get(place), newer.get(place)) {
      (none, some(after)) => changes.push(:added(after))
      (some(before), none) => changes.push(:removed(before))
      (some(before), some(after)) if before != after => changes.push(:updated(before, after))
      else => {}
    }
  }

  changes
}

fn expect_diffs(older: Pair, newer: Pair, range: SmallRange) {
  expected = plain_diff(older.model, newer.model)
  expect older.map.diff(newer.map, range.keys()).list()
    == expected.filter(change => range.has(change.key(), older.ordering))

  changes = older.map.diff(newer.map).list()
  expect changes == expected
  var patched = copy older.map
  patched.apply(changes)
  expect patched == newer.map
}

test "a diff agrees with comparing each entry, and turns the old map into the new" (
  setup: Setup,
  first: List<Step>,
  second: List<Step>,
  range: SmallRange,
) {
  older = Pair.of(setup.config(), first, each(Ordering.all))
  for newer in [older.after(second), Pair.of(setup.config(), second, older.ordering)] {
    expect_diffs(older, newer, range)
    expect_diffs(newer, older, range)
  }
}

test "the diff is right between any two maps of up to five keys" {
  config = Setup { salt: u8(each(0..6)), chunk_size: 2 }.config()
  pairs = model.subsets(config, 5)
  for older in pairs {
    for newer in pairs {
      expect_diffs(older, newer, SmallRange { low: :excluding(0), high: :including(3) })
    }
  }
}

// What a change says that its key had. Only the first is sure to fit.
type Start = as_it_is | respelled | absent | any(SmallKey, SmallValue)
data Draft { start: Start, key: SmallKey, value: SmallValue? }

fn Draft.change(self, pair: Pair) -> Change<Int, Int>? {
  before: Entry<Int, Int>? = match @start {
    :as_it_is => pair.entry_at(@key)
    :respelled =>
      pair.entry_at(@key).map(entry => Entry<Int, Int> { key: @key, value: entry.value })
    :absent => none
    :any(key, value) => Entry<Int, Int> { key, value }
  }

  match (before, @value.map(value => Entry<Int, Int> { key: @key, value })) {
    (none, none) => none
    (none, some(after)) => :added(after)
    (some(had), none) => :removed(had)
    (some(had), some(after)) => :updated(had, after)
  }
}

test "apply makes each change in turn, or names the first that doesn't fit and makes none" (
  setup: Setup,
  steps: List<Step>,
  drafts: List<Draft>,
) {
  original = Pair.of(setup.config(), steps, each(Ordering.all))
  var expected = copy original, changes = List<Change<Int, Int>>()
  for draft in drafts {
    change = draft.change(expected) else continue
    var map = copy original.map
    if expected.entry_at(change.key()) != change.before() {
      expect map.apply(changes + [change] + changes) fails Mismatch { index: changes.size }
      expect map == original.map
      continue
    }

    changes.push(change)
    expected = expected.after([
      match change.after() {
        some(entry) => Step.put(entry.key, entry.value)
        none => Step.remove(change.key())
      },
    ])

    map.apply(changes)
    expect map == expected.map
  }
}

fn entry(key: Str, value: Int) -> Entry<Text, Int> { Entry { key, value } }

test "a diff that doesn't fit changes nothing" {
  original = ProllyMap.of_pairs(model.ignoring_case(), [("tea", 1)])
  misfits: List<Change<Text, Int>> = [
    :added(entry("tea", 1)),
    :added(entry("jam", 5)),
    :removed(entry("tea", 2)),
    :removed(entry("Tea", 1)),
    :removed(entry("egg", 1)),
    :updated(entry("tea", 2), entry("tea", 3)),
    :updated(entry("egg", 1), entry("egg", 2)),
    :updated(entry("tea", 1), entry("egg", 1)),
    :updated(entry("egg", 1), entry("tea", 2)),
  ]

  for misfit in misfits {
    var map = copy original
    expect map.apply([:added(entry("jam", 5)), misfit]) fails Mismatch { index: 1 }
    expect map == original
  }
}

test "a key's new spelling is a change" {
  var map = ProllyMap.of_pairs(model.ignoring_case(), [("tea", 1)])
  newer = ProllyMap.of_pairs(map.config, [("Tea", 1)])
  changes = map.diff(newer).list()
  expect changes == [:updated(entry("tea", 1), entry("Tea", 1))]
  map.apply(changes)
  expect map == newer
}

test "0.0 and -0.0 are two spellings of one key" {
  original = ProllyMap<F64, Int>.of_pairs(Config.standard(), [(0.0, 1)])
  var map = copy original
  expect map.put(-0.0, 1) == 1
  expect map.size == 1 and map.get(0.0) == 1 and map.digest != original.digest
  expect original.diff(map).list() is [:updated(_, _)]
}

test "values are compared by their bytes" {
  config = Config<Int, F64>.standard()
  nan = 0.0 / 0.0
  var map = ProllyMap.of_pairs(config, [(1, nan), (2, 0.0), (3, nan)])
  newer = ProllyMap.of_pairs(config, [(1, nan), (2, -0.0)])
  changes = map.diff(newer).list()
  expect changes.map(change => change.key()) == [2, 3]
  map.apply(changes)
  expect map.digest == newer.digest
}

// The proofs assume that digests tell entries apart, so they'd allow one that read only some bytes.
test "a change to one byte of a long key or value shows" {
  config = Config<List<u8>, List<u8>>.standard()
  size = each(300, 70_000)
  plain = List.filled(size, u8(0))
  map = ProllyMap.of_pairs(config, [(plain, plain)])
  for step in 0..300 {
    var marked = copy plain
    marked[step * (size - 1) / 299] = 1
    expect map.diff(ProllyMap.of_pairs(config, [(plain, marked)])).count() == 1
    expect map.diff(ProllyMap.of_pairs(config, [(marked, plain)])).count() == 2
  }
}

test "a change to any entry of a wide chunk shows" {
  config = Config<Int, Int> { ..Config.standard(), chunk_size: Int.max_value() }
  map = ProllyMap.of_pairs(config, List.filled_by(300, key => (key, 0)))
  for key in 0..300 {
    var edited = copy map
    edited.put(key, 1)
    expect map.diff(edited).map(change => change.key()) == [key]
  }
}

test "maps with different configs aren't compared" {
  map = ProllyMap.new(Setup { salt: 0, chunk_size: 2 }.config())
  other = each(Setup { salt: 1, chunk_size: 2 }, Setup { salt: 0, chunk_size: 3 })
  expect map.diff(ProllyMap.new(other.config())) fails DifferentConfigs {}
}

test "a mismatch and different configs each print what went wrong" {
  expect "{Mismatch { index: 1 }}" == "change 1 doesn't start from what the map has for its key"
  expect "{DifferentConfigs {}}"
    == "the maps have different orderings, encodings, hashes or chunk sizes"
}

test "a Set is the same value however it was filled" {
  config = Config<Text, Set<Text>>.standard()
  one = ProllyMap.of_pairs(config, [("n", Set.of(["x", "y"]))])
  other = ProllyMap.of_pairs(config, [("n", Set.of(["y", "x"]))])
  expect one.digest == other.digest and one.diff(other).count() == 0

  // So a change that starts from either one fits the other.
  larger = ProllyMap.of_pairs(config, [("n", Set.of(["z", "y", "x"]))])
  var patched = copy other
  patched.apply(one.diff(larger).list())
  expect patched == larger
}

// A note as a later release writes it, and as this one reads it.
type NewerPlace = nowhere | other(Int, Int)
data NewerNote is Bytes { tags: Set<Text>, place: NewerPlace, title: Text }
type Place = nowhere | other(bytes.Unknown)
data Note is Bytes { tags: Set<Text>, place: Place, rest: bytes.Unknown }

fn received(message: [u8]) -> ProllyMap<Int, Note> {
  note = bytes.try_decode<Note>(message) else panic("a Note keeps what's new")
  ProllyMap.of_pairs(Config.standard(), [(1, note)])
}

fn sent(place: NewerPlace) -> List<u8> {
  bytes.encode(NewerNote { tags: Set.of(["home"]), place, title: "tea" })
}

test "a value may pass on a case that has the name of its Unknown" {
  expect received(sent(:other(1, 2))).diff(received(sent(:other(1, 3)))).count() == 1
}

test "a value may pass on a field that no Stet program could have written" {
  // One is a list in a list, a thousand deep. The other is a number that's below every Int.
  field = each(concat([List.filled(1000, u8(97)), [0]]), concat([[63], List.filled(8, u8(255))]))
  message = sent(:nowhere)
  expect received(message).diff(received(message.replace(bytes.encode("tea"), field))).count() == 1
}
