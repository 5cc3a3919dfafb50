// A map refuses a key that its ordering puts before itself.
import prolly { Change, Config, Entry, Mismatch, ProllyMap }
import runtime
import sim
import tasks
import ./model { Ordering, Pair, Setup, SmallKey, Step, is_after, is_at_most }

const refusal = "`is_before` has to be strict, like `<` and unlike `<=`"

// Returns the message that `work` panics with, or none if it doesn't.
fn panic_of<E: Copy>(work: concurrent fn() fails E) -> Text? fails E {
  sim.allow_panics(1)
  tasks.isolated(work) catch tasks.StopReport(_) { return runtime.last_stop()?.message }
  none
}

fn is_at_least(a: Text, b: Text) -> Bool { a >= b }

test "an ordering like <= is refused as soon as a key would be stored" {
  var config = Config<Text, Int> { ..Config.standard(), is_before: is_at_most }
  if each(false, true) { config.is_before = is_at_least }
  empty = ProllyMap.new(config)
  expect empty.is_empty()

  expect panic_of(() => {
    var map = copy empty
    map.put("a", 1)
  }) == refusal

  expect panic_of(() => { _ = ProllyMap.of_pairs(config, [("a", 1)]) }) == refusal
  expect panic_of(() => {
    var map = copy empty
    map.apply([:added(Entry { key: "a", value: 1 })])
  }) == refusal
}

test "an ordering like > is accepted" {
  var map = ProllyMap.new(Config<Text, Int> { ..Config.standard(), is_before: is_after })
  map.put("a", 1)
  map.put("b", 2)
  map.put("a", 3)
  expect map.scan().map(entry => (entry.key, entry.value)) == [("b", 2), ("a", 3)]
}

test "the standard ordering doesn't put a NaN before itself" {
  var map = ProllyMap<F64, Int>.new(Config.standard())
  map.put(0.0 / 0.0, 1)
  map.put(0.0 / 0.0, 2)
  expect map.size == 1 and map.get(0.0 / 0.0) == 2
}

// Strict, but for one key.
fn is_loose_at(a: Int, b: Int, ordering: Ordering, loose: Int) -> Bool {
  ordering.place(a) < ordering.place(b) or (a == loose and b == loose)
}

type Call = put | of_pairs | apply

// Stores each key in turn, in a copy of `pair`'s map that has another config.
fn Call.store(self, keys: [SmallKey], pair: Pair, config: Config<Int, Int>) -> ProllyMap<Int, Int> {
  held = pair.map.scan().map(entry => (entry.key, entry.value))
  var map = ProllyMap.of_pairs(config, held)
  match self {
    :put => for key in keys { map.put(key, 0) }
    :of_pairs => map = ProllyMap.of_pairs(config, held + keys.map(key => (Int(key), 0)))
    :apply => {
      var changes = List<Change<Int, Int>>(), so_far = copy pair
      for key in keys {
        after = Entry<Int, Int> { key, value: 0 }
        changes.push(
          if so_far.entry_at(key) is some(before) { :updated(before, after) } else { :added(after) }
        )
        so_far = so_far.after([:put(key, 0)])
      }

      map.apply(changes)
    }
  }

  map
}

test "a call panics just if it would store a key that's before itself" (
  setup: Setup,
  steps: List<Step>,
  keys: List<SmallKey>,
  loose: SmallKey,
) {
  start = Pair.of(setup.config(), steps + [:remove(loose)], each(Ordering.all))
  config = Config<Int, Int> {
    ..setup.config(),
    is_before: is_loose_at(_, _, start.ordering, loose),
  }

  call = each(Call.all)

  // Another spelling of the loose key is fine.
  sound_keys = keys.filter(key => key != loose)
  expect call.store(sound_keys, start, config).digest
    == start.after(sound_keys.map(key => Step.put(key, 0))).map.digest

  with_loose: List<SmallKey> = keys[..keys.size / 2] + [loose] + keys[keys.size / 2..]
  expect panic_of(() => { _ = call.store(with_loose, start, config) }) == refusal
}

test "a call that stores nothing isn't refused for its ordering" {
  var map = ProllyMap.new(Config<Text, Int> { ..Config.standard(), is_before: is_at_most })
  expect map.get("a") is none and map.remove("a") is none
  expect ProllyMap.of_pairs(map.config, []) == map
  expect prolly.merge(map, map, map, _ => none) == map

  entry = Entry<Text, Int> { key: "a", value: 1 }
  expect map.apply([:removed(entry)]) fails Mismatch { index: 0 }
  expect map.apply([:updated(entry, entry)]) fails Mismatch { index: 0 }
}

test "apply panics at a key that's before itself, ahead of a later mismatch" {
  empty = ProllyMap.new(Config<Text, Int> { ..Config.standard(), is_before: is_at_most })
  entry = Entry<Text, Int> { key: "a", value: 1 }
  expect panic_of(() => {
    var map = copy empty
    map.apply([:added(entry), :removed(Entry { key: "b", value: 1 })])
  }) == refusal
}
