// A map refuses a key that its ordering puts before itself.
import prolly { Config, Entry, ProllyMap }
import runtime
import sim
import tasks

const refusal = "`is_before` has to be strict, like `<` and unlike `<=`"

// Returns the message that `work` panics with, or none if it doesn't.
fn panic_of<E: Copy>(work: concurrent fn() fails E) -> Text? fails E {
  sim.allow_panics(1)
  tasks.isolated(work) catch tasks.StopReport(_) { return runtime.last_stop()?.message }
  none
}

fn is_at_most(a: Text, b: Text) -> Bool { a <= b }
fn is_at_least(a: Text, b: Text) -> Bool { a >= b }
fn is_greater(a: Text, b: Text) -> Bool { a > b }

test "an ordering like <= is refused as soon as a key would be stored" {
  var config = Config<Text, Int> { ..Config.standard(), is_before: is_at_most }
  if each(false, true) { config.is_before = is_at_least }
  empty = ProllyMap.new(config)
  expect empty.is_empty()

  expect panic_of(() => {
    var map = copy empty
    map.put("a", 1)
  }) == refusal

  expect panic_of(() => { _ = ProllyMap.of_pairs(config, [("a", 1)]) }) == refusal
  expect panic_of(() => {
    var map = copy empty
    map.apply([:added(Entry { key: "a", value: 1 })])
  }) == refusal
}

test "an ordering like > is accepted" {
  var map = ProllyMap.new(Config<Text, Int> { ..Config.standard(), is_before: is_greater })
  map.put("a", 1)
  map.put("b", 2)
  map.put("a", 3)
  expect map.scan().map(entry => (entry.key, entry.value)) == [("b", 2), ("a", 3)]
}

test "the standard ordering doesn't put a NaN before itself" {
  var map = ProllyMap<F64, Int>.new(Config.standard())
  map.put(0.0 / 0.0, 1)
  map.put(0.0 / 0.0, 2)
  expect map.size == 1 and map.get(0.0 / 0.0) == 2
}
