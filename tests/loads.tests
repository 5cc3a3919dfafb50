// A load gives back what was saved.
import prolly
import ./model { Pair, Setup, Step }
import ./stores { MemoryStore, Outage, Texts, as_utf8, from_utf8, map_a, map_b, store_of, texts_of }

test "each version in a store loads" {
  versions = [Texts.new(as_utf8), map_a(), map_b()]
  var store = MemoryStore {}
  for map in versions { store.add(map) }
  for map in versions { expect store.load(map.digest).map == map }
}

type Steps = List<Step> where it.size <= 32

test "a loaded map is the one that was saved, and can be edited like it" (
  setup: Setup,
  steps: Steps,
  more: Steps,
) {
  pair = Pair.of(setup.config(), steps)
  (saved, edited) = (texts_of(pair), texts_of(pair.after(more)))
  var map = store_of(saved).load(saved.digest, saved.config).map
  expect map == saved and map.chunks() == saved.chunks() and map.size == pair.model.size

  map.apply(saved.diff(edited).list())
  expect map == edited
}

test "a load stops at the store's error" {
  a = map_a()
  store = store_of(a)
  failing = each(1, 2, 100, 298)
  var reads = 0
  expect prolly.load_with(as_utf8, from_utf8, a.digest, digest => {
    reads += 1
    if reads == failing { fail Outage {} }
    store.blocks.get(digest)
  }) fails Outage {}

  expect reads == failing
}
