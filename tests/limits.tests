// The rare values and the changes of type that README.md lists as limits. Each saves with no error.
import bytes { Bytes }
import json
import prolly { Config, ProllyMap }
import ./stores { reloaded, store_of, with_value }
import ./values { Added, ByHand, Older, kept_as, passed_on_as }

fn nested(levels: Int) -> json.Tree {
  var tree: json.Tree = :null
  for _ in 0..levels { tree = :list([tree]) }
  tree
}

test "one JSON tree that's over 100 levels deep keeps its whole version from loading" {
  var map = with_value(nested(100))
  for key in 1..100 { map.put(key, :null) }
  expect reloaded(map) == map

  map.put(0, nested(101))
  store = store_of(map)
  expect store.blocks.size == map.chunks().size and store.has_no_gap()
  expect store.load(map.digest, map.config) fails :invalid(_)
}

test "handwritten lists and tuples of numbers don't load together beside a Set" {
  both = ByHand<(List<Int>, (Int, Int))> { inner: ([1000, 2000], (1000, 2000)) }
  expect reloaded(with_value(both)).size == 1
  expect reloaded(with_value((both, Set.of([1])))) fails :invalid(_)
}

type Newer = Added<List<Int>>

test "a list of numbers that an Unknown keeps beside a Set comes back as a tuple" {
  newer = Newer { tags: Set.of([1]), added: [1000, 2000] }
  saved = with_value(kept_as<Older, Newer>(newer))
  loaded = reloaded(saved)
  expect loaded.digest == saved.digest
  expect loaded.get(0) is some(older) and passed_on_as<Newer, Older>(older) is none

  store = store_of(loaded)
  config = Config<Int, Newer>.standard()
  expect store.load(saved.digest, config).get(0) == newer
}

test "lists of records that an Unknown keeps 500 deep don't load beside a Set" {
  tables = List.filled(500, [u8(161), 1, 1, 1].list()).join([])
  binary_bytes =
    concat([[130], bytes.number_of_name("tags").le_bytes(), [255, 255, 96], tables, [0]])
  expect reloaded(
    with_value(bytes.try_decode<Older>(binary_bytes) else panic("it's kept"))
  ) fails :invalid(_)
}

data Note is Bytes { title: Text }
data StarredNote is Bytes { title: Text, stars: Int = 0 }

test "a type with a new field can't load earlier versions, but their entries can be moved over" {
  saved = with_value(Note { title: "tea" })
  var store = store_of(saved)
  config = Config<Int, StarredNote>.standard()
  expect store.load(saved.digest, config) fails :invalid(_)

  older = store.load(saved.digest, saved.config)
  pairs = older.scan().map(entry => (entry.key, StarredNote { title: entry.value.title }))
  moved = ProllyMap.of_pairs(config, pairs)
  expect older == saved and moved.digest != saved.digest

  store.add(moved)
  expect store.load(moved.digest, config).get(0) == StarredNote { title: "tea", stars: 0 }
}

test "a RawJson loads without its whitespace" {
  saved = with_value(json.decode<json.RawJson>(`{"a": 1.50}`))
  expect saved.get(0)?.text() == `{"a": 1.50}`
  expect reloaded(saved).get(0)?.text() == `{"a":1.50}` and reloaded(saved) != saved
}
