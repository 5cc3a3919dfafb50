// What an older type keeps without knowing it never comes back as other data with no error.
import bytes { Anywhere, Bytes }
import prolly { Config }
import ./stores { MemoryStore, with_value }

data Older is Bytes { tags: Set<Int>, rest: bytes.Unknown }
data Newer is Bytes { tags: Set<Int>, people: Set<Text>, props: Map<Text, Text> }
data Simple is Bytes { tags: Set<Int>, name: Text, count: Int }

// Returns none if the save or the load fails.
fn saved_and_loaded_as<To: Copy + Owned + Bytes<Anywhere>, From: Copy + Owned + Bytes<Anywhere>>(
  value: From,
) -> To? {
  saved = with_value(value)
  var store = MemoryStore {}
  saved.save(edit store) catch _ { return none }
  loaded = prolly.load(
    Config<Int, To>.standard(),
    saved.digest,
    digest => store.blocks.get(digest),
  ) catch _ {
    return none
  }

  loaded.get(0)
}

fn passed_on_as<To: Owned + Bytes<Anywhere>, From: Bytes<Anywhere>>(value: From) -> To? {
  bytes.try_decode<To>(bytes.encode(value))
}

fn newer() -> Newer {
  Newer {
    tags: Set.of([1]),
    people: Set.of(["ann"]),
    props: Map.of_pairs([("a", "1"), ("b", "2")]),
  }
}

test "an older type doesn't load a Set or a Map that it doesn't know" {
  expect saved_and_loaded_as<Older, Newer>(newer()) is none
}

test "an older type loads a text and a number that it doesn't know" {
  simple = Simple { tags: Set.of([1]), name: "tea", count: 5 }
  expect saved_and_loaded_as<Older, Simple>(simple) is some(older)
    and passed_on_as<Simple, Older>(older) == simple
}

test "an older type saves and loads a Set and a Map that it was passed" {
  passed = passed_on_as<Older, Newer>(newer()) else panic("it keeps what's new")
  expect saved_and_loaded_as<Older, Older>(passed) is some(older)
    and passed_on_as<Newer, Older>(older) == newer()
}
