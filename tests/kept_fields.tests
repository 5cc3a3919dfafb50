// What an older type keeps without knowing it never comes back as other data with no error.
import bytes { Anywhere, Bytes }
import prolly { Config, Unloadable }
import ./stores { MemoryStore, with_value }
import ./values { Added, ByHand, NewerCase, Older, OlderCase, kept_as, passed_on_as }

data Newer is Bytes { tags: Set<Int>, people: Set<Text>, props: Map<Text, Text> }
data Simple is Bytes { tags: Set<Int>, name: Text, count: Int }

// Returns none if the save or the load fails.
fn saved_and_loaded_as<To: Copy + Owned + Bytes<Anywhere>, From: Copy + Owned + Bytes<Anywhere>>(
  value: From,
) -> To? {
  saved = with_value(value)
  var store = MemoryStore {}
  saved.save(edit store) catch _ { return none }
  loaded = store.load(saved.digest, Config<Int, To>.standard()) catch _ { return none }
  loaded.get(0)
}

fn newer() -> Newer {
  Newer {
    tags: Set.of([1]),
    people: Set.of(["ann"]),
    props: Map.of_pairs([("a", "1"), ("b", "2")]),
  }
}

test "an older type doesn't load a Set or a Map that it doesn't know" {
  expect saved_and_loaded_as<Older, Newer>(newer()) is none
}

test "an older type loads a text and a number that it doesn't know" {
  simple = Simple { tags: Set.of([1]), name: "tea", count: 5 }
  expect saved_and_loaded_as<Older, Simple>(simple) is some(older)
    and passed_on_as<Simple, Older>(older) == simple
}

test "an older type saves and loads a Set and a Map that it was passed" {
  passed = kept_as<Older, Newer>(newer())
  expect saved_and_loaded_as<Older, Older>(passed) is some(older)
    and passed_on_as<Newer, Older>(older) == newer()
}

// A value may be saved by either build and loaded by either. Returns whether it came through when
// the newer build saved it and the older loaded it.
fn try_each_route<Old: Copy + Owned + Bytes<Anywhere>, New: Copy + Owned + Equal + Bytes<Anywhere>>(
  value: New,
) -> Bool {
  passed = kept_as<Old, New>(value)
  rolled_back = saved_and_loaded_as<Old, New>(value)
  for loaded in [rolled_back, saved_and_loaded_as<Old, Old>(passed)] {
    if loaded is some(older) { expect passed_on_as<New, Old>(older) == value }
  }

  if saved_and_loaded_as<New, Old>(passed) is some(upgraded) { expect upgraded == value }

  // The older build doesn't save what it couldn't load.
  var store = MemoryStore {}
  is_saved = {
    with_value(passed).save(edit store)
    true
  } catch _ {
    false
  }

  expect is_saved == (saved_and_loaded_as<Old, Old>(passed) is not none)
  rolled_back is not none
}

fn expect_whole_or_refused<T: Copy + Owned + Equal + Bytes<Anywhere>>(added: T, is_refused: Bool) {
  record = Added { tags: Set.of([1]), added }
  expect try_each_route<Older, Added<T>>(record) != is_refused
  expect try_each_route<OlderCase, NewerCase<T>>(:added(added)) != is_refused
  expect try_each_route<Map<Int, Older>, Map<Int, Added<T>>>(Map.of_pairs([(0, record)]))
    != is_refused
}

// The first three are how a sorted Set's item or Map's entry is written, and the rest only start
// so.
table Word   | text: Str {
  item       | "bAl\x01bAbCann"
  later_item | "bAl\x01bAbCbob"
  entry      | "bAl\x02bAbAabAbA1"
  cut_short  | "bAl\x01bAbCan"
  too_long   | "bAl\x01bAbCanna"
  triple     | "bAl\x03bAb@bAb@bAb@"
  misspelled | "bBl\x01bAbCann"
  ordinary   | "ann"
}

type Words = List<Word> where it.size <= 3

test "whatever is kept, and wherever, comes through whole or is refused" (words: Words) {
  texts = words.map(word => Text(word.text))
  set = Set.of(texts)
  has_items = not words.is_empty()
  is_like_a_set = words.all(word => word is :item | :later_item) and texts.is_sorted()
  is_ambiguous = has_items and (is_like_a_set or words.all(word => word is :entry))
  match each(0..6) {
    0 => expect_whole_or_refused(set, has_items)
    1 => expect_whole_or_refused(Map.of(texts, text => (text, text)), has_items)
    2 => expect_whole_or_refused(Set.of(texts.map(text => (text.size, text))), has_items)
    3 => expect_whole_or_refused(
      [some(Added { tags: Set(), added: NewerCase.added(set) })].list(),
      has_items,
    )
    4 => expect_whole_or_refused(texts, is_ambiguous)
    else => expect_whole_or_refused(texts.map(text => (text, 1)), false)
  }
}

// Saved, this would be just the block of a newer record that has "ann".
test "an older type refuses to save a text that the newer one would load as another" {
  added = Added<Set<Text>> { tags: Set(), added: Set.of([Text(Word.item.text)]) }
  passed = kept_as<Older, Added<Set<Text>>>(added)
  var store = MemoryStore {}
  expect with_value(passed).save(edit store) fails Unloadable { key: 0, obstacle: :kept_lookalike }
}

data Titled is Bytes { titles: List<Text>, tags: Set<Text>, rest: bytes.Unknown }

test "a list that a type knows may look like anything" (words: Words) {
  titles = words.map(word => Text(word.text))
  titled = Titled { titles, tags: Set.of(titles), rest: bytes.Unknown.empty() }
  expect saved_and_loaded_as<Titled, Titled>(titled) == titled
  expect saved_and_loaded_as<(ByHand<List<Text>>, Older?), (ByHand<List<Text>>, Older?)>(
    (ByHand { inner: titles }, none)
  )?.0.inner == titles
}
