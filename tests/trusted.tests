// A type that's written by hand or as its text is trusted: its bytes are taken as it writes them.
import bytes { Anywhere, Bytes }
import format
import json { AsText }
import prolly { Config, ProllyMap }
import ./stores { reloaded, with_value }
import ./values { ByHand }

data Card<T> { task: T }
Card<T: Bytes<For>> is Bytes

// It's written as just its title.
data Task { title: Text, is_done: Bool = false }

Task is Shown, FromText {
  fn text(self) -> Text { @title }
  fn read(text: Str) -> Task? { Task { title: text } }
}

// It has the same text, and a stand-in as well.
data WholeTask { title: Text, is_done: Bool = false }

WholeTask is Shown, FromText {
  fn text(self) -> Text { @title }
  fn read(text: Str) -> WholeTask? { WholeTask { title: text } }
}

WholeTask is StandIn {
  fn stand_in(self) -> (Text, Bool) { (@title, @is_done) }
  fn from_stand_in(take parts: (Text, Bool)) -> WholeTask? {
    WholeTask { title: parts.0, is_done: parts.1 }
  }
}

// It has a stand-in too, but a handwritten writer comes first.
data HandTask { title: Text, is_done: Bool = false }

HandTask is Bytes<Anywhere> {
  fn put_to(self, edit out: bytes.Out, _: format.Levels) { out.put_text(@title) }

  fn get_from<I: format.Reader of bytes.In>(edit input: I, _: format.Levels) -> HandTask? {
    HandTask { title: try input.text() }
  }
}

HandTask is StandIn {
  fn stand_in(self) -> (Text, Bool) { (@title, @is_done) }
  fn from_stand_in(take parts: (Text, Bool)) -> HandTask? {
    HandTask { title: parts.0, is_done: parts.1 }
  }
}

fn changes_between<T: Copy + Owned + Bytes<Anywhere>>(before: T, after: T) -> Int {
  with_value(Card { task: before }).diff(with_value(Card { task: after })).count()
}

test "a diff misses an edit to what a text or a handwritten writer leaves out" {
  expect changes_between(Task { title: "tea" }, Task { title: "tea", is_done: true }) == 0
  expect changes_between(Task { title: "tea" }, Task { title: "jam" }) == 1
  expect changes_between(HandTask { title: "tea" }, HandTask { title: "tea", is_done: true }) == 0
  expect changes_between(HandTask { title: "tea" }, HandTask { title: "jam" }) == 1
}

test "a merge keeps that edit once the text has a stand-in beside it" {
  (open, done) = (WholeTask { title: "tea" }, WholeTask { title: "tea", is_done: true })
  base = with_value(Card { task: open })
  var ours = copy base, theirs = copy base
  ours.put(2, Card { task: WholeTask { title: "jam" } })
  theirs.put(0, Card { task: done })
  expect base.diff(theirs).list() is [:updated(_, _)]

  merged = prolly.merge(base, ours, theirs, _ => panic("the edits don't conflict"))
  expect merged.get(0)?.task == done and merged.size == 2 and reloaded(merged) == merged
}

test "JSON has a type's text, even if it has a stand-in" {
  (open, done) = (WholeTask { title: "tea" }, WholeTask { title: "tea", is_done: true })
  expect changes_between(AsText(open), AsText(done)) == 0
}

test "a version with a trusted type loads, without what that left out" {
  saved = with_value((Task { title: "tea", is_done: true }, HandTask { title: "jam" }, Set.of([1])))
  expect reloaded(saved).get(0) == (Task { title: "tea" }, HandTask { title: "jam" }, Set.of([1]))
}

test "a Set that's written by hand isn't sorted, and loads in its own order" (items: Set<Int>) {
  beside = Set.of([1])
  one = with_value((ByHand { inner: items }, beside))
  other = with_value((ByHand { inner: Set.of(items.keys().reversed()) }, beside))
  expect (one.digest == other.digest) == (items.size < 2)
  expect reloaded(one).get(0) is some((loaded, _)) and loaded.inner.keys() == items.keys()
}
