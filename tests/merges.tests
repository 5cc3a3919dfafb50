import prolly { Config, Conflict, DifferentConfigs, Entry, ProllyMap }
import ./model { Model, Ordering, Pair, Setup, Step }
import ./stores

// Gives each kind of answer, and depends on which side is which.
fn resolve(conflict: Conflict<Int, Int>) -> Int? {
  match conflict.key % 5 {
    0 => conflict.ours
    1 => conflict.theirs
    2 => conflict.base
    3 => none
    else => 100 + 10 * (conflict.ours else 9) + (conflict.theirs else 9)
  }
}

fn expect_merge(base: Pair, ours: Pair, theirs: Pair) {
  var expected = Model(), conflicts = List<Conflict<Int, Int>>()
  for place in Set.of(base.model.keys() + ours.model.keys() + theirs.model.keys()).keys().sorted() {
    [original, our_entry, their_entry] = [base, ours, theirs].map(
      side => copy side.model.get(place)
    ) else panic("there are three sides")
    var edits = [our_entry, their_entry].filter(entry => entry != original)
    edits.dedup()
    kept = match edits {
      [] => original
      [only] => only
      else => {
        key = (our_entry else their_entry else panic("two removals are one edit")).key
        conflict = Conflict<Int, Int> {
          key,
          base: original?.value,
          ours: our_entry?.value,
          theirs: their_entry?.value,
        }

        conflicts.push(conflict)
        resolve(conflict).map(value => Entry { key, value })
      }
    }

    if kept is some(entry) { expected[place] = entry }
  }

  var asked = List<Conflict<Int, Int>>()
  merged = prolly.merge(base.map, ours.map, theirs.map, conflict => {
    asked.push(conflict)
    resolve(conflict)
  })

  expect asked == conflicts and merged.size == expected.size
  expect merged.scan().map(entry => copy entry) == model.entries_of(expected)
  chunks = model.chunks_of(expected, merged.config)
  expect merged.chunks() == chunks and merged.digest == chunks[0].digest
}

test "a merge agrees with merging each entry" (
  setup: Setup,
  start: List<Step>,
  our_steps: List<Step>,
  their_steps: List<Step>,
) {
  base = Pair.of(setup.config(), start, each(Ordering.all))
  (ours, theirs) = (base.after(our_steps), base.after(their_steps))
  expect_merge(base, ours, theirs)
  expect_merge(base, theirs, ours)
  expect_merge(base, ours, ours.after(their_steps))
}

// A merge only goes by the sides' diff if that's much shorter than what they share.
type ManySteps = List<Step> where it.size <= 64
type FewSteps = List<Step> where it.size <= 8

test "a merge agrees with merging each entry, when the sides share changes" (
  setup: Setup,
  start: ManySteps,
  shared_steps: ManySteps,
  our_steps: FewSteps,
  their_steps: FewSteps,
) {
  base = Pair.of(setup.config(), start, each(Ordering.all))
  shared = base.after(shared_steps)
  expect_merge(base, shared.after(our_steps), shared.after(their_steps))
}

// Each value becomes a Set that starts with `mark`. The digests don't show which mark came first.
fn marked(pair: Pair, mark: Int) -> ProllyMap<Int, Set<Int>> {
  pairs = pair.map.scan().map(entry => (entry.key, Set.of([mark, -1, -2, -3, entry.value])))
  ProllyMap.of_pairs(Config.standard(), pairs)
}

test "a value that both sides have comes from the one that changed more, or else from ours" (
  start: ManySteps,
  shared_steps: ManySteps,
  our_steps: FewSteps,
  their_steps: FewSteps,
) {
  original = Pair.of(Config.standard(), start)
  shared = original.after(shared_steps + [:fill(10, each(10, 30))])
  base = marked(original, -1)
  (ours, theirs) = (marked(shared.after(our_steps), -2), marked(shared.after(their_steps), -3))
  mark = if base.diff(ours).count() < base.diff(theirs).count() { -3 } else { -2 }
  for entry in prolly.merge(base, ours, theirs, _ => none).scan() {
    if ours.get(entry.key) == theirs.get(entry.key) { expect entry.value.keys()[0] == mark }
  }
}

test "each mix of edits to one key merges, whichever sides changed other keys" {
  key = each(0..5)
  empty = Pair.of(Setup { salt: 0, chunk_size: 2 }.config(), [])
  steps: List<Step> = [:remove(key), :put(key, 0), :put(key, 1), :put(key, 2)]
  states = steps.map(step => empty.after([step]))
  for base in states {
    for ours in states {
      for theirs in states {
        expect_merge(base, ours.after([:fill(10, 14)]), theirs)
        expect_merge(base, ours, theirs.after([:fill(10, 14)]))
        expect_merge(base, ours.after([:fill(10, 24)]), theirs.after([:fill(10, 24)]))
      }
    }
  }
}

test "each mix of spellings and values of one key merges, whichever sides changed other keys" {
  empty = Pair.of(Setup { salt: u8(each(0..3)), chunk_size: 2 }.config(), [], :neighbors_tied)
  steps: List<Step> = [:remove(4), :put(4, 0), :put(5, 0), :put(4, 1), :put(5, 1)]
  states = steps.map(step => empty.after([step]))
  for base in states {
    for ours in states {
      for theirs in states {
        expect_merge(base, ours.after([:fill(10, 14)]), theirs)
        expect_merge(base, ours, theirs.after([:fill(10, 14)]))
        expect_merge(base, ours.after([:fill(10, 24)]), theirs.after([:fill(10, 24)]))
      }
    }
  }
}

test "a value that's none isn't taken for a removal" {
  base = ProllyMap<Int, Int?>.of_pairs(Config.standard(), [(1, 1), (2, 1)])
  var ours = copy base, theirs = copy base
  ours.put(1, none)
  ours.remove(2)
  for key in [1, 2] { theirs.put(key, 5) }

  var told = List<(Int, Int??)>()
  merged = prolly.merge(base, ours, theirs, conflict => {
    told.push((conflict.key, conflict.ours))
    conflict.ours
  })

  expect told is [(1, some(none)), (2, none)]
  expect merged.size == 1 and merged.get(1) is some(none)
  expect stores.reloaded(merged) == merged
}

data Unsettled { key: Int }

test "a resolver's failure ends the merge" {
  base = Pair.of(Setup { salt: 0, chunk_size: 2 }.config(), [:fill(0, 9)])
  ours = base.after([:put(3, 1), :put(7, 1)]).map
  theirs = base.after([:clear(2, 8)]).map
  expect prolly.merge(base.map, ours, theirs, conflict => fail Unsettled {
    key: conflict.key,
  }) fails Unsettled { key: 3 }
}

test "a settled key has our spelling, or theirs if we removed it" {
  config = model.ignoring_case()
  base = ProllyMap.of_pairs(config, [("jam", 1), ("tea", 1)])
  ours = ProllyMap.of_pairs(config, [("Tea", 1)])
  theirs = ProllyMap.of_pairs(config, [("JAM", 2), ("TEA", 3)])
  merged = prolly.merge(base, ours, theirs, conflict => conflict.theirs)
  expect merged == ProllyMap.of_pairs(config, [("JAM", 2), ("Tea", 3)])
}

test "maps with different configs aren't merged" {
  odd_one = each(0..3)
  maps = List.filled_by(
    3,
    at => ProllyMap.new(Setup { salt: u8(at == odd_one), chunk_size: 2 }.config()),
  )
  expect prolly.merge(maps[0], maps[1], maps[2], resolve) fails DifferentConfigs {}
}
