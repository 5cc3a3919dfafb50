import xxh

test trailing_top_digits {
  0, 10                    => 0
  990, 10                  => 0
  9199, 10                 => 2
  0xffff_ffff_ffff_ffff, 2 => 64
}

test "an entry's digest depends on where its key ends" {
  config = Config<Text, Text>.standard()
  expect config.entry_digest("ab", "c") != config.entry_digest("a", "bc")
}

fn short_hash(message: [u8], at: Int) -> Digest {
  var digest: Digest = [0; 32]
  digest.store_le64(at, xxh.xxh64(message))
  digest
}

test "about one key in chunk_size ends a leaf, and one in chunk_size of those a branch" {
  var config = Config<Int, Int> { ..Config.standard(), chunk_size: 10 }
  if each(false, true) { config.hash = short_hash(_, each(0, 24)) }
  ranks = List.filled_by(20_000, n => config.rank(config.encode_key(n)))
  expect 1850 <= ranks.count(rank => rank >= 1) <= 2150
  expect 150 <= ranks.count(rank => rank >= 2) <= 250
}

test "the standard ordering is a strict one, even for keys that hold a NaN" {
  numbers = [-F64.infinity(), -0.0, 0.0, 1.0, 0.0 / 0.0]
  var keys: List<List<F64>> = [[]]
  for first in numbers {
    keys.push([first])
    for second in numbers { keys.push([first, second]) }
  }

  for a in keys {
    for b in keys {
      expect not (is_less(a, b) and is_less(b, a))
      expect (not is_less(a, b) and not is_less(b, a))
        == (a == b or bytes.encode(a) == bytes.encode(b))
      if is_less(a, b) {
        expect keys.all(between => is_less(a, between) or is_less(between, b))
      }
    }
  }
}
