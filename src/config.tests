import xxh

test trailing_top_digits {
  0, 10                    => 0
  990, 10                  => 0
  9199, 10                 => 2
  0xffff_ffff_ffff_ffff, 2 => 64
}

test "an entry's digest depends on where its key ends" {
  config = Config<Text, Text>.standard()
  expect config.entry_digest("ab", "c") != config.entry_digest("a", "bc")
}

fn short_hash(message: [u8], at: Int) -> Digest {
  var digest: Digest = [0; 32]
  digest.store_le64(at, xxh.xxh64(message))
  digest
}

test "about one key in chunk_size ends a leaf, and one in chunk_size of those a branch" {
  var config = Config<Int, Int> { ..Config.standard(), chunk_size: 10 }
  if each(false, true) { config.hash = short_hash(_, each(0, 24)) }
  ranks = List.filled_by(20_000, n => config.rank(config.encode_key(n)))
  expect 1850 <= ranks.count(rank => rank >= 1) <= 2150
  expect 150 <= ranks.count(rank => rank >= 2) <= 250
}
