#!/bin/sh
# Checks two things about remove_range that a test in Stet can't see.
set -e
folder=tmp/range_removal
mkdir -p $folder

# A test doesn't record the calls of a config's functions, so here they're traced and counted.
cat > $folder/counted.stet <<'END'
import prolly { Config, Digest, KeyRange, ProllyMap }
import sha256

fn to_utf8(text: Text) -> List<u8> { copy text.bytes }

fn is_before(a: Text, b: Text) -> Bool {
  trace("ordering called")
  a < b
}

fn hash(message: [u8]) -> Digest {
  trace("hash called")
  sha256.sha256(message)
}

fn main() {
  config = Config<Text, Text> { is_before, encode_key: to_utf8, encode_value: to_utf8, hash }
  var map = ProllyMap<Text, Text>.of_pairs(config, List.filled_by(4096, n => ("n{n}", "0")))
  trace("removal starts")
  Console.print("{map.remove_range(KeyRange.half_open("n1097", "n3456"))} went, {map.size} left")
}
END

stet run $folder/counted.stet > $folder/printed 2> $folder/traced || { tail $folder/traced; exit 1; }
echo '2621 went, 1475 left' | diff - $folder/printed

expect_fewer() {
  calls=$(sed '1,/removal starts/d' $folder/traced | grep -c "$1 called" || true)
  echo "the removal called the $1 $calls times"
  [ "$calls" -gt 0 ] && [ "$calls" -lt "$2" ]
}

expect_fewer ordering 500
expect_fewer hash 100

# Nobody empties a map by leaving the range out, as they may for a scan.
cat > $folder/no_range.stet <<'END'
import prolly { Config, ProllyMap }

fn main() {
  var map = ProllyMap<Int, Int>.of_pairs(Config.standard(), [(1, 1)])
  map.remove_range()
}
END

output=$(stet check $folder/no_range.stet 2>&1) && { echo "the range can be left out"; exit 1; }
echo "$output" | grep 'error: arg-count: .map.remove_range. takes 1 argument'
