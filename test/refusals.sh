#!/bin/sh
# Config.standard() has to stop the build for a type whose bytes can't stand for its values. Each
# program here would give a wrong answer if it ran.
folder=tmp/refusals
mkdir -p $folder
status=0

# Takes a name for the program that's on standard input, and some words that its refusal must have.
expect_refusal() {
  cat > "$folder/$1.stet"
  output=$(stet run "$folder/$1.stet" 2>&1)
  case $output in
    *"error: refused: Config.standard()"*"$2"*) ;;
    *) echo "$1 wasn't refused for $2: $output"; status=1 ;;
  esac
}

expect_refusal skipped_in_value '`is_pinned`' <<'END'
import bytes { Bytes }
import prolly { Config, ProllyMap }

data Note { text: Text, is_pinned: Bool = false }
Note is Bytes { skip is_pinned }

fn main() {
  base = ProllyMap<Int, Note>.of_pairs(Config.standard(), [(1, Note { text: "tea" })])
  var theirs = copy base
  theirs.put(1, Note { text: "tea", is_pinned: true })
  merged = prolly.merge(base, base, theirs, conflict => conflict.theirs)
  Console.print("their edit was kept: {merged == theirs}")
}
END

expect_refusal skipped_in_key '`volume`' <<'END'
import bytes { Bytes }
import prolly { Config, ProllyMap }

data File is Ordered { volume: Int = 0, name: Text }
File is Bytes { skip volume }

fn on_volume(volume: Int) -> ProllyMap<File, Int> {
  ProllyMap.of_pairs(Config.standard(), [(File { volume, name: "a.c" }, 120)])
}

fn main() {
  (older, newer) = (on_volume(1), on_volume(2))
  Console.print("changes between maps with no key in common: {older.diff(newer).count()}")
}
END

expect_refusal unknown_in_json '`rest`' <<'END'
import bytes { Bytes }
import json { AsText, Json }
import prolly { Config, ProllyMap }

data Newer is Bytes { text: Text, stars: Int }
data Note is Bytes, Json { text: Text, rest: bytes.Unknown }

fn with_stars(stars: Int) -> ProllyMap<Int, AsText<Note>> {
  note = bytes.try_decode<Note>(bytes.encode(Newer { text: "tea", stars })) else panic("it's kept")
  ProllyMap.of_pairs(Config.standard(), [(1, AsText(note))])
}

fn main() {
  (older, newer) = (with_stars(1), with_stars(5))
  Console.print("changes between different notes: {older.diff(newer).count()}")
}
END

exit $status
