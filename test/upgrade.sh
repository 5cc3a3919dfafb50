#!/bin/sh
# Adds the package over the last version that couldn't save or load, under a program that used it.
earlier=89d8da6
if ! git cat-file -e "$earlier^{commit}" 2> /dev/null; then
  echo "this copy's history doesn't have commit $earlier" > "$SKIP_FILE"
  exit 0
fi

. test/helpers/project.sh
merging=3  # This example in README.md only makes calls that the earlier version had.
mkdir "$folder/earlier"
git -C "$package" archive $earlier | tar -x -C "$folder/earlier"
add_package "$folder/earlier"
use_example $merging
printf '%s\n' 'egg 6' 'tea 5' true | expect_output

# This program never saves or loads, so an upgrade mustn't change what Stet has recorded of it.
cat > "$folder/unsaved.stet" <<'END'
import bytes { Bytes }
import local/prolly { Config, ProllyMap }

data Series is Bytes { points: Map<Int, Text> } where points.keys().is_sorted()

fn main() {
  series = Series { points: Map.of_pairs([(511, "a"), (512, "b")]) }
  Console.print("{ProllyMap<Int, Series>.of_pairs(Config.standard(), [(0, series)]).size}")
}
END

cp "$folder/unsaved.stet" src/main.stet
stet accept > /dev/null 2>&1
ls -R saved > "$folder/recorded"

add_package "$package"
stet accept > /dev/null 2>&1
ls -R saved | diff "$folder/recorded" -
echo 1 | expect_output

rm -r saved
use_example $merging
printf '%s\n' 'egg 6' 'tea 5' true | expect_output
