#!/bin/sh
# Follows README.md as a new user would. `stet add` checks things that none of stet's commands check
# in this folder, not even a release.
. test/helpers/project.sh
add_package "$package"

# Each example says what it prints in the comments beside its prints.
for number in $(seq "$(grep -c '^```stet' "$package/README.md")"); do
  use_example "$number"
  sed -n 's|.*Console.print.*  // ||p' src/main.stet | awk '{ gsub(/, and then /, "\n") } 1' | expect_output
  cat "$folder/printed" >> "$folder/all"
done

printf '%s\n' 'egg 6' 'tea 5' true true 'buy tea' 'read 3 of 70 blocks' | diff - "$folder/all"
