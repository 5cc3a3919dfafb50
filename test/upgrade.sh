#!/bin/sh
# Adds the package over the last version that couldn't save or load, under a program that used it.
earlier=89d8da6
if ! git cat-file -e "$earlier^{commit}" 2> /dev/null; then
  echo "this copy's history doesn't have commit $earlier" > "$SKIP_FILE"
  exit 0
fi

. test/helpers/project.sh
mkdir "$folder/earlier"
git -C "$package" archive $earlier | tar -x -C "$folder/earlier"
add_package "$folder/earlier"
use_example 1
printf '%s\n' 'egg 6' 'tea 5' true | expect_output

add_package "$package"
printf '%s\n' 'egg 6' 'tea 5' true | expect_output
