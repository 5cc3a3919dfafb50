#!/bin/sh
# Adds the package to a new project, as a user would. `stet add` checks things that none of stet's
# commands check in this folder, not even a release.
set -e
package=$PWD
folder=$(mktemp -d)
trap 'rm -rf "$folder"' EXIT
stet new "$folder/app" tool > /dev/null
cd "$folder/app"

output=$(stet add "$package" local/prolly 2>&1) || { echo "$output"; exit 1; }
if echo "$output" | grep 'error\|NOT PROVED\|NOT READY'; then exit 1; fi
