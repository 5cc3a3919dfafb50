# Moves the script that reads this into a new project, outside the package, as a user's would be.
set -e
package=$PWD
folder=$(mktemp -d)
trap 'rm -rf "$folder"' EXIT
stet new "$folder/app" tool > /dev/null
cd "$folder/app"

# Runs the README's command on the package in this folder. It has to pass with no complaint.
add_package() {
  name=$(sed -n 's|.*`stet add DIR \([^`]*\)`.*|\1|p' "$package/README.md")
  output=$(stet add "$1" "$name" 2>&1) || { echo "$output"; exit 1; }
  if echo "$output" | grep 'error\|NOT PROVED\|NOT READY'; then exit 1; fi
}

# Makes the README's example with this number, counting from 1, the project's program.
use_example() {
  awk -v wanted="$1" '/^```/ { is_in = /^```stet/ && ++seen == wanted; next } is_in' \
    "$package/README.md" > src/main.stet
}

# Builds and runs the project's program, which has to print just the lines on standard input.
expect_output() {
  cat > "$folder/expected"
  stet build --quiet
  tmp/main > "$folder/printed"
  diff "$folder/expected" "$folder/printed"
}
