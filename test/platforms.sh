#!/bin/sh
# Tests run as native code, which has far more stack than Wasm or JavaScript.
. test/helpers/project.sh
add_package "$package"

# As a .stet file in the package, this program would have every claim proved again for its types.
cp "$package/test/helpers/deep_blocks.txt" src/main.stet

status=0
for flags in '' --js --wasm '--wasm --release'; do
  output=$(stet run $flags 2>&1) || true

  # A release says if a recursion may not fit in another engine's stack, though it did in this one's.
  if [ "$(echo "$output" | tail -n 1)" != done ] || echo "$output" | grep -q '^stack:'; then
    echo "with the flags '$flags': $output"
    status=1
  fi
done

exit $status
