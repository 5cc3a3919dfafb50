#!/bin/sh
# Tests run as native code, which has far more stack than Wasm or JavaScript.
. test/helpers/project.sh
add_package "$package"
sed 's|^import prolly|import local/prolly|' "$package/test/helpers/deep_blocks.stet" > src/main.stet

status=0
for flags in '' --js --wasm '--wasm --release'; do
  output=$(stet run $flags 2>&1) || true

  # A release says if a recursion may not fit in another engine's stack, though it did in this one's.
  if [ "$(echo "$output" | tail -n 1)" != done ] || echo "$output" | grep -q '^stack:'; then
    echo "with the flags '$flags': $output"
    status=1
  fi
done

exit $status
