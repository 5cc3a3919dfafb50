#!/bin/sh
# Tests only run as native code. Wasm and JavaScript have far less stack, and call functions their
# own way.
. test/helpers/project.sh
add_package "$package"

status=0
for program in deep_blocks refused_save; do
  # As a .stet file in the package, a program would have every claim proved again for its types.
  cp "$package/test/helpers/$program.txt" src/main.stet

  for flags in '' --js --wasm '--wasm --release'; do
    output=$(stet run $flags 2>&1) || true

    # A release says if a recursion may not fit in another engine's stack, though it did in this one's.
    if [ "$(echo "$output" | tail -n 1)" != done ] || echo "$output" | grep -q '^stack:'; then
      echo "$program, with the flags '$flags': $output"
      status=1
    fi
  done
done

exit $status
