#!/bin/sh
# Runs README.md's first program as it says to. Its second makes all three calls, so that one is also
# proved and released, with an empty cache.
set -eu
. test/support/caller.sh

use_example() {
  awk -v wanted="$1" '
    /^```/ { is_inside = $0 == "```stet" && ++count == wanted; next }
    is_inside
  ' "$package/README.md" > src/main.stet
}

# The comment after each `print` says what it prints. One with none mustn't run.
promised() {
  awk -F ' // ' '/Console\.print/ && NF > 1 { gsub(", and then ", "\n", $2); print $2 }' src/main.stet
}

use_example 2
stet prove
promised | release_and_expect

use_example 1
stet run src/main.stet > "$scratch/printed"
promised | diff - "$scratch/printed"
