#!/bin/sh
# Proves, releases and runs each of README.md's programs, in a project that has added the package.
set -eu
. test/support/caller.sh

awk -v folder="$scratch" '
  /^```/ { file = $0 == "```stet" ? folder "/example" ++count ".stet" : ""; next }
  file { print > file }
' "$package/README.md"

for example in "$scratch"/example*.stet; do
  cp "$example" src/main.stet
  prove_with_empty_cache

  # The comment after each `print` says what it prints. One with none mustn't run.
  awk -F ' // ' '/Console\.print/ && NF > 1 { gsub(", and then ", "\n", $2); print $2 }' "$example" \
    | release_and_expect
done
