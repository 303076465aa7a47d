#!/bin/sh
# Proves and releases a caller of each of the package's calls, and of each mix of them, with an empty
# cache. Run it from the package's folder after any change to the code or its proofs.
#
# `stet add` leaves proofs/found/ behind, so a caller searches for each proof again, and what it finds
# depends on which calls it makes. A proof that takes a long search may pass for one caller and not
# for the next, so that fails here too. Give it more steps.
set -eu
. test/support/caller.sh

one='fractions.approximate(fractions.Ratio(2, 3), :exact, :up_to(10))'
together='fractions.approximate_together([fractions.Ratio(2, 3)], :exact, :one_of([3]))[0]'
shares='fractions.approximate_shares([2, 1], :exact, :up_to(10)).parts[0]'

check() {
  rm -rf "$STET_CACHE" out proofs
  {
    printf 'import scope/fractions\n\nfn main() {\n'
    printf '  Console.print(%s.write(:words))\n' "$@"
    printf '}\n'
  } | tee src/main.stet

  stet prove
  if [ -n "$(ls proofs/found 2> /dev/null)" ]; then
    echo "These proofs took a long search:" $(ls proofs/found) >&2
    exit 1
  fi

  for _ in "$@"; do echo "two thirds"; done | release_and_expect
}

check "$one"
check "$together"
check "$shares"
check "$one" "$together"
check "$one" "$shares"
check "$together" "$shares"
check "$one" "$together" "$shares"
