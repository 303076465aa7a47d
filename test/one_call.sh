#!/bin/sh
# Proves, releases and runs a program that makes just one exact call. A program that uses less of the
# package gets different proofs.
set -eu
. test/support/caller.sh

cat > src/main.stet <<'END'
import scope/fractions { Ratio }

fn main() { Console.print(fractions.approximate(Ratio(2, 3), :exact, :up_to(10)).write(:words)) }
END

stet prove
echo "two thirds" | release_and_expect
