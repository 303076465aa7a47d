#!/bin/sh
# Adds the package to a new project, as README.md says to, and proves, releases and runs README.md's
# example there, starting with an empty cache.
#
# A caller proves the package's guards and claims again, and can refuse code that passes here.
set -eu

package=$PWD
scratch=$(mktemp -d)
trap 'rm -rf "$scratch"' EXIT
export STET_CACHE="$scratch/cache"

stet new "$scratch/user" tool empty > /dev/null
cd "$scratch/user"
stet add "$package" scope/fractions

# The comment after each `print` in the example says what it prints. One with none mustn't run.
sed -n '/^```stet$/,/^```$/p' "$package/README.md" | grep -v '^```' > src/main.stet
awk -F ' // ' '/Console\.print/ && NF > 1 { gsub(", and then ", "\n", $2); print $2 }' src/main.stet \
  > "$scratch/promised"
test -s "$scratch/promised"

stet prove
stet release
out/main > "$scratch/printed"
diff "$scratch/promised" "$scratch/printed"

# A program that uses less of the package gets different proofs.
cat > src/main.stet <<'END'
import scope/fractions { Ratio }

fn main() { Console.print(fractions.approximate(Ratio(2, 3), :exact, :up_to(10)).write(:words)) }
END

stet prove
stet release
out/main > "$scratch/printed"
echo "two thirds" | diff - "$scratch/printed"
