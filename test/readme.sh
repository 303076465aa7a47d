#!/bin/sh
# Adds the package to a new project, as README.md says to, and runs README.md's example there.
#
# `stet add` proves the package's guards again, and can refuse code that `stet prove` accepts.
set -eu

package=$PWD
scratch=$(mktemp -d)
trap 'rm -rf "$scratch"' EXIT

stet new "$scratch/user" tool empty > /dev/null
cd "$scratch/user"
stet add "$package" scope/fractions

# The comment after each `print` in the example says what it prints. One with none mustn't run.
sed -n '/^```stet$/,/^```$/p' "$package/README.md" | grep -v '^```' > src/main.stet
awk -F ' // ' '/Console\.print/ && NF > 1 { gsub(", and then ", "\n", $2); print $2 }' src/main.stet \
  > "$scratch/promised"
test -s "$scratch/promised"

stet build -o "$scratch/example"
"$scratch/example" > "$scratch/printed"
diff "$scratch/promised" "$scratch/printed"
