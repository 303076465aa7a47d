#!/bin/sh
# Runs bench/long_list.stet in an optimized build. It fails if a call takes over two seconds.
set -eu

scratch=$(mktemp -d)
trap 'rm -rf "$scratch"' EXIT

stet build bench/long_list.stet -o "$scratch/long_list"
"$scratch/long_list" > "$scratch/printed"
diff - "$scratch/printed" <<'END'
upward: from less than 1/100 to 1
downward: from less than 1/100 to 1
shuffled: from less than 1/100 to 1
END
