# The setup for the checks on callers. Source it from the package's folder. It adds the package to a
# new project, as README.md says to, and moves into that project, which is removed on exit. The
# cache starts out empty.
#
# A caller proves the package's guards and claims again, and can refuse code that passes here.

package=$PWD
scratch=$(mktemp -d)
trap 'rm -rf "$scratch"' EXIT
export STET_CACHE="$scratch/cache"

stet new "$scratch/user" tool empty > /dev/null
cd "$scratch/user"
stet add "$package" scope/fractions

# Releases and runs src/main.stet, which has to print just what's on standard input.
release_and_expect() {
  cat > "$scratch/expected"
  test -s "$scratch/expected"
  stet release
  out/main > "$scratch/printed"
  diff "$scratch/expected" "$scratch/printed"
}
