#!/bin/sh
# Adds the package to a new project, as a user would, and runs README.md's examples there.
set -eu
package=$PWD
work=$(mktemp -d)
trap 'rm -rf "$work"' EXIT
fail() { echo "$1" >&2; cat "$work/log" >&2; exit 1; }

cd "$work"
stet new user tool empty >log 2>&1 || fail "couldn't make a project"
cd user
stet add "$package" local/hotpath >../log 2>&1 || fail "couldn't add the package"
if grep -Eq 'unproved guard|may not terminate' ../log; then fail "the user is warned"; fi

# Each example is a block of code in README.md, and what it prints is the next one.
block() { awk -v n="$1" '/^```/ { fences++; next } fences == 2 * n - 1' "$package/README.md"; }
for example in 1 3; do
  block $example >src/main.stet
  block $((example + 1)) >../expected
  stet run src/main.stet >../printed 2>../log || fail "an example didn't run"
  diff ../expected ../printed >../log || fail "an example printed something else"
done

# A `proved require` on a `pub fn`, even in a private module, would have each user prove the
# policy's claims again for their own types. That takes a minute, so such a function is `internal`.
stet prove -v >../log 2>&1 || fail "the example wasn't proved"
if grep -q '^deps/.*: proved' ../log; then fail "the user has to prove the package's claims"; fi

# So would a guard that only a claim can rule out.
cd "$package"
stet check >"$work/log" 2>&1 || fail "the package wasn't checked"
if grep -Eq 'guards? that needs? claims' "$work/log"; then fail "a guard needs the claims"; fi
