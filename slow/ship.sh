#!/bin/sh
# Releases a program that calls the package, as README.md tells a user to. A caller's release
# proves the package's claims again, without proofs/found/, so it can fail where ours passes.
# Run it from the package's folder. With nothing cached, it takes two or three minutes.
set -eu

package=$PWD
work=$(mktemp -d)
trap 'rm -rf "$work"' EXIT

# Prints the first few of README.md's blocks that are in this language.
readme_blocks() {
  awk -v fence="\`\`\`$1" -v count="$2" '
    /^```/ { is_inside = $0 == fence && ++seen <= count; next }
    is_inside' "$package/README.md"
}

# Releases standard input as the main program, and checks that it prints the file `expected`.
ship() {
  cat > src/main.stet
  stet accept
  stet release -o out/caller
  out/caller > printed
  diff -B expected printed
}

stet new "$work/caller" tool
cd "$work/caller"
rm -r src/* test
stet add "$package" catering/chafing

readme_blocks text 1 > expected
readme_blocks stet 1 | ship

# Each later example carries on in the first one's main.
readme_blocks text 99 > expected
{ readme_blocks stet 99 | grep -v '^}$'; echo '}'; } | ship

# The demo has a lookup of another kind, and handles a refusal.
stet run "$package/demo/main.stet" > expected
sed 's|^import chafing|import catering/chafing|' "$package/demo/main.stet" | ship
