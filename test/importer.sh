#!/bin/sh
# Adds the package to a new project, as a user would, and runs README.md's example there.
set -eu

package=$PWD
scratch=$(mktemp -d)
trap 'rm -rf "$scratch"' EXIT

readme_block() { sed -n "/^\`\`\`$1\$/,/^\`\`\`\$/p" "$package/README.md" | grep -v '^```'; }

stet new "$scratch/user" tool empty
cd "$scratch/user"
stet add "$package" local/slices
readme_block stet > src/main.stet
stet run src/main.stet > "$scratch/printed"
readme_block text | diff - "$scratch/printed"

# A `proved require` on any pub function would make each user repeat this package's proofs.
if ! stet prove > "$scratch/verdict" || grep -q '^Proved' "$scratch/verdict"; then
  cat "$scratch/verdict"
  echo "a program with no claims had to prove the package's" >&2
  exit 1
fi
