#!/bin/sh
# Adds the package to a new project, as a user would, and runs README.md's examples there.
set -eu

package=$PWD
scratch=$(mktemp -d)
trap 'rm -rf "$scratch"' EXIT

# Prints one of README.md's code blocks, given its language and its number among those.
readme_block() {
  awk -v language="$1" -v number="$2" '
    /^```/ { is_wanted = $0 == "```" language && ++seen == number; next }
    is_wanted
  ' "$package/README.md"
}

stet new "$scratch/user" tool empty
cd "$scratch/user"
stet add "$package" local/slices
for example in 1 2 3; do
  readme_block stet $example > src/main.stet
  stet run src/main.stet > "$scratch/printed"
  readme_block text $example | diff - "$scratch/printed"
done

# A `proved require` on any pub function would make each user repeat this package's proofs.
if ! stet prove > "$scratch/verdict" || grep -q '^Proved' "$scratch/verdict"; then
  cat "$scratch/verdict"
  echo "a program with no claims had to prove the package's" >&2
  exit 1
fi
