#!/bin/sh
# Adds the package to a separate program, as README.md says to, and tests it from there. Code in this
# folder belongs to the package even if it says `import regions`, so it can do more than a user's.
set -eu

package=$PWD
work=$(mktemp -d)
trap 'rm -rf "$work"' EXIT

stet new "$work/importer" tool empty >/dev/null
cd "$work/importer"
stet add "$package" scope/regions >/dev/null

# Whatever the tests in tests/ do, a user has to be able to do.
mkdir tests
for file in "$package"/tests/*.tests; do
  sed 's|^import regions|import scope/regions|' "$file" >"tests/${file##*/}"
done

# Each public type but the heap has to work with `==` and as a key, including any that's added later.
types=$(stet doc scope/regions --quiet | sed -En 's/^[| ]*pub (type|data) ([A-Za-z0-9]+).*/\2/p')
echo "$types" | grep -qx RegionHeap || { echo "the package's types weren't listed"; exit 1; }
{
  echo 'import scope/regions'
  echo 'fn main() {'
  for type in $types; do
    [ "$type" = RegionHeap ] || echo "  _ = Set<regions.$type>()"
  done
  echo '}'
} >src/main.stet

stet test
