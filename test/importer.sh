#!/bin/sh
# Adds the package to a separate program, as README.md says to, and tests it from there. Code in this
# folder belongs to the package even if it says `import regions`, so it can do more than a user's.
set -eu

package=$PWD
work=$(mktemp -d)
trap 'rm -rf "$work"' EXIT

stet new "$work/importer" tool empty >/dev/null
cd "$work/importer"
stet add "$package" scope/regions >/dev/null

# Whatever the tests in tests/ do, a user has to be able to do.
mkdir tests
for file in "$package"/tests/*.tests; do
  sed 's|^import regions|import scope/regions|' "$file" >"tests/${file##*/}"
done

# Each public type but the heap has to work with `==` and as a key, including any that's added later.
types=$(stet doc scope/regions --quiet | sed -En 's/^[| ]*pub (type|data) ([A-Za-z0-9]+).*/\2/p')
echo "$types" | grep -qx RegionHeap || { echo "the package's types weren't listed"; exit 1; }
{
  echo 'import scope/regions'
  echo 'fn main() {'
  for type in $types; do
    [ "$type" = RegionHeap ] || echo "  _ = Set<regions.$type>()"
  done
  echo '}'
} >src/main.stet

stet test

# Checks a program that has one handle of each kind, and then does what it's given.
check_with() {
  cat >src/main.stet <<END
import scope/regions

fn main() {
  var heap = regions.RegionHeap<Int>.new()
  var region = heap.open(heap.root())
  var object = heap.allocate(region, 1)
  var variable = heap.hold(object)
  $1
  Console.print("{region} {object} {variable}")
}
END
  stet check >"$work/report" 2>&1
}

# A user can replace a handle with another that the heap gave out, but can't make or alter one.
check_with 'object = heap.target(variable)' || { cat "$work/report"; exit 1; }

# A user's own proofs don't have to repeat the package's, even to change a value in place. They would
# if a function with a `proved require` were `pub` and not `internal`.
check_with 'if edit heap.get(object) is some(value) { value += 1 }
  heap.link(heap.allocate(heap.root(), 2, links: 1), 0, object)
  _ = heap.compact(heap.root(), budget: heap.object_count(heap.root()))
  _ = heap.close(heap.open(region), budget: 1, destination: heap.root())
  _ = heap.close(region, budget: 1)
  heap.release(variable)' || { cat "$work/report"; exit 1; }
if ! stet prove >"$work/report" 2>&1 || grep -q '^Proved .* claim' "$work/report"; then
  echo "a program that makes no claims had some to prove"
  cat "$work/report"
  exit 1
fi

for misuse in \
  'region = regions.Region { slot: 0, generation: 0 }' \
  'object = regions.Ref { region, serial: 0 }' \
  'object = regions.Ref { ..object, region }' \
  'variable = regions.Variable { number: 0, generation: 0 }' \
  'region.slot = 0' \
  'region.generation = 0' \
  'object.region = region' \
  'object.serial = 0' \
  'variable.number = 0' \
  'variable.generation = 0'
do
  if check_with "$misuse" || ! grep -q 'error: private-field' "$work/report"; then
    echo "this wasn't refused for using a private field: $misuse"
    cat "$work/report"
    exit 1
  fi
done
