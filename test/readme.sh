#!/bin/sh
# Runs README.md's first example in a separate program that has added the package, and checks that it
# prints what README.md says.
set -eu

package=$PWD
work=$(mktemp -d)
trap 'rm -rf "$work"' EXIT

stet new "$work/reader" tool empty >/dev/null
cd "$work/reader"
stet add "$package" scope/regions >/dev/null
awk '/^```/ { if (inside) exit; inside = /^```stet/; next } inside' "$package/README.md" >"$work/example"

expect_output() {
  printed=$(stet run src/main.stet)
  [ "$printed" = "$1" ] || { printf 'expected:\n%s\nbut got:\n%s\n' "$1" "$printed"; exit 1; }
}

copied='2 objects moved to the root'
refused='waiting for 1 visit, since more than the budget of 1 object is reached: variable 0 points at object 1 of region 2'
for line in "$copied" "$refused"; do
  grep -qF "$line" "$package/README.md" || { echo "README.md doesn't say: $line"; exit 1; }
done

cp "$work/example" src/main.stet
expect_output "$copied"

# With a budget of 1, this also prints the request's state on either side of the release.
show='Console.print(heap.state(request).name)'
sed -e 's/budget: 8/budget: 1/' -e "s/^  heap.release(kept)\$/  $show\\
&\\
  $show/" "$work/example" >src/main.stet
expect_output "$refused
waiting
freed"
