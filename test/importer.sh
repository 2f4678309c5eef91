#!/bin/sh
# Adds the package to a separate program, as README.md says to, and tests it from there. Code in this
# folder belongs to the package even if it says `import regions`, so it can do more than a user's.
set -eu

package=$PWD
work=$(mktemp -d)
trap 'rm -rf "$work"' EXIT

stet new "$work/importer" tool empty >/dev/null
cd "$work/importer"
stet add "$package" scope/regions >/dev/null

mkdir tests
sed 's|^import regions|import scope/regions|' "$package/tests/handles.tests" >tests/handles.tests
stet test
