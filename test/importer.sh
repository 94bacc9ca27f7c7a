#!/bin/sh
# Adds the package to a new project, as README.md says to, and uses it from there.
set -eu

package=$PWD
project=$(mktemp -d)
trap 'rm -rf "$project"' EXIT
cd "$project"
stet new . tool empty > /dev/null
stet add "$package" local/tails > /dev/null

as_importer() { sed 's|^import tails |import local/tails |' "$package/$1"; }

as_importer tests/ids.tests > src/ids.tests
stet test
