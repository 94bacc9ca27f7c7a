#!/bin/sh
# Adds the package to a new project, as README.md says to, and uses it from there. The compiler lets
# code inside a package do more with its types, so only this shows what a user can really write.
set -eu

package=$PWD
project=$(mktemp -d)
trap 'rm -rf "$project"' EXIT
cd "$project"
stet new . tool empty > /dev/null
stet add "$package" local/tails > /dev/null

# Everything that's written as a user's code has to compile here too. It's run in the package.
for file in "$package"/tests/*.tests "$package"/demo/main.stet "$package"/bench/main.stet; do
  name=$(basename "$(dirname "$file")")_$(basename "$file")
  sed 's|^import tails |import local/tails |' "$file" > "src/$name"
done

# README.md's example has to print what README.md shows.
readme_block() { sed -n "/^\`\`\`$1\$/,/^\`\`\`\$/p" "$package/README.md" | grep -v '^```'; }
readme_block stet > src/main.stet
readme_block text > expected.txt

stet check src/demo_main.stet
stet check src/bench_main.stet
stet test --only ids
stet run src/main.stet > printed.txt
diff expected.txt printed.txt
