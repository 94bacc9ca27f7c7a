#!/bin/sh
# Adds the package to a new project, as README.md says to, and uses it from there. The compiler lets
# code inside a package do more with its types, so only this shows what a user can really write.
set -eu
. test/new_project.inc

# Everything that's written as a user's code has to compile here too. It's run in the package.
as_importer() { sed 's|^import tails |import local/tails |' "$1"; }
for file in "$package"/tests/*.tests; do as_importer "$file" > "src/$(basename "$file")"; done
as_importer "$package/demo/main.stet" > src/demo_main.stet
as_importer "$package/bench/main.stet" > src/bench_main.stet

# README.md's examples have to print what README.md shows.
readme_block stet 1 > src/main.stet
readme_block text 1 > expected.txt

stet check src/demo_main.stet
stet check src/bench_main.stet
stet test --only ids
stet run src/main.stet > printed.txt
diff expected.txt printed.txt

# The second run finds what the first one saved.
readme_block stet 2 > src/main.stet
readme_block text 2 > expected.txt
stet needs --fix > /dev/null
stet run src/main.stet > printed.txt
stet run src/main.stet >> printed.txt
diff expected.txt printed.txt
