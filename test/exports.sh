#!/bin/sh
# Checks that a project which imports the package can pass its types on to other languages.
set -eu
. test/new_project.inc

cat > mail.stet << 'END'
import local/tails { FileInfo, ImageProblem, Problem, Report, Store }

export fn report_of(contents: [u8]) -> Report fails Problem {
  var store = Store.new()
  _ = store.add(contents)
  store.report()
}

export fn info_of(contents: [u8]) -> FileInfo fails Problem {
  var store = Store.new()
  file = store.add(contents)
  store.info(file)
}

export fn count_files(image: [u8]) -> Int fails ImageProblem { Store.load(image).files().size }
END

if [ "${1:-}" = release ]; then
  stet release mail.stet --lib python -o python
else
  stet build --dev mail.stet --lib python -o python
fi

# Every public type has to pass both ways to every language, including any that's added later.
# Only Store and FileId may not, since their insides are private.
types=$(
  cd "$package"
  parts=$(sed -n 's/^part //p' tails.stet | tr -d ,)
  for file in tails $parts; do
    sed -nE 's/^pub (type|data) ([A-Za-z]+).*/\2/p' "$file.stet"
  done | grep -vxE 'Store|FileId'
)
{
  echo "import local/tails"
  for type in $types; do
    name=$(echo "$type" | tr A-Z a-z)
    echo "export fn pass_$name(take value: tails.$type) -> tails.$type { value }"
  done
} > types.stet

stet check types.stet --lib c,python,rust,go,swift,kotlin,js
