#!/bin/sh
# Checks README.md's way of saving to disk, by calling its example's own functions.
set -eu
. test/new_project.inc

# `mail NAME TEXT` adds a mail, and `mail NAME` prints one.
readme_block stet 2 | sed '/^fn main/,$d' > src/main.stet
cat >> src/main.stet << 'END'
fn main() {
  match Env.args() {
    [name, mail] => add_mail("{name}", "{mail}")
    [name] => Console.print(read_mail("{name}").utf8_lossy())
    else => panic("give a name, and any mail to add")
  }
}
END

stet needs --fix > /dev/null
stet build --dev -o mail > /dev/null

expect_mail() {
  found=$("$project/mail" "$1") && [ "$found" = "$2" ] || {
    echo "$1 was saved as \"$2\", and now reads \"$found\"" >&2
    exit 1
  }
}

# Starts eight programs at once, and has the even ones run in the folder $2.
add_eight_at_once() {
  programs=
  for number in 1 2 3 4 5 6 7 8; do
    folder=$([ $((number % 2)) = 0 ] && echo "$2" || echo .)
    (cd "$folder" && exec "$project/mail" "$1$number.eml" "$1 mail $number") &
    programs="$programs $!"
  done

  for program in $programs; do wait "$program"; done
}

# Every mail is kept, whether there was no file yet, there was one, or some reach it by a link.
mkdir elsewhere
ln -s ../mail.store elsewhere/mail.store
for _ in 1 2 3 4 5; do
  rm -f mail.store
  add_eight_at_once first .
  add_eight_at_once later .
  add_eight_at_once linked elsewhere
  for batch in first later linked; do
    for number in 1 2 3 4 5 6 7 8; do expect_mail "$batch$number.eml" "$batch mail $number"; done
  done
done

# Nor is a mail lost to a later one that has its name.
if ./mail first1.eml "another mail" 2> /dev/null; then
  echo "a name was given twice" >&2
  exit 1
fi

expect_mail first1.eml "first mail 1"
