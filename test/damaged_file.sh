#!/bin/sh
# Damages the file that README.md's example saves, and checks that the example refuses it.
set -eu
. test/new_project.inc

readme_block stet 2 > src/main.stet
cat > src/main.tests << 'END'
import system { FakeDisk }

with Fs, Disk, FileInfo, FileControl = FakeDisk.new()

fn save_ann_and_bob() -> List<u8> {
  add_mail("1.eml", "Ann")
  add_mail("2.eml", "Bob")
  expect read_mail("1.eml") == "Ann".bytes and read_mail("2.eml") == "Bob".bytes
  io.read(path)
}

test "a flipped bit in a name's id doesn't read someone else's mail" {
  saved = save_ann_and_bob()
  damaged = saved.replace(`"1.eml":"0-0"`, `"1.eml":"1-0"`)
  expect damaged != saved

  io.save(path, damaged)
  expect read_mail("1.eml") fails MailProblem.damaged
}

test "a file with any one bit flipped is refused" {
  saved = save_ann_and_bob()
  for at in 0..saved.size {
    for bit in 0..8 {
      var damaged = copy saved
      damaged[at] ^= u8(1 << bit)
      expect decode(damaged) fails MailProblem.damaged
    }
  }
}

test "a file that's cut short is refused, and isn't saved over" {
  saved = save_ann_and_bob()
  for size in 0..saved.size {
    io.save(path, saved[..size])
    expect read_mail("1.eml") fails MailProblem.damaged
    expect add_mail("3.eml", "Cy") fails MailProblem.damaged
    expect io.read(path) == saved[..size]
  }
}

test "one save's names with another's image are refused" {
  (ann_names, _) = save_ann_and_bob().cut('\n')
  io.remove(path)
  add_mail("2.eml", "Bob")
  add_mail("1.eml", "Ann")
  bob_first = io.read(path)
  expect decode(ann_names + bob_first[ann_names.size..]) fails MailProblem.damaged
}

// At each place in turn, `lost` bytes are replaced with `gained`.
test "only the very bytes that were saved load, whatever the names and mails" (
  mails: Map<Text, List<u8>>,
  lost: u8,
  gained: List<u8>,
) {
  _ = save_ann_and_bob()
  for name, mail in mails { add_mail("inbox/{name}", mail) }
  for name, mail in mails { expect read_mail("inbox/{name}") == mail }

  saved = io.read(path)
  for at in 0..=saved.size {
    damaged = concat([saved[..at], gained, saved[min(at + lost, saved.size)..]])
    if damaged != saved { expect decode(damaged) fails MailProblem.damaged }
  }
}
END

stet needs --fix > /dev/null
stet test
