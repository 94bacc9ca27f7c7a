#!/bin/sh
# Damages the file that README.md's example saves, and checks that the example refuses it.
set -eu
. test/new_project.inc

readme_block stet 2 > src/main.stet
cat > src/main.tests << 'END'
import system { FakeDisk }

with Fs, Disk, FileInfo, FileControl = FakeDisk.new()

fn save_ann_and_bob() -> List<u8> {
  add_mail("1.eml", "Ann")
  add_mail("2.eml", "Bob")
  expect read_mail("1.eml") == "Ann".bytes and read_mail("2.eml") == "Bob".bytes
  io.read(path)
}

test "a flipped bit in a name's id doesn't read someone else's mail" {
  saved = save_ann_and_bob()
  damaged = saved.replace(`"1.eml":"0-0"`, `"1.eml":"1-0"`)
  expect damaged != saved

  io.save(path, damaged)
  expect read_mail("1.eml") fails _
}
END

stet needs --fix > /dev/null
stet test
