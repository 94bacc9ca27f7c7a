import system { FakeLog, FakeStdout }

test "the demo shows a file in each form, and what a mail folder saves" {
  var stdout = FakeStdout.new()
  code = with Console = edit stdout, Log = FakeLog.new() { main() }
  expect code == 0
  expect stdout.out.utf8_lossy().trim_end() == """
    created       8 bytes in its record
    appended   4808 bytes in 2 blocks of its own
    closed     4808 bytes in 1 block of its own, and shared block 0 from byte 410
    truncated     8 bytes in its record

    10,000 files, 5,000 in their records and 5,000 with packed tails
    contents         7,785,148 bytes
    space used       9,127,936 bytes in 1,916 blocks (1,352 shared) and 10,000 records
    plain rounding  43,270,144 bytes in 10,564 blocks, 4.74 times as much
    """
}
