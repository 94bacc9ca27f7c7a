// Compares the space that a store uses with plain rounding, where each file takes whole blocks.

part of tails

// The space that a store uses, beside what plain rounding would use. It can be printed.
// Neither side counts bookkeeping, such as a file's size or its list of blocks.
pub data Report {
  block_size: Size,
  files: Size = 0,
  inline_files: Size = 0,
  packed_tails: Size = 0,
  content_bytes: Size = 0,

  // The blocks that belong to one file each, and those that hold tails.
  own_blocks: Size = 0,
  shared_blocks: Size = 0,

  // The room for contents in every file's record, filled or not, since plain rounding needs none.
  record_bytes: Size = 0,

  // The blocks that the same files would take with plain rounding.
  rounded_blocks: Size = 0,
}

pub fn Report.used_blocks(self) -> Int { @own_blocks + @shared_blocks }

pub fn Report.used_bytes(self) -> Int { @used_blocks() * @block_size + @record_bytes }

pub fn Report.rounded_bytes(self) -> Int { @rounded_blocks * @block_size }

// This is negative if the records' room costs more than packing saves.
pub fn Report.saved_bytes(self) -> Int { @rounded_bytes() - @used_bytes() }

// Compares the space used with plain rounding. This looks at every file, so to check a quota, call
// `used_blocks`.
pub fn Store.report(self) -> Report {
  spec files = @records.filter(record => record.state is not :vacant)
  spec rounded = @records.sum(record => record.body.size.ceil_div(@space.disk.block_size))
  spec used_bytes =
    @space.disk.used_blocks() * @space.disk.block_size + files.size * @space.record_capacity

  claim result.block_size == @space.disk.block_size
  claim result.own_blocks + result.shared_blocks == @space.disk.used_blocks()
  claim result.own_blocks == @records.sum(record => record.body.blocks.size)
  claim result.shared_blocks == @space.packer.shared.size()
  claim result.files == files.size and result.record_bytes == result.files * @space.record_capacity
  claim result.inline_files == files.count(record => record.body.is_inline())
  claim result.packed_tails == files.count(record => record.body.tail is not none)
  claim result.content_bytes == files.sum(record => record.body.size)
  claim result.rounded_blocks == rounded

  // These are the totals that a user compares.
  claim result.used_blocks() == @space.disk.used_blocks() and result.used_bytes() == used_bytes
  claim result.rounded_bytes() == rounded * @space.disk.block_size
  claim result.saved_bytes() == rounded * @space.disk.block_size - used_bytes

  block_size = @space.disk.block_size
  shared_blocks = @space.packer.shared_blocks

  // This asks the disk and not the files, so that a block which had been lost would show.
  own_blocks = @space.disk.used_blocks() - shared_blocks

  var totals = Report { block_size, own_blocks, shared_blocks }
  for at, record in @records {
    invariant totals.rounded_blocks
      == @records[..at].sum(each => each.body.size.ceil_div(block_size))

    if record.state is :vacant { continue }
    totals.files += 1
    totals.inline_files += Int(record.body.is_inline())
    totals.packed_tails += Int(record.body.tail is not none)
    totals.content_bytes += record.body.size
    totals.record_bytes += @space.record_capacity
    totals.rounded_blocks += record.body.size.ceil_div(block_size)
  }

  totals
}

Report is Shown {
  fn text(self) -> Text {
    width = max(@used_bytes(), @rounded_bytes()).with_commas().size
    lines = [
      "{counted(@files, "file")}, {@inline_files.with_commas()} in their records "
        + "and {@packed_tails.with_commas()} with packed tails",
      row("contents", @content_bytes, width),
      row("space used", @used_bytes(), width)
        + " in {counted(@used_blocks(), "block")} ({@shared_blocks.with_commas()} shared) "
        + "and {counted(@files, "record")}",
      row("plain rounding", @rounded_bytes(), width)
        + " in {counted(@rounded_blocks, "block")}{@ratio_text()}",
    ]

    lines.join("\n")
  }
}

fn Report.ratio_text(self) -> Text {
  if @used_bytes() == 0 { return "" }
  ", {(F64(@rounded_bytes()) / F64(@used_bytes())).to_fixed(2)} times as much"
}

fn row(label: Str, bytes: Int, width: Size) -> Text {
  "{label.pad_end(15)} {bytes.with_commas().pad_start(width)} bytes"
}

fn counted(count: Int, noun: Str) -> Text {
  "{count.with_commas()} {noun}{if count == 1 { "" } else { "s" }}"
}
