// Compares the space that a store uses with plain rounding, where each file takes whole blocks.

part of tails

// The space that a store uses, beside what plain rounding would use. It can be printed.
// Neither side counts bookkeeping, such as a file's size or its list of blocks.
pub data Report {
  block_size: Size,
  files: Size = 0,
  inline_files: Size = 0,
  packed_tails: Size = 0,
  content_bytes: Size = 0,

  // The blocks that belong to one file each, and those that hold tails.
  own_blocks: Size = 0,
  shared_blocks: Size = 0,

  // The room for contents in every file's record, filled or not, since plain rounding needs none.
  record_bytes: Size = 0,

  // The blocks that the same files would take with plain rounding.
  rounded_blocks: Size = 0,
}

pub fn Report.used_blocks(self) -> Int { @own_blocks + @shared_blocks }

pub fn Report.used_bytes(self) -> Int { @used_blocks() * @block_size + @record_bytes }

pub fn Report.rounded_bytes(self) -> Int { @rounded_blocks * @block_size }

// This is negative if the records' room costs more than packing saves.
pub fn Report.saved_bytes(self) -> Int { @rounded_bytes() - @used_bytes() }

Report is Shown {
  fn text(self) -> Text {
    width = max(@used_bytes(), @rounded_bytes()).with_commas().size
    lines = [
      "{counted(@files, "file")}, {@inline_files.with_commas()} in their records "
        + "and {@packed_tails.with_commas()} with packed tails",
      row("contents", @content_bytes, width),
      row("space used", @used_bytes(), width)
        + " in {counted(@used_blocks(), "block")} ({@shared_blocks.with_commas()} shared) "
        + "and {counted(@files, "record")}",
      row("plain rounding", @rounded_bytes(), width)
        + " in {counted(@rounded_blocks, "block")}{@ratio_text()}",
    ]

    lines.join("\n")
  }
}

fn Report.ratio_text(self) -> Text {
  if @used_bytes() == 0 { return "" }
  ", {(F64(@rounded_bytes()) / F64(@used_bytes())).to_fixed(2)} times as much"
}

fn row(label: Str, bytes: Int, width: Size) -> Text {
  "{label.pad_end(15)} {bytes.with_commas().pad_start(width)} bytes"
}

fn counted(count: Int, noun: Str) -> Text {
  "{count.with_commas()} {noun}{if count == 1 { "" } else { "s" }}"
}
