// The plain types that the store's calls take, return and fail with.
//
// They're declared in the public module, and core/ imports those that it needs. An alias of a
// private module's type would do for Stet, but couldn't be passed on to another language.

part of tails

// From 1 to 65,536 bytes, since an offset within a block has to fit in 16 bits.
pub type BlockSize = Int where 1 <= it <= 1 << 16

// From 0 to 2^32.
pub type BlockCount = Int where 0 <= it <= disk.block_limit

// The shape of a store. Only `max_blocks` can change once it's made. Each file's record can hold up
// to `record_capacity` bytes of contents, which has to be less than a block.
pub data Layout {
  block_size: BlockSize = 4096,
  record_capacity: Size = 128,
  max_blocks: BlockCount = disk.block_limit,
} where record_capacity < block_size

// Why a call was refused. A refused call changes nothing.
pub type Problem = missing | not_open | already_open | past_end | full

Problem is Shown {
  fn text(self) -> Text {
    match self {
      :missing => "there's no such file"
      :not_open => "the file isn't open"
      :already_open => "the file is already open"
      :past_end => "a file can't be truncated to more than its size"
      :full => "the store is full: this needs more blocks than max_blocks allows"
    }
  }
}

// Why an image wasn't loaded.
pub type ImageProblem = not_an_image | unknown_version | damaged

ImageProblem is Shown {
  fn text(self) -> Text {
    match self {
      :not_an_image => "this isn't an image of a store"
      :unknown_version => "the image has a version that this program doesn't know"
      :damaged => "the image is damaged"
    }
  }
}

// Where a tail starts: the number of a shared block, and an offset in it.
pub data Place { block: u32, offset: Size }

// How a file is stored.
// - `in_record`: it holds no block.
// - `in_blocks`: it has only blocks of its own. Unless it's open, they're all full.
// - `packed`: it has any number of full blocks of its own, and a tail in a shared block.
pub type Form = in_record | in_blocks | packed(Place)

pub data FileInfo { size: Size, is_open: Bool, form: Form, own_blocks: Size }
