// A drive as the user describes it, and the room that things take on one.
import settings

// The unit in which a drive gives out space.
pub type Block = Int where 1 <= it <= 1 << 30

// `max_file` is the size of the largest file that the drive's format can hold.
pub data Drive { capacity: Size, block: Block = 4096, max_file: Size = Size.largest() }

// A drive's position in the plan. The user counts from 1.
pub type DriveId = Size

// Returns the room that a file's contents take, which is a whole number of blocks.
pub fn Drive.rounded(self, size: Size) -> Int {
  claim size <= result < size + @block and result % @block == 0

  size.round_up(@block)
}

// Returns the most whole blocks that one file can hold, in bytes.
pub fn Drive.full_piece(self) -> Size { @max_file - @max_file % @block }

// Returns how all of a file would be stored here: a number of full pieces, and the last one's size.
pub fn Drive.divide(self, size: Size) -> (Size, Size) {
  if size <= @max_file { return (0, size) }

  full_pieces = (size - @max_file).ceil_div(@full_piece())
  (full_pieces, size - full_pieces * @full_piece())
}

// Returns the room for a name in its folder's listing. It's more than FAT, exFAT or ext4 need, even
// for the longer name that a piece is stored under.
pub fn listing_cost(name: Str) -> Int { 256 + 4 * name.size }

// Returns the room that a file, or a piece of one, takes.
pub fn Drive.file_cost(self, name: Str, size: Size) -> Int { listing_cost(name) + @rounded(size) }

// Returns the room that a folder takes, apart from its contents. The block covers the rounding of
// its listing, whose names are charged to their own entries.
pub fn Drive.folder_cost(self, name: Str) -> Int { listing_cost(name) + @block }

// Returns the room that every drive in use gives up: the index, and the two folders that hold it
// and the tree.
pub fn Drive.base_cost(self, index_room: Size) -> Int {
  @file_cost("index", index_room) + @folder_cost("spread") + @folder_cost("drive")
}

pub table DriveError | message: LogLine {
  bad_size           | "expected a size such as 500MB or 32KiB"
  bad_block          | "a block is a power of two up to 1GiB, such as 4096 or 32KiB"
  small_max_file     | "max-file is less than a block"
  unknown_setting    | "expected fat32, exfat, block=SIZE or max-file=SIZE after the capacity"
}

// Reads a description such as "16GB", "16GB,fat32" or "2TB,block=64KiB,max-file=1TB".
pub fn parse(description: Str) -> Drive {
  words = description.split(',').list()
  var drive = Drive { capacity: parse_size(words[0]) }

  // A format only gives defaults, so it's applied first.
  for word in words[1..].sorted_by(word => word.has('=')) {
    match word.cut('=') {
      ("fat32", none) => (drive.block, drive.max_file) = (32 << 10, (1 << 32) - 1)
      ("exfat", none) => drive.block = 128 << 10
      ("block", some(size)) => drive.block = parse_block(size)
      ("max-file", some(size)) => drive.max_file = parse_size(size)
      else => fail DriveError.unknown_setting
    }
  }

  if drive.max_file < drive.block { fail DriveError.small_max_file }

  drive
}

// Whether a drive is FAT32 matters only while a plan is made, so the index doesn't keep it.
pub data Description { drive: Drive, is_fat32: Bool }

pub fn Description.new(text: Str) -> Description {
  Description { drive: parse(text), is_fat32: text.split(',').has("fat32") }
}

// Drives are sold in decimal units, so 1GB is a billion bytes.
fn parse_size(text: Str) -> Size {
  bytes = settings.SizeBase.decimal.parse_size(text) else fail DriveError.bad_size
  Size.of(bytes) else fail DriveError.bad_size
}

// Asking for a power of two catches 32K, which is 32,000, where 32KiB was meant.
fn parse_block(text: Str) -> Block {
  block = Block.of(parse_size(text)) else fail DriveError.bad_block
  if (block & (block - 1)) != 0 { fail DriveError.bad_block }

  block
}
