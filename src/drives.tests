test "a description gives a capacity, and may give a format" {
  expect parse("16GB") == Drive { capacity: 16_000_000_000 }
  expect parse("1MiB,fat32") == Drive { capacity: 1 << 20, block: 32_768, max_file: 4_294_967_295 }
  expect parse("9,exfat") == Drive { capacity: 9, block: 131_072 }
  expect parse("9,fat32,block=512,max-file=2kB")
    == Drive { capacity: 9, block: 512, max_file: 2000 }
}

test "a mistake in a description is refused" {
  expect parse(each("", "big", "-1", "1000PB", ",fat32", "9,block=")) fails :bad_size
  expect parse(each("9,block=32K", "9,block=0", "9,block=2GiB")) fails :bad_block
  expect parse("9,max-file=4095") fails :small_max_file
  expect parse(each("9,", "9,ntfs", "9,block")) fails :unknown_setting
}

test "a file takes whole blocks, and a folder takes one" {
  drive = Drive { capacity: 0 }
  expect [0, 1, 4096, 4097].map(size => drive.file_cost("a", size)) == [260, 4356, 4356, 8452]
  expect drive.folder_cost("ab") == 4360
}

test "a name's allowance covers what FAT, exFAT and ext4 use for it" {
  size = each(1..256)
  allowance = listing_cost("a".repeat(size)) - 64  // A folder also lists . and ..
  stored = min(size + 24, 255)
  expect allowance >= 32 * (1 + stored.ceil_div(13))
  expect allowance >= 32 * (2 + stored.ceil_div(15))
  expect allowance >= 2 * (8 + stored.round_up(4))  // Its blocks may be half full.
}

test "a format doesn't undo a block size that came before it" {
  expect parse("9,block=64KiB,fat32").block == 65_536
}

test "each setting holds, wherever it comes" {
  var words: List<Text> = [each("fat32", "exfat")]
  words.insert(each(0..=1), "block=512")
  words.insert(each(0..=2), "max-file=2kB")
  expect parse("9,{words.join(",")}") == Drive { capacity: 9, block: 512, max_file: 2000 }
}

test "a drive is FAT32 only if it says so, whatever else it says" {
  expect Description(each("9,fat32", "9,block=512,fat32", "9,fat32,max-file=1TB")).is_fat32
  expect not Description(each("9", "9,exfat", "9,block=32KiB,max-file=4294967295")).is_fat32
}
