import system { FakeDisk }

// Planning and joining both use `read`, so they would agree even if it skipped most of a file.
test "a range's checksum is the SHA-256 of just the bytes that are passed on"
    with Fs, Disk, FileInfo, FileControl = FakeDisk.new() {
  contents = List.filled_by(1_200_000, at => u8((at + at / 251) % 256))
  Fs.files["file"] = contents
  for (offset, size) in [(0, 0), (7, 1), (1001, 1_100_000), (1_199_990, 10), (1_199_990, 11)] {
    expected = contents[offset..].first_items(size)
    sum: Checksum? = if expected.size == size { sha256.sha256(expected) } else { none }
    var passed = List<u8>()
    expect read(io.open("file"), offset, size, chunk => passed.extend(chunk)) == sum
    expect passed == expected
    expect checksum(io.open("file"), offset, size) == sum
  }
}

test "a range passes for what was read only if the file has all of it" (
  contents: List<u8>,
  offset: u8,
  size: u8,
) with Fs, Disk, FileInfo, FileControl = FakeDisk.new() {
  Fs.files["file"] = contents
  var passed = List<u8>()
  sum = read(io.open("file"), offset, size, chunk => passed.extend(chunk))
  expect (sum == sha256.sha256(passed)) == (passed.size == size)
}
