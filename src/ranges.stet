// Reads ranges of open files a chunk at a time. A file that ends too soon gives another checksum.
import io
import sha256
import ./indexes { Checksum }

pub fn checksum(file: io.File, offset: Size, size: Size) -> Checksum {
  var hash = sha256.Sha256.new()
  file.read_with(offset, size, chunk => hash.add(chunk))
  hash.digest()
}
