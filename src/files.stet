// What a change file or a snapshot holds: a checksum, and then its own path and some notes.
import bytes { Bytes }
import crc
import ./names { Name }
import ./notes { Notes }

data Body { path: Text, notes: Notes }

Body is Bytes

const checksum_size = 4

pub fn encode(name: Name, notes: Notes) -> List<u8> {
  body = bytes.encode(Body { path: name.path(), notes })
  var file = List<u8>()
  file.put_be32(crc.crc32c(0, body))
  file.extend(body)
  file
}

// Returns none if the file is damaged, or was written under another name.
pub fn decode(name: Name, file: [u8]) -> Notes? {
  checksum = try file.be32(0)
  if crc.crc32c(0, file[checksum_size..]) != checksum { return none }
  body = try bytes.try_decode<Body>(file[checksum_size..])
  if body.path == name.path() { body.notes } else { none }
}

// Writing notes to a file and reading them back leaves every text exactly the same.
pub proof fn reads_back(name: Name, notes: Notes) {
  claim decode(name, encode(name, notes)) == notes
}
