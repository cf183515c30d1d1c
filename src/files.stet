// What a change file or a snapshot holds: its size and a checksum, and then its own path and some
// notes.
import bytes { Bytes }
import crc
import ./names { Name }
import ./notes { Notes }

data Body { path: Text, notes: Notes }

Body is Bytes

const checksum_at = 8
const body_at = 12

// These are the bytes of a file that holds these notes.
pub spec fn spells(file: [u8], notes: Notes) -> Bool {
  opaque
  states_its_size(file) and any body: Body {
    identical(body.notes, notes) and bytes.spells(file[body_at..], body)
  }
}

spec fn states_its_size(file: [u8]) -> Bool {
  file.size >= body_at and file.be64(0) is some(size) and size == file.size
}

pub fn encode(name: Name, notes: Notes) -> List<u8> {
  claim spells(result, notes)

  body = bytes.encode(Body { path: name.path(), notes })
  var file = List<u8>()
  file.put_be64(u64(body_at + body.size))
  file.put_be32(crc.crc32c(0, body))
  file.extend(body)
  file
}

// Returns none if the file is damaged, or was written under another name.
pub fn decode(name: Name, file: [u8]) -> Notes? {
  claim every notes: Notes {
    if spells(file, notes) and result is some(found) { found == notes }
  }

  claim if result is not none { states_its_size(file) }

  if file.be64(0) != u64(file.size) { return none }
  checksum = try file.be32(checksum_at)
  if crc.crc32c(0, file[body_at..]) != checksum { return none }
  body = try bytes.try_decode<Body>(file[body_at..])
  if body.path == name.path() { body.notes } else { none }
}

// No file decodes once it's been cut short.
pub proof fn refuses_cuts(name: Name, file: List<u8>, cut: List<u8>) {
  require cut.is_prefix_of(file), any notes: Notes { spells(file, notes) }

  claim if decode(name, cut) is not none { cut == file }
}

// Writing notes to a file and reading them back leaves every text exactly the same.
pub proof fn reads_back(name: Name, notes: Notes) {
  claim decode(name, encode(name, notes)) == notes
}
