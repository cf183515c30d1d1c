// What a change file or a snapshot holds: a checksum, and then its own path and some notes.
import bytes { Bytes }
import crc
import ./names { Name }
import ./notes { Notes }

data Body { path: Text, notes: Notes }

Body is Bytes

const checksum_size = 4

// These are the bytes of a file that holds these notes.
pub spec fn spells(file: [u8], notes: Notes) -> Bool {
  opaque
  file.size >= checksum_size and any body: Body {
    identical(body.notes, notes) and bytes.spells(file[checksum_size..], body)
  }
}

pub fn encode(name: Name, notes: Notes) -> List<u8> {
  claim spells(result, notes)

  body = bytes.encode(Body { path: name.path(), notes })
  var file = List<u8>()
  file.put_be32(crc.crc32c(0, body))
  file.extend(body)
  file
}

// Returns none if the file is damaged, or was written under another name.
pub fn decode(name: Name, file: [u8]) -> Notes? {
  claim every notes: Notes {
    if spells(file, notes) and result is some(found) { found == notes }
  }

  checksum = try file.be32(0)
  if crc.crc32c(0, file[checksum_size..]) != checksum { return none }
  body = try bytes.try_decode<Body>(file[checksum_size..])
  if body.path == name.path() { body.notes } else { none }
}

// No file decodes once it's been cut short. This is only tested, so the claims about whole runs
// have it as their condition.
pub spec fn refuses_cuts() -> Bool {
  opaque
  every file: List<u8> {
    every notes: Notes {
      every name: Name {
        every cut: List<u8> {
          if spells(file, notes) and cut.is_prefix_of(file) and decode(name, cut) is not none {
            cut == file
          }
        }
      }
    }
  }
}

// Writing notes to a file and reading them back leaves every text exactly the same.
pub proof fn reads_back(name: Name, notes: Notes) {
  claim decode(name, encode(name, notes)) == notes
}
