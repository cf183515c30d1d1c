// What a change file or a snapshot holds: a checksum, and then its own path and some notes.
import bytes { Bytes }
import crc
import ./names { Name }
import ./notes { Notes }

data Body { path: Text, notes: Notes }

Body is Bytes

const checksum_size = 4

// These are the bytes of a file that holds these notes.
pub spec fn spells(file: [u8], notes: Notes) -> Bool {
  opaque
  file.size >= checksum_size and any body: Body {
    identical(body.notes, notes) and bytes.spells(file[checksum_size..], body)
  }
}

pub fn encode(name: Name, notes: Notes) -> List<u8> {
  claim spells(result, notes)

  body = bytes.encode(Body { path: name.path(), notes })
  var file = List<u8>()
  file.put_be32(crc.crc32c(0, body))
  file.extend(body)
  file
}

// Returns none if the file is damaged, or was written under another name.
pub fn decode(name: Name, file: [u8]) -> Notes? {
  claim every notes: Notes {
    if spells(file, notes) and result is some(found) { identical(found, notes) }
  }

  checksum = try file.be32(0)
  if crc.crc32c(0, file[checksum_size..]) != checksum { return none }
  body = try bytes.try_decode<Body>(file[checksum_size..])
  prove every written: Body {
    if bytes.spells(file[checksum_size..], written) { identical(body.notes, written.notes) }
  } by {
    copy_is_identical(body, written)
  }

  if body.path == name.path() { body.notes } else { none }
}

// Writing notes to a file and reading them back leaves every text exactly the same.
pub proof fn reads_back(name: Name, notes: Notes) {
  claim decode(name, encode(name, notes)) == notes
}

proof fn copy_is_identical(found: Body, written: Body) {
  require bytes.is_copy(found, written)

  claim identical(found.notes, written.notes)

  maps_go_by_entries()
  spec ours = found.notes.by_title.entry_list()
  spec theirs = written.notes.by_title.entry_list()
  prove ours.size == theirs.size
  prove every i in 0..ours.size { identical(ours[i], theirs[i]) } by {
    spec left = ours[i].value.versions
    spec right = theirs[i].value.versions
    prove left.size == right.size
    prove every j in 0..left.size { identical(left[j], right[j]) } by {
      prove identical(left[j].seen.by_device.entry_list(), right[j].seen.by_device.entry_list())
    }

    prove identical(left, right)
  }

  prove identical(ours, theirs)
}
