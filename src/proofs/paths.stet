// Why no two files share a path.
part of names

// The path says all that's in the name.
pub spec fn is_path_of(path: Text, name: Name) -> Bool {
  opaque
  parts = path.bytes.parts('/')
  parts.size == 4 and match name {
    :changes(file) => parts[0] == "changes"
      and parts[1] == file.author
      and parts[2] == signed_decimal(file.number)
      and parts[3] == "try-" + signed_decimal(file.attempt)
    :snapshot(file) => parts[0] == "snapshots"
      and parts[1] == file.author
      and parts[2] == signed_decimal(file.generation)
      and lists(parts[3], file.covers)
  }
}

spec fn states(entry: [u8], device: [u8], count: Int) -> Bool {
  entry.cut('=').0 == device and entry.cut('=').1 is some(digits) and parsed_int(digits) == count
}

spec fn lists(text: [u8], covers: Counts) -> Bool {
  opaque
  every device: Text {
    every count: Number {
      (covers.of(device) == count) == any entry in text.parts(',') { states(entry, device, count) }
    }
  }
}

// Different names have different paths, so a request can't reach another file than the one it's
// for.
pub proof fn a_path_has_one_name(path: Text, first: Name, second: Name) {
  require is_path_of(path, first), is_path_of(path, second)

  claim first == second

  if first is :snapshot(one) and second is :snapshot(other) {
    prove every device, count in other.covers.by_device { one.covers.of(device) == count }
  }
}

proof fn four_parts(a: [u8], b: [u8], c: [u8], d: [u8]) {
  require not a.has('/'), not b.has('/'), not c.has('/'), not d.has('/')

  claim (a + ['/'] + b + ['/'] + c + ['/'] + d).parts('/') == [a, b, c, d]
}

proof fn splits_again(entries: [Text]) {
  require every entry in entries { not entry.has(',') and not entry.has('/') }

  claim not entries.join(",").has('/')
  claim if entries.size > 0 {
    entries.join(",").parts(',').size == entries.size
      and every i in 0..entries.size { entries.join(",").parts(',')[i] == entries[i] }
  }

  if entries.size > 1 { splits_again(entries[..entries.size - 1]) }
}
