import codec
import ./names { named }
import ./views
import ./writing

fn notes_of(edits: [(Text, Text?)]) -> Notes {
  var notes = Notes {}
  for (title, text) in edits {
    notes.add(title, writing.next_version(notes, title, "phone", text))
  }

  notes
}

fn sample() -> List<u8> {
  encode(named("changes/phone/1/try-1"), notes_of([("list", "milk"), ("old", none)]))
}

test "any titles and texts read back exactly" (edits: List<(Text, Text?)>) {
  name = named("snapshots/phone/1/phone=1")
  expect decode(name, encode(name, notes_of(edits))) == notes_of(edits)
}

test "a file that's cut short anywhere is refused" {
  file = sample()
  for size in 0..file.size {
    expect decode(named("changes/phone/1/try-1"), file[..size]) is none
  }
}

test "a file with any bit flipped is refused" {
  for at in 0..sample().size {
    for bit in 0..8 {
      var file = sample()
      file[at] ^= u8(1 << bit)
      expect decode(named("changes/phone/1/try-1"), file) is none
    }
  }
}

test "a file under another name is refused" {
  expect decode(named("changes/phone/1/try-1"), sample()) is not none
  expect decode(named("changes/phone/2/try-1"), sample()) is none
}

// A checksum can match by chance, so the format has to notice by itself.
test "any file that's cut short is refused, even if its checksum matches" (notes: Notes) {
  name = named("snapshots/phone/1/phone=1")
  whole = encode(name, notes)
  body = whole[body_at..]
  for size in 0..=body.size {
    file = concat([whole[..checksum_at], crc.crc32c(0, body[..size]).be_bytes(), body[..size]])
    expect decode(name, file) == if size == body.size { some(notes) } else { none }
  }
}

// The program wrote this before texts had a lineage. "list" has had two writes, and "plan" has two
// rivals.
fn old_snapshot() -> Notes {
  hex = [
    "00000000000000a2af8b404d82b1c94bdd5822736e617073686f74732f70686f6e652f312f6c6170746f703d",
    "312c70686f6e653d31815e6864446c697374811a98a1032f96d8f32cf5817a98624570686f6e6502496d696c",
    "6b0a656767734570686f6e6544706c616e811a98a2032f96d8f32cf5817a98624570686f6e65014468696b65",
    "4570686f6e65817a9862466c6170746f7001447377696d466c6170746f70",
  ]
  file = codec.from_hex(hex.join("")) else panic("it's hexadecimal")
  decode(named("snapshots/phone/1/laptop=1,phone=1"), file) else panic("it has to open")
}

test "a file from before notes could merge still opens" {
  expect views.wordings_of(old_snapshot(), "list").map(wording => copy wording.text)
    == ["milk\neggs"]
  expect views.wordings_of(old_snapshot(), "plan").map(wording => copy wording.text)
    == ["swim", "hike"]
}

test "an old file's rivals still conflict, and new writes over its texts merge" {
  var notes = old_snapshot()
  notes.add("list", writing.next_version(old_snapshot(), "list", "phone", "oat milk\neggs"))
  notes.add("list", writing.next_version(old_snapshot(), "list", "laptop", "milk\n6 eggs"))
  expect views.view_of(notes, "list") == :merged("oat milk\n6 eggs", ["laptop", "phone"])
  expect views.view_of(notes, "plan") is some(:conflict(_))
}
