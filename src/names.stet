// The names of the files in storage, and the rule for which file may replace which.
//
// A name says all that its file covers, so even a damaged file can be judged by it. No name is used
// for two uploads, so a late or damaged upload can't overwrite a good file.
part proofs/paths

import ./counts { Counts, DeviceName, Number, is_at_least, is_device_name }

// changes/phone/3/try-1 is the first upload of the phone's third change file.
pub data ChangesName { author: DeviceName, number: Number, attempt: Number }

// snapshots/phone/2/laptop=1,phone=3 is the phone's snapshot of generation 2. It covers the
// laptop's first change file and the phone's first three.
pub data SnapshotName { author: DeviceName, generation: Number, covers: Counts }
  where covers.by_device.all((device, _) => is_device_name(device))

pub type Name = changes(ChangesName) | snapshot(SnapshotName)

// A numbered change file, whichever upload of it is meant.
pub data FileId { author: Text, number: Number }

pub spec fn Name.author(self) -> Text {
  match self {
    :changes(file) => file.author
    :snapshot(file) => file.author
  }
}

pub fn Name.path(self) -> Text {
  claim is_path_of(result, self)

  match self {
    :changes(file) => {
      proof four_parts(
        "changes",
        file.author,
        signed_decimal(file.number),
        "try-" + signed_decimal(file.attempt),
      )
      "changes/{file.author}/{file.number}/try-{file.attempt}"
    }
    :snapshot(file) => {
      covers = covers_text(file)
      proof four_parts("snapshots", file.author, signed_decimal(file.generation), covers)
      "snapshots/{file.author}/{file.generation}/{covers}"
    }
  }
}

fn covers_text(file: SnapshotName) -> Text {
  claim lists(result, file.covers), not result.has('/')

  counts = file.covers.in_order()
  entries = counts.map(((device, count)) => count_text(device, count))
  prove every entry in entries { not entry.has(',') and not entry.has('/') }
  proof splits_again(entries)
  entries.join(",")
}

fn count_text(device: Str, count: Number) -> Text {
  claim if is_device_name(device) {
    states(result, device, count) and not result.has(',') and not result.has('/')
  }

  "{device}={count}"
}

// How many change files each device must have numbered, for a file with this name to exist.
pub fn Name.reach(self) -> Counts {
  match self {
    :changes(file) => Counts { by_device: Map.of_pairs([(copy file.author, file.number)]) }
    :snapshot(file) => file.covers
  }
}

// Returns none for a path that no device would write. Such a file is never read or deleted.
pub fn parse(path: Str) -> Name? {
  claim if result is some(name) { name.path() == path }

  [folder, device, digits, detail] = path.split('/').list() else return none
  author = try DeviceName.of(device)
  number = try parse_number(digits)
  name: Name = match folder {
    "changes" => {
      attempt = try parse_number(try detail.strip_prefix("try-"))
      :changes(ChangesName { author, number, attempt })
    }
    "snapshots" =>
      :snapshot(SnapshotName { author, generation: number, covers: try parse_covers(detail) })
    else => return none
  }

  if name.path() == path { name } else { none }
}

fn parse_number(digits: Str) -> Number? { Number.of(try digits.to_int()) }

fn parse_covers(text: Str) -> Counts? {
  var covers = Counts {}
  for entry in text.split(',') {
    (device, digits) = entry.cut('=')
    covers.raise(try DeviceName.of(device), try parse_number(try digits))
  }

  covers
}

// Whether the file with this name has the changes of a device's numbered change file.
pub spec fn has_changes(file: Name, device: Text, number: Int) -> Bool {
  match file {
    :changes(changes) => changes.author == device and changes.number == number
    :snapshot(snapshot) => 1 <= number <= snapshot.covers.of(device)
  }
}

// Whether a verified copy of this snapshot makes the file needless. Of two snapshots that cover the
// same changes, the later generation stays, and then the author that's later in the alphabet.
pub fn SnapshotName.supersedes(self, file: Name) -> Bool {
  match file {
    :changes(changes) => changes.number <= @covers.of(changes.author)
    :snapshot(other) =>
      @covers.includes(other.covers) and (not other.covers.includes(@covers) or @outranks(other))
  }
}

pub fn SnapshotName.outranks(self, other: SnapshotName) -> Bool {
  @generation > other.generation or (@generation == other.generation and @author > other.author)
}

// A snapshot only supersedes a file if it has all of that file's changes.
pub proof fn covers_all_changes(snapshot: SnapshotName, file: Name, device: Text, number: Int) {
  require snapshot.supersedes(file), has_changes(file, device, number)

  claim has_changes(:snapshot(snapshot), device, number)
}

// Two snapshots never justify deleting each other, and none justifies deleting itself.
pub proof fn never_mutual(first: SnapshotName, second: SnapshotName) {
  claim not (first.supersedes(:snapshot(second)) and second.supersedes(:snapshot(first)))
}

// A snapshot supersedes all that the ones it supersedes did. With `never_mutual`, that rules out a
// ring of any length.
pub proof fn is_transitive(first: SnapshotName, second: SnapshotName, file: Name) {
  require first.supersedes(:snapshot(second)), second.supersedes(file)

  claim first.supersedes(file)
}
