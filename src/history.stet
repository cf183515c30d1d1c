// What one device has read from storage, and which files it knows that it still lacks.
import ./counts { Counts, Number }
import ./names { FileId, Name }
import ./notes { Notes }
import ./proofs/ledger { Ledger, adding_a_file, adding_a_snapshot }

pub type History {
  // `notes` combines just the change files in `covers`, so the two make an honest snapshot.
  pub readonly covers: Counts = Counts {},
  pub readonly notes: Notes = Notes {},
  early: Map<FileId, Notes> = Map(),  // change files that were read before an earlier one
  heard_of: Counts = Counts {},       // each device's highest file number in any listing so far
}
  claim @notes.is_tidy()

// It holds all the changes of the files that it has read, and no others.
pub spec fn History.agrees_with(self, ledger: Ledger) -> Bool {
  ledger.adds_up_to(@covers, @notes) and every id, notes in @early { ledger.has(id, notes) }
}

pub fn History.new() -> History {
  claim every ledger: Ledger { result.agrees_with(ledger) }

  History {}
}

pub fn History.hear_of(edit self, name: Name) { @heard_of.raise_all(name.reach()) }

pub fn History.has_read(self, file: FileId) -> Bool {
  file.number <= @covers.of(file.author) or @early.has(file)
}

// Whether this file is worth downloading.
pub fn History.lacks(self, name: Name) -> Bool {
  match name {
    :changes(file) => not @has_read(FileId { author: file.author, number: file.number })
    :snapshot(file) => not @covers.includes(file.covers)
  }
}

// Whether this file covers an unread change file by some other device than this one.
pub fn History.lacks_from_others(self, name: Name, device: Str) -> Bool {
  claim result or @has_all_from_others(name, device)

  match name {
    :changes(file) => file.author != device and @lacks(name)
    :snapshot(file) =>
      file.covers.by_device.any((author, count) => author != device and count > @covers.of(author))
  }
}

// It has read each change file that this file covers, apart from those that the device wrote
// itself.
pub spec fn History.has_all_from_others(self, name: Name, device: Text) -> Bool {
  opaque
  every id: FileId {
    if names.has_changes(name, id.author, id.number) and id.author != device { @has_read(id) }
  }
}

// Both have read the same, though they may have heard of different files.
pub spec fn History.is_like(self, other: History) -> Bool {
  identical(@covers, other.covers)
    and identical(@notes, other.notes)
    and identical(@early, other.early)
}

// It holds this file's changes and counts them as read, and is otherwise as it was before.
pub spec fn History.has_taken_in(self, before: History, name: Name, notes: Notes) -> Bool {
  (every ledger: Ledger {
    if before.agrees_with(ledger) and ledger.vouches_for(name, notes) { @agrees_with(ledger) }
  })
    and (every id: FileId {
      @has_read(id) == (before.has_read(id) or names.has_changes(name, id.author, id.number))
    })
    and every device: Text { @covers.of(device) >= before.covers.of(device) }
}

pub fn History.take_in(edit self, name: Name, notes: Notes) {
  claim @has_taken_in(old self, name, notes)

  if not @lacks(name) { return }
  match name {
    :changes(file) => {
      @early[FileId { author: file.author, number: file.number }] = notes
      @catch_up(file.author)
    }
    :snapshot(file) => {
      @notes.add_all(notes)
      @covers.raise_all(file.covers)
      prove every ledger: Ledger {
        if (old self).agrees_with(ledger) and ledger.vouches_for(name, notes) {
          ledger.adds_up_to(@covers, @notes)
        }
      } by {
        adding_a_snapshot(ledger, old @covers, old @notes, file.covers, notes, @covers, @notes)
      }

      @early.retain((id, _) => id.number > file.covers.of(id.author))
      for author, _ in file.covers.by_device { @catch_up(author) }
    }
  }
}

// Takes in this device's early files, for as long as they follow on without a gap.
fn History.catch_up(edit self, author: Str) {
  claim every ledger: Ledger {
    if (old self).agrees_with(ledger) { @agrees_with(ledger) }
  }

  claim every id: FileId { @has_read(id) == (old self).has_read(id) }
  claim every device: Text { @covers.of(device) >= (old @covers).of(device) }

  loop {
    spec before = self
    number = @covers.of(author) + 1
    notes = @early.swap_remove(FileId { author, number }) else return
    @notes.add_all(notes)
    @covers.raise(author, number)
    prove every ledger: Ledger {
      if before.agrees_with(ledger) { ledger.adds_up_to(@covers, @notes) }
    } by {
      adding_a_file(
        ledger,
        before.covers,
        before.notes,
        FileId { author, number },
        notes,
        @covers,
        @notes,
      )
    }
  }
}

// The change files that must exist, since a listing showed them, a later one or a snapshot of them,
// but that haven't been read.
pub fn History.missing(self) -> List<FileId> { @unread(@heard_of) }

// The change files among these that nothing has hinted at yet. Only the simulator can know them.
pub fn History.unseen(self, stored: Counts) -> List<FileId> {
  @unread(stored).filter(file => file.number > @heard_of.of(file.author))
}

fn History.unread(self, up_to: Counts) -> List<FileId> {
  var unread = List<FileId>()
  for (author, highest) in up_to.in_order() {
    for number in @covers.of(author) + 1..=highest {
      file = FileId { author, number }
      if not @has_read(file) { unread.push(file) }
    }
  }

  unread
}
