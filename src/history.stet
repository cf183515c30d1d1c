// What one device has read from storage, and which files it knows that it still lacks.
import ./counts { Counts, Number }
import ./names { Name }
import ./notes { Notes }

pub type History {
  // `notes` is the merge of just the change files in `covers`, so the two make an honest snapshot.
  pub readonly covers: Counts = Counts {},
  pub readonly notes: Notes = Notes {},
  early: Map<FileId, Notes> = Map(),  // change files that were read before an earlier one
  heard_of: Counts = Counts {},       // each device's highest file number in any listing so far
}

pub data FileId { author: Text, number: Number }

pub fn History.new() -> History { History {} }

pub fn History.hear_of(edit self, name: Name) { @heard_of.raise_all(name.reach()) }

pub fn History.has_read(self, file: FileId) -> Bool {
  file.number <= @covers.of(file.author) or @early.has(file)
}

// Whether this file is worth downloading.
pub fn History.lacks(self, name: Name) -> Bool {
  match name {
    :changes(file) => not @has_read(FileId { author: file.author, number: file.number })
    :snapshot(file) => not @covers.includes(file.covers)
  }
}

pub fn History.take_in(edit self, name: Name, notes: Notes) {
  if not @lacks(name) { return }
  match name {
    :changes(file) => {
      @early[FileId { author: file.author, number: file.number }] = notes
      @catch_up(file.author)
    }
    :snapshot(file) => {
      @notes.merge(notes)
      @covers.raise_all(file.covers)
      @early.retain((id, _) => id.number > file.covers.of(id.author))
      for author, _ in file.covers.by_device { @catch_up(author) }
    }
  }
}

// Takes in this device's early files, for as long as they follow on without a gap.
fn History.catch_up(edit self, author: Str) {
  loop {
    number = @covers.of(author) + 1
    notes = @early.swap_remove(FileId { author, number }) else return
    @notes.merge(notes)
    @covers.raise(author, number)
  }
}

// The change files that must exist, since a listing showed them, a later one or a snapshot of them,
// but that haven't been read.
pub fn History.missing(self) -> List<FileId> { @unread(@heard_of) }

// The change files among these that nothing has hinted at yet. Only the simulator can know them.
pub fn History.unseen(self, stored: Counts) -> List<FileId> {
  @unread(stored).filter(file => file.number > @heard_of.of(file.author))
}

fn History.unread(self, up_to: Counts) -> List<FileId> {
  var unread = List<FileId>()
  for (author, highest) in up_to.in_order() {
    for number in @covers.of(author) + 1..=highest {
      file = FileId { author, number }
      if not @has_read(file) { unread.push(file) }
    }
  }

  unread
}
