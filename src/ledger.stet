// What a file has to hold, given what the devices have put in their change files. This is only for
// proofs: no device could keep such a record.
import ./counts { Counts }
import ./names { FileId, Name }
import ./notes { Notes, Version }

// Every change file that its author has closed, whether or not it's in storage.
pub spec data Ledger { files: SpecMap<FileId, Notes> }

pub spec fn Ledger.has(self, id: FileId, notes: Notes) -> Bool {
  @files.get(id) is some(file) and identical(file, notes)
}

pub spec fn Ledger.extends(self, earlier: Ledger) -> Bool {
  every id: FileId {
    if earlier.files.has(id) { identical(@files.get(id), earlier.files.get(id)) }
  }
}

// These notes are the merge of just the change files in `covers`.
pub spec fn Ledger.adds_up_to(self, covers: Counts, notes: Notes) -> Bool {
  opaque
  @is_all_in(covers, notes) and @is_source_of(covers, notes)
}

// Each version in those files is in the notes, or one that has seen it is.
pub spec fn Ledger.is_all_in(self, covers: Counts, notes: Notes) -> Bool {
  every id: FileId {
    if id.number <= covers.of(id.author) {
      @files.get(id) is some(file) and notes.has_seen_all(file)
    }
  }
}

// Each version in the notes is in one of those files, exactly as it is.
pub spec fn Ledger.is_source_of(self, covers: Counts, notes: Notes) -> Bool {
  every title: Text {
    every version: Version {
      if notes.holds(title, version) {
        any id: FileId {
          id.number <= covers.of(id.author)
            and @files.get(id) is some(file)
            and file.holds(title, version)
        }
      }
    }
  }
}

// These notes are what a file with this name should hold.
pub spec fn Ledger.vouches_for(self, name: Name, notes: Notes) -> Bool {
  match name {
    :changes(file) => @has(FileId { author: file.author, number: file.number }, notes)
    :snapshot(file) => @adds_up_to(file.covers, notes) and notes.is_tidy()
  }
}

pub proof fn merging_a_file(
  ledger: Ledger,
  covers: Counts,
  before: Notes,
  id: FileId,
  file: Notes,
  raised: Counts,
  after: Notes,
) {
  require ledger.adds_up_to(covers, before), ledger.has(id, file), after.is_merge_of(before, file)
  require id.number == covers.of(id.author) + 1
  require every device: Text {
    raised.of(device) == if device == id.author { id.number } else { covers.of(device) }
  }

  claim ledger.adds_up_to(raised, after)
}

pub proof fn merging_a_snapshot(
  ledger: Ledger,
  covers: Counts,
  before: Notes,
  more: Counts,
  file: Notes,
  raised: Counts,
  after: Notes,
) {
  require ledger.adds_up_to(covers, before),
    ledger.adds_up_to(more, file),
    after.is_merge_of(before, file)
  require every device: Text { raised.of(device) == max(covers.of(device), more.of(device)) }

  claim ledger.adds_up_to(raised, after)
}
