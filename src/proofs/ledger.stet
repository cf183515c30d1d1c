// What a file has to hold, given what the devices have put in their change files. This is only for
// proofs: no device could keep such a record.
import ../counts { Counts }
import ./edits { Edit, are_genuine }
import ../files
import ../names { FileId, Name, has_changes }
import ../notes { Notes, Version, equal_notes_match }

// Every change file that its author has closed, whether or not it's in storage.
pub spec data Ledger { files: SpecMap<FileId, Notes> }

pub spec fn Ledger.has(self, id: FileId, notes: Notes) -> Bool {
  @files.get(id) is some(file) and file.matches(notes)
}

pub spec fn Ledger.extends(self, earlier: Ledger) -> Bool {
  every id: FileId {
    if earlier.files.has(id) { identical(@files.get(id), earlier.files.get(id)) }
  }
}

// These notes combine just the change files in `covers`.
pub spec fn Ledger.adds_up_to(self, covers: Counts, notes: Notes) -> Bool {
  opaque
  @is_all_in(covers, notes) and @is_source_of(covers, notes)
}

// Each version in those files is in the notes, or one that has seen it is.
pub spec fn Ledger.is_all_in(self, covers: Counts, notes: Notes) -> Bool {
  every id: FileId {
    if id.number <= covers.of(id.author) {
      @files.get(id) is some(file) and notes.has_seen_all(file)
    }
  }
}

// Each version in the notes is in one of those files, exactly as it is.
pub spec fn Ledger.is_source_of(self, covers: Counts, notes: Notes) -> Bool {
  every title: Text {
    every version: Version {
      if notes.has_copy(title, version) { @has_among(covers, title, version) }
    }
  }
}

pub spec fn Ledger.has_among(self, covers: Counts, title: Text, version: Version) -> Bool {
  any id: FileId {
    id.number <= covers.of(id.author)
      and @files.get(id) is some(file)
      and file.has_copy(title, version)
  }
}

// These notes are what a file with this name should hold.
pub spec fn Ledger.vouches_for(self, name: Name, notes: Notes) -> Bool {
  match name {
    :changes(file) => @has(FileId { author: file.author, number: file.number }, notes)
    :snapshot(file) => @adds_up_to(file.covers, notes) and notes.is_tidy()
  }
}

pub spec fn Ledger.vouches_for_file(self, name: Name, contents: [u8]) -> Bool {
  opaque
  any notes: Notes { files.spells(contents, notes) and @vouches_for(name, notes) }
}

// What's read from the start of a good file is all of it, and so is good too.
pub proof fn reading_a_file(ledger: Ledger, name: Name, whole: List<u8>, contents: List<u8>) {
  require ledger.vouches_for_file(name, whole), contents.is_prefix_of(whole)

  claim if files.decode(name, contents) is some(notes) {
    contents == whole and ledger.vouches_for(name, notes)
  }

  if files.decode(name, contents) is some(found) {
    files.refuses_cuts(name, whole, contents)
    prove every notes: Notes {
      if found == notes and ledger.vouches_for(name, notes) { ledger.vouches_for(name, found) }
    } by {
      equal_notes_match(found, notes)
    }
  }
}

pub spec fn Ledger.is_genuine(self, edits: [Edit]) -> Bool {
  opaque
  every id: FileId {
    if @files.get(id) is some(file) { are_genuine(file, edits) }
  }
}

pub proof fn a_good_file_is_genuine(ledger: Ledger, edits: [Edit], name: Name, notes: Notes) {
  require ledger.is_genuine(edits), ledger.vouches_for(name, notes)

  claim are_genuine(notes, edits)
  claim every id: FileId {
    if has_changes(name, id.author, id.number) {
      ledger.files.get(id) is some(file) and notes.has_seen_all(file)
    }
  }
}

pub proof fn vouching_goes_by_name(ledger: Ledger, name: Name, same: Name, contents: [u8]) {
  require ledger.vouches_for_file(name, contents), name == same

  claim ledger.vouches_for_file(same, contents)

  prove every notes: Notes {
    if ledger.vouches_for(name, notes) { ledger.vouches_for(same, notes) }
  }
}

pub proof fn vouching_lasts(earlier: Ledger, later: Ledger) {
  require later.extends(earlier)

  claim every covers: Counts {
    every notes: Notes {
      if earlier.adds_up_to(covers, notes) { later.adds_up_to(covers, notes) }
    }
  }

  claim every name: Name {
    every contents: List<u8> {
      if earlier.vouches_for_file(name, contents) { later.vouches_for_file(name, contents) }
    }
  }
}

pub proof fn adding_a_file(
  ledger: Ledger,
  covers: Counts,
  before: Notes,
  id: FileId,
  file: Notes,
  raised: Counts,
  after: Notes,
) {
  require ledger.adds_up_to(covers, before), ledger.has(id, file), after.combines(before, file)
  require id.number == covers.of(id.author) + 1
  require every device: Text {
    raised.of(device) == if device == id.author { id.number } else { covers.of(device) }
  }

  claim ledger.adds_up_to(raised, after)
}

pub proof fn adding_a_snapshot(
  ledger: Ledger,
  covers: Counts,
  before: Notes,
  more: Counts,
  file: Notes,
  raised: Counts,
  after: Notes,
) {
  require ledger.adds_up_to(covers, before),
    ledger.adds_up_to(more, file),
    after.combines(before, file)
  require every device: Text { raised.of(device) == max(covers.of(device), more.of(device)) }

  claim ledger.adds_up_to(raised, after)
}
