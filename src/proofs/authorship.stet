// Why a device never makes up an edit, or loses one of its own.
part of device

// The edit that writing this text would make, or deleting the note if there's no text.
pub fn Device.next_edit(self, title: Str, take text: Text?) -> Edit {
  Edit { title, version: writing.next_version(@notes, title, @name, text) }
}

pub spec fn Device.has_made(self, before: Device, made: Edit) -> Bool {
  made.version.author == @name
    and before.notes.leads_to(made.title, made.version)
    and @notes.has_added(before.notes, made.title, made.version)
    and @drafts.has_added(before.drafts, made.title, made.version)
}

// It holds only real edits, each of its own is a draft or in a change file, and its notes take
// account of every file that it has read.
pub spec fn Device.answers_for(self, edits: [Edit], ledger: Ledger) -> Bool {
  opaque
  are_notes_of(@notes, @name, edits)
    and are_genuine(@drafts, edits)
    and @has_filed(edits, ledger)
    and @shows_what_it_read(ledger)
}

spec fn Device.has_filed(self, edits: [Edit], ledger: Ledger) -> Bool {
  every made in edits {
    if made.version.author == @name {
      @drafts.has_seen(made.title, made.version) or is_filed(made, ledger)
    }
  }
}

pub spec fn is_filed(made: Edit, ledger: Ledger) -> Bool {
  any id: FileId {
    id.author == made.version.author
      and ledger.files.get(id) is some(file)
      and file.has_seen(made.title, made.version)
  }
}

spec fn Device.shows_what_it_read(self, ledger: Ledger) -> Bool {
  every id: FileId {
    if @has_read(id) {
      ledger.files.get(id) is some(file) and @notes.has_seen_all(file)
    }
  }
}

pub proof fn a_reply_loses_no_edit(
  before: Device,
  reply: Reply,
  after: Device,
  edits: [Edit],
  ledger: Ledger,
) {
  require after.follows(before, reply), before.agrees_with(ledger), before.can_trust(reply, ledger)
  require before.answers_for(edits, ledger), ledger.is_genuine(edits)

  claim after.answers_for(edits, after.entered_in(ledger)),
    after.entered_in(ledger).is_genuine(edits)

  if before.awaited() is some(name)
      and reply is :contents(contents)
      and files.decode(name, contents) is some(notes) {
    a_good_file_is_genuine(ledger, edits, name, notes)
  }

  prove are_notes_of(after.notes, after.name, edits)
  prove after.shows_what_it_read(ledger)
}

pub proof fn an_edit_is_answered_for(
  before: Device,
  made: Edit,
  after: Device,
  edits: [Edit],
  ledger: Ledger,
) {
  require after.has_made(before, made), after.stands_as(before), before.answers_for(edits, ledger)

  claim after.answers_for(edits + [made], ledger)

  prove are_genuine(after.notes, edits + [made]) and are_genuine(after.drafts, edits + [made])
  prove after.has_filed(edits + [made], ledger)
}

// The edit survives among those that the device still has to send or confirm.
pub spec fn Device.has_yet_to_send(self, made: Edit) -> Bool {
  survives_in(@drafts, made.title, made.version)
    or (@outgoing is some(file) and survives_in(file.notes, made.title, made.version))
}

pub spec fn Device.has_sent_all(self) -> Bool { @drafts.by_title.is_empty() and @outgoing is none }

pub proof fn an_edit_waits_or_is_confirmed(
  device: Device,
  edits: [Edit],
  ledger: Ledger,
  made: Edit,
) {
  require are_consistent(edits),
    ledger.is_genuine(edits),
    device.answers_for(edits, ledger),
    device.agrees_with(ledger)
  require made.version.author == device.name, any each in edits { identical(each, made) }

  claim device.has_yet_to_send(made) or any id: FileId {
    id.author == device.name
      and device.has_read(id)
      and ledger.files.get(id) is some(file)
      and file.has_seen(made.title, made.version)
  }

  if device.drafts.has_seen(made.title, made.version) {
    // An edit is a draft first, then in the outgoing file, and then in one that was read back.
    what_was_seen_survives(edits, device.drafts, made.title, made.version)
  } else if device.outgoing is some(file) and file.notes.has_seen(made.title, made.version) {
    what_was_seen_survives(edits, file.notes, made.title, made.version)
  }
}
