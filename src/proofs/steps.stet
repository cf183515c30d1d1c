// The terms in which a device's claims describe one request and its reply.
part of device

spec fn Device.stage(self) -> Stage? {
  if @activity is :busy(job) { job.stage } else { none }
}

// The file that its next request puts.
pub spec fn Device.uploading(self) -> Name? {
  if @stage() is some(:putting(name, _)) { name } else { none }
}

// The file that its next request gets.
pub spec fn Device.awaited(self) -> Name? { awaited_in(try @stage()) }

spec fn awaited_in(stage: Stage) -> Name? {
  match stage {
    :downloading(queue, _) => queue[queue.size - 1]
    :checking_changes(file) => Name.changes(file)
    :checking_snapshot(file, _) => Name.snapshot(file)
    :listing(_) | :putting(_, _) | :listing_again(_) | :clearing(_) => none
  }
}

// A snapshot that's fetched after the sync is only verified. Any other file is wanted for its
// notes.
spec fn wanted_in(stage: Stage) -> Name? {
  if reads_changes(stage) { awaited_in(stage) } else { none }
}

// The awaited file, if this reply has it whole.
pub spec fn Device.downloaded(self, reply: Reply) -> Name? {
  if @awaited() is some(name)
      and reply is :contents(contents)
      and files.decode(name, contents) is not none {
    name
  } else {
    none
  }
}

// The snapshot on whose strength it may delete files.
pub spec fn Device.verified(self) -> SnapshotName? { verified_in(try @stage()) }

spec fn verified_in(stage: Stage) -> SnapshotName? {
  match stage {
    :listing_again(snapshot) => snapshot.name
    :clearing(clearing) => clearing.snapshot.name
    else => none
  }
}

pub spec fn Device.asks(self, request: Request) -> Bool {
  match request {
    :put(path, contents) =>
      @stage() is some(:putting(name, file)) and is_path_of(path, name) and contents == file
    :list => true
    :get(path) => @awaited() is some(name) and is_path_of(path, name)
    :delete(path) => @verified() is some(snapshot)
      and any name: Name { is_path_of(path, name) and snapshot.supersedes(name) }
  }
}

spec fn Device.may_put(self, stage: Stage) -> Bool {
  match stage {
    :putting(:changes(file), contents) => file.author == @name
      and @outgoing is some(outgoing)
      and file.number == outgoing.number
      and file.attempt == outgoing.attempts
      and files.spells(contents, outgoing.notes)
    :putting(:snapshot(file), contents) => file.author == @name
      and file.generation == @generation
      and identical(file.covers, @history.covers)
      and files.spells(contents, @history.notes)
    else => true
  }
}

// Its counters have reached this name, so it won't choose it again.
pub spec fn Device.has_chosen(self, name: Name) -> Bool {
  match name {
    :changes(file) => file.number <= @history.covers.of(@name)
      or (@outgoing is some(outgoing)
        and file.number == outgoing.number
        and file.attempt <= outgoing.attempts)
    :snapshot(file) => file.generation <= @generation
  }
}

// Its notes and its history have taken in the awaited file if it came whole, and nothing else.
spec fn Device.has_taken_in(self, before: Device, awaited: Name?, reply: Reply) -> Bool {
  if awaited is some(name)
      and reply is :contents(contents)
      and files.decode(name, contents) is some(notes) {
    @history.has_taken_in(before.history, name, notes) and @notes.combines(before.notes, notes)
  } else {
    @history.is_like(before.history) and identical(@notes, before.notes)
  }
}

// Drafts only leave by becoming the outgoing file, and that only leaves once it's been read back.
pub spec fn Device.keeps_edits_of(self, before: Device) -> Bool {
  if before.outgoing is some(was) and was.number > @history.covers.of(@name) {
    @outgoing is some(file)
      and file.number == was.number
      and identical(file.notes, was.notes)
      and identical(@drafts, before.drafts)
  } else if @outgoing is some(file) {
    identical(file.notes, before.drafts) and @drafts.by_title.is_empty()
  } else {
    identical(@drafts, before.drafts)
  }
}

// All that the proofs about whole runs need to know of `receive`.
pub spec fn Device.follows(self, before: Device, reply: Reply) -> Bool {
  @name == before.name
    and before.stage() is some(stage)
    and @has_taken_in(before, wanted_in(stage), reply)
    and @verifies_honestly(before, reply)
    and @keeps_edits_of(before)
    and @names_afresh(before)
    and if @stage() is some(next) { @may_put(next) }
}

// A snapshot only becomes verified by being downloaded whole.
spec fn Device.verifies_honestly(self, before: Device, reply: Reply) -> Bool {
  (if @verified() is some(snapshot) {
    identical(before.verified(), some(snapshot)) or @remembers(snapshot)
  }) and @remembers_honestly(before, before.awaited(), reply)
}

// It has verified this snapshot, in this job or an earlier one.
pub spec fn Device.remembers(self, snapshot: SnapshotName) -> Bool {
  any known in @intact { identical(known.name, snapshot) }
}

spec fn Device.remembers_honestly(self, before: Device, awaited: Name?, reply: Reply) -> Bool {
  every snapshot: SnapshotName {
    if @remembers(snapshot) and not before.remembers(snapshot) {
      identical(awaited, some(Name.snapshot(snapshot)))
        and reply is :contents(contents)
        and files.decode(:snapshot(snapshot), contents) is not none
    }
  }
}

spec fn Device.names_afresh(self, before: Device) -> Bool {
  every name: Name {
    if before.has_chosen(name) { @has_chosen(name) and @uploading() != name }
  }
}

// These say the same of `after`, whose result has yet to become the device's stage.
spec fn Device.keeps_or_verifies(self, stage: Stage, next: Next) -> Bool {
  following = next.stage() else return true
  snapshot = verified_in(following) else return true
  identical(verified_in(stage), some(snapshot)) or @remembers(snapshot)
}

spec fn Device.chooses_afresh(self, before: Device, next: Next) -> Bool {
  (if next.stage() is some(stage) { @may_put(stage) }) and every name: Name {
    if before.has_chosen(name) {
      @has_chosen(name) and not (next.stage() is some(:putting(file, _)) and file == name)
    }
  }
}

spec fn Next.stage(self) -> Stage? {
  match self {
    :advance(stage) | :setback(stage) | :carry_on(stage) => stage
    :synced | :finish => none
  }
}

pub spec fn Device.has_read(self, id: FileId) -> Bool { @history.has_read(id) }

// The ledger has what the device has read, just the change files that it has closed, and what it's
// about to put.
pub spec fn Device.agrees_with(self, ledger: Ledger) -> Bool {
  @history.agrees_with(ledger)
    and (if @outgoing is some(file) {
      identical(ledger.files.get(FileId { author: @name, number: file.number }), some(file.notes))
    })
    and (every id: FileId {
      if ledger.files.has(id) and id.author == @name { id.number <= @closed_count() }
    })
    and if @stage() is some(:putting(name, contents)) {
      name.author() == @name and @has_chosen(name) and ledger.vouches_for_file(name, contents)
    }
}

spec fn Device.closed_count(self) -> Int {
  if @outgoing is some(file) { file.number } else { @history.covers.of(@name) }
}

// The ledger, with the device's outgoing file in it.
pub spec fn Device.entered_in(self, ledger: Ledger) -> Ledger {
  file = @outgoing else return ledger
  Ledger {
    files: ledger.files.with_entry(FileId { author: @name, number: file.number }, file.notes),
  }
}

pub spec fn Device.can_trust(self, reply: Reply, ledger: Ledger) -> Bool {
  if @awaited() is some(name)
      and reply is :contents(contents)
      and files.decode(name, contents) is some(notes) {
    ledger.vouches_for(name, notes)
  }
}

pub proof fn stays_in_agreement(before: Device, reply: Reply, after: Device, ledger: Ledger) {
  require after.follows(before, reply), before.agrees_with(ledger), before.can_trust(reply, ledger)

  claim after.entered_in(ledger).extends(ledger), after.agrees_with(after.entered_in(ledger))

  spec next = after.entered_in(ledger)
  prove after.history.agrees_with(ledger)
  vouching_lasts(ledger, next)
}

// Other devices' new files make no difference.
pub proof fn agreement_lasts(device: Device, earlier: Ledger, later: Ledger) {
  require device.agrees_with(earlier), later.extends(earlier)
  require every id: FileId {
    if id.author == device.name and later.files.has(id) { earlier.files.has(id) }
  }

  claim device.agrees_with(later)
}

// It has made no request: at most it has edited a note, or begun or lost a job.
pub spec fn Device.stands_as(self, before: Device) -> Bool {
  identical(self, Device {
    ..before,
    notes: @notes,
    drafts: @drafts,
    activity: @activity,
    listings: @listings,
  }) and (identical(@stage(), before.stage()) or @stage() is none | some(:listing(_)))
}
