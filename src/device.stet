// The rules that each device follows. A device does no input or output itself: `request` says what
// it wants to ask of storage next, and `receive` gives it the reply.
//
// A sync lists the files and downloads those that are new, and repeats that if one that it needs
// was gone or damaged. Then it uploads the device's own edits. A compaction syncs, puts a snapshot
// unless one like it was listed, verifies it, lists again and deletes what it supersedes.
part proofs/authorship, proofs/reading, proofs/reusing, proofs/steps

import ./compaction { Clearing, Verified, is_snapshot_of }
import ./counts { Counts, Number }
import ./files
import ./history { History }
import ./names { ChangesName, FileId, Name, SnapshotName, is_path_of }
import ./notes { Notes }
import ./proofs/edits {
  Edit, are_consistent, are_genuine, are_notes_of, survives_in, what_was_seen_survives,
}
import ./proofs/ledger { Ledger, a_good_file_is_genuine, vouching_lasts }
import ./requests { Reply, Request }
import ./views
import ./writing

// A job gives up after this many setbacks in a row. The next one takes up what it left.
const patience = 5

// A sync reads from this many listings at most, counting its first.
const max_listings = 3

// All but `activity` is on the device's own disk, and survives a crash.
pub type Device {
  pub readonly name: Text,
  pub readonly notes: Notes = Notes {},  // what the user sees: all that was read or written here
  history: History = History.new(),
  drafts: Notes = Notes {},  // edits that aren't in a change file yet
  outgoing: Outgoing? = none,
  generation: Size = 0,         // the highest of any snapshot that was listed or put here
  intact: List<Verified> = [],  // the snapshots that it needn't download again to reuse
  pub readonly activity: Activity = :idle,
  listings: ProofOnly<List<Reply>> = proof_only([]),  // those that its latest sync has had
}
  claim @notes.is_tidy()
  // A new change file takes the first number that's free.
  claim if @outgoing is some(file) { file.number == @history.covers.of(@name) + 1 }

// A change file that hasn't been read back from storage yet. Its notes never change, since an
// upload that seemed to fail may have been read by someone.
data Outgoing { number: Number, notes: Notes, attempts: Int }

pub type Activity = idle | busy(Job) | gave_up(Goal) | crashed(Goal)

pub table Goal | noun: Str {
  sync         | "sync"
  compact      | "compaction"
}

pub type Job {
  pub readonly goal: Goal,
  stage: Stage,
  setbacks: Int,       // in a row
  listed: List<Name>,  // for a compaction, the files in its sync's latest listing
}

type Stage =
  | listing(pass_number: Int)
  | downloading(Downloads, Pass)
  | putting(Name, contents: List<u8>)
  | checking_changes(ChangesName)
  | checking_snapshot(SnapshotName, Origin)
  | listing_again(Verified)
  | clearing(Clearing)

// Whether a job has just put the snapshot that it checks, or means to reuse a listed one.
type Origin = just_put | listed

// The next one is at the end.
type Downloads = List<Name> where it.size > 0

// A sync's way through one listing. `lost` has the files in it that were gone or arrived damaged.
data Pass { number: Int, lost: List<Name> = [] }

spec fn reads_changes(stage: Stage) -> Bool { stage is :downloading(_, _) | :checking_changes(_) }

// What a reply leads to. The first three differ only in how they count toward giving up.
type Next =
  | advance(Stage)   // progress, which ends a row of setbacks
  | setback(Stage)   // one more in the row
  | carry_on(Stage)  // neither, since a put's reply doesn't show whether the file arrived
  | synced           // the sync is over, though a compaction may go on
  | finish

pub fn Device.new(name: Str) -> Device { Device { name } }

pub fn Device.write(edit self, title: Str, text: Str) {
  // The note has exactly this text, and no other note changes.
  claim is_edit(old @notes, @notes, title, text)
  claim @has_made(old self, (old self).next_edit(title, text))
  claim @stands_as(old self)

  @change(title, text)
}

// Returns false if the device shows no such note.
pub fn Device.delete(edit self, title: Str) -> Bool {
  // The note has no text left, and no other note changes.
  claim is_edit(old @notes, @notes, title, none)
  claim result == (old @notes).shows(title)
  claim if result {
    @has_made(old self, (old self).next_edit(title, none))
  } else {
    identical(self, old self)
  }

  claim @stands_as(old self)

  if views.wordings_of(@notes, title).is_empty() { return false }
  @change(title, none)
  true
}

spec fn is_edit(before: Notes, after: Notes, title: Text, text: Text?) -> Bool {
  every other: Text {
    every shown: Text {
      after.has_text(other, shown)
        == if other == title { text == shown } else { before.has_text(other, shown) }
    }
  }
}

fn Device.change(edit self, title: Str, take text: Text?) {
  claim is_edit(old @notes, @notes, title, old text)
  claim @has_made(old self, (old self).next_edit(title, old text))

  version = writing.next_version(@notes, title, @name, text)
  @notes.add(title, version)
  @drafts.add(title, version)
}

pub fn Device.is_busy(self) -> Bool { @activity is :busy(_) }

// Other devices' change files that this one knows it hasn't read.
pub fn Device.missing(self) -> List<FileId> {
  @history.missing().filter(file => file.author != @name)
}

// Other devices' change files, of those in storage, that this one doesn't know of.
pub fn Device.unseen(self, stored: Counts) -> List<FileId> {
  @history.unseen(stored).filter(file => file.author != @name)
}

// The titles of the notes with an edit that isn't known to have reached storage.
pub fn Device.unsent(self) -> List<Text> {
  var titles = Set.of(@drafts.by_title.keys())
  if @outgoing is some(outgoing) { titles.extend(outgoing.notes.by_title.keys()) }
  titles.keys().sorted()
}

pub fn Device.start(edit self, goal: Goal) {
  require not @is_busy()

  @activity = :busy(Job { goal, stage: :listing(1), setbacks: 0, listed: [] })
  @listings = proof_only([])
}

pub fn Device.crash(edit self) {
  if @activity is :busy(job) { @activity = :crashed(job.goal) }
}

// Returns none if the device has no job.
pub fn Device.request(self) -> Request? {
  // A file is only deleted if a snapshot that this device has verified supersedes it.
  claim if result is some(:delete(path)) {
    @activity is :busy(job)
      and job.stage is :clearing(clearing)
      and path == clearing.next_file().path()
      and clearing.snapshot.name.supersedes(clearing.next_file())
  }

  claim if result is some(request) { @asks(request) }

  :busy(job) = @activity else return none
  match job.stage {
    :listing(_) | :listing_again(_) => :list
    :downloading(queue, _) => :get(queue[queue.size - 1].path())
    :putting(name, contents) => :put(name.path(), contents)
    :checking_changes(file) => :get(Name.changes(file).path())
    :checking_snapshot(file, _) => :get(Name.snapshot(file).path())
    :clearing(clearing) => :delete(clearing.next_file().path())
  }
}

// Takes the reply to the latest `request`.
pub fn Device.receive(edit self, reply: Reply) {
  require @is_busy()

  // No listing, failure or file that's not found changes a note.
  claim reply is :contents(_) or identical(@notes, old @notes)

  // Nor does putting a snapshot, reading it back or clearing out files.
  claim if old @activity is :busy(was) and not reads_changes(was.stage) {
    identical(@notes, old @notes)
  }

  // Whatever it reads, each version of a note stays, or gives way to an edit that had seen it.
  claim @notes.accounts_for(old @notes)

  // It takes in only what it has downloaded whole, drops no edit and uses no name twice.
  claim @follows(old self, reply)

  // A sync only leaves a file in its last listing unread after three listings, or by giving up.
  claim if (old self).reads_thoroughly() { @reads_thoroughly() }

  // No file that's gone or damaged keeps a sync from ending, or its edits from being sent.
  claim if (old self).stage() is some(was) and is_reading(was) and reply is not :failed {
    @has_moved_on(was)
  }

  // A compaction goes by its sync's last listing, and puts no snapshot that it could try to reuse.
  claim if old @activity is :busy(was) and @activity is :busy(job) and job.goal is :compact {
    keeps_listing(was.stage, reply, was.listed, job.listed)
      and (checks_snapshot(was.stage) or not is_needless(job.stage, job.listed))
  }

  :busy(job) = replace(edit @activity, :idle) else panic("the device is busy")
  Job { goal, stage, setbacks, listed: earlier } = take job
  var listed = earlier
  (next, in_a_row) = match @after(stage, reply, edit listed) {
    :advance(next) => (next, 0)
    :setback(next) => (next, setbacks + 1)
    :carry_on(next) => (next, setbacks)
    :synced if goal is :compact and not @history.covers.by_device.is_empty() =>
      (@reuse_or_put_snapshot(listed), 0)
    :synced | :finish => return
  }

  if goal is :sync { listed = [] }  // It may be large, and only a compaction looks at it again.

  // Giving up drops `next`. If that's a put, it has already taken its name, so the next job skips
  // that name. No harm comes of it, since names only have to be new.
  @activity = if in_a_row < patience {
    :busy(Job { goal, stage: next, setbacks: in_a_row, listed })
  } else {
    :gave_up(goal)
  }
}

// Acts on the reply to this stage's request. A sync's listing replaces `listed`.
fn Device.after(edit self, take stage: Stage, reply: Reply, edit listed: List<Name>) -> Next {
  claim (reply is :contents(_) and reads_changes(old stage)) or identical(@notes, old @notes)
  claim @notes.accounts_for(old @notes)
  claim @has_taken_in(old self, wanted_in(old stage), reply), @keeps_edits_of(old self)
  claim @chooses_afresh(old self, result), @keeps_or_verifies(old stage, result)
  claim @remembers_honestly(old self, awaited_in(old stage), reply)
  claim if (old self).is_thorough_at(old stage) { @stays_thorough(result) }
  claim if is_reading(old stage) and reply is not :failed { @moves_on(old stage, result) }
  claim if result.stage() is some(:putting(:snapshot(_), _)) { checks_snapshot(old stage) }
  claim keeps_listing(old stage, reply, old listed, listed)

  // A put isn't repeated, or believed. Whatever its reply, the file is read back.
  if reply is :failed and stage is not :putting(_, _) { return :setback(stage) }
  match take stage {
    :listing(number) => {
      @listings = proof_only(@listings + [reply])
      listed = @read_listing(reply)
      queue = @plan_downloads(listed)
      prove if (old self).is_thorough_at(old stage) { @is_thorough_in(Pass { number }, queue) }
      @download(queue, Pass { number })
    }
    :downloading(queue, so_far) => {
      var rest: List<Name> = queue, pass = so_far
      name = rest.pop() else panic("the queue isn't empty")
      if not @read(name, reply) { pass.lost.push(name) }
      prove if (old self).is_thorough_at(old stage) { @is_thorough_in(pass, rest) }
      @download(rest, pass)
    }
    :putting(name, _) => match name {
      :changes(file) => :carry_on(:checking_changes(file))
      :snapshot(file) => :carry_on(:checking_snapshot(file, :just_put))
    }
    :checking_changes(file) => if @read(:changes(file), reply) {
      @upload()
    } else {
      :setback(@put_changes())
    }
    :checking_snapshot(file, origin) => match @check_snapshot(file, reply) {
      some(snapshot) => :advance(:listing_again(snapshot))
      none if origin is :just_put => :setback(@put_snapshot())
      none => :advance(@put_snapshot())  // A listed file that's gone or damaged isn't a setback.
    }
    :listing_again(snapshot) => clear(Clearing.plan(snapshot, @read_listing(reply)))
    :clearing(clearing) => clear(clearing.rest())
  }
}

// Returns the names in a listing, and remembers that those files exist.
fn Device.read_listing(edit self, reply: Reply) -> List<Name> {
  claim every name: Name { is_among(name, result) == is_listed(name, reply) }

  :listing(paths) = reply else panic("storage answers a list with a listing")
  listed = paths.filter_map(path => names.parse(path))
  for name in listed {
    @history.hear_of(name)
    if name is :snapshot(file) { @generation = max(@generation, file.generation) }
  }

  listed
}

// The widest snapshot is read first, since it may make the other files needless.
fn Device.plan_downloads(self, listed: [Name]) -> List<Name> {
  claim every name in listed {
    @history.has_all_from_others(name, @name) or is_among(name, result)
  }

  listed.filter(name => @history.lacks(name)).sorted_by(name => match name {
    :changes(file) => -file.number
    :snapshot(file) => file.covers.by_device.values().sum(count => Int(count))
  })
}

fn Device.download(edit self, take queue: List<Name>, take pass: Pass) -> Next {
  claim @keeps_edits_of(old self), @chooses_afresh(old self, result)
  claim if (old self).is_thorough_in(old pass, old queue) { @stays_thorough(result) }

  while queue.last() is some(name) and not @history.lacks(name) { _ = queue.pop() }
  prove if @is_thorough_in(pass, old queue) { @is_thorough_in(pass, queue) }
  if not queue.is_empty() { return :advance(:downloading(queue, pass)) }
  if @should_try_again(pass) { :advance(:listing(pass.number + 1)) } else { @upload() }
}

// This is asked at the end of a pass, since a later file may have all that a lost one covered.
fn Device.should_try_again(self, pass: Pass) -> Bool {
  claim if @is_thorough_in(pass, []) { result or @has_read_enough() }

  pass.number < max_listings and pass.lost.any(name => @history.lacks_from_others(name, @name))
}

// Takes in a file, and returns whether the reply held a whole one.
fn Device.read(edit self, name: Name, reply: Reply) -> Bool {
  claim reply is :contents(_) or identical(@notes, old @notes)
  claim @notes.accounts_for(old @notes)

  :contents(contents) = reply else return false
  notes = files.decode(name, contents) else return false
  @notes.add_all(notes)
  @history.take_in(name, notes)
  if @outgoing is some(outgoing) and outgoing.number <= @history.covers.of(@name) {
    @outgoing = none
  }

  if name is :snapshot(file) { _ = @verify(file, notes) }
  true
}

fn Device.upload(edit self) -> Next {
  if @outgoing is none and not @drafts.by_title.is_empty() {
    number = @history.covers.of(@name) + 1
    @outgoing = Outgoing { number, notes: replace(edit @drafts, Notes {}), attempts: 0 }
  }

  if @outgoing is none { :synced } else { :advance(@put_changes()) }
}

fn Device.put_changes(edit self) -> Stage {
  edit outgoing = @outgoing else panic("a change file is waiting to be sent")
  outgoing.attempts += 1

  // allow(slow-guard): a name is short, and is checked once for each upload.
  name =
    Name.changes(ChangesName { author: @name, number: outgoing.number, attempt: outgoing.attempts })
  :putting(name, files.encode(name, outgoing.notes))
}

// A name doesn't show that its file is whole, so nothing is deleted on the strength of that alone.
fn Device.reuse_or_put_snapshot(edit self, listed: [Name]) -> Stage {
  claim not is_needless(result, listed)

  // Reusing a snapshot uses up no generation, and one that was verified isn't downloaded again.
  claim result is :putting(_, _) or identical(self, old self)
  claim if result is :checking_snapshot(name, _) {
    every known in @intact { known.name != name }
  }

  name = compaction.reusable(listed, @history.covers) else return @put_snapshot()
  known = @intact.first_where(snapshot => snapshot.name == name)
    else return :checking_snapshot(name, :listed)
  :listing_again(known)
}

// A new generation gives the snapshot a new name, and lets it replace a damaged one that covers the
// same changes.
fn Device.put_snapshot(edit self) -> Stage {
  @generation += 1
  covers = @history.covers

  // allow(slow-guard): the names are short, and are checked once for each upload.
  name = Name.snapshot(SnapshotName { author: @name, generation: @generation, covers })
  :putting(name, files.encode(name, @history.notes))
}

fn Device.check_snapshot(edit self, name: SnapshotName, reply: Reply) -> Verified? {
  :contents(contents) = reply else return none
  @verify(name, try files.decode(:snapshot(name), contents))
}

// Remembers a snapshot that passes. The history only grows, so any that cover less are of no more
// use.
fn Device.verify(edit self, name: SnapshotName, found: Notes) -> Verified? {
  claim if result is some(snapshot) { @remembers(snapshot.name) }
  claim every snapshot: SnapshotName {
    if @remembers(snapshot) { (old self).remembers(snapshot) or identical(snapshot, name) }
  }

  snapshot = try compaction.verify(name, found, @history)
  @intact.retain(earlier => earlier.name.covers == name.covers)
  @intact.push(snapshot)
  snapshot
}

fn clear(take clearing: Clearing?) -> Next {
  if clearing is some(rest) { :advance(:clearing(rest)) } else { :finish }
}
