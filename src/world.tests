// Runs random scripts, and checks the rules in NOTES.md after every request. What to expect comes
// from model.tests and job_model.tests, and not from the rules that the devices follow.
import random
import ./files
import ./job_model { JobModel, Snapshot }
import ./model { ChangeFile, Model, Texts }
import ./names { Name, named }
import ./network { Fault, Lag, Mishap }
import ./notes { Notes }
import ./requests { Operation }
import ./revisions { outcomes, revised }
import ./views

type Who = a | b | c

// A run has only a few titles, so that edits meet. This is a position among them.
type Title = Int where 0 <= it < 3

type Action =
  | write(Who, Title, Text)
  | revise(Who, Title, seed: Int)
  | delete(Who, Title)
  | work(Who, Goal, requests: u8)
  | crash(Who)
  | fault(Who, Operation, Fault, late_by: u8)
  | hide_changes(Who)
  | hide_snapshots(Who)
  | unhide
  | wait(ticks: u8)

type Audit {
  world: World,
  titles: [Text; 3],
  model: Model = Model.new(),
  job_models: Map<Text, JobModel> = Map(),  // by device
  uploads: Map<Text, List<u8>> = Map(),     // what the devices meant to put
  ever_stored: Map<Text, List<u8>> = Map(),
  change_files: Map<ChangeFile, Notes> = Map(),  // each that has ever been in storage, whole
  deletions: Int = 0,
}

fn Audit.new(titles: [Text; 3], seed: Int, fault_rate: Int, lag: Ticks) -> Audit {
  var audit = Audit { world: World.new(seed), titles }
  for who in Who.all { audit.add_device(who.name) }
  audit.run(:faults(fault_rate))
  audit.run(:lag(Lag { least: 0, most: lag }))
  audit
}

fn Audit.add_device(edit self, name: Str) {
  @job_models[name] = JobModel.new(name)
  @run(:add_devices([name]))
}

fn stored_texts(notes: Notes) -> Texts {
  var texts: Texts = Set()
  for title, note in notes.by_title {
    for version in note.versions {
      if version.text is some(text) { texts.add((copy title, copy text)) }
    }
  }

  texts
}

fn Audit.act(edit self, action: Action) {
  match action {
    :write(who, title, text) => {
      @model.write(who.name, @titles[title], text)
      @run(:write(who.name, @titles[title], text))
    }
    :revise(who, title, seed) => {
      var rng = random.new(seed)
      @act(:write(who, title, revised(@model.shown_by(who.name).get(@titles[title]), edit rng)))
    }
    :delete(who, title) => {
      @model.delete(who.name, @titles[title])
      @run(:delete(who.name, @titles[title]))
    }
    :work(who, goal, requests) => {
      if not @world.devices[who.name].is_busy() { @start(who.name, goal) }
      for _ in 0..requests {
        if @world.devices[who.name].is_busy() { @step(who.name) }
      }
    }
    :crash(who) => @run(:crash(who.name))
    :fault(who, operation, fault, late_by) =>
      @run(:fault(who.name, operation, Mishap { fault, late_by }))
    :hide_changes(who) => @run(:hide("changes/{who.name}"))
    :hide_snapshots(who) => @run(:hide("snapshots/{who.name}"))
    :unhide => @run(:unhide)
    :wait(ticks) => @wait(ticks)
  }
}

fn Audit.start(edit self, name: Str, goal: Goal) {
  @job_models[name].start(compacts: goal is :compact)
  @run(:start(goal, [name]))
}

// Has a device make a request, and checks the one that it means to make next.
fn Audit.step(edit self, name: Str) {
  request = @world.devices[name].request() else panic("the device is busy")
  reply = @coming_reply(name, request)
  @tell_models(name, request, reply)
  @run(:step(name, 1))
  @check_next_request(name, request, reply)
}

fn Audit.tell_models(edit self, name: Str, request: Request, reply: Reply) {
  edit expected = @job_models[name]
  if reply is :listing(paths) {
    covered = paths.flat_map(path => change_files_in(named(path)))
    expected.list(covered, paths.filter_map(path => snapshot_at(path)))
  } else if request is :get(path) and reply is not :failed {
    covered = change_files_in(named(path))
    if reply == :contents(@uploads[path]) {
      @model.download(name, covered)
      expected.download(path, covered)
    } else {
      expected.lose(covered)
    }
  }
}

// One reply can end both phases of a sync, if there's nothing to send.
fn Audit.check_next_request(edit self, name: Str, request: Request, reply: Reply) {
  if @job_models[name].job.phase is :reading { @check_reading(name, request, reply) }
  if @job_models[name].job.phase is :sending { @check_sending(name) }
  if @world.devices[name].request() is some(:put(path, contents)) {
    @check_upload(name, path, contents)
  }
}

// Checks what a sync does next, after this reply to one of its listings or downloads.
fn Audit.check_reading(edit self, name: Str, request: Request, reply: Reply) {
  edit expected = @job_models[name]
  device = @world.devices[name]
  next = device.request()
  if reply is :failed {
    expect next == request or device.activity is :gave_up(_)
  } else if next is some(:get(path)) and not expected.has_downloaded(change_files_in(named(path))) {
    return
  } else if expected.lists_again() {
    expect next is some(:list)
  } else {
    // Rule 7: it has read its last listing's files, or had three listings.
    expect expected.may_end_reading()

    // Rule 8: whatever it couldn't read, it goes on to send its edits.
    expect device.activity is not :gave_up(_)
    expect device.unsent().is_empty()
      or (next is some(:put(path, _)) and named(path) is :changes(_))
    expected.end_reading()
  }
}

// A sync is over once its edits are sent. A compaction then puts a snapshot just if the last
// listing had none to reuse.
fn Audit.check_sending(edit self, name: Str) {
  device = @world.devices[name]
  if not device.unsent().is_empty() { return }
  next = device.request()
  match @job_models[name].end_sync() {
    :stop => expect next is none
    :put_snapshot => expect next is some(:put(path, _)) and named(path) is :snapshot(_)
    :verify(path) => expect next == Request.get(path)
    :list => expect next is some(:list)
  }
}

// Checks the name of a file that the device is about to put, and records what it should hold.
fn Audit.check_upload(edit self, name: Str, path: Str, contents: [u8]) {
  // No name is used twice.
  expect @uploads.put(path, contents) is none
  if named(path) is :changes(file) { @model.upload((copy file.author, Int(file.number))) }
  if snapshot_at(path) is some(own) {
    expected = @job_models[name]
    expect own.files == expected.coverable() and own.generation == expected.generation
  }
}

// A copy of the network makes the same random choices as the real one is about to.
fn Audit.coming_reply(self, device: Str, request: Request) -> Reply {
  var network = copy @world.network
  _ = network.wait(1)
  network.send(device, request).reply
}

// A tick at a time, so that the checks see what each tick's late requests do.
fn Audit.wait(edit self, ticks: Ticks) {
  for _ in 0..ticks {
    if @world.network.late_count() > 0 { @run(:wait(1)) } else { _ = @world.run(:wait(1)) }
  }
}

fn Audit.run(edit self, command: Command) {
  files_before = copy @world.network.storage.files
  _ = @world.run(command)

  // Rules 3 and 5: a device has each text that it has written or read, until it learns of an edit
  // that replaced it, and has nothing else.
  for name, device in @world.devices { expect stored_texts(device.notes) == @model.texts_of(name) }

  // Rules 9 to 11: it shows what those edits come to, however they reached it.
  for name, device in @world.devices { expect outcomes(device.notes) == @model.shown_by(name) }

  // It's missing just the files that any of its listings has hinted at, and that it hasn't read.
  for name, device in @world.devices {
    missing = device.missing().map(file => (copy file.author, Int(file.number)))
    expect Set.of(missing) == @job_models[name].missing()
  }

  if @world.network.storage.files != files_before { @check_storage(files_before.keys()) }
}

fn change_files_in(name: Name) -> List<ChangeFile> {
  match name {
    :changes(file) => [(copy file.author, Int(file.number))]
    :snapshot(file) => file.covers.in_order()
      .flat_map(((author, count)) => { List.filled_by(count, index => (copy author, index + 1)) })
  }
}

fn snapshot_at(path: Str) -> Snapshot? {
  name = named(path)
  :snapshot(file) = name else return none
  covered = Set.of(change_files_in(name))
  Snapshot { path, author: file.author, generation: file.generation, files: covered }
}

fn Audit.check_storage(edit self, paths_before: [Text]) {
  stored = copy @world.network.storage.files
  var readable = Notes {}, snapshots = List<Set<ChangeFile>>(), held = Set<ChangeFile>()
  for path, contents in stored {
    // No path is ever used for different contents.
    expect @ever_stored.get_or_insert(path, contents) == contents
    name = named(path)
    notes = files.decode(name, contents) else continue
    readable.add_all(notes)
    held.extend(change_files_in(name))

    // Rule 4: a file has exactly the texts of the change files that it stands for.
    expect stored_texts(notes) == @model.held_by(change_files_in(name))
    if name is :snapshot(_) {
      snapshots.push(Set.of(change_files_in(name)))
    } else {
      expect @change_files.get_or_insert(change_files_in(name).remove(0), notes) == notes
    }
  }

  // Rules 1 and 2: for each file that has gone, a whole snapshot of all its changes is still there.
  for path in paths_before.filter(path => not stored.has(path)) {
    @deletions += 1
    expect snapshots.any(covered => covered.has_all(Set.of(change_files_in(named(path)))))
  }

  // Rule 4: storage reads just as it would if nobody had ever compacted.
  expect held == Set.of(@change_files.keys())
  expect stored_texts(readable) == @model.held_by(@change_files.keys())
}

fn Audit.complete(edit self, name: Str, goal: Goal) {
  while @world.devices[name].is_busy() { @step(name) }
  @start(name, goal)
  while @world.devices[name].is_busy() { @step(name) }
  expect @world.devices[name].activity is :idle
}

// Lets storage behave again, and checks where everything ends up.
fn Audit.settle(edit self) {
  @run(:calm)
  for who in Who.all { @complete(who.name, :sync) }
  @wait(300)
  for who in Who.all { @complete(who.name, :sync) }
  @complete("a", :compact)
  @add_device("newcomer")
  @complete("newcomer", :sync)

  // Rules 5 and 6: everyone has just the texts that nobody replaced, and shows the same.
  for _, device in @world.devices {
    expect stored_texts(device.notes) == @model.live()
    expect views.shown(device.notes) == views.shown(@world.devices["newcomer"].notes)
    expect device.missing().is_empty() and device.unsent().is_empty()
  }

  // Rule 12: one compaction clears out all the rest, even what was damaged or came back.
  expect @world.network.storage.files.size == if @model.has_edits() { 1 } else { 0 }

  // Rule 13: further compactions upload nothing.
  (uploads, stored) = (@uploads.size, copy @world.network.storage.files)
  for name in @world.devices.keys() { @complete(name, :compact) }
  expect @uploads.size == uploads and @world.network.storage.files == stored
}

test "the rules hold in any short script" (
  titles: [Text; 3],
  actions: List<Action>,
  seed: Int,
  is_stormy: Bool,
) {
  var audit = if is_stormy {
    Audit.new(titles, seed, 30, 20)
  } else {
    Audit.new(titles, seed, 0, 0)
  }

  for action in actions { audit.act(action) }
  audit.settle()
}

// Pieces that trimming, escaping, normalizing or a change of case would alter.
const pieces: List<Text> = [
  "x",
  "X",
  " ",
  "\t",
  "\r\n",
  "\n",
  "\u{0}",
  "\u{feff}",
  "\u{e9}",
  "e\u{301}",
  "\u{1f3d5}",
  "\"",
  "\\",
  "/",
  "=,",
  "#",
]

// Most are short, and some have a few hundred bytes.
fn random_text(edit rng: random.Rng) -> Text {
  most = [3, 3, 30, 300][rng.below(4)]
  var text = ""
  for _ in 0..rng.below(most + 1) { text.add(pieces[rng.below(pieces.size)]) }
  text
}

fn random_action(edit rng: random.Rng) -> Action {
  who = Who.all[rng.below(3)]
  title = rng.below(3)
  match rng.below(40) {
    0..=6 => :write(who, title, random_text(edit rng))
    7..=8 => :delete(who, title)
    9..=10 => :crash(who)
    11 => :hide_changes(who)
    12 => :hide_snapshots(who)
    13..=15 => :unhide
    16 => :wait(u8(rng.below(20)))
    17..=26 => :work(who, :sync, u8(1 + rng.below(4)))
    else => :work(who, :compact, u8(1 + rng.below(4)))
  }
}

test "the rules hold in long runs where compactions overlap" {
  set_time_limit(120s)
  seed = each(0..6)
  var rng = random.new(seed)
  title = random_text(edit rng)
  titles: [Text; 3] = [title, "{title} ", "things to pack for the trip"]
  var audit = Audit.new(titles, seed, each(0, 15, 40, 80), each(0, 8, 60))
  for _ in 0..400 { audit.act(random_action(edit rng)) }
  audit.settle()
  expect audit.deletions >= 5
}

test "the rules hold in long runs where lines merge" {
  set_time_limit(120s)
  seed = each(0..6)
  var rng = random.new(seed), merges = 0
  var audit = Audit.new(["list", "plan", "idea"], seed, 0, 0)
  for title in 0..3 { audit.act(:revise(:a, title, seed)) }
  for who in Who.all { audit.complete(who.name, :sync) }
  audit.run(:faults(each(0, 30)))
  audit.run(:lag(Lag { least: 0, most: each(0, 20) }))
  for _ in 0..600 {
    audit.act(match random_action(edit rng) {
      :write(who, title, _) => :revise(who, title, rng.below(1_000_000))
      :delete(who, _) | :crash(who) if rng.below(4) > 0 => :work(who, :sync, 20)
      other => other
    })

    merges += audit.model.shown_by("a").count((_, shown) => shown is :merged(_, _))
  }

  audit.settle()
  expect audit.deletions >= 5 and merges >= 5
}

test "compaction keeps a title and a text of any size" {
  size = each(0, 1, 19, 20, 127, 128, 255, 256, 65_535, 65_536)
  var audit = Audit.new(["t".repeat(size), "x", "y"], 1, 0, 0)
  audit.act(:write(:a, 0, "tent"))
  audit.act(:write(:a, 1, "t".repeat(size)))
  audit.complete("a", :compact)
  audit.settle()
  expect audit.model.live().size == 2 and audit.deletions == 1
}
