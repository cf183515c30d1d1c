// Runs random scripts, and checks the rules in NOTES.md after every request. The checks use neither
// the devices' version vectors nor their rule for which file supersedes which.
import random
import ./files
import ./names { Name }
import ./network { Fault, Lag, Mishap }
import ./notes { Notes }
import ./requests { Operation }

type Who = a | b | c
type Title = x | y

type Action =
  | write(Who, Title)
  | delete(Who, Title)
  | work(Who, Goal, requests: u8)
  | crash(Who)
  | fault(Who, Operation, Fault, late_by: u8)
  | hide_changes(Who)
  | hide_snapshots(Who)
  | unhide
  | wait(ticks: u8)

type Audit {
  world: World,
  writes: Int = 0,
  // Every text is different. One stays here until a device that shows it changes its note.
  live: Set<(Text, Text)> = Set(),
  ever_stored: Map<Text, List<u8>> = Map(),
  change_files: Map<(Text, Int), Notes> = Map(),  // each that has ever been in storage, whole
  deletions: Int = 0,
}

fn Audit.new(seed: Int, fault_rate: Int, lag: Ticks) -> Audit {
  var world = World.new(seed)
  _ = world.run(:add_devices(Who.all.map(who => copy who.name)))
  _ = world.run(:faults(fault_rate))
  _ = world.run(:lag(Lag { least: 0, most: lag }))
  Audit { world }
}

fn texts_of(notes: Notes) -> Set<(Text, Text)> {
  var texts = Set<(Text, Text)>()
  for (title, wordings) in notes.shown() {
    for wording in wordings { texts.add((copy title, copy wording.text)) }
  }

  texts
}

fn Audit.act(edit self, action: Action) {
  match action {
    :write(who, title) => {
      @writes += 1
      @replace_shown(who, title)
      @live.add((copy title.name, "text {@writes}"))
      @run(:write(who.name, title.name, "text {@writes}"))
    }
    :delete(who, title) => {
      @replace_shown(who, title)
      @run(:delete(who.name, title.name))
    }
    :work(who, goal, requests) => {
      if not @world.devices[who.name].is_busy() { @run(:start(goal, [who.name])) }
      for _ in 0..requests {
        if @world.devices[who.name].is_busy() { @run(:step(who.name, 1)) }
      }
    }
    :crash(who) => @run(:crash(who.name))
    :fault(who, operation, fault, late_by) =>
      @run(:fault(who.name, operation, Mishap { fault, late_by }))
    :hide_changes(who) => @run(:hide("changes/{who.name}"))
    :hide_snapshots(who) => @run(:hide("snapshots/{who.name}"))
    :unhide => @run(:unhide)
    :wait(ticks) => @wait(ticks)
  }
}

fn Audit.replace_shown(edit self, who: Who, title: Title) {
  for wording in @world.devices[who.name].notes.wordings(title.name) {
    @live.swap_remove((copy title.name, copy wording.text))
  }
}

// A tick at a time, so that the checks see what each tick's late requests do.
fn Audit.wait(edit self, ticks: Ticks) {
  for _ in 0..ticks {
    if @world.network.late_count() > 0 { @run(:wait(1)) } else { _ = @world.run(:wait(1)) }
  }
}

fn Audit.run(edit self, command: Command) {
  shown_before = @world.devices.map((_, device) => texts_of(device.notes))
  files_before = copy @world.network.storage.files
  _ = @world.run(command)

  // Rules 3 and 5: no device loses a text, unless someone who saw it replaced it.
  for at, before in shown_before {
    expect texts_of(@world.devices.value_at(at).notes).has_all(before.intersection(@live))
  }

  if @world.network.storage.files != files_before { @check_storage(files_before.keys()) }
}

fn named(path: Str) -> Name {
  names.parse(path) else panic("devices only write paths that parse")
}

fn change_files_in(name: Name) -> List<(Text, Int)> {
  match name {
    :changes(file) => [(copy file.author, Int(file.number))]
    :snapshot(file) => file.covers.in_order()
      .flat_map(((author, count)) => { List.filled_by(count, index => (copy author, index + 1)) })
  }
}

fn Audit.check_storage(edit self, paths_before: [Text]) {
  stored = copy @world.network.storage.files
  var readable = Notes {}, snapshots = List<Set<(Text, Int)>>(), held = Set<(Text, Int)>()
  for path, contents in stored {
    // No path is ever used for different contents.
    expect @ever_stored.get_or_insert(path, contents) == contents
    name = named(path)
    notes = files.decode(name, contents) else continue
    readable.merge(notes)
    held.extend(change_files_in(name))
    if name is :snapshot(_) {
      snapshots.push(Set.of(change_files_in(name)))

      // Rule 4: a snapshot has exactly the texts of the change files that it stands for.
      expect texts_of(notes) == @replay(change_files_in(name))
    } else {
      expect @change_files.get_or_insert(change_files_in(name).remove(0), notes) == notes
    }
  }

  // Rules 1 and 2: for each file that has gone, a whole snapshot of all its changes is still there.
  for path in paths_before.filter(path => not stored.has(path)) {
    @deletions += 1
    expect snapshots.any(covered => covered.has_all(Set.of(change_files_in(named(path)))))
  }

  // Rule 4: storage reads just as it would if nobody had ever compacted.
  expect held == Set.of(@change_files.keys())
  expect texts_of(readable) == @replay(@change_files.keys())
}

fn Audit.replay(self, ids: [(Text, Int)]) -> Set<(Text, Text)> {
  var notes = Notes {}
  for id in ids { notes.merge(@change_files[id]) }
  texts_of(notes)
}

fn Audit.complete(edit self, name: Str, goal: Goal) {
  while @world.devices[name].is_busy() { @run(:step(name, 1)) }
  @run(:start(goal, [name]))
  while @world.devices[name].is_busy() { @run(:step(name, 1)) }
  expect @world.devices[name].activity is :idle
}

// Lets storage behave again, and checks where everything ends up.
fn Audit.settle(edit self) {
  @run(:calm)
  for who in Who.all { @complete(who.name, :sync) }
  @wait(300)
  for who in Who.all { @complete(who.name, :sync) }
  @complete("a", :compact)
  @run(:add_devices(["newcomer"]))
  @complete("newcomer", :sync)

  // Rules 5 and 6: everyone shows just the texts that nobody replaced.
  for _, device in @world.devices {
    expect texts_of(device.notes) == @live
    expect device.missing().is_empty() and device.unsent().is_empty()
  }

  // One compaction clears out all the rest, even what was damaged or came back.
  expect @world.network.storage.files.size == min(@writes, 1)
}

test "the rules hold in any short script" (actions: List<Action>, seed: Int, is_stormy: Bool) {
  var audit = if is_stormy { Audit.new(seed, 30, 20) } else { Audit.new(seed, 0, 0) }
  for action in actions { audit.act(action) }
  audit.settle()
}

fn random_action(edit rng: random.Rng) -> Action {
  who = Who.all[rng.below(3)]
  title = Title.all[rng.below(2)]
  match rng.below(40) {
    0..=6 => :write(who, title)
    7..=8 => :delete(who, title)
    9..=10 => :crash(who)
    11 => :hide_changes(who)
    12 => :hide_snapshots(who)
    13..=15 => :unhide
    16 => :wait(u8(rng.below(20)))
    17..=26 => :work(who, :sync, u8(1 + rng.below(4)))
    else => :work(who, :compact, u8(1 + rng.below(4)))
  }
}

test "the rules hold in long runs where compactions overlap" {
  set_time_limit(120s)
  seed = each(0..6)
  var audit = Audit.new(seed, each(0, 15, 40, 80), each(0, 8, 60)), rng = random.new(seed)
  for _ in 0..400 { audit.act(random_action(edit rng)) }
  audit.settle()
  expect audit.deletions >= 5
}
