// Runs a script's commands on some devices that share one network.
part proofs/rules, proofs/runs, proofs/tracing

import ./device {
  Device, Goal, a_reply_loses_no_edit, agreement_lasts, an_edit_is_answered_for,
  an_edit_waits_or_is_confirmed, stays_in_agreement,
}
import ./files
import ./names { FileId, Name, SnapshotName, a_path_has_one_name, has_changes, is_path_of }
import ./network { Network, Ticks, was_put }
import ./notes { Notes, Version, copies_are_seen }
import ./proofs/edits {
  Edit, a_new_edit_fits, are_consistent, are_genuine, edits_stay_consistent,
  just_the_latest_are_held, survives_in, was_made, what_was_seen_survives,
}
import ./proofs/ledger {
  Ledger, a_good_file_is_genuine, reading_a_file, vouching_goes_by_name, vouching_lasts,
}
import ./report
import ./requests { Reply, Request }
import ./script { Command }

pub type World {
  pub readonly devices: Map<Text, Device> = Map(),
  pub readonly network: Network,
  is_tracing: Bool,
  shows_sizes: Bool,
  output: List<Text> = [],
  record: ProofOnly<Record> = proof_only(Record.empty()),
  edits: ProofOnly<List<Edit>> = proof_only([]),  // every write and deletion so far
}
  claim every name, device in @devices { device.name == name }
  claim every _, device in @devices { device.reads_thoroughly() }
  // proofs/rules.stet draws the rules in NOTES.md from these two.
  claim @record.explains(@devices, @network)
  claim are_traced(@edits, @record.ledger, @devices)

pub fn World.new(seed: Int, is_tracing: Bool = false, shows_sizes: Bool = true) -> World {
  World { network: Network.new(seed), is_tracing, shows_sizes }
}

// Returns the lines that the command prints. It can only name devices that have been added.
pub fn World.run(edit self, command: Command) -> List<Text> {
  // The edits that the rules speak of are just the script's, so no sync or listing makes one.
  claim match command {
    :write(name, title, text) => adds_edit(old @edits, @edits, name, title, text)
    :delete(name, title) => if (old @devices)[name].notes.shows(title) {
      adds_edit(old @edits, @edits, name, title, none)
    } else {
      identical(@edits, old @edits)
    }
    else => identical(@edits, old @edits)
  }

  match command {
    :add_devices(names) => for name in names { @add(name) }
    :write(name, title, text) => @change(name, title, text)
    :delete(name, title) => @change(name, title, none)
    :run(goal, names) => {
      @start(goal, names)
      @finish(names)
    }
    :start(goal, names) => @start(goal, names)
    :step(name, count) => for _ in 0..count {
      if not @devices[name].is_busy() { break }
      @step(name)
    }
    :finish(names) => @finish(names)
    :crash(name) => @crash(name)
    :fault(name, operation, mishap) => @network.plan(name, operation, mishap)
    :faults(rate) => @network.fault_rate = rate
    :lag(lag) => @network.lag = lag
    :hide(path) => @network.hide(path)
    :unhide => @network.unhide()
    :calm => @network.calm()
    :wait(ticks) => @wait(ticks)
    :report => @output.append(report.of_world(@devices, @network, @shows_sizes))
  }

  replace(edit @output, [])
}

// A device that took over another's name would use its file names again.
fn World.add(edit self, name: Str) {
  require not @devices.has(name)

  @devices[name] = Device.new(name)
}

// Writes a note, or deletes it if there's no text.
fn World.change(edit self, name: Str, title: Str, text: Str?) {
  claim if text is not none or (old @devices)[name].notes.shows(title) {
    adds_edit(old @edits, @edits, name, title, text)
  } else {
    identical(@edits, old @edits)
  }

  if text is some(written) {
    @devices[name].write(title, written)
  } else if not @devices[name].delete(title) {
    @output.push("{name} has no note {report.quote(title)}, so it deleted nothing")
    return
  }

  prove @devices[name].reads_thoroughly()
  spec made = (old @devices)[name].next_edit(title, text)
  @edits = proof_only(@edits + [made])
  proof a_local_change_is_explained(@record, @network.sent, (old @devices)[name], @devices[name])
  proof an_edit_is_traced(@record.ledger, old @edits, made, old @devices, @devices)
}

fn World.crash(edit self, name: Str) {
  @devices[name].crash()
  proof a_local_change_is_explained(@record, @network.sent, (old @devices)[name], @devices[name])
  if @is_tracing { @output.push("{@network.now}: {name} crashes") }
}

// A device has one job at a time, so it first finishes any that's under way.
fn World.start(edit self, goal: Goal, names: [Text]) {
  for name in names {
    @finish([name])
    spec finished = @devices
    @devices[name].start(goal)
    proof a_local_change_is_explained(@record, @network.sent, finished[name], @devices[name])
  }
}

// The devices take turns, with one request each.
fn World.finish(edit self, names: [Text]) {
  while names.any(name => @devices[name].is_busy()) {
    for name in names { @step(name) }
  }
}

// Has a device make its next request, if it has one. That takes a tick.
fn World.step(edit self, name: Str) {
  request = @devices[name].request() else return
  @wait(1)
  spec was = self
  exchange = @network.send(name, request)
  @devices[name].receive(exchange.reply)
  spec step = Step {
    before: was.devices[name],
    request,
    reply: exchange.reply,
    after: @devices[name],
    was: was.network,
    now: @network,
  }

  @record = proof_only(step.added_to(@record))
  proof a_step_is_explained(was.record, step, was.devices, @devices)
  proof a_step_is_traced(was.record, @edits, step, was.devices, @devices)

  if @is_tracing {
    @output.push("{@network.now}: {name} {report.of_exchange(request, exchange, @shows_sizes)}")
  }
}

fn World.wait(edit self, ticks: Ticks) {
  claim identical(@devices, old @devices)

  for (tick, sent) in @network.wait(ticks) {
    if @is_tracing {
      @output.push("{tick}: {sent.device} {report.of_request(sent.request)} arrives late")
    }
  }
}
