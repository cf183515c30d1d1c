// Reads a script, which has one command on each line. README.md lists the commands.
import json
import ./counts { DeviceName }
import ./device { Goal }
import ./network { Fault, Lag, Mishap, Percent, Ticks }
import ./requests { Operation }

pub type Command =
  | add_devices(List<Text>)
  | write(device: Text, title: Text, text: Text)
  | delete(device: Text, title: Text)
  | run(Goal, devices: List<Text>)
  | start(Goal, devices: List<Text>)
  | step(device: Text, count: Size)
  | finish(devices: List<Text>)
  | crash(device: Text)
  | fault(device: Text, Operation, Mishap)
  | faults(Percent)
  | lag(Lag)
  | hide(path: Text)
  | unhide
  | calm
  | wait(Ticks)
  | report

pub data Mistake { line_number: Int, message: Text }

data Problem { message: Text }

const default_delay = 10

table Verb | usage: Str {
  devices  | "devices NAME..."
  write    | "write DEVICE TITLE TEXT"
  delete   | "delete DEVICE TITLE"
  sync     | "sync DEVICE..."
  compact  | "compact DEVICE..."
  start    | "start sync|compact DEVICE..."
  step     | "step DEVICE [COUNT]"
  finish   | "finish DEVICE..."
  crash    | "crash DEVICE"
  fault    | "fault DEVICE put|list|get|delete drop|lose-reply|tear|delay [TICKS]|repeat [TICKS]"
  faults   | "faults PERCENT"
  lag      | "lag TICKS [MOST-TICKS]"
  hide     | "hide PATH"
  unhide   | "unhide"
  calm     | "calm"
  wait     | "wait TICKS"
  report   | "report"
}

// Every command in the result can be run, since it only names devices that an earlier one added.
pub fn parse(script: Str) -> List<Command> {
  var parser = Parser {}, commands = List<Command>()
  for index, line in script.lines() {
    command = parser.line(line) catch problem {
      fail Mistake { line_number: index + 1, message: problem.message }
    }

    if command is some(found) { commands.push(found) }
  }

  commands
}

type Parser { devices: Set<Text> = Set() }

// Returns none for a line that's blank or only a comment.
fn Parser.line(edit self, line: Str) -> Command? {
  words = split_words(line)
  first = words.first() else return none
  verb = Verb.from_name(first) else fail Problem { message: "unknown command {json.quote(first)}" }
  @command(verb, words[1..]) else fail Problem { message: "expected: {verb.usage}" }
}

// Returns none if the words don't fit the verb's usage.
fn Parser.command(edit self, verb: Verb, words: [Text]) -> Command? {
  match (verb, words) {
    (:devices, [_, ..]) => :add_devices(words.map(name => @add_device(name)))
    (:write, [device, title, text]) => :write(@device(device), title, text)
    (:delete, [device, title]) => :delete(@device(device), title)
    (:sync, [_, ..]) => :run(:sync, @each_device(words))
    (:compact, [_, ..]) => :run(:compact, @each_device(words))
    (:start, [goal, _, ..]) => :start(try Goal.from_name(goal), @each_device(words[1..]))
    (:step, [device]) => :step(@device(device), 1)
    (:step, [device, count]) => :step(@device(device), try Size.of(try count.to_int()))
    (:finish, [_, ..]) => :finish(@each_device(words))
    (:crash, [device]) => :crash(@device(device))
    (:fault, [device, operation, fault, ..]) =>
      :fault(@device(device), try Operation.from_name(operation), try mishap(fault, words[3..]))
    (:faults, [rate]) => :faults(percent(rate))
    (:lag, [exactly]) => :lag(lag(exactly, exactly))
    (:lag, [least, most]) => :lag(lag(least, most))
    (:hide, [path]) => :hide(@path_to_hide(path))
    (:unhide, []) => :unhide
    (:calm, []) => :calm
    (:wait, [count]) => :wait(ticks(count))
    (:report, []) => :report
    else => none
  }
}

fn Parser.add_device(edit self, name: Str) -> Text {
  if DeviceName.of(name) is none {
    fail Problem { message: "a device's name needs ASCII letters, digits, - and _ only" }
  }

  if @devices.has(name) {
    fail Problem { message: "there's already a device called {name}" }
  }

  @devices.add(name)
  name
}

fn Parser.device(self, name: Str) -> Text {
  if not @devices.has(name) {
    fail Problem { message: "unknown device {json.quote(name)}; add it with `devices` first" }
  }

  name
}

fn Parser.each_device(self, names: [Text]) -> List<Text> { names.map(name => @device(name)) }

// What follows the device isn't checked, since the file may come later.
fn Parser.path_to_hide(self, path: Str) -> Text {
  (folder, rest) = path.trim_suffix("/").cut('/')
  if folder is not "changes" | "snapshots" {
    fail Problem { message: "unknown folder {json.quote(folder)}; use changes or snapshots" }
  }

  if rest is some(inside) { _ = @device(inside.cut('/').0) }
  path
}

fn mishap(word: Str, rest: [Text]) -> Mishap? {
  fault = try Fault.all.first_where(fault => fault.word == word)
  match rest {
    [] => Mishap { fault, late_by: default_delay }
    [late_by] if fault.is_late => Mishap { fault, late_by: ticks(late_by) }
    else => none
  }
}

fn ticks(word: Str) -> Ticks {
  if word.to_int() is some(number) and Ticks.of(number) is some(count) { return count }
  fail Problem { message: "ticks are a number from 0 to 1000000000" }
}

fn percent(word: Str) -> Percent {
  if word.to_int() is some(number) and Percent.of(number) is some(rate) { return rate }
  fail Problem { message: "a percentage is a number from 0 to 100" }
}

fn lag(least_word: Str, most_word: Str) -> Lag {
  (least, most) = (ticks(least_word), ticks(most_word))
  if least > most {
    fail Problem { message: "the least lag is more than the most" }
  }

  Lag { least, most }
}

const blank = ascii_set(" \t")

// A word is bare, or else quoted as a JSON string is. One that starts with # begins a comment.
fn split_words(line: Str) -> List<Text> {
  var words = List<Text>(), rest = line.trim_start()
  while not rest.is_empty() and not rest.starts_with("#") {
    is_quoted = rest.starts_with("\"")
    end = if is_quoted { quoted_size(rest) } else { rest.find_in(blank) else rest.size }
    words.push(if is_quoted { unquote(rest[..end]) } else { rest[..end] })
    if rest.get(end) is some(next) and not blank.has(next) {
      fail Problem { message: "a closing quote needs a space after it" }
    }

    rest = rest[end..].trim_start()
  }

  words
}

fn quoted_size(text: Str) -> Size {
  var at = 1
  while at < text.size {
    if text[at] == '"' { return at + 1 }
    at += if text[at] == '\\' { 2 } else { 1 }
  }

  fail Problem { message: "a quote isn't closed" }
}

fn unquote(quoted: Str) -> Text {
  // Each half would be read as U+FFFD, so different titles would name the same note.
  if json.has_lone_surrogate(quoted) {
    fail Problem { message: "a quoted text has half a surrogate pair" }
  }

  json.try_decode<Text>(quoted) else fail Problem { message: "a quoted text isn't a JSON string" }
}
