// Describes the devices and the storage, as lines of text.
import json
import ./counts { Counts }
import ./device { Device }
import ./files
import ./history
import ./names { FileId }
import ./network { Exchange, Network }
import ./requests { Reply, Request }
import ./views

pub fn of_world(devices: Map<Text, Device>, network: Network, shows_sizes: Bool) -> List<Text> {
  var stored = Counts {}
  for path, _ in network.storage.files {
    if names.parse(path) is some(name) { stored.raise_all(name.reach()) }
  }

  var lines: List<Text> = ["== report at tick {network.now}"]
  for _, device in devices { lines.append(of_device(device, stored)) }
  lines + of_storage(network, shows_sizes)
}

fn of_device(device: Device, stored: Counts) -> List<Text> {
  notes = views.shown(device.notes)
  var lines: List<Text> = [
    "{device.name}: {notes.size.with_noun("note", "notes")}{of_activity(device)}",
  ]
  for (title, view) in notes {
    match view {
      :plain(text) => lines.push("  {quote(title)} = {quote(text)}")
      :merged(text, writers) =>
        lines.push("  {quote(title)} = {quote(text)} (merged from {writers.join(", ")})")
      :conflict(wordings) => {
        lines.push("  {quote(title)} has a conflict")
        for wording in wordings {
          lines.push("    from {wording.author}: {quote(wording.text)}")
        }
      }
    }
  }

  unsent = device.unsent().map(title => quote(title))
  if not unsent.is_empty() { lines.push("  unconfirmed edits: {unsent.join(", ")}") }
  lines.push("  missing files: {of_files(device.missing())}")
  unseen = device.unseen(stored)
  if not unseen.is_empty() { lines.push("  unseen files: {of_files(unseen)}") }
  lines
}

// A JSON string, which also escapes whatever could steer a terminal or change the text's direction.
pub fn quote(text: Str) -> Text {
  var quoted = ""
  for char in json.quote(text).chars {
    if char.is_unsafe_to_print() {
      for unit in "{char}".to_utf16() { quoted.add("\\u{unit.hex(4)}") }
    } else {
      quoted.push_char(char)
    }
  }

  quoted
}

fn of_files(ids: [FileId]) -> Text {
  if ids.is_empty() { "none" } else { ids.map(id => "changes/{id.author}/{id.number}").join(", ") }
}

fn of_activity(device: Device) -> Text {
  match device.activity {
    :idle => ""
    :busy(job) => " (its {job.goal.noun} is under way)"
    :gave_up(goal) => " (its last {goal.noun} gave up)"
    :crashed(goal) => " (its last {goal.noun} crashed)"
  }
}

// This shows what storage really holds, and not what a listing would say.
fn of_storage(network: Network, shows_sizes: Bool) -> List<Text> {
  storage = network.storage
  count = storage.files.size.with_noun("file", "files")
  total = ", {of_size(storage.used_bytes)} (peak {of_size(storage.peak_bytes)})"
  var lines: List<Text> = ["storage: {count}{if shows_sizes { total } else { "" }}"]
  for path in storage.files.keys().sorted() {
    contents = storage.files[path]
    is_whole = names.parse(path) is some(name) and files.decode(name, contents) is not none
    size = if shows_sizes { ": {of_size(contents.size)}" } else { "" }
    lines.push("  {path}{size}{if is_whole { "" } else { ", damaged" }}")
  }

  if network.late_count() > 0 {
    lines.push("network: {network.late_count().with_noun("request", "requests")} still to arrive")
  }

  lines
}

fn of_size(size: Int) -> Text { size.with_noun("byte", "bytes") }

pub fn of_exchange(request: Request, exchange: Exchange, shows_sizes: Bool) -> Text {
  fault = if exchange.fault is some(fault) { " [{fault.word}]" } else { "" }
  "{of_request(request)} -> {of_reply(exchange.reply, shows_sizes)}{fault}"
}

pub fn of_request(request: Request) -> Text {
  match request {
    :put(path, _) => "put {path}"
    :list => "list"
    :get(path) => "get {path}"
    :delete(path) => "delete {path}"
  }
}

fn of_reply(reply: Reply, shows_sizes: Bool) -> Text {
  match reply {
    :done => "done"
    :listing(paths) => paths.size.with_noun("file", "files")
    :contents(contents) => if shows_sizes { of_size(contents.size) } else { "found" }
    :not_found => "not found"
    :failed => "failed"
  }
}
