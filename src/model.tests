// A slow, plain account of what each device and file should hold. It has no version vectors, and
// uses none of the program's code: an edit just lists the edits that it replaces.
import ./line_model { Edit, Outcome }

pub type Texts = Set<(Text, Text)>  // titles, each with one of its texts
pub type ChangeFile = (Text, Int)   // an author and a number

// Some edits, and all those that they replace, by their positions in `Model.edits`.
data Known { edits: Set<Int> = Set(), replaced: Set<Int> = Set() }

fn Known.learn(edit self, other: Known) {
  @edits.add_all(other.edits)
  @replaced.add_all(other.replaced)
}

pub type Model {
  edits: List<Edit> = [],
  devices: Map<Text, Known> = Map(),
  drafts: Map<Text, Known> = Map(),
  files: Map<ChangeFile, Known> = Map(),
}

pub fn Model.new() -> Model { Model {} }

pub fn Model.has_edits(self) -> Bool { not @edits.is_empty() }

pub fn Model.write(edit self, device: Str, title: Str, text: Str) { @change(device, title, text) }

pub fn Model.delete(edit self, device: Str, title: Str) {
  if @texts_of(device).any(((shown, _)) => shown == title) { @change(device, title, none) }
}

fn Model.change(edit self, device: Str, title: Str, take text: Text?) {
  latest = @latest(@devices.get(device) else Known {}, title)
  edit known = @devices.get_or_insert(device, Known {})
  seen = known.edits.union(known.replaced).filter(id => @edits[id].title == title)
  change = Known { edits: Set.of([Int(@edits.size)]), replaced: seen }
  known.learn(change)
  @drafts.get_or_insert(device, Known {}).learn(change)
  @edits.push(line_model.next_edit(@edits, latest, Edit { title, author: device, text, seen }))
}

// A change file has the edits that its author had made, and not yet filed, before its first upload.
pub fn Model.upload(edit self, file: ChangeFile) {
  if @files.has(file) { return }
  @files[file] = @drafts.swap_remove(file.0) else panic("a new change file has a new edit")
}

pub fn Model.download(edit self, device: Str, files: [ChangeFile]) {
  for file in files { @devices.get_or_insert(device, Known {}).learn(@files[file]) }
}

pub fn Model.texts_of(self, device: Str) -> Texts {
  if @devices.get(device) is some(known) { @texts(known) } else { Set() }
}

pub fn Model.held_by(self, files: [ChangeFile]) -> Texts {
  var known = Known {}
  for file in files { known.learn(@files[file]) }
  @texts(known)
}

// The texts that nobody has replaced.
pub fn Model.live(self) -> Texts {
  var all = Known {}
  for _, known in @devices { all.learn(known) }
  @texts(all)
}

pub fn Model.shown_by(self, device: Str) -> Map<Text, Outcome> {
  known = @devices.get(device) else return Map()
  var shown = Map<Text, Outcome>()
  for title in Set.of(known.edits.keys().map(id => copy @edits[id].title)) {
    if line_model.outcome(@edits, @latest(known, title)) is some(found) { shown[title] = found }
  }

  shown
}

// The edits of a note that nothing has replaced.
fn Model.latest(self, known: Known, title: Str) -> List<Int> {
  known.edits.keys().filter(id => not known.replaced.has(id) and @edits[id].title == title)
}

fn Model.texts(self, known: Known) -> Texts {
  var texts: Texts = Set()
  for id in known.edits {
    if not known.replaced.has(id) and @edits[id].text is some(text) {
      texts.add((copy @edits[id].title, copy text))
    }
  }

  texts
}
