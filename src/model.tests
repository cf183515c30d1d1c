// A slow, plain account of what each device and file should hold. It has no version vectors, and
// uses none of the program's code: an edit just lists the edits that it replaces.
import ./line_model { Edit, Outcome }

pub type Texts = Set<(Text, Text)>  // titles, each with one of its texts
pub type ChangeFile = (Text, Int)   // an author and a number

// Some edits, and all those that they replace, by their positions in `Model.edits`.
data Known { edits: Set<Int> = Set(), replaced: Set<Int> = Set() }

fn Known.learn(edit self, other: Known) {
  @edits.add_all(other.edits)
  @replaced.add_all(other.replaced)
}

// How many listings a sync has had, what the latest one's files cover, and what those of them that
// were gone or damaged cover.
data Sync { listings: Int = 0, listed: List<ChangeFile> = [], lost: List<ChangeFile> = [] }

pub data Snapshot { path: Text, author: Text, generation: Int, files: Set<ChangeFile> }

pub type Model {
  edits: List<Edit> = [],
  devices: Map<Text, Known> = Map(),
  drafts: Map<Text, Known> = Map(),
  files: Map<ChangeFile, Known> = Map(),
  hinted: Map<Text, Set<ChangeFile>> = Map(),  // by the listings that each device has had
  downloaded: Map<Text, Set<ChangeFile>> = Map(),
  syncs: Map<Text, Sync> = Map(),                // those that haven't finished reading
  snapshots: Map<Text, List<Snapshot>> = Map(),  // in each device's latest listing
  had_whole: Set<(Text, Text)> = Set(),          // devices, each with a path that it has downloaded
  generations: Map<Text, Int> = Map(),           // the latest that each device has listed or put
}

pub fn Model.new() -> Model { Model {} }

pub fn Model.has_edits(self) -> Bool { not @edits.is_empty() }

pub fn Model.write(edit self, device: Str, title: Str, text: Str) { @change(device, title, text) }

pub fn Model.delete(edit self, device: Str, title: Str) {
  if @texts_of(device).any(((shown, _)) => shown == title) { @change(device, title, none) }
}

fn Model.change(edit self, device: Str, title: Str, take text: Text?) {
  latest = @latest(@devices.get(device) else Known {}, title)
  edit known = @devices.get_or_insert(device, Known {})
  seen = known.edits.union(known.replaced).filter(id => @edits[id].title == title)
  change = Known { edits: Set.of([Int(@edits.size)]), replaced: seen }
  known.learn(change)
  @drafts.get_or_insert(device, Known {}).learn(change)
  @edits.push(line_model.next_edit(@edits, latest, Edit { title, author: device, text, seen }))
}

// A change file has the edits that its author had made, and not yet filed, before its first upload.
pub fn Model.upload(edit self, file: ChangeFile) {
  if @files.has(file) { return }
  @files[file] = @drafts.swap_remove(file.0) else panic("a new change file has a new edit")
}

pub fn Model.download(edit self, device: Str, files: [ChangeFile]) {
  for file in files { @devices.get_or_insert(device, Known {}).learn(@files[file]) }
  @downloaded.get_or_insert(device, Set()).extend(files)
}

pub fn Model.list(edit self, device: Str, files: [ChangeFile]) {
  @hinted.get_or_insert(device, Set()).add_all(with_earlier(files))
  if edit @syncs.get(device) is some(sync) {
    sync = Sync { listings: sync.listings + 1, listed: files }
  }
}

pub fn Model.list_snapshots(edit self, device: Str, snapshots: [Snapshot]) {
  @snapshots[device] = snapshots
  for snapshot in snapshots { @meet_generation(device, snapshot.generation) }
}

pub fn Model.meet_generation(edit self, device: Str, generation: Int) {
  @generations[device] = max(@generation_of(device), generation)
}

pub fn Model.generation_of(self, device: Str) -> Int { @generations.get(device) else 0 }

pub fn Model.get_whole(edit self, device: Str, path: Str) {
  @had_whole.add((copy device, copy path))
}

pub fn Model.has_had_whole(self, device: Str, path: Str) -> Bool {
  @had_whole.has((copy device, copy path))
}

pub fn Model.has_downloaded(self, device: Str, files: [ChangeFile]) -> Bool {
  (@downloaded.get(device) else Set()).has_all(Set.of(files))
}

// What a new snapshot would cover: the files that the device has, up to each author's first gap.
pub fn Model.coverable(self, device: Str) -> Set<ChangeFile> {
  had = @downloaded.get(device) else return Set()
  had.filter(file => had.has_all(with_earlier([file])))
}

// The path of the snapshot that a compaction reuses, if its sync is over now.
pub fn Model.reused_by(self, device: Str) -> Text? {
  wanted = @coverable(device)
  alike = @snapshots[device].filter(snapshot => snapshot.files == wanted)
  alike.sorted_by(snapshot => (snapshot.generation, snapshot.author[..])).last()?.path
}

pub fn Model.start_reading(edit self, device: Str) { @syncs[device] = Sync {} }

pub fn Model.stop_reading(edit self, device: Str) { _ = @syncs.swap_remove(device) }

pub fn Model.is_reading(self, device: Str) -> Bool { @syncs.has(device) }

pub fn Model.lose(edit self, device: Str, files: [ChangeFile]) {
  if edit @syncs.get(device) is some(sync) { sync.lost.extend(files) }
}

// Whether a sync that has gone through its latest listing has to ask for another.
pub fn Model.lists_again(self, device: Str) -> Bool {
  @syncs[device].listings < 3 and @lacks_any(device, @syncs[device].lost)
}

pub fn Model.may_stop_reading(self, device: Str) -> Bool {
  @syncs[device].listings == 3 or not @lacks_any(device, @syncs[device].listed)
}

fn Model.lacks_any(self, device: Str, files: [ChangeFile]) -> Bool {
  @missed_by(device).has_any(Set.of(files))
}

// A file's number shows that its author has written all those before it.
fn with_earlier(files: [ChangeFile]) -> Set<ChangeFile> {
  var all = Set<ChangeFile>()
  for (author, highest) in Set.of(files) {
    for number in 1..=highest { all.add((copy author, number)) }
  }

  all
}

pub fn Model.missed_by(self, device: Str) -> Set<ChangeFile> {
  (@hinted.get(device) else Set()).difference(@downloaded.get(device) else Set())
    .filter(((author, _)) => author != device)
}

pub fn Model.texts_of(self, device: Str) -> Texts {
  if @devices.get(device) is some(known) { @texts(known) } else { Set() }
}

pub fn Model.held_by(self, files: [ChangeFile]) -> Texts {
  var known = Known {}
  for file in files { known.learn(@files[file]) }
  @texts(known)
}

// The texts that nobody has replaced.
pub fn Model.live(self) -> Texts {
  var all = Known {}
  for _, known in @devices { all.learn(known) }
  @texts(all)
}

pub fn Model.shown_by(self, device: Str) -> Map<Text, Outcome> {
  known = @devices.get(device) else return Map()
  var shown = Map<Text, Outcome>()
  for title in Set.of(known.edits.keys().map(id => copy @edits[id].title)) {
    if line_model.outcome(@edits, @latest(known, title)) is some(found) { shown[title] = found }
  }

  shown
}

// The edits of a note that nothing has replaced.
fn Model.latest(self, known: Known, title: Str) -> List<Int> {
  known.edits.keys().filter(id => not known.replaced.has(id) and @edits[id].title == title)
}

fn Model.texts(self, known: Known) -> Texts {
  var texts: Texts = Set()
  for id in known.edits {
    if not known.replaced.has(id) and @edits[id].text is some(text) {
      texts.add((copy @edits[id].title, copy text))
    }
  }

  texts
}
