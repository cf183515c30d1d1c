// A slow, plain account of the files that one device has listed and downloaded. From those it works
// out which are missing, when a sync lists again, and which snapshot a compaction reuses or puts.
// It uses none of the program's code, and leaves what's in the files to model.tests.
import ./model { ChangeFile }

pub data Snapshot { path: Text, author: Text, generation: Int, files: Set<ChangeFile> }

// How far the sync has got that every job begins with.
pub type Phase = reading | sending | synced

// What a job does once its sync is over.
pub type AfterSync = stop | put_snapshot | verify(path: Text) | list

// `listed` is what the files in its sync's latest listing cover, and `lost` is what those of them
// that were gone or damaged cover.
pub data Job {
  compacts: Bool,
  phase: Phase,
  listings: Int = 0,
  listed: List<ChangeFile> = [],
  lost: List<ChangeFile> = [],
}

pub type JobModel {
  device: Text,
  pub readonly job: Job = Job { compacts: false, phase: :synced },  // its latest
  hinted: Set<ChangeFile> = Set(),                                  // by any of its listings
  downloaded: Set<ChangeFile> = Set(),
  had_whole: Set<Text> = Set(),      // the paths that it has downloaded
  snapshots: List<Snapshot> = [],    // in its latest listing
  pub readonly generation: Int = 0,  // the latest that it has listed or named
}

pub fn JobModel.new(device: Str) -> JobModel { JobModel { device } }

pub fn JobModel.start(edit self, compacts: Bool) { @job = Job { compacts, phase: :reading } }

pub fn JobModel.end_reading(edit self) { @job.phase = :sending }

pub fn JobModel.end_sync(edit self) -> AfterSync {
  @job.phase = :synced
  if not @job.compacts or @coverable().is_empty() { return :stop }
  if @reused() is some(path) {
    return if @had_whole.has(path) { :list } else { :verify(path) }
  }

  @generation += 1
  :put_snapshot
}

// `files` are the change files that the listing's files cover.
pub fn JobModel.list(edit self, files: [ChangeFile], snapshots: [Snapshot]) {
  @hinted.add_all(with_earlier(files))
  @snapshots = snapshots
  for snapshot in snapshots { @generation = max(@generation, snapshot.generation) }
  if @job.phase is :reading {
    @job = Job { ..@job, listings: @job.listings + 1, listed: files, lost: [] }
  }
}

pub fn JobModel.download(edit self, path: Str, files: [ChangeFile]) {
  @had_whole.add(path)
  @downloaded.extend(files)
}

// A file that covers these was gone or damaged.
pub fn JobModel.lose(edit self, files: [ChangeFile]) {
  match @job.phase {
    :reading => @job.lost.extend(files)
    :sending => {}
    :synced => @generation += 1  // It names a new snapshot, even if it then gives up.
  }
}

pub fn JobModel.has_downloaded(self, files: [ChangeFile]) -> Bool {
  @downloaded.has_all(Set.of(files))
}

pub fn JobModel.missing(self) -> Set<ChangeFile> {
  @hinted.difference(@downloaded).filter(((author, _)) => author != @device)
}

// Whether a sync that has gone through its latest listing has to ask for another.
pub fn JobModel.lists_again(self) -> Bool { @job.listings < 3 and @lacks_any(@job.lost) }

pub fn JobModel.may_end_reading(self) -> Bool { @job.listings == 3 or not @lacks_any(@job.listed) }

fn JobModel.lacks_any(self, files: [ChangeFile]) -> Bool { @missing().has_any(Set.of(files)) }

// What a new snapshot would cover: the files that the device has, up to each author's first gap.
pub fn JobModel.coverable(self) -> Set<ChangeFile> {
  @downloaded.filter(file => @downloaded.has_all(with_earlier([file])))
}

// The path of the snapshot that a compaction reuses, if its sync is over now.
fn JobModel.reused(self) -> Text? {
  wanted = @coverable()
  alike = @snapshots.filter(snapshot => snapshot.files == wanted)
  alike.sorted_by(snapshot => (snapshot.generation, snapshot.author[..])).last()?.path
}

// A file's number shows that its author has written all those before it.
fn with_earlier(files: [ChangeFile]) -> Set<ChangeFile> {
  var all = Set<ChangeFile>()
  for (author, highest) in Set.of(files) {
    for number in 1..=highest { all.add((copy author, number)) }
  }

  all
}
