// When a device may delete a file. Only this module can make a Verified or a Clearing, and a device
// only deletes what a Clearing gives it.
import ./counts { Counts, is_at_least }
import ./history { History }
import ./names { Name, SnapshotName }
import ./notes { Notes }

// A snapshot that has been read back from storage, and found to hold all that its name says.
pub type Verified { pub readonly name: SnapshotName }

// `found` is what storage's file of this name holds. Any device may have written it.
pub fn verify(name: SnapshotName, found: Notes, history: History) -> Verified? {
  claim (result is not none) == (name.covers == history.covers and found.is_same_as(history.notes))
  claim if result is some(verified) { verified.name == name }

  if name.covers != history.covers { return none }
  if not found.is_same_as(history.notes) { return none }
  Verified { name }
}

pub spec fn is_snapshot_of(file: Name, covers: Counts) -> Bool {
  file is :snapshot(snapshot) and snapshot.covers == covers
}

// The listed snapshot that can stand in for a new one of these change files, if it proves whole.
pub fn reusable(listed: [Name], covers: Counts) -> SnapshotName? {
  claim (result is not none) == any file in listed { is_snapshot_of(file, covers) }
  claim if result is some(chosen) { chosen.covers == covers and listed.has(:snapshot(chosen)) }
  claim every file in listed {
    if result is some(chosen) and file is :snapshot(other) and other.covers == covers {
      other.generation < chosen.generation
        or (other.generation == chosen.generation and other.author <= chosen.author)
    }
  }

  var best: SnapshotName? = none
  for file in listed {
    :snapshot(snapshot) = file else continue
    if snapshot.covers != covers { continue }
    if best is some(so_far) and not snapshot.outranks(so_far) { continue }
    best = snapshot
  }

  best
}

// Reusing a snapshot leaves no other listed file that a new one could have cleared out.
pub proof fn reusing_clears_as_much(listed: List<Name>, new: SnapshotName, file: Name) {
  require listed.has(file), new.supersedes(file)

  claim if reusable(listed, new.covers) is some(chosen) {
    chosen.supersedes(file) or file == :snapshot(chosen)
  }

  if file is :snapshot(other) and is_at_least(other.covers, new.covers) {
    counts.equal_if_each_includes(other.covers, new.covers)
  }
}

// The files that are still to be deleted on the strength of one snapshot.
pub type Clearing { pub readonly snapshot: Verified, pub readonly queue: List<Name> }
  claim @queue.size > 0
  claim every file in @queue { @snapshot.name.supersedes(file) }

// Returns none if there's nothing to delete.
pub fn Clearing.plan(snapshot: Verified, listed: [Name]) -> Clearing? {
  // Nothing that could be cleared out is left behind.
  claim every file in listed {
    if snapshot.name.supersedes(file) { result is some(clearing) and clearing.queue.has(file) }
  }

  queue = listed.filter(file => snapshot.name.supersedes(file)).reversed()
  if queue.is_empty() { none } else { Clearing { snapshot, queue } }
}

pub fn Clearing.next_file(self) -> read Name { @queue[@queue.size - 1] }

// Returns what's left once `next_file` has been deleted.
pub fn Clearing.rest(take self) -> Clearing? {
  Clearing { snapshot, queue } = take self
  var rest = queue
  _ = rest.pop()
  if rest.is_empty() { none } else { Clearing { snapshot, queue: rest } }
}
