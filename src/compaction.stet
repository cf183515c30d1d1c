// When a device may delete a file. Only this module can make a Verified or a Clearing, and a device
// only deletes what a Clearing gives it.
import ./files
import ./history { History }
import ./names { Name, SnapshotName }

// A snapshot that has been read back from storage, and found to hold all that its name says.
pub type Verified { pub readonly name: SnapshotName }

// `contents` is what storage returned for this name.
pub fn verify(name: SnapshotName, contents: [u8], history: History) -> Verified? {
  claim (result is not none)
    == (name.covers == history.covers and files.decode(:snapshot(name), contents) == history.notes)
  claim if result is some(verified) { verified.name == name }

  if name.covers != history.covers { return none }
  if files.decode(:snapshot(name), contents) != history.notes { return none }
  Verified { name }
}

// The files that are still to be deleted on the strength of one snapshot.
pub type Clearing { pub readonly snapshot: Verified, pub readonly queue: List<Name> }
  claim @queue.size > 0
  claim every file in @queue { @snapshot.name.supersedes(file) }

// Returns none if there's nothing to delete.
pub fn Clearing.plan(snapshot: Verified, listed: [Name]) -> Clearing? {
  // Nothing that could be cleared out is left behind.
  claim every file in listed {
    if snapshot.name.supersedes(file) { result is some(clearing) and clearing.queue.has(file) }
  }

  queue = listed.filter(file => snapshot.name.supersedes(file)).reversed()
  if queue.is_empty() { none } else { Clearing { snapshot, queue } }
}

pub fn Clearing.next_file(self) -> read Name { @queue[@queue.size - 1] }

// Returns what's left once `next_file` has been deleted.
pub fn Clearing.rest(take self) -> Clearing? {
  Clearing { snapshot, queue } = take self
  var rest = queue
  _ = rest.pop()
  if rest.is_empty() { none } else { Clearing { snapshot, queue: rest } }
}
