// Other modules' tests use these two as well.
pub fn named(path: Str) -> Name { parse(path) else panic("a device could write this path") }

pub fn snapshot_named(path: Str) -> SnapshotName {
  :snapshot(snapshot) = named(path) else panic("this path is a snapshot's")
  snapshot
}

fn supersedes(snapshot_path: Str, path: Str) -> Bool {
  snapshot_named(snapshot_path).supersedes(named(path))
}

test "a path reads as its name" {
  expect parse("changes/phone/3/try-2")
    == Name.changes(ChangesName { author: "phone", number: 3, attempt: 2 })
  covers = Counts { by_device: Map.of_pairs([("phone", 3), ("laptop", 1)]) }
  expect parse("snapshots/phone/2/laptop=1,phone=3")
    == Name.snapshot(SnapshotName { author: "phone", generation: 2, covers })
}

test "a path that no device would write has no name" {
  path = each(
    "",
    "holiday.jpg",
    "changes/phone/0/try-1",
    "changes/phone/03/try-1",
    "changes/phone/3/try-1/copy",
    "changes//3/try-1",
    "changes/phone/99999999999999999999/try-1",
    "snapshots/phone/1/",
    "snapshots/phone/1/phone=1,laptop=1",
    "snapshots/phone/1/phone=1,phone=2",
  )
  expect parse(path) is none
}

test "a snapshot supersedes just the change files that it covers" {
  expect supersedes("snapshots/a/1/a=2,b=1", "changes/a/2/try-7")
  expect supersedes("snapshots/a/1/a=2,b=1", "changes/b/1/try-1")
  expect not supersedes("snapshots/a/1/a=2,b=1", "changes/a/3/try-1")
  expect not supersedes("snapshots/a/1/a=2,b=1", "changes/c/1/try-1")
}

test "a snapshot that covers more wins, whatever its generation" {
  expect supersedes("snapshots/a/1/a=2,b=1", "snapshots/b/9/a=2")
  expect not supersedes("snapshots/b/9/a=2", "snapshots/a/1/a=2,b=1")
}

test "snapshots that each have something of their own both stay" {
  expect not supersedes("snapshots/a/2/a=2,b=1", "snapshots/b/1/a=1,b=2")
  expect not supersedes("snapshots/b/1/a=1,b=2", "snapshots/a/2/a=2,b=1")
}

test "of two snapshots of the same changes, exactly one stays" {
  (winner, loser) =
    each(("snapshots/a/2/a=1", "snapshots/b/1/a=1"), ("snapshots/b/1/a=1", "snapshots/a/1/a=1"))
  expect supersedes(winner, loser)
  expect not supersedes(loser, winner)
  expect not supersedes(winner, winner)
}

test "any name's path reads back" (
  author: DeviceName,
  number: Number,
  counts: List<(DeviceName, Number)>,
  attempt: Number,
) {
  var covers = Counts {}
  covers.raise(author, attempt)
  for (device, count) in counts { covers.raise(device, count) }
  changes = Name.changes(ChangesName { author, number, attempt })
  snapshot = Name.snapshot(SnapshotName { author, generation: number, covers })
  expect parse(changes.path()) == changes and parse(snapshot.path()) == snapshot
}
