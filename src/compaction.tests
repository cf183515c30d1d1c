import ./names { named, snapshot_named }
import ./writing

// Texts of one note that didn't see each other, as they'd be held if they arrived in this order.
fn rivals(writes: [(Str, Str)]) -> Notes {
  var all = Notes {}
  for (author, text) in writes {
    all.add("list", writing.next_version(Notes {}, "list", author, text))
  }

  all
}

fn history_of_two_rivals() -> History {
  var history = History.new()
  history.take_in(named("snapshots/a/1/a=1,b=1"), rivals([("a", "x"), ("b", "y")]))
  history
}

test "a snapshot is verified in whatever order its writer got a note's rivals" {
  found = each(rivals([("a", "x"), ("b", "y")]), rivals([("b", "y"), ("a", "x")]))
  expect verify(snapshot_named("snapshots/b/1/a=1,b=1"), found, history_of_two_rivals()) is not none
}

test "a snapshot isn't verified if a text is missing, added or altered" {
  found = each(
    Notes {},
    rivals([("a", "x")]),
    rivals([("a", "x"), ("b", "y"), ("c", "z")]),
    rivals([("a", "x"), ("b", "Y")]),
  )
  expect verify(snapshot_named("snapshots/b/1/a=1,b=1"), found, history_of_two_rivals()) is none
}

test "a snapshot isn't verified by the notes of other change files" {
  name = snapshot_named(each("snapshots/b/1/a=1", "snapshots/b/1/a=1,b=2"))
  expect verify(name, rivals([("a", "x"), ("b", "y")]), history_of_two_rivals()) is none
}

fn reused(paths: [Str]) -> Text? {
  listed = paths.map(path => named(path))
  reusable(listed, history_of_two_rivals().covers).map(name => Name.snapshot(name).path())
}

test "only a snapshot of exactly the same change files is reused" {
  expect reused([]) is none
  others: List<Str> = ["changes/a/1/try-1", "snapshots/z/9/a=1", "snapshots/z/9/a=2,b=1"]
  expect reused(others) is none
  expect reused(others + ["snapshots/a/1/a=1,b=1"]) == "snapshots/a/1/a=1,b=1"
}

test "the latest generation is reused, and then the last author, in any order of listing" {
  (winner, loser) = each(
    ("snapshots/a/10/a=1,b=1", "snapshots/b/9/a=1,b=1"),
    ("snapshots/b/1/a=1,b=1", "snapshots/a/1/a=1,b=1"),
    ("snapshots/a-2/1/a=1,b=1", "snapshots/a/1/a=1,b=1"),
    ("snapshots/a/1/a=1,b=1", "snapshots/B/1/a=1,b=1"),
  )
  expect reused([winner, loser]) == winner and reused([loser, winner]) == winner
}
