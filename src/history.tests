import ./names { named }
import ./writing

// The phone's file number n holds one note, whose title is n.
fn notes_of(numbers: [Int]) -> Notes {
  var notes = Notes {}
  for number in numbers {
    notes.add("{number}", writing.next_version(notes, "{number}", "phone", "text"))
  }

  notes
}

fn History.read(edit self, number: Int) {
  name = named("changes/phone/{number}/try-1")
  @hear_of(name)
  @take_in(name, notes_of([number]))
}

fn History.missing_numbers(self) -> List<Int> { @missing().map(file => Int(file.number)) }

test "a file beyond a gap isn't covered until the gap is filled" {
  var history = History.new()
  for number in [1, 4] { history.read(number) }
  expect history.covers.of("phone") == 1 and history.notes == notes_of([1])
  expect history.missing_numbers() == [2, 3]
  for number in [3, 2] { history.read(number) }
  expect history.covers.of("phone") == 4 and history.notes == notes_of([1, 2, 3, 4])
  expect history.missing().is_empty()
}

test "a snapshot fills a gap" {
  var history = History.new()
  for number in [2, 4] { history.read(number) }
  history.take_in(named("snapshots/laptop/1/phone=3"), notes_of([1, 2, 3]))
  expect history.covers.of("phone") == 4 and history.notes == notes_of([1, 2, 3, 4])
  expect history.early.is_empty()
}

test "a snapshot that's listed but unread shows what's missing" {
  var history = History.new()
  history.read(1)
  history.hear_of(named("snapshots/laptop/1/phone=3"))
  expect history.missing_numbers() == [2, 3]
}

test "nothing is downloaded twice" {
  var history = History.new()
  for number in [1, 3] { history.read(number) }
  for path in ["changes/phone/1/try-2", "changes/phone/3/try-2", "snapshots/a/1/phone=1"] {
    expect not history.lacks(named(path))
  }

  expect history.lacks(named("changes/phone/2/try-1"))
}

test "a file that nothing hints at is unseen, and not missing" {
  var history = History.new()
  history.read(2)
  stored = named("changes/phone/3/try-1").reach()
  expect history.missing_numbers() == [1]
  expect history.unseen(stored) == [FileId { author: "phone", number: 3 }]
  expect history.unseen(named("changes/phone/1/try-1").reach()).is_empty()
}
