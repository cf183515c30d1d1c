// Each character stands for a line. The result has a character for each new line: the position of
// its source, or + if it's added.
fn compare(before: Str, after: Str) -> Text {
  sources(letters(before), letters(after))
    .map(source => if source is some(at) { "{at}" } else { "+" })
    .join("")
}

fn letters(text: Str) -> List<Str> { List.filled_by(text.size, at => text[at..at + 1]) }

test "between kept lines, a write changes lines from the top, and removes or adds the rest" {
  expect compare("abcd", "aXd") == "013"
  expect compare("abc", "XYbZW") == "0+12+"
  expect compare("abc", "aXbc") == "0+12"
  expect compare("abc", "XY") == "01"
  expect compare("", "ab") == "++" and compare("ab", "") == ""
}

test "a line that's moved is removed and added, so that more can be kept" {
  expect compare("abcd", "bcda") == "123+"
  expect compare("abcd", "dabc") == "+012"
}

test "a tie goes to the top, then the bottom, then a change, and then a removal" {
  expect compare("aa", "a") == "0"
  expect compare("baa", "a") == "2"
  expect compare("aaa", "XaY") == "012"
  expect compare("ab", "ba") == "1+"
}

// Tries every way.
fn most_that_can_be_kept(before: [Str], after: [Str]) -> Int {
  first = before.first() else return 0
  without_it = most_that_can_be_kept(before[1..], after)
  at = after.find(first) else return without_it
  max(without_it, 1 + most_that_can_be_kept(before[1..], after[at + 1..]))
}

fn kept_count(before: [Str], after: [Str]) -> Int {
  found = sources(before, after)
  positions = found.filter_map(source => source)
  expect found.size == after.size
  expect positions.is_sorted() and Set.of(positions).size == positions.size

  var count = 0
  for at, source in found {
    if source is some(from) and before[from] == after[at] { count += 1 }
  }

  count
}

test "any two texts of up to five lines, of three kinds, keep as many as they can" {
  var texts: List<Text> = [""], next = 0
  while texts[next].size < 5 {
    texts.append(letters("abc").map(letter => "{texts[next]}{letter}"))
    next += 1
  }

  for before in texts.map(text => letters(text)) {
    for after in texts.map(text => letters(text)) {
      expect kept_count(before, after) == most_that_can_be_kept(before, after)
    }
  }
}

test "the longest texts keep as many lines as they can, however many differ" {
  half = max_lines / 2
  expect kept_count(letters("ab".repeat(half)), letters("ba".repeat(half))) == max_lines - 1

  // The one line that each has just once is no place to start from.
  before = "u{"a".repeat(half - 1)}{"b".repeat(half)}"
  after = "{"c".repeat(half)}{"a".repeat(half - 1)}u"
  expect kept_count(letters(before), letters(after)) == half - 1
}
