import ./counts { Counts }
import ./lines { Stamp }
import ./notes { Notes, combined, edited }

// Here a text has spaces between its lines.
fn start(author: Str, text: Str) -> Rival {
  var seen = Counts {}
  seen.raise(author, 1)
  Rival(seen, lines.afresh(text.replace(" ", "\n"), Stamp { author, number: 1 }))
}

fn write_over(rivals: [Rival], author: Str, text: Str) -> Rival {
  var seen = Counts {}
  for rival in rivals { seen.raise_all(rival.seen) }
  stamp = Stamp { author, number: seen.of(author) + 1 }
  seen.raise(author, stamp.number)
  shown = merge_lines(rivals) catch _ { panic("these rivals merge") }
  Rival(seen, lines.rewrite(shown, text.replace(" ", "\n"), stamp))
}

fn Rival.then(self, author: Str, text: Str) -> Rival { write_over([self], author, text) }

fn outcome(rivals: [Rival]) -> Text {
  merged = merge_lines(rivals) catch _ { return "conflict" }
  lines.text_of(merged).replace("\n", " ")
}

test "additions, changes and removals all apply, even on neighboring lines" {
  base = start("a", "1 2 3")
  expect outcome([base.then("a", "one 2 3"), base.then("b", "1 3"), base.then("c", "1 2 new 3")])
    == "one new 3"
}

test "rivals from different fresh starts conflict" {
  both = combined(edited(Notes {}, "a", "1"), edited(Notes {}, "b", "2"))
  expect merge(both.by_title["list"].rivals()) fails :different_starts
}

test "a changed line survives just the removals that didn't see the change" {
  base = start("a", "1 2")
  changed = base.then("a", "1 two")
  expect outcome([changed, base.then("b", "1")]) == "1 two"
  expect outcome([changed.then("a", "one two"), changed.then("b", "1")]) == "one"
}

test "changes to the same words count once, but each has to be seen to be replaced" {
  base = start("a", "1 2")
  (ours, theirs) = (base.then("a", "1 two"), base.then("b", "one two"))
  both = write_over([ours, theirs], "a", "one two 3")
  expect outcome([ours, theirs]) == "one two"
  expect outcome([both, ours.then("c", "1")]) == "one two 3"
  expect merge_lines([both, ours.then("c", "1 TWO")]) fails :different_words
  expect outcome([both, write_over([ours, theirs], "c", "one TWO")]) == "one TWO 3"
}

test "different changes of a line conflict, until one is changed to match or removed" {
  base = start("a", "1 2")
  (ours, theirs) = (base.then("a", "1 two"), base.then("b", "1 TWO"))
  expect merge_lines([ours, theirs]) fails :different_words
  expect merge_lines([ours.then("a", "1 2"), theirs]) fails :different_words
  expect outcome([ours.then("a", "one TWO"), theirs]) == "one TWO"
  expect outcome([ours.then("a", "1"), theirs]) == "1 TWO"
}

test "a line that both rivals have is gone if each has removed the other's change" {
  base = start("a", "1 2")
  (ours, theirs) = (base.then("a", "1 two"), base.then("b", "1 TWO"))
  first = write_over([ours.then("a", "1"), theirs], "a", "1 TWO")
  second = write_over([theirs.then("b", "1"), ours], "b", "1 two")
  expect outcome([first, second]) == "1"
}

test "rivals conflict if their merge would drop a landmark" {
  // Both make the same change, remove it, and then get the line back from the other.
  base = start("a", "1 2")
  (ours, theirs) = (base.then("a", "1 two"), base.then("b", "1 two"))
  first = write_over([ours.then("a", "1"), theirs], "a", "one two")
  second = write_over([theirs.then("b", "1"), ours], "b", "1 two")
  expect merge_lines([first, second]) fails :dropped_line
}

// The test that calls this runs once for each text of up to four lines, each "x" or "y".
fn each_short_text() -> List<Str> { List.filled_by(each(0..=4), _ => each("x", "y")) }

test "rivals that differ only in their headings never merge to less than they have below them" {
  (before, after) = (each_short_text(), each_short_text())
  base = start("a", (["top"] + before).join(" "))
  ours = base.then("a", (["TOP"] + after).join(" "))
  theirs = base.then("b", (["top"] + after).join(" "))
  merged = outcome([ours, theirs])
  for words in after {
    expect merged == "conflict" or merged.count(words) >= after.count(line => line == words)
  }
}

// The test that calls this runs once for each way to keep, remove or capitalize each of the lines,
// with one write for each line.
fn Rival.each_revision(self, author: Str) -> Rival {
  var rival = copy self, words = @lines.map(line => copy line.words)
  for at in reverse 0..@lines.size {
    match each("keep", "remove", "capitalize") {
      "remove" => _ = words.remove(at)
      "capitalize" => words[at] = words[at].upper_ascii()
      else => {}
    }

    rival = rival.then(author, words.join(" "))
  }

  rival
}

test "lines that nobody moved never change places, whoever added them" {
  set_time_limit(120s)
  base = start("m", "x").then(each("a", "z"), "w x y").then(each("b", "y"), "w x y z")
  merged = outcome([base.each_revision("a"), base.each_revision("m")])
  expect merged == "conflict" or merged.lower_ascii().split_text(" ").is_sorted()
}

test "a choice of order goes by who added the line, and not who changed it or wrote the rival" {
  base = start("c", "1")
  expect outcome([base.then("b", "1 x y"), base.then("a", "1 x z")]) == "1 x z x y"
  expect outcome([base.then("a", "1 x").then("z", "1 X"), base.then("b", "1 y")]) == "1 X y"
}

test "a merge never chooses between one device's lines, since a rival has seen both" {
  base = start("a", "1 2")
  changed = base.then("b", "1 two")
  expect merge_lines([base.then("a", "1").then("a", "1 x"), changed]) fails :guessed_order
  expect merge_lines([
    base.then("a", "2").then("a", "two"),
    base.then("b", "1").then("b", "one"),
  ]) fails :guessed_order
}

test "any rival can settle the order of two lines, but not through a line that's removed" {
  base = start("a", "1 2 3")
  (top, bottom) = (base.then("a", "one 2"), base.then("b", "2 three"))
  expect outcome([top, bottom]) == "one 2 three"
  expect merge_lines([top, bottom, base.then("c", "")]) fails :guessed_order
  expect outcome([top, bottom, base.then("c", "1 3")]) == "one three"
}

test "rivals conflict if no order fits them all, but a removed line has no say" {
  base = start("m", "1")
  (top, bottom) = (base.then("z", "z 1"), base.then("a", "1 a"))
  with_the_middle = write_over([top, bottom], "b", "z 1 a")
  without_it = write_over([top, bottom, base.then("c", "")], "c", "a z")
  expect outcome([top, bottom, base.then("c", "")]) == "a z"
  expect merge_lines([with_the_middle, without_it]) fails :no_order_fits
  expect outcome([with_the_middle, without_it.then("c", "a")]) == "a"
}
