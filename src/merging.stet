// Merges the lines of rivals that go back to the same fresh start. That takes no history: if a
// rival has seen a change of a line and doesn't have it, someone has since changed or removed that
// line.
import ./landmarks
import ./lines { Line, LineId }
import ./rival { LineChange, Rival, comes_from, has_change }
import ./settling

spec fn first_change(line: Line) -> LineChange {
  require line.written_by.size > 0

  LineChange { line: line.id, by: line.written_by[0], words: line.words }
}

// Some rival has this change, and so does each one that has seen it.
spec fn stands(change: LineChange, rivals: [Rival]) -> Bool {
  (any rival in rivals { has_change(rival.lines, change) }) and every rival in rivals {
    if rival.seen.of(change.by.author) >= change.by.number { has_change(rival.lines, change) }
  }
}

// Two changes of one line stand, and left different words.
spec fn disagree(rivals: [Rival]) -> Bool {
  any first: LineChange {
    any second: LineChange {
      stands(first, rivals)
        and stands(second, rivals)
        and first.line == second.line
        and first.words != second.words
    }
  }
}

// Returns none for a conflict.
pub fn merge(rivals: [Rival]) -> List<Line>? {
  require rivals.size > 0

  // Rule 9. An addition or a change is left out just if a rival has seen it and no longer has it.
  claim if result is some(merged) {
    every change: LineChange { has_change(merged, change) == stands(change, rivals) }
  }

  // Rule 10. Each line is a rival's, unaltered, and none is there twice.
  claim if result is some(merged) {
    every line in merged {
      any rival in rivals {
        any held in rival.lines { held.id == line.id and held.words == line.words }
      }
    }
  }

  claim if result is some(merged) {
    every j in 0..merged.size {
      every i in 0..j { merged[i].id != merged[j].id }
    }
  }

  // Rule 14. Words that every rival has between the same landmarks are still there.
  claim if result is some(merged) { landmarks.keeps_shared_words(merged, rivals) }

  // Rule 15. If a rival has seen two lines, their order is one that the rivals gave them.
  claim if result is some(merged) { settling.settles_seen_lines(merged, rivals) }

  found = try survivors(rivals)
  prove every _, line in found { stands(first_change(line), rivals) }

  merged = try arrange(found, rivals)
  if landmarks.drops_a_line(merged, rivals) { return none }
  if settling.guesses_an_order(merged, rivals) { return none }
  merged
}

// The lines with a change that no rival has replaced. Returns none if two such changes disagree.
fn survivors(rivals: [Rival]) -> Map<LineId, Line>? {
  claim if result is some(found) {
    every id, line in found { line.id == id and line.written_by.size > 0 }
  }

  claim if result is some(found) {
    every change: LineChange {
      (found.get(change.line) is some(line) and comes_from(line, change)) == stands(change, rivals)
    }
  }

  claim (result is none) == disagree(rivals)

  var changes = Set<LineChange>()
  for at, rival in rivals {
    invariant every change: LineChange {
      changes.has(change) == any i in 0..at { has_change(rivals[i].lines, change) }
    }

    changes.add_all(rival.changes)
  }

  var survivors = Map<LineId, Line>()
  prove every change: LineChange {
    if stands(change, rivals) { changes.has(change) }
  }

  for change in changes {
    invariant every id, line in survivors { line.id == id and line.written_by.size > 0 }
    invariant every done: LineChange {
      (survivors.get(done.line) is some(line) and comes_from(line, done))
        == (stands(done, rivals) and not _rest.has(done))
    }

    prove stands(change, rivals) == not rivals.any(rival => rival.has_replaced(change))
    if rivals.any(rival => rival.has_replaced(change)) { continue }
    unwritten = Line { id: change.line, words: change.words, written_by: [] }
    edit line = survivors.get_or_insert(change.line, unwritten)
    if line.words != change.words {
      prove comes_from(line, first_change(line))
      prove stands(first_change(line), rivals)
      return none
    }

    line.written_by.push(change.by)
  }

  survivors
}

// Puts the lines in the order that they have in each rival, or returns none if there's no such
// order.
fn arrange(take unplaced: Map<LineId, Line>, rivals: [Rival]) -> List<Line>? {
  proved require every id, line in unplaced { line.id == id }

  claim if result is some(placed) {
    every line in placed { (old unplaced).get(line.id) == line }
  }

  claim if result is some(placed) {
    every _, line in old unplaced { placed.has(line) }
  }

  claim if result is some(placed) {
    every j in 0..placed.size {
      every i in 0..j { placed[i].id != placed[j].id }
    }
  }

  // For each line, those that are just below it in a rival, and how many are just above it.
  var below = Map<LineId, List<LineId>>(), above = Map<LineId, Int>()
  for rival in rivals {
    ids = rival.lines.map(line => copy line.id).filter(id => unplaced.has(id))
    for at in 1..ids.size {
      below.get_or_insert(ids[at - 1], []).push(ids[at])
      above.increment(ids[at])
    }
  }

  var placed = List<Line>()
  var ready = Heap.of(unplaced.keys().filter(id => not above.has(id)), goes_first)
  while ready.pop(goes_first) is some(id) {
    invariant every key, line in unplaced { (old unplaced).get(key) == line }
    invariant every line in placed {
      (old unplaced).get(line.id) == line and not unplaced.has(line.id)
    }

    invariant every key, line in old unplaced { unplaced.has(key) or placed.has(line) }

    placed.push(unplaced.swap_remove(id) else panic("a line is only ready once"))
    for next in below.swap_remove(id) else [] {
      above[next] -= 1
      if above[next] == 0 { ready.push(next, goes_first) }
    }
  }

  if unplaced.is_empty() { placed } else { none }
}

// Chooses between two lines that could both come next. If one device added both, some rival has
// seen both, so there's a conflict whichever goes first.
fn goes_first(first: LineId, second: LineId) -> Bool {
  first.added_by.author < second.added_by.author
}
