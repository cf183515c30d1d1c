// Merges a note's rivals line by line, or says why they conflict. That takes no history: if a rival
// has seen a line's change and doesn't have it, someone has since changed or removed that line.
import ./landmarks
import ./lines { Line, LineId }
import ./notes { Version }
import ./rival { LineChange, Rival, comes_from, has_change }
import ./settling

// Every reason for a conflict, in the order that they're looked for. The user isn't told which.
pub type Conflict =
  | different_starts  // the rivals go back to different fresh starts
  | different_words   // they've changed one line to different words
  | no_order_fits     // no order of the lines fits them all
  | dropped_line      // the merge would break rule 14
  | guessed_order     // it would break rule 15

spec fn first_change(line: Line) -> LineChange {
  require line.written_by.size > 0

  LineChange { line: line.id, by: line.written_by[0], words: line.words }
}

// Some rival has this change, and so does each one that has seen it.
spec fn stands(change: LineChange, rivals: [Rival]) -> Bool {
  (any rival in rivals { has_change(rival.lines, change) }) and every rival in rivals {
    if rival.seen.of(change.by.author) >= change.by.number { has_change(rival.lines, change) }
  }
}

// Two changes of one line stand, and left different words.
spec fn disagree(rivals: [Rival]) -> Bool {
  any first: LineChange {
    any second: LineChange {
      stands(first, rivals)
        and stands(second, rivals)
        and first.line == second.line
        and first.words != second.words
    }
  }
}

// Fails with a Conflict if they don't merge.
pub fn merge(rivals: [Version]) -> List<Line> {
  claim if succeeds {
    every line in result {
      any rival in rivals { rival.has_line(line.words) }
    }
  }

  if rivals.any(rival => rival.start() != rivals[0].start()) { fail Conflict.different_starts }
  merge_lines(rivals.map(rival => Rival(rival.seen, rival.lines())))
}

fn merge_lines(rivals: [Rival]) -> List<Line> {
  require rivals.size > 0

  // Rule 9. An addition or a change is left out just if a rival has seen it and no longer has it.
  claim if succeeds {
    every change: LineChange { has_change(result, change) == stands(change, rivals) }
  }

  // Rule 10. Each line is a rival's, unaltered, and none is there twice.
  claim if succeeds {
    every line in result {
      any rival in rivals {
        any held in rival.lines { held.id == line.id and held.words == line.words }
      }
    }
  }

  claim if succeeds {
    every j in 0..result.size {
      every i in 0..j { result[i].id != result[j].id }
    }
  }

  // Rule 14. Words that every rival has between the same landmarks are still there.
  claim if succeeds { landmarks.keeps_shared_words(result, rivals) }

  // Rule 15. If a rival has seen two lines, their order is one that the rivals gave them.
  claim if succeeds { settling.settles_seen_lines(result, rivals) }

  found = survivors(rivals)
  prove every _, line in found { stands(first_change(line), rivals) }

  merged = arrange(found, rivals)
  if landmarks.drops_a_line(merged, rivals) { fail Conflict.dropped_line }
  if settling.guesses_an_order(merged, rivals) { fail Conflict.guessed_order }
  merged
}

// The lines with a change that no rival has replaced.
fn survivors(rivals: [Rival]) -> Map<LineId, Line> {
  claim if succeeds {
    every id, line in result { line.id == id and line.written_by.size > 0 }
  }

  claim if succeeds {
    every change: LineChange {
      (result.get(change.line) is some(line) and comes_from(line, change)) == stands(change, rivals)
    }
  }

  claim fails == disagree(rivals)

  var changes = Set<LineChange>()
  for at, rival in rivals {
    invariant every change: LineChange {
      changes.has(change) == any i in 0..at { has_change(rivals[i].lines, change) }
    }

    changes.add_all(rival.changes)
  }

  var survivors = Map<LineId, Line>()
  prove every change: LineChange {
    if stands(change, rivals) { changes.has(change) }
  }

  for change in changes {
    invariant every id, line in survivors { line.id == id and line.written_by.size > 0 }
    invariant every done: LineChange {
      (survivors.get(done.line) is some(line) and comes_from(line, done))
        == (stands(done, rivals) and not _rest.has(done))
    }

    prove stands(change, rivals) == not rivals.any(rival => rival.has_replaced(change))
    if rivals.any(rival => rival.has_replaced(change)) { continue }
    unwritten = Line { id: change.line, words: change.words, written_by: [] }
    edit line = survivors.get_or_insert(change.line, unwritten)
    if line.words != change.words {
      prove comes_from(line, first_change(line))
      prove stands(first_change(line), rivals)
      fail Conflict.different_words
    }

    line.written_by.push(change.by)
  }

  survivors
}

// Puts the lines in the order that they have in each rival.
fn arrange(take unplaced: Map<LineId, Line>, rivals: [Rival]) -> List<Line> {
  proved require every id, line in unplaced { line.id == id }

  claim if succeeds {
    every line in result { (old unplaced).get(line.id) == line }
  }

  claim if succeeds {
    every _, line in old unplaced { result.has(line) }
  }

  claim if succeeds {
    every j in 0..result.size {
      every i in 0..j { result[i].id != result[j].id }
    }
  }

  // For each line, those that are just below it in a rival, and how many are just above it.
  var below = Map<LineId, List<LineId>>(), above = Map<LineId, Int>()
  for rival in rivals {
    ids = rival.lines.map(line => copy line.id).filter(id => unplaced.has(id))
    for at in 1..ids.size {
      below.get_or_insert(ids[at - 1], []).push(ids[at])
      above.increment(ids[at])
    }
  }

  var placed = List<Line>()
  var ready = Heap.of(unplaced.keys().filter(id => not above.has(id)), goes_first)
  while ready.pop(goes_first) is some(id) {
    invariant every key, line in unplaced { (old unplaced).get(key) == line }
    invariant every line in placed {
      (old unplaced).get(line.id) == line and not unplaced.has(line.id)
    }

    invariant every key, line in old unplaced { unplaced.has(key) or placed.has(line) }

    placed.push(unplaced.swap_remove(id) else panic("a line is only ready once"))
    for next in below.swap_remove(id) else [] {
      above[next] -= 1
      if above[next] == 0 { ready.push(next, goes_first) }
    }
  }

  if not unplaced.is_empty() { fail Conflict.no_order_fits }
  placed
}

// Chooses between two lines that could both come next. If one device added both, some rival has
// seen both, so there's a conflict whichever goes first.
fn goes_first(first: LineId, second: LineId) -> Bool {
  first.added_by.author < second.added_by.author
}
