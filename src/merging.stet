// Merges the lines of rivals that go back to the same fresh start. That takes no history: if a
// rival has seen a write of a line and doesn't have it, someone has since changed or removed that
// line.
import ./counts { Counts }
import ./landmarks
import ./lines { Line, LineId, Stamp }
import ./settling

// One addition or change of a line.
data Write { line: LineId, by: Stamp, words: Text }

pub type Rival { seen: Counts, pub readonly lines: List<Line>, writes: Set<Write> }
  claim every write: Write { @writes.has(write) == has_write(@lines, write) }

// One of these is that line, with those words from that write.
spec fn has_write(lines: [Line], write: Write) -> Bool {
  any line in lines { comes_from(line, write) }
}

spec fn comes_from(line: Line, write: Write) -> Bool {
  line.id == write.line and line.words == write.words and line.written_by.has(write.by)
}

spec fn first_write(line: Line) -> Write {
  require line.written_by.size > 0

  Write { line: line.id, by: line.written_by[0], words: line.words }
}

// Some rival has this write, and so does each one that has seen it.
spec fn stands(write: Write, rivals: [Rival]) -> Bool {
  (any rival in rivals { has_write(rival.lines, write) }) and every rival in rivals {
    if rival.seen.of(write.by.author) >= write.by.number { has_write(rival.lines, write) }
  }
}

// Two writes of one line stand, and left different words.
spec fn disagree(rivals: [Rival]) -> Bool {
  any first: Write {
    any second: Write {
      stands(first, rivals)
        and stands(second, rivals)
        and first.line == second.line
        and first.words != second.words
    }
  }
}

pub fn Rival.new(take seen: Counts, take lines: List<Line>) -> Rival {
  var writes = Set<Write>()
  for line in lines {
    for stamp in line.written_by {
      writes.add(Write { line: line.id, by: stamp, words: line.words })
    }
  }

  Rival { seen, lines, writes }
}

pub fn Rival.has_seen(self, stamp: Stamp) -> Bool { @seen.of(stamp.author) >= stamp.number }

fn Rival.has_replaced(self, write: Write) -> Bool { @has_seen(write.by) and not @writes.has(write) }

// Returns none for a conflict.
pub fn merge(rivals: [Rival]) -> List<Line>? {
  require rivals.size > 0

  // Rule 9. An addition or a change is left out just if a rival has seen it and no longer has it.
  claim if result is some(merged) {
    every write: Write { has_write(merged, write) == stands(write, rivals) }
  }

  // Rule 10. Each line is a rival's, unaltered, and none is there twice.
  claim if result is some(merged) {
    every line in merged {
      any rival in rivals {
        any held in rival.lines { held.id == line.id and held.words == line.words }
      }
    }
  }

  claim if result is some(merged) {
    every j in 0..merged.size {
      every i in 0..j { merged[i].id != merged[j].id }
    }
  }

  // Rule 14. Words that every rival has between the same landmarks are still there.
  claim if result is some(merged) { landmarks.keeps_shared_words(merged, rivals) }

  // Rule 15. If a rival has seen two lines, their order is one that the rivals gave them.
  claim if result is some(merged) { settling.settles_seen_lines(merged, rivals) }

  found = try survivors(rivals)
  prove every _, line in found { stands(first_write(line), rivals) }

  merged = try arrange(found, rivals)
  if landmarks.drops_a_line(merged, rivals) { return none }
  if settling.guesses_an_order(merged, rivals) { return none }
  merged
}

// The lines with a write that no rival has replaced. Returns none if two such writes disagree.
fn survivors(rivals: [Rival]) -> Map<LineId, Line>? {
  claim if result is some(found) {
    every id, line in found { line.id == id and line.written_by.size > 0 }
  }

  claim if result is some(found) {
    every write: Write {
      (found.get(write.line) is some(line) and comes_from(line, write)) == stands(write, rivals)
    }
  }

  claim (result is none) == disagree(rivals)

  var writes = Set<Write>()
  for at, rival in rivals {
    invariant every write: Write {
      writes.has(write) == any i in 0..at { has_write(rivals[i].lines, write) }
    }

    writes.add_all(rival.writes)
  }

  var survivors = Map<LineId, Line>()
  prove every write: Write {
    if stands(write, rivals) { writes.has(write) }
  }

  for write in writes {
    invariant every id, line in survivors { line.id == id and line.written_by.size > 0 }
    invariant every done: Write {
      (survivors.get(done.line) is some(line) and comes_from(line, done))
        == (stands(done, rivals) and not _rest.has(done))
    }

    prove stands(write, rivals) == not rivals.any(rival => rival.has_replaced(write))
    if rivals.any(rival => rival.has_replaced(write)) { continue }
    unwritten = Line { id: write.line, words: write.words, written_by: [] }
    edit line = survivors.get_or_insert(write.line, unwritten)
    if line.words != write.words {
      prove comes_from(line, first_write(line))
      prove stands(first_write(line), rivals)
      return none
    }

    line.written_by.push(write.by)
  }

  survivors
}

// Puts the lines in the order that they have in each rival, or returns none if there's no such
// order.
fn arrange(take unplaced: Map<LineId, Line>, rivals: [Rival]) -> List<Line>? {
  proved require every id, line in unplaced { line.id == id }

  claim if result is some(placed) {
    every line in placed { (old unplaced).get(line.id) == line }
  }

  claim if result is some(placed) {
    every _, line in old unplaced { placed.has(line) }
  }

  claim if result is some(placed) {
    every j in 0..placed.size {
      every i in 0..j { placed[i].id != placed[j].id }
    }
  }

  // For each line, those that are just below it in a rival, and how many are just above it.
  var below = Map<LineId, List<LineId>>(), above = Map<LineId, Int>()
  for rival in rivals {
    ids = rival.lines.map(line => copy line.id).filter(id => unplaced.has(id))
    for at in 1..ids.size {
      below.get_or_insert(ids[at - 1], []).push(ids[at])
      above.increment(ids[at])
    }
  }

  var placed = List<Line>()
  var ready = Heap.of(unplaced.keys().filter(id => not above.has(id)), goes_first)
  while ready.pop(goes_first) is some(id) {
    invariant every key, line in unplaced { (old unplaced).get(key) == line }
    invariant every line in placed {
      (old unplaced).get(line.id) == line and not unplaced.has(line.id)
    }

    invariant every key, line in old unplaced { unplaced.has(key) or placed.has(line) }

    placed.push(unplaced.swap_remove(id) else panic("a line is only ready once"))
    for next in below.swap_remove(id) else [] {
      above[next] -= 1
      if above[next] == 0 { ready.push(next, goes_first) }
    }
  }

  if unplaced.is_empty() { placed } else { none }
}

// Chooses between two lines that could both come next. If one device added both, some rival has
// seen both, so there's a conflict whichever goes first.
fn goes_first(first: LineId, second: LineId) -> Bool {
  first.added_by.author < second.added_by.author
}
