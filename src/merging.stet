// Merges the lines of rivals that go back to the same fresh start. That takes no history: if a
// rival has seen a write of a line and doesn't have it, someone has since changed or removed that
// line.
import ./counts { Counts }
import ./lines { Line, LineId, Stamp }

// One addition or change of a line.
data Write { line: LineId, by: Stamp, words: Text }

pub type Rival { seen: Counts, lines: List<Line>, writes: Set<Write> }

pub fn Rival.new(take seen: Counts, take lines: List<Line>) -> Rival {
  var writes = Set<Write>()
  for line in lines {
    for stamp in line.written_by {
      writes.add(Write { line: line.id, by: stamp, words: line.words })
    }
  }

  Rival { seen, lines, writes }
}

fn Rival.has_replaced(self, write: Write) -> Bool {
  @seen.of(write.by.author) >= write.by.number and not @writes.has(write)
}

// Returns none for a conflict.
pub fn merge(rivals: [Rival]) -> List<Line>? { arrange(try survivors(rivals), rivals) }

// The lines with a write that no rival has replaced. Returns none if two such writes disagree.
fn survivors(rivals: [Rival]) -> Map<LineId, Line>? {
  var writes = Set<Write>()
  for rival in rivals { writes.add_all(rival.writes) }

  var survivors = Map<LineId, Line>()
  for write in writes {
    if rivals.any(rival => rival.has_replaced(write)) { continue }
    unwritten = Line { id: write.line, words: write.words, written_by: [] }
    edit line = survivors.get_or_insert(write.line, unwritten)
    if line.words != write.words { return none }
    line.written_by.push(write.by)
  }

  survivors
}

// Puts the lines in the order that they have in each rival, or returns none if there's no such
// order.
fn arrange(take unplaced: Map<LineId, Line>, rivals: [Rival]) -> List<Line>? {
  // For each line, those that are just below it in a rival, and how many are just above it.
  var below = Map<LineId, List<LineId>>(), above = Map<LineId, Int>()
  for rival in rivals {
    ids = rival.lines.map(line => copy line.id).filter(id => unplaced.has(id))
    for at in 1..ids.size {
      below.get_or_insert(ids[at - 1], []).push(ids[at])
      above.increment(ids[at])
    }
  }

  var placed = List<Line>()
  var ready = Heap.of(unplaced.keys().filter(id => not above.has(id)), goes_first)
  while ready.pop(goes_first) is some(id) {
    placed.push(unplaced.swap_remove(id) else panic("a line is only ready once"))
    for next in below.swap_remove(id) else [] {
      above[next] -= 1
      if above[next] == 0 { ready.push(next, goes_first) }
    }
  }

  if unplaced.is_empty() { placed } else { none }
}

// Chooses between two lines that could both come next.
fn goes_first(first: LineId, second: LineId) -> Bool {
  (first.added_by.author[..], first.added_by.number, first.position)
    < (second.added_by.author[..], second.added_by.number, second.position)
}
