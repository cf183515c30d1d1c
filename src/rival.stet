// One of the texts that go into a merge: its lines, and the writes that it has seen.
import ./counts { Counts }
import ./lines { Line, LineId, Stamp }

// The words that one write gave a line, by adding or changing it.
pub data LineChange { line: LineId, by: Stamp, words: Text }

pub type Rival {
  pub readonly seen: Counts,
  pub readonly lines: List<Line>,
  pub readonly changes: Set<LineChange>,
}
  claim every change: LineChange { @changes.has(change) == has_change(@lines, change) }

// One of these is that line, with those words from that write.
pub spec fn has_change(lines: [Line], change: LineChange) -> Bool {
  any line in lines { comes_from(line, change) }
}

pub spec fn comes_from(line: Line, change: LineChange) -> Bool {
  line.id == change.line and line.words == change.words and line.written_by.has(change.by)
}

pub fn Rival.new(take seen: Counts, take lines: List<Line>) -> Rival {
  var changes = Set<LineChange>()
  for line in lines {
    for stamp in line.written_by {
      changes.add(LineChange { line: line.id, by: stamp, words: line.words })
    }
  }

  Rival { seen, lines, changes }
}

pub fn Rival.has_seen(self, stamp: Stamp) -> Bool { @seen.of(stamp.author) >= stamp.number }

pub fn Rival.has_replaced(self, change: LineChange) -> Bool {
  @has_seen(change.by) and not @changes.has(change)
}
