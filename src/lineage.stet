// What's saved beside a text, so that it can merge: its fresh start, and which line is which. It
// has nothing of old texts or removed lines, since a version's counts already say what it has seen.
import ./counts { Counts }
import ./lines { Line, LineId, Stamp, is_line_of }

// The marks are in the order of the text's lines, and a line has one for each of its `written_by`.
// They own no memory, since every sync and compaction copies them.
pub data Lineage { start: ShortStamp, marks: List<Mark> }

pub data Mark { added_by: ShortStamp, position: Int, written_by: ShortStamp }

// A stamp whose author is a position among the sorted names in the version's counts, so that a long
// name isn't repeated for each line.
pub type ShortStamp = (Int, Int)

pub fn Lineage.of(start: Stamp, marked: [Line], seen: Counts) -> Lineage {
  authors = authors_in(seen)
  var marks = List<Mark>()
  marks.reserve(marked.size)
  for line in marked {
    added_by = shorten(line.id.added_by, authors)
    for stamp in line.written_by {
      marks.push(Mark { added_by, position: line.id.position, written_by: shorten(stamp, authors) })
    }
  }

  Lineage { start: shorten(start, authors), marks }
}

// Here and in `lines`, the counts and the text are those that the lineage was saved with.
pub fn Lineage.fresh_start(self, seen: Counts) -> Stamp { expand(@start, authors_in(seen)) }

pub fn Lineage.lines(self, text: Str, seen: Counts) -> List<Line> {
  claim every line in result { is_line_of(line.words, text) }

  (authors, words) = (authors_in(seen), lines.split(text))
  var found = List<Line>()
  for marks in @marks.chunks_by(mark => (mark.added_by, mark.position)) {
    found.push(Line {
      id: LineId { added_by: expand(marks[0].added_by, authors), position: marks[0].position },
      words: words[found.size],
      written_by: marks.map(mark => expand(mark.written_by, authors)),
    })
  }

  found
}

fn authors_in(seen: Counts) -> List<Text> { seen.by_device.keys().sorted() }

fn shorten(stamp: Stamp, authors: [Text]) -> ShortStamp {
  at = authors.find(stamp.author) else panic("a version has seen each write that it names")
  (at, stamp.number)
}

fn expand(short: ShortStamp, authors: [Text]) -> Stamp {
  Stamp { author: authors[short.0], number: short.1 }
}
