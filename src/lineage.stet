// What's saved beside a text, so that it can merge: its fresh start, and which line is which. It
// has nothing of old texts or removed lines, since a version's counts already say what it has seen.
import ./lines { Line, LineId, Stamp }

pub data Lineage {
  start: Stamp,
  authors: List<Text>,  // so that a long name isn't repeated for each line
  marks: List<Mark>,    // one for each line of the text
}

// A line without its words.
pub data Mark { added_by: ShortStamp, position: Int, written_by: List<ShortStamp> }

// A stamp whose author is a position in `authors`.
pub type ShortStamp = (Int, Int)

pub fn Lineage.of(start: Stamp, marked: [Line]) -> Lineage {
  var authors = List<Text>(), marks = List<Mark>()
  for line in marked {
    added_by = shorten(line.id.added_by, edit authors)
    written_by = line.written_by.map(stamp => shorten(stamp, edit authors))
    marks.push(Mark { added_by, position: line.id.position, written_by })
  }

  Lineage { start, authors, marks }
}

fn shorten(stamp: Stamp, edit authors: List<Text>) -> ShortStamp {
  if authors.find(stamp.author) is some(at) { return (at, stamp.number) }
  authors.push(stamp.author)
  (authors.size - 1, stamp.number)
}

// `text` is the one that this was saved beside.
pub fn Lineage.lines(self, text: Str) -> List<Line> {
  words = lines.split(text)
  List.filled_by(words.size, at => {
    mark = @marks[at]
    Line {
      id: LineId { added_by: @stamp(mark.added_by), position: mark.position },
      words: words[at],
      written_by: mark.written_by.map(short => @stamp(short)),
    }
  })
}

fn Lineage.stamp(self, short: ShortStamp) -> Stamp {
  Stamp { author: @authors[short.0], number: short.1 }
}
