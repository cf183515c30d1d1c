// A note's lines, each with an identity that lasts for as long as writes keep or change it.
import ./comparison

// Names one edit of a note, as its author's first, second and so on.
pub data Stamp { author: Text, number: Int }

// A line is known by the write that added it, and its position in that write's text.
pub data LineId { added_by: Stamp, position: Int }

// `written_by` has the write that gave the line these words, or several if they didn't see each
// other.
pub data Line { id: LineId, words: Text, written_by: List<Stamp> }

// These words are one of the text's lines.
pub spec fn is_line_of(words: Text, text: Text) -> Bool {
  any part in text.parts('\n') { part == words }
}

pub fn split(text: Str) -> List<Str> {
  claim every words in result { is_line_of(words, text) }

  if text.is_empty() { [] } else { text.split('\n').list() }
}

pub fn text_of(lines: [Line]) -> Text { lines.map(line => line.words[..]).join("\n") }

pub fn is_too_long(text: Str) -> Bool { text.count("\n") >= comparison.max_lines }

fn added(words: Str, position: Int, stamp: Stamp) -> Line {
  Line { id: LineId { added_by: stamp, position }, words, written_by: [stamp] }
}

// A write that starts afresh adds all of its lines.
pub fn afresh(text: Str, stamp: Stamp) -> List<Line> {
  claim every line in result { is_line_of(line.words, text) and line.written_by == [stamp] }

  words = split(text)
  List.filled_by(words.size, at => added(words[at], at, stamp))
}

// The lines of a text that's written over `before`. Neither text may be too long.
pub fn rewrite(before: [Line], text: Str, stamp: Stamp) -> List<Line> {
  claim result.size == split(text).size
  claim every at, line in result { line.words == split(text)[at] }

  // Rule 9. A line that's added or changed has this stamp, so a merge can tell who has seen it.
  claim every line in result { before.has(line) or line.written_by == [stamp] }

  // This goes by the text, since one blank line that a merge left shows as no lines at all.
  shown = text_of(before)
  words = split(text)
  sources = comparison.sources(split(shown), words)
  List.filled_by(words.size, at => match sources[at] {
    none => added(words[at], at, stamp)
    some(from) if before[from].words == words[at] => before[from]
    some(from) => Line { id: before[from].id, words: words[at], written_by: [stamp] }
  })
}
