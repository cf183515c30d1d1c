test "any lines read back from their text and their lineage" (start: Stamp, drawn: List<Line>) {
  marked = drawn.map(line => Line { ..line, words: "-{line.words.replace("\n", "")}" })
  expect Lineage.of(start, marked).lines(lines.text_of(marked)) == marked
}
