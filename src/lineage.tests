test "any lines read back from their text and their lineage" (start: Stamp, drawn: List<Line>) {
  // As in any version, no two lines have the same id, and each has been written.
  marked = List.filled_by(drawn.size, position => Line {
    id: LineId { ..drawn[position].id, position },
    words: "-{drawn[position].words.replace("\n", "")}",
    written_by: drawn[position].written_by + [start],
  })

  var seen = Counts {}
  seen.raise(start.author, 1)
  for line in marked {
    for stamp in line.written_by + [line.id.added_by] { seen.raise(stamp.author, 1) }
  }

  saved = Lineage.of(start, marked, seen)
  expect saved.lines(lines.text_of(marked), seen) == marked and saved.fresh_start(seen) == start
}
