// Says whether a merge has kept the words that all its rivals have. Following each line's identity
// isn't enough for that: where lines repeat, each rival may seem to have removed a different copy.
import ./lines { Line, LineId }
import ./merging { Rival }

// This line has these words, and no other does.
spec fn has_alone(lines: [Line], id: LineId, words: Text) -> Bool {
  lines.count(line => line.words == words) == 1
    and any line in lines { line.id == id and line.words == words }
}

// A landmark can be known by its words, since no other line has them.
spec fn is_landmark(words: Text, rivals: [Rival]) -> Bool {
  words != "" and any id: LineId {
    every rival in rivals { has_alone(rival.lines, id, words) }
  }
}

// How many of the lines have these words, and have just `stretch` landmarks above them.
spec fn copies(lines: [Line], stretch: Int, words: Text, rivals: [Rival]) -> Int {
  last = lines.last() else return 0
  above = lines[..lines.size - 1]
  is_copy = last.words == words and above.count(line => is_landmark(line.words, rivals)) == stretch
  copies(above, stretch, words, rivals) + if is_copy { 1 } else { 0 }
}

// The merge has every landmark, and each stretch has any words at least as often as some rival's.
pub spec fn keeps_shared_words(merged: [Line], rivals: [Rival]) -> Bool {
  (every words: Text {
    if is_landmark(words, rivals) {
      any line in merged { line.words == words }
    }
  })
    and every words: Text {
      every stretch: Int {
        words == "" or any rival in rivals {
          copies(merged, stretch, words, rivals) >= copies(rival.lines, stretch, words, rivals)
        }
      }
    }
}
