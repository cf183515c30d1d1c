// Says whether a merge has kept the words that all its rivals have. Following each line's identity
// isn't enough for that: where lines repeat, each rival may seem to have removed a different copy.
import ./lines { Line, LineId }
import ./rival { Rival }

// How often each stretch has each line's words. Landmarks divide a text into stretches, which are
// numbered from the top.
type Tally = Map<(Int, Str), Int>

// This line has these words, and no other does.
spec fn has_alone(lines: [Line], id: LineId, words: Text) -> Bool {
  lines.count(line => line.words == words) == 1
    and any line in lines { line.id == id and line.words == words }
}

// A landmark can be known by its words, since no other line has them.
spec fn is_landmark(words: Text, rivals: [Rival]) -> Bool {
  words != "" and any id: LineId {
    every rival in rivals { has_alone(rival.lines, id, words) }
  }
}

spec fn landmark_count(lines: [Line], rivals: [Rival]) -> Int {
  lines.count(line => is_landmark(line.words, rivals))
}

// How many of the lines have these words, and have just `stretch` landmarks above them.
spec fn copies(lines: [Line], stretch: Int, words: Text, rivals: [Rival]) -> Int {
  claim result >= 0

  last = lines.last() else return 0
  above = lines[..lines.size - 1]
  is_copy = last.words == words and landmark_count(above, rivals) == stretch
  copies(above, stretch, words, rivals) + if is_copy { 1 } else { 0 }
}

// This stretch of the merge has these words fewer times than each rival's does.
spec fn falls_short(merged: [Line], stretch: Int, words: Text, rivals: [Rival]) -> Bool {
  words != "" and every rival in rivals {
    copies(merged, stretch, words, rivals) < copies(rival.lines, stretch, words, rivals)
  }
}

spec fn has_every_landmark(merged: [Line], rivals: [Rival]) -> Bool {
  every words: Text {
    if is_landmark(words, rivals) {
      any line in merged { line.words == words }
    }
  }
}

pub spec fn keeps_shared_words(merged: [Line], rivals: [Rival]) -> Bool {
  has_every_landmark(merged, rivals) and every words: Text {
    every stretch: Int { not falls_short(merged, stretch, words, rivals) }
  }
}

pub fn drops_a_line(merged: [Line], rivals: [Rival]) -> Bool {
  require rivals.size > 0

  claim result == not keeps_shared_words(merged, rivals)

  landmarks = landmarks_of(rivals)
  shown = Set.of(merged.map(line => line.words[..]))
  if landmarks.any((words, _) => not shown.has(words)) { return true }
  prove has_every_landmark(merged, rivals)

  kept = tally(merged, landmarks)
  tallies = rivals.map(rival => tally(rival.lines, landmarks))
  prove every at in 0..rivals.size { is_tally(tallies[at], rivals[at].lines, rivals) }
  prove every key: (Int, Str) {
    is_short(key, kept, tallies) == falls_short(merged, key.0, key.1, rivals)
  }

  tallies[0].any((key, _) => is_short(key, kept, tallies))
}

fn is_short(key: (Int, Str), kept: Tally, tallies: [Tally]) -> Bool {
  count = kept.get(key) else 0
  key.1 != "" and tallies.all(held => count < (held.get(key) else 0))
}

spec fn are_landmarks(found: Map<Str, LineId>, rivals: [Rival]) -> Bool {
  every words: Text { found.has(words) == is_landmark(words, rivals) }
}

// By their words.
fn landmarks_of(rivals: [Rival]) -> Map<Str, LineId> {
  require rivals.size > 0

  claim are_landmarks(result, rivals)

  var landmarks = lone_lines(rivals[0].lines)
  landmarks.swap_remove("")
  for at in 1..rivals.size {
    invariant every words: Text {
      every id: LineId {
        (landmarks.get(words) == id)
          == (words != "" and every i in 0..at { has_alone(rivals[i].lines, id, words) })
      }
    }

    lone = lone_lines(rivals[at].lines)
    landmarks.retain((words, id) => lone.get(words) == id)
  }

  landmarks
}

// The lines whose words aren't repeated, by their words.
fn lone_lines(lines: [Line]) -> Map<Str, LineId> {
  claim every words: Text {
    every id: LineId { (result.get(words) == id) == has_alone(lines, id, words) }
  }

  var met = Set<Str>(), lone = Map<Str, LineId>()
  for at, line in lines {
    invariant every words: Text {
      met.has(words) == (lines[..at].count(held => held.words == words) > 0)
    }

    invariant every words: Text {
      every id: LineId { (lone.get(words) == id) == has_alone(lines[..at], id, words) }
    }

    if met.add(line.words) { lone[line.words] = line.id } else { lone.swap_remove(line.words) }
  }

  lone
}

spec fn is_tally(counts: Tally, lines: [Line], rivals: [Rival]) -> Bool {
  every words: Text {
    every stretch: Int {
      (counts.get((stretch, words[..])) else 0) == copies(lines, stretch, words, rivals)
    }
  }
}

fn tally(lines: [Line], landmarks: Map<Str, LineId>) -> Tally {
  claim every rivals: List<Rival> {
    if are_landmarks(landmarks, rivals) { is_tally(result, lines, rivals) }
  }

  var counts = Tally(), stretch = 0
  for at, line in lines {
    invariant every rivals: List<Rival> {
      if are_landmarks(landmarks, rivals) {
        stretch == landmark_count(lines[..at], rivals) and is_tally(counts, lines[..at], rivals)
      }
    }

    counts.increment((stretch, line.words[..]))
    if landmarks.has(line.words) { stretch += 1 }
  }

  counts
}
