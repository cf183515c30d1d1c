// Says whether a merge's order comes from its rivals, wherever one of them has seen both lines.
// Someone may have put such lines in an order that no rival still shows, so a merge mustn't guess.
import ./lines { Line, LineId }
import ./rival { Rival }

// One rival has both lines, in this order.
spec fn is_shown_above(upper: LineId, lower: LineId, rivals: [Rival]) -> Bool {
  any rival in rivals {
    any j in 0..rival.lines.size {
      any i in 0..j { rival.lines[i].id == upper and rival.lines[j].id == lower }
    }
  }
}

// The rivals put the line at `upper` above the one at `lower`, directly or through other lines of
// the merge.
spec fn is_settled(merged: [Line], upper: Int, lower: Int, rivals: [Rival]) -> Bool {
  decreases lower - upper

  if not (0 <= upper < lower < merged.size) { return false }
  is_shown_above(merged[upper].id, merged[lower].id, rivals) or any between in upper + 1..lower {
    is_settled(merged, upper, between, rivals) and is_settled(merged, between, lower, rivals)
  }
}

// Of the merge's first `count` lines, any two that this rival has seen are settled.
spec fn is_settled_for(rival: Rival, count: Int, merged: [Line], rivals: [Rival]) -> Bool {
  every lower in 0..min(count, merged.size) {
    every upper in 0..lower {
      if rival.has_seen(merged[upper].id.added_by) and rival.has_seen(merged[lower].id.added_by) {
        is_settled(merged, upper, lower, rivals)
      }
    }
  }
}

pub spec fn settles_seen_lines(merged: [Line], rivals: [Rival]) -> Bool {
  every rival in rivals { is_settled_for(rival, merged.size, merged, rivals) }
}

// The merge has to have its lines in an order that fits each rival's.
pub fn guesses_an_order(merged: [Line], rivals: [Rival]) -> Bool {
  claim result or settles_seen_lines(merged, rivals)

  above = lines_just_above(merged, rivals)
  for rival in rivals {
    if not links_seen_lines(rival, merged, above, proof_only(rivals)) { return true }
  }

  false
}

// Each line is settled below the earlier ones that are listed for it.
spec fn are_settled(above: [List<Int>], merged: [Line], rivals: [Rival]) -> Bool {
  above.size == merged.size and every lower in 0..above.size {
    every upper in above[lower] { upper >= lower or is_settled(merged, upper, lower, rivals) }
  }
}

// For each of the merge's lines, the positions of those that come just before it in some rival.
fn lines_just_above(merged: [Line], rivals: [Rival]) -> List<List<Int>> {
  claim are_settled(result, merged, rivals)

  var positions = Map<LineId, Int>()
  for at, line in merged {
    invariant every id, found in positions { 0 <= found < merged.size and merged[found].id == id }

    positions[line.id] = at
  }

  var above = List.filled(merged.size, List<Int>())
  for rival in rivals {
    var previous: Int? = none
    for at, line in rival.lines {
      invariant if previous is some(upper) {
        0 <= upper < merged.size and any i in 0..at { rival.lines[i].id == merged[upper].id }
      }

      lower = positions.get(line.id) else continue
      if previous is some(upper) { above[lower].push_unique(upper) }

      previous = lower
    }
  }

  above
}

// Whether `above` leads from each line that the rival has seen up to the previous such line. That
// settles every pair of them, and takes only one pass.
fn links_seen_lines(
  rival: Rival,
  merged: [Line],
  above: [List<Int>],
  rivals: ProofOnly<List<Rival>>,
) -> Bool {
  proved require are_settled(above, merged, rivals)

  claim if result { is_settled_for(rival, merged.size, merged, rivals) }

  // For each line, the position of the nearest seen line that it is or leads up to, or else -1.
  var reached = List<Int>(), last_seen = -1
  for at, line in merged {
    invariant every i in last_seen + 1..at { not rival.has_seen(merged[i].id.added_by) }
    invariant last_seen == -1 or rival.has_seen(merged[last_seen].id.added_by)
    invariant every i, seen in reached {
      seen == -1 or seen == i or is_settled(merged, seen, i, rivals)
    }

    // A line that's settled below the last seen one is settled below all the earlier ones too.
    invariant is_settled_for(rival, at, merged, rivals)

    var nearest = -1
    for upper in above[at] {
      invariant nearest == -1 or is_settled(merged, nearest, at, rivals)

      nearest = max(nearest, reached[upper])
    }

    if rival.has_seen(line.id.added_by) {
      if nearest != last_seen { return false }
      (nearest, last_seen) = (at, at)
    }

    reached.push(nearest)
  }

  true
}
