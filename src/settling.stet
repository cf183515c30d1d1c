// Says whether a merge's order comes from its rivals, wherever one of them has seen both lines.
// Someone may have put such lines in an order that no rival still shows, so a merge mustn't guess.
import ./lines { Line, LineId }
import ./merging { Rival }

// One rival has both lines, in this order.
spec fn is_shown_above(upper: LineId, lower: LineId, rivals: [Rival]) -> Bool {
  any rival in rivals {
    any j in 0..rival.lines.size {
      any i in 0..j { rival.lines[i].id == upper and rival.lines[j].id == lower }
    }
  }
}

// The rivals put the line at `upper` above the one at `lower`, directly or through other lines of
// the merge.
spec fn is_settled(merged: [Line], upper: Int, lower: Int, rivals: [Rival]) -> Bool {
  decreases lower - upper

  if not (0 <= upper < lower < merged.size) { return false }
  is_shown_above(merged[upper].id, merged[lower].id, rivals) or any between in upper + 1..lower {
    is_settled(merged, upper, between, rivals) and is_settled(merged, between, lower, rivals)
  }
}

// The rivals settle the order of any two of the merge's lines that this one has seen.
pub spec fn is_settled_for(rival: Rival, merged: [Line], rivals: [Rival]) -> Bool {
  every lower in 0..merged.size {
    every upper in 0..lower {
      if rival.has_seen(merged[upper].id.added_by) and rival.has_seen(merged[lower].id.added_by) {
        is_settled(merged, upper, lower, rivals)
      }
    }
  }
}
