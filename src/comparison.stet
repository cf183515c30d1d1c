// Works out which lines of an old text a new one keeps, changes, removes and adds. lib/diff won't
// do, since it may keep fewer lines than it could once more than 500 differ.

// Longer texts aren't compared.
pub const max_lines = 2000

// For each new line, the position of the old line that it keeps or changes, or none if it's added.
pub fn sources(before: [Str], after: [Str]) -> List<Int?> {
  require before.size <= max_lines, after.size <= max_lines

  var sources = List<Int?>(), next_old = 0
  for (kept_old, kept_new) in kept_pairs(before, after) + [(Int(before.size), Int(after.size))] {
    // The old and new lines since the last kept one pair off, from the top.
    while sources.size < kept_new {
      sources.push(if next_old < kept_old { some(next_old) } else { none })
      next_old += 1
    }

    if kept_new < after.size { sources.push(kept_old) }
    next_old = kept_old + 1
  }

  sources
}

// The old and new positions of as many equal lines as can be kept in order. NOTES.md has the rule
// for ties.
fn kept_pairs(before: [Str], after: [Str]) -> List<(Int, Int)> {
  top = before.common_prefix(after).size
  bottom = before[top..].common_suffix(after[top..]).size
  (old_end, new_end) = (before.size - bottom, after.size - bottom)
  var pairs: List<(Int, Int)> = List.filled_by(top, at => (at, at))
  for (i, j) in search(before[top..old_end], after[top..new_end]) { pairs.push((top + i, top + j)) }
  for at in 0..bottom { pairs.push((old_end + at, new_end + at)) }
  pairs
}

fn search(before: [Str], after: [Str]) -> List<(Int, Int)> {
  most = most_kept(before, after)
  var pairs = List<(Int, Int)>(), i = 0, j = 0
  while most[i][j] > 0 {
    is_equal = before[i] == after[j]
    if is_equal { pairs.push((i, j)) }
    if is_equal or most[i + 1][j + 1] == most[i][j] {
      i += 1
      j += 1
    } else if most[i + 1][j] == most[i][j] {
      i += 1
    } else {
      j += 1
    }
  }

  pairs
}

// Row i, column j has how many lines `after[j..]` can keep of `before[i..]`.
fn most_kept(before: [Str], after: [Str]) -> List<List<u16>> {
  // Equal lines get the same number, so that long ones are as quick to compare.
  var numbers = Map<Str, Int>()
  for at, line in after { numbers[line] = at }
  new_numbers = after.map(line => numbers[line])

  var most = List.filled(before.size + 1, List.filled(after.size + 1, u16(0)))
  for i, line in reverse before {
    number = numbers.get(line)
    most.edit_two(i, i + 1, (row, below) => {
      for j, new_number in reverse new_numbers {
        row[j] = if number == new_number { below[j + 1] + 1 } else { max(below[j], row[j + 1]) }
      }
    })
  }

  most
}
