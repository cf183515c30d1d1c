// A slow, plain account of how lines merge, for model.tests. Unlike the program, it keeps every
// edit for good, with the lines that it added, changed and removed. An edit's id is its position in
// `edits`.

// The edit that added it, and its position in that edit's text.
pub type LineKey = (Int, Int)

pub data Edit {
  title: Text,
  author: Text,
  text: Text?,
  seen: Set<Int>,
  start: Int = 0,
  order: List<LineKey> = [],
  wrote: Map<LineKey, Text> = Map(),
  removed: Set<LineKey> = Set(),
}

pub type Outcome = plain(Text) | merged(Text, writers: List<Text>) | conflict(Set<Text>)

data ShownLine { key: LineKey, words: Text }

fn lines_in(text: Str) -> List<Str> {
  if text == "" { [] } else { text.split_text("\n") }
}

fn joined(lines: [ShownLine]) -> Text { lines.map(line => copy line.words).join("\n") }

// What a device shows, if these are the note's edits that nothing has replaced.
pub fn outcome(edits: [Edit], latest: [Int]) -> Outcome? {
  rivals = latest.filter(id => edits[id].text is not none)
  texts = Set.of(rivals.filter_map(id => copy edits[id].text))
  if texts.size <= 1 { return :plain(try texts.keys().first()) }
  lines = merge(edits, rivals) else return :conflict(texts)
  :merged(joined(lines), rivals.map(id => copy edits[id].author).sorted())
}

fn merge(edits: [Edit], rivals: [Int]) -> List<ShownLine>? {
  start = edits[rivals[0]].start
  if rivals.any(id => edits[id].start != start) { return none }
  behind = Set.of(rivals.flat_map(id => edits[id].seen.keys() + [id]))
    .keys()
    .filter(id => edits[id].start == start)

  var left = Map<LineKey, Text>()
  for id in behind {
    later = behind.filter(other => edits[other].seen.has(id))
    for key, words in edits[id].wrote {
      if later.any(other => edits[other].wrote.has(key) or edits[other].removed.has(key)) {
        continue
      }

      if left.get_or_insert(key, words) != words { return none }
    }
  }

  var lines = List<ShownLine>()
  while not left.is_empty() {
    orders = rivals.map(id => edits[id].order.filter(key => left.has(key)))
    free = orders
      .filter_map(order => order.first())
      .filter(key => orders.all(order => order.find(key) is none | some(0)))
    key = try free.min_by(key => (edits[key.0].author[..], key.0, key.1))
    lines.push(ShownLine { key, words: left[key] })
    left.swap_remove(key)
  }

  if drops_a_line(lines, rivals.map(id => lines_of(edits[id]))) { return none }
  if guesses_an_order(lines.map(line => line.key), edits, rivals) { return none }
  lines
}

fn lines_of(write: Edit) -> List<ShownLine> {
  words = lines_in(write.text else panic("a rival has a text"))
  List.filled_by(words.size, at => ShownLine { key: write.order[at], words: words[at] })
}

fn times(lines: [ShownLine], words: Str) -> Int { lines.count(line => line.words == words) }

fn stretches(lines: [ShownLine], landmarks: [ShownLine]) -> List<List<ShownLine>> {
  var found: List<List<ShownLine>> = [[]]
  for line in lines {
    if landmarks.has(line) { found.push([]) } else { found[found.size - 1].push(line) }
  }

  found
}

fn drops_a_line(merged: [ShownLine], rivals: [List<ShownLine>]) -> Bool {
  landmarks = rivals[0].filter(line => {
    line.words != "" and rivals.all(rival => rival.has(line) and times(rival, line.words) == 1)
  })

  if not landmarks.all(line => merged.has(line)) { return true }
  divided = rivals.map(rival => stretches(rival, landmarks))
  for at, stretch in stretches(merged, landmarks) {
    for line in divided[0][at] {
      kept = times(stretch, line.words)
      if line.words != "" and divided.all(rival => kept < times(rival[at], line.words)) {
        return true
      }
    }
  }

  false
}

fn guesses_an_order(merged: [LineKey], edits: [Edit], rivals: [Int]) -> Bool {
  var settled = Set<(LineKey, LineKey)>()
  for id in rivals { settled.extend(pairs(edits[id].order)) }
  for between in merged {
    for (upper, lower) in pairs(merged) {
      if settled.has((upper, between)) and settled.has((between, lower)) {
        settled.add((upper, lower))
      }
    }
  }

  rivals.any(id => {
    seen = merged.filter(key => key.0 == id or edits[id].seen.has(key.0))
    not pairs(seen).all(pair => settled.has(pair))
  })
}

// Each line, with each one that's below it.
fn pairs(keys: [LineKey]) -> List<(LineKey, LineKey)> {
  var found = List<(LineKey, LineKey)>()
  for at, upper in keys {
    for lower in keys[at + 1..] { found.push((upper, lower)) }
  }

  found
}

// Fills in what a new edit does to the lines that its device shows.
pub fn next_edit(edits: [Edit], latest: [Int], take new: Edit) -> Edit {
  id = Int(edits.size)
  new.start = id
  text = copy (new.text else return new)
  after = lines_in(text)

  var before = List<ShownLine>()
  shown: Text? = match outcome(edits, latest) {
    some(:plain(only)) if latest.size == 1 => only
    some(:merged(merged, writers)) if latest.size == writers.size => merged
    else => none
  }

  if shown is some(was) and lines_in(was).size <= 2000 and after.size <= 2000 {
    new.start = edits[latest[0]].start
    all = merge(edits, latest) else panic("it shows no conflict")
    new.removed = Set.of(all.map(line => line.key))
    if was != "" { before = all }
  }

  kept = keep(before.map(line => line.words[..]), after)
  for at, words in after {
    (old_above, new_above) = kept.last_where(pair => pair.1 <= at) else (-1, -1)
    old_below = kept.first_where(pair => pair.1 > at)?.0 else before.size
    old_at = old_above + at - new_above
    key = if old_at < old_below { before[old_at].key } else { (id, at) }
    new.order.push(key)
    new.removed.swap_remove(key)
    if at != new_above { new.wrote[key] = words }
  }

  new
}

// The old and new positions of the lines that are kept, with ties settled as NOTES.md says.
fn keep(before: [Str], after: [Str]) -> List<(Int, Int)> {
  var kept = List<(Int, Int)>(), i = 0, j = 0, old_end = Int(before.size), new_end = Int(after.size)
  while i < old_end and j < new_end and before[i] == after[j] {
    kept.push((i, j))
    (i, j) = (i + 1, j + 1)
  }

  while i < old_end and j < new_end and before[old_end - 1] == after[new_end - 1] {
    (old_end, new_end) = (old_end - 1, new_end - 1)
    kept.push((old_end, new_end))
  }

  var known = Map<(Int, Int), Int>()
  while i < old_end and j < new_end {
    if before[i] == after[j] {
      kept.push((i, j))
      (i, j) = (i + 1, j + 1)
    } else {
      (i, j) = [(i + 1, j + 1), (i + 1, j), (i, j + 1)].min_by(
        ((x, y)) => -most_kept(before[x..old_end], after[y..new_end], edit known)
      ) else panic("there are three ways")
    }
  }

  kept.sorted()
}

fn most_kept(before: [Str], after: [Str], edit known: Map<(Int, Int), Int>) -> Int {
  if before.is_empty() or after.is_empty() { return 0 }
  sizes = (Int(before.size), Int(after.size))
  if known.get(sizes) is some(count) { return count }
  most = if before[0] == after[0] {
    1 + most_kept(before[1..], after[1..], edit known)
  } else {
    max(most_kept(before[1..], after, edit known), most_kept(before, after[1..], edit known))
  }

  known[sizes] = most
  most
}
