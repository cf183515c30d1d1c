// Makes the version for an edit, and decides what a write is compared with.
import ./comparison
import ./counts { Counts }
import ./lineage { Lineage }
import ./lines { Line }
import ./merging
import ./notes { Note, Notes, Version }

// Why a write starts afresh, instead of being compared with the text that its device shows.
type Afresh =
  | new_note
  | after_deletion  // the note is deleted, or its text has survived a deletion
  | identical_rivals
  | conflict
  | too_long  // the new text, the one that's shown or a rival has too many lines

// Returns a version that replaces all those that are held of this note. No text makes a deletion.
pub fn next_version(notes: Notes, title: Str, author: Str, take text: Text?) -> Version {
  claim result.author == author and result.text == old text
  claim notes.leads_to(title, result)
  claim every held: Version {
    if notes.holds(title, held) { result.replaces(held) }
  }

  found: read Note? = notes.by_title.get(title)
  var seen = Counts {}
  if found is some(note) {
    for version in note.versions { seen.raise_all(version.seen) }
  }

  seen.raise(author, seen.of(author) + 1)
  var next = Version { author, seen, text }
  if next.text is some(written) {
    // A fresh start has no lineage, whatever its reason.
    next.lineage = lineage_of(found, written, next) catch _ { none }
  }

  next
}

// Compares the next version's text with the one that's shown, or fails with the reason not to.
fn lineage_of(found: read Note?, text: Str, next: Version) -> Lineage {
  note = found else fail Afresh.new_note
  first = note.versions.first() else fail Afresh.new_note
  if lines.is_too_long(text) { fail Afresh.too_long }
  for version in note.versions {
    held = version.text else fail Afresh.after_deletion
    if lines.is_too_long(held) { fail Afresh.too_long }
  }

  shown = if note.versions.size == 1 { first.lines() } else { merged_lines(note) }
  Lineage.of(first.start(), lines.rewrite(shown, text, next.stamp()), next.seen)
}

fn merged_lines(note: Note) -> List<Line> {
  if note.versions.all(rival => rival.text == note.versions[0].text) {
    fail Afresh.identical_rivals
  }

  merged = merging.merge(note.rivals()) catch _ { fail Afresh.conflict }
  if merged.size > comparison.max_lines { fail Afresh.too_long }
  merged
}
