// What the user sees of a set of notes: each is one plain text, a merge or a conflict.
import ./lines
import ./merging
import ./notes { Notes }

// A whole text, and the device that wrote it.
pub data Wording { author: Text, text: Text }

// A merge is worked out when it's needed, and is never saved or sent.
pub type View = plain(Text) | merged(Text, writers: List<Text>) | conflict(List<Wording>)

// A note has no wordings if it's deleted or unknown, and several if it has rivals that differ.
pub fn wordings_of(notes: Notes, title: Str) -> List<Wording> {
  // The user sees just the texts of the note's versions, exactly as they are.
  claim every text: Text {
    result.any(wording => wording.text == text) == notes.has_text(title, text)
  }

  // Each is shown once, with a device that wrote it.
  claim every j in 0..result.size {
    every i in 0..j { result[i].text != result[j].text }
  }

  claim every wording in result {
    notes.by_title.get(title) is some(held) and any version in held.versions {
      version.author == wording.author and version.text == wording.text
    }
  }

  note = notes.by_title.get(title) else return []
  var wordings = List<Wording>()
  by_author = note.versions.sorted_by(version => version.author[..])
  for at, version in by_author {
    invariant every i in 0..at {
      if by_author[i].text is some(done) {
        any wording in wordings { wording.text == done }
      }
    }

    text = version.text else continue
    if not wordings.any(held => held.text == text) {
      wordings.push(Wording { author: version.author, text })
    }
  }

  wordings
}

// Returns none if the note is deleted or unknown.
pub fn view_of(notes: Notes, title: Str) -> View? {
  claim (result is not none) == notes.shows(title)
  claim if result is some(view) { appears_as(notes, title, view) }
  claim if result is some(view) { view is :plain(_) or has_texts_that_differ(notes, title) }

  wordings = wordings_of(notes, title)
  if wordings.is_empty() { return none }
  if wordings is [only] { return :plain(only.text) }
  prove notes.has_text(title, wordings[0].text) and notes.has_text(title, wordings[1].text)
  rivals = notes.by_title[title].rivals()
  merged = merging.merge(rivals) catch _ { return :conflict(wordings) }
  :merged(lines.text_of(merged), rivals.map(rival => copy rival.author))
}

// The view has just the note's texts, or else what they merge to, which is made of their own lines.
pub spec fn appears_as(notes: Notes, title: Text, view: View) -> Bool {
  match view {
    :plain(only) => every text: Text { (text == only) == notes.has_text(title, text) }
    :merged(text, _) => notes.by_title.get(title) is some(note)
      and merging.merge(note.rivals()) returns merged
      and text == lines.text_of(merged)
      and every line in merged {
        any held in note.versions { held.has_line(line.words) }
      }
    :conflict(wordings) => every text: Text {
      wordings.any(wording => wording.text == text) == notes.has_text(title, text)
    }
  }
}

pub spec fn has_texts_that_differ(notes: Notes, title: Text) -> Bool {
  any first: Text {
    any second: Text {
      first != second and notes.has_text(title, first) and notes.has_text(title, second)
    }
  }
}

// The notes as the user sees them, in order of their titles.
pub fn shown(notes: Notes) -> List<(Text, View)> {
  // Every text is shown under its own title, whole or merged, and nothing else is.
  claim every title: Text {
    every text: Text {
      if notes.has_text(title, text) {
        any entry in result { entry.0 == title }
      }
    }
  }

  claim every entry in result { appears_as(notes, entry.0, entry.1) }

  // A lone text, or identical rivals, are never shown as a merge or a conflict.
  claim every entry in result {
    entry.1 is :plain(_) or has_texts_that_differ(notes, entry.0)
  }

  // A deleted note isn't shown at all.
  claim every entry in result { notes.shows(entry.0) }

  var entries = List<(Text, View)>()
  titles = notes.by_title.keys().sorted()
  for at, title in titles {
    invariant every i in 0..at {
      every text: Text {
        if notes.has_text(titles[i], text) {
          any entry in entries { entry.0 == titles[i] }
        }
      }
    }

    if view_of(notes, title) is some(view) { entries.push((title, view)) }
  }

  entries
}
