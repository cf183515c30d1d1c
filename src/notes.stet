// A set of notes, and which of a note's versions replaces which. Sets combine the same way in any
// order and however often, so files may arrive late, twice or inside a snapshot.
part proofs/copies

import ./counts { Counts, is_at_least }
import ./lineage { Lineage }
import ./lines { Line, Stamp, is_line_of }

// What one edit made of a note. A deletion is a version too, so that a note can only go away
// because someone deleted it.
pub data Version {
  author: Text,
  seen: Counts,              // the edits of this note that its author knew of, including this one
  text: Text?,               // none for a deletion
  lineage: Lineage? = none,  // none for a deletion or a fresh start
}

pub fn Version.stamp(self) -> Stamp { Stamp { author: @author, number: @seen.of(@author) } }

// The fresh start that it goes back to.
pub fn Version.start(self) -> Stamp {
  if @lineage is some(known) { known.fresh_start(@seen) } else { @stamp() }
}

pub spec fn Version.has_line(self, words: Text) -> Bool {
  @text is some(text) and is_line_of(words, text)
}

pub fn Version.lines(self) -> List<Line> {
  claim every line in result { @has_line(line.words) }

  text = @text else return []
  if @lineage is some(known) { known.lines(text, @seen) } else { lines.afresh(text, @stamp()) }
}

pub spec fn Version.replaces(self, other: Version) -> Bool {
  is_at_least(@seen, other.seen) and not is_at_least(other.seen, @seen)
}

// A note has several versions if they were written without knowledge of each other.
pub data Note { versions: List<Version> = [] }

pub data Notes { by_title: Map<Text, Note> = Map() }

// The note has exactly this version, or a later one whose author had seen it.
pub spec fn Note.accounts_for(self, version: Version) -> Bool {
  any held in @versions {
    identical(held, version)
      or (is_at_least(held.seen, version.seen) and not is_at_least(version.seen, held.seen))
  }
}

pub spec fn Notes.accounts_for(self, earlier: Notes) -> Bool {
  every title, was in earlier.by_title {
    every version in was.versions {
      @by_title.get(title) is some(note) and note.accounts_for(version)
    }
  }
}

pub spec fn Notes.holds(self, title: Text, version: Version) -> Bool {
  @by_title.get(title) is some(note) and any held in note.versions { identical(held, version) }
}

// Unlike `holds`, this is known to survive a trip through a file.
pub spec fn Notes.has_copy(self, title: Text, version: Version) -> Bool {
  @by_title.get(title) is some(note) and note.has_copy(version)
}

// Unlike `==`, this ignores the order of a note's versions, which is the order in which they
// reached a device.
pub fn Notes.is_same_as(self, other: Notes) -> Bool {
  claim if self == other { result }
  claim every title: Text {
    every version: Version {
      if result { @has_copy(title, version) == other.has_copy(title, version) }
    }
  }

  proof as_many_titles(self, other)
  @by_title.size == other.by_title.size and @by_title.all((title, note) => {
    other.by_title.get(title) is some(theirs) and note.is_same_as(theirs)
  })
}

fn Note.is_same_as(self, other: Note) -> Bool {
  claim result == every version: Version { @has_copy(version) == other.has_copy(version) }

  if self == other { return true }

  @versions.all(version => other.versions.has(version))
    and other.versions.all(version => @versions.has(version))
}

// Both have the same versions of every note.
pub spec fn Notes.matches(self, other: Notes) -> Bool {
  every title: Text {
    every version: Version {
      @has_copy(title, version) == other.has_copy(title, version)
        and @has_seen(title, version) == other.has_seen(title, version)
    }
  }
}

// A version of this note records all the edits that this one does, so it's this one or a later one.
pub spec fn Notes.has_seen(self, title: Text, version: Version) -> Bool {
  @by_title.get(title) is some(note) and note.has_seen(version)
}

spec fn Note.has_seen(self, version: Version) -> Bool {
  any held in @versions { is_at_least(held.seen, version.seen) }
}

pub spec fn Notes.has_seen_all(self, other: Notes) -> Bool {
  every title: Text {
    every version: Version {
      if other.has_seen(title, version) { @has_seen(title, version) }
    }
  }
}

pub spec fn Notes.has_added(self, before: Notes, title: Text, added: Version) -> Bool {
  @has_seen_all(before) and @has_seen(title, added) and every other: Text {
    every version: Version {
      if @has_copy(other, version) {
        before.has_copy(other, version) or (other == title and added == version)
      }
    }
  }
}

pub spec fn Notes.combines(self, first: Notes, second: Notes) -> Bool {
  @has_seen_all(first) and @has_seen_all(second) and every title: Text {
    every version: Version {
      if @has_copy(title, version) {
        first.has_copy(title, version) or second.has_copy(title, version)
      }
    }
  }
}

// No version is kept beside one that has replaced it.
pub spec fn Notes.is_tidy(self) -> Bool {
  every _, note in @by_title { note.is_tidy() }
}

spec fn Note.is_tidy(self) -> Bool {
  every first in @versions {
    every second in @versions {
      if is_at_least(first.seen, second.seen) { first == second }
    }
  }
}

fn Note.add(edit self, version: Version) {
  claim every earlier: Version {
    if (old self).accounts_for(earlier) { @accounts_for(earlier) }
  }

  claim every other: Version {
    @has_seen(other) == ((old self).has_seen(other) or is_at_least(version.seen, other.seen))
  }

  claim if (old self).is_tidy() { @is_tidy() }

  if @versions.any(held => held.seen.includes(version.seen)) { return }
  @versions.retain(held => not version.seen.includes(held.seen))
  @versions.push(version)
}

pub fn Notes.add(edit self, title: Str, version: Version) {
  claim every earlier: Notes {
    if (old self).accounts_for(earlier) { @accounts_for(earlier) }
  }

  claim every other: Text {
    every held: Version {
      if @holds(other, held) {
        (old self).holds(other, held) or (other == title and identical(held, version))
      }
    }
  }

  claim every other: Text {
    every seen: Version {
      @has_seen(other, seen)
        == ((old self).has_seen(other, seen)
          or (other == title and is_at_least(version.seen, seen.seen)))
    }
  }

  claim if (old self).is_tidy() { @is_tidy() }

  claim every other: Text {
    other == title or identical(@by_title.get(other), (old @by_title).get(other))
  }

  claim (old self).has_seen(title, version) or @holds(title, version)

  claim @has_added(old self, title, version)

  @by_title.get_or_insert(title, Note {}).add(version)
}

pub fn Notes.add_all(edit self, other: Notes) {
  // Each version stays, or gives way to a later edit that had seen it.
  claim @accounts_for(old self)

  // No version is made up, altered or moved to another note.
  claim every title: Text {
    every version: Version {
      if @holds(title, version) {
        (old self).holds(title, version) or other.holds(title, version)
      }
    }
  }

  // Each version that comes in is kept too, unless one that has seen it is.
  claim every title: Text {
    every version: Version {
      @has_seen(title, version)
        == ((old self).has_seen(title, version) or other.has_seen(title, version))
    }
  }

  claim @combines(old self, other)

  // A text that was replaced doesn't stay, or come back.
  claim if (old self).is_tidy() { @is_tidy() }

  for title, note in other.by_title {
    invariant every done: Text {
      every version: Version {
        @has_seen(done, version)
          == ((old self).has_seen(done, version)
            or (not _rest.has(done) and other.has_seen(done, version)))
      }
    }

    spec before = self
    for at, version in note.versions {
      invariant every done: Text {
        every seen: Version {
          @has_seen(done, seen)
            == (before.has_seen(done, seen)
              or (done == title
                and any i in 0..at { is_at_least(note.versions[i].seen, seen.seen) }))
        }
      }

      @add(title, version)
    }
  }
}

// The versions of this note record at least `count` of the device's edits.
pub spec fn Notes.records(self, title: Text, device: Text, count: Int) -> Bool {
  count <= 0
    or (@by_title.get(title) is some(note)
      and any held in note.versions { count <= held.seen.of(device) })
}

// The version is a new edit by its author, and has seen all that's held here and nothing else.
pub spec fn Notes.leads_to(self, title: Text, next: Version) -> Bool {
  not @records(title, next.author, next.seen.of(next.author))
    and (every held: Version {
      if @has_seen(title, held) { is_at_least(next.seen, held.seen) }
    })
    and every device: Text {
      @records(title, device, next.seen.of(device) - if device == next.author { 1 } else { 0 })
    }
}

// In order of their authors' names, so that it makes no difference which arrived first.
pub fn Note.rivals(self) -> List<Version> {
  @versions.filter(version => version.text is not none).sorted_by(version => version.author[..])
}

pub spec fn Notes.has_text(self, title: Text, text: Text) -> Bool {
  @by_title.get(title) is some(note) and any held in note.versions { held.text == text }
}

pub spec fn Notes.shows(self, title: Text) -> Bool {
  @by_title.get(title) is some(note) and any held in note.versions { held.text is not none }
}
