// Why notes that were read back from a file are as good as those that were written.
part of notes

pub proof fn equal_notes_match(first: Notes, second: Notes) {
  require first == second

  claim first.matches(second)
  claim if second.is_tidy() { first.is_tidy() }

  prove every title: Text {
    if first.by_title.has(title) and second.by_title.has(title) {
      first.by_title[title].matches(second.by_title[title])
    }
  } by {
    equal_versions_match(first.by_title[title], second.by_title[title])
  }
}

pub proof fn copies_are_seen(title: Text) {
  claim every notes: Notes {
    every version: Version {
      if notes.has_copy(title, version) { notes.has_seen(title, version) }
    }
  }
}

spec fn Note.matches(self, other: Note) -> Bool {
  (if other.is_tidy() { @is_tidy() }) and every version: Version {
    @has_copy(version) == other.has_copy(version) and @has_seen(version) == other.has_seen(version)
  }
}

spec fn Note.has_copy(self, version: Version) -> Bool {
  any held in @versions { held == version }
}

proof fn equal_versions_match(first: Note, second: Note) {
  require first == second

  claim first.matches(second)

  prove first.versions.size == second.versions.size
  prove every i in 0..first.versions.size { first.versions[i] == second.versions[i] }
  prove every i in 0..first.versions.size {
    is_at_least(first.versions[i].seen, second.versions[i].seen)
      and is_at_least(second.versions[i].seen, first.versions[i].seen)
  }

  spec ours = first.versions
  spec theirs = second.versions
  prove every i in 0..ours.size {
    every j in 0..ours.size {
      if second.is_tidy() and is_at_least(ours[i].seen, ours[j].seen) { ours[i] == ours[j] }
    }
  } by {
    prove is_at_least(theirs[i].seen, theirs[j].seen)
    prove theirs[i] == theirs[j]
    copies_are_equal(ours[i], theirs[i], theirs[j], ours[j])
  }
}

pub proof fn copies_are_equal(a: Version, b: Version, c: Version, d: Version) {
  require a == b, b == c, d == c

  claim a == d
}

// If the second has all the first's titles, and no more of them, then it has no others.
proof fn as_many_titles(first: Notes, second: Notes) {
  claim if first.by_title.size == second.by_title.size
      and every title, _ in first.by_title { second.by_title.has(title) } {
    every title, _ in second.by_title { first.by_title.has(title) }
  }

  if every title, _ in first.by_title { second.by_title.has(title) } {
    pigeonhole(first.by_title.keys(), title => title, second.by_title.keys())
  }
}
