// All the edits that have been made in a run, and why their version vectors can be trusted. Like
// the ledger, this is only for proofs.
import ../counts { is_at_least }
import ../notes { Notes, Version, copies_are_equal }

pub data Edit { title: Text, version: Version }

pub spec fn was_made(edits: [Edit], title: Text, version: Version) -> Bool {
  any made in edits { made.title == title and made.version == version }
}

// Each version in the notes is one that somebody made.
pub spec fn are_genuine(notes: Notes, edits: [Edit]) -> Bool {
  every title: Text {
    every version: Version {
      if notes.has_copy(title, version) { was_made(edits, title, version) }
    }
  }
}

// Which of its author's edits of the note this is.
spec fn number(version: Version) -> Int { version.seen.of(version.author) }

// A version that counts another has seen all that that one had, and no two have the same counts.
spec fn fit_together(first: Version, second: Version) -> Bool {
  (if first.seen.of(second.author) >= number(second) { is_at_least(first.seen, second.seen) })
    and if is_at_least(first.seen, second.seen) {
      first.replaces(second) or identical(first, second)
    }
}

spec fn counts_real_edits(counter: Edit, edits: [Edit]) -> Bool {
  every device, count in counter.version.seen.by_device {
    any made in edits {
      made.title == counter.title
        and made.version.author == device
        and number(made.version) >= count
    }
  }
}

pub spec fn are_consistent(edits: [Edit]) -> Bool {
  opaque
  every first in edits {
    number(first.version) >= 1 and counts_real_edits(first, edits) and every second in edits {
      if first.title == second.title { fit_together(first.version, second.version) }
    }
  }
}

// The notes belong to a device that hasn't forgotten any edit of its own.
pub spec fn are_notes_of(notes: Notes, author: Text, edits: [Edit]) -> Bool {
  are_genuine(notes, edits) and every made in edits {
    if made.version.author == author { notes.has_seen(made.title, made.version) }
  }
}

// A new version replaces an earlier one just if its device had seen that.
pub proof fn a_new_edit_fits(edits: [Edit], notes: Notes, next: Version, earlier: Edit) {
  require are_consistent(edits), are_notes_of(notes, next.author, edits)
  require notes.leads_to(earlier.title, next), any made in edits { identical(made, earlier) }

  claim next.replaces(earlier.version) == notes.has_seen(earlier.title, earlier.version)
  claim fit_together(next, earlier.version), fit_together(earlier.version, next)

  spec title = earlier.title
  spec was = earlier.version
  prove notes.records(title, next.author, was.seen.of(next.author))
  if next.seen.of(was.author) >= number(was) and was.author != next.author {
    if notes.by_title[title].versions.first_where(held => held.seen.of(was.author) >= number(was))
        is some(held) {
      made_versions_fit(edits, title, held, was)
    }
  }
}

pub proof fn edits_stay_consistent(edits: [Edit], notes: Notes, next: Edit) {
  require are_consistent(edits),
    are_notes_of(notes, next.version.author, edits),
    notes.leads_to(next.title, next.version)

  claim are_consistent(edits + [next])

  prove every earlier in edits {
    if earlier.title == next.title {
      fit_together(next.version, earlier.version) and fit_together(earlier.version, next.version)
    }
  } by {
    a_new_edit_fits(edits, notes, next.version, earlier)
  }

  prove every device, count in next.version.seen.by_device {
    if device != next.version.author {
      any made in edits {
        made.title == next.title and made.version.author == device and number(made.version) >= count
      }
    }
  } by {
    a_count_is_real(edits, notes, next.title, device, count)
  }
}

proof fn a_count_is_real(edits: [Edit], notes: Notes, title: Text, device: Text, count: Int) {
  require are_consistent(edits),
    are_genuine(notes, edits),
    count >= 1,
    notes.records(title, device, count)

  claim any made in edits {
    made.title == title and made.version.author == device and number(made.version) >= count
  }

  if notes.by_title[title].versions.first_where(held => held.seen.of(device) >= count)
      is some(held) {
    if edits.first_where(made => made.title == title and made.version == held) is some(counter) {
      prove counts_real_edits(counter, edits) and counter.version.seen.of(device) >= count
    }
  }
}

// The notes have exactly this version, or a later one that replaces it.
pub spec fn survives_in(notes: Notes, title: Text, version: Version) -> Bool {
  notes.has_copy(title, version)
    or any later: Version { notes.has_copy(title, later) and later.replaces(version) }
}

// Notes combine by counts alone. That's safe because no other text ever has the same counts.
pub proof fn what_was_seen_survives(edits: [Edit], notes: Notes, title: Text, version: Version) {
  require are_consistent(edits),
    are_genuine(notes, edits),
    was_made(edits, title, version),
    notes.has_seen(title, version)

  claim survives_in(notes, title, version)

  if notes.by_title[title].versions.first_where(held => is_at_least(held.seen, version.seen))
      is some(held) {
    made_versions_fit(edits, title, held, version)
  }
}

// This is `fit_together`, for copies of the versions that were made.
proof fn made_versions_fit(edits: [Edit], title: Text, first: Version, second: Version) {
  require are_consistent(edits), was_made(edits, title, first), was_made(edits, title, second)

  claim if first.seen.of(second.author) >= number(second) { is_at_least(first.seen, second.seen) }
  claim if is_at_least(first.seen, second.seen) { first.replaces(second) or first == second }

  if edits.first_where(made => made.title == title and made.version == first) is some(one)
      and edits.first_where(made => made.title == title and made.version == second) is some(other) {
    prove fit_together(one.version, other.version)
    prove every device: Text { one.version.seen.of(device) == first.seen.of(device) }
    prove every device: Text { other.version.seen.of(device) == second.seen.of(device) }
    prove is_at_least(first.seen, second.seen) == is_at_least(one.version.seen, other.version.seen)
    prove is_at_least(second.seen, first.seen) == is_at_least(other.version.seen, one.version.seen)
    if identical(one.version, other.version) {
      copies_are_equal(first, one.version, other.version, second)
    }
  }
}

// Tidy notes hold a version that they've seen, until they see one that replaces it.
pub proof fn just_the_latest_are_held(edits: [Edit], notes: Notes, title: Text, version: Version) {
  require are_consistent(edits), are_genuine(notes, edits), notes.is_tidy()

  claim if was_made(edits, title, version) and notes.has_seen(title, version) {
    survives_in(notes, title, version)
  }

  claim every later: Version {
    if notes.has_seen(title, later) and later.replaces(version) {
      not notes.has_copy(title, version)
    }
  }

  if was_made(edits, title, version) and notes.has_seen(title, version) {
    what_was_seen_survives(edits, notes, title, version)
  }

  prove every later: Version {
    if notes.has_seen(title, later) and later.replaces(version) {
      not notes.has_copy(title, version)
    }
  } by {
    spec versions = notes.by_title[title].versions
    if versions.first_where(held => is_at_least(held.seen, later.seen)) is some(newer)
        and versions.first_where(held => held == version) is some(older) {
      prove every device: Text { older.seen.of(device) == version.seen.of(device) }
      prove is_at_least(newer.seen, older.seen)
      prove newer == older
      prove every device: Text { older.seen.of(device) == newer.seen.of(device) }
    }
  }
}
