import ./lines { Stamp }
import ./notes { combined, edited }
import ./views

// Why this write would start afresh, or none if it wouldn't.
fn afresh(notes: Notes, text: Str) -> Afresh? {
  next = next_version(notes, "list", "tablet", text)
  _ = lineage_of(notes.by_title.get("list"), text, next) catch reason {
    expect next.start() == next.stamp()
    return reason
  }

  expect next.start() != next.stamp()
  none
}

test "a write goes back to the same fresh start as the text that it saw" {
  first = edited(Notes {}, "phone", "milk")
  third = edited(edited(first, "laptop", ""), "phone", "eggs").by_title["list"].versions[0]
  expect third.start() == Stamp { author: "phone", number: 1 }
}

test "a write starts afresh on no note, a conflict, a deletion's survivor or identical rivals" {
  first = edited(Notes {}, "phone", "milk")
  oat = edited(first, "phone", "oat milk")
  expect afresh(oat, "tea") is none
  expect afresh(Notes {}, "tea") == :new_note
  expect afresh(edited(oat, "phone", none), "tea") == :after_deletion
  expect afresh(combined(oat, edited(first, "laptop", "soy milk")), "tea") == :conflict
  expect afresh(combined(oat, edited(first, "laptop", none)), "tea") == :after_deletion
  expect afresh(combined(oat, edited(first, "laptop", "oat milk")), "tea") == :identical_rivals
}

test "a write starts afresh if the old or new text has over 2,000 lines" {
  (old_count, new_count) = (each(1, 2000, 2001), each(1, 2000, 2001))
  before = edited(Notes {}, "phone", "a{"\n".repeat(old_count - 1)}")
  expect afresh(before, "b{"\n".repeat(new_count - 1)}")
    == if old_count == 2001 or new_count == 2001 { some(Afresh.too_long) } else { none }
}

test "rivals that survive a deletion merge, and the next write starts afresh" {
  first = edited(Notes {}, "phone", "milk\neggs")
  both = combined(edited(first, "phone", "oat milk\neggs"), edited(first, "laptop", "milk"))
  all = combined(both, edited(first, "desk", none))
  expect views.view_of(all, "list") == :merged("oat milk", ["laptop", "phone"])
  expect afresh(all, "tea") == :after_deletion and afresh(both, "tea") is none
}

test "a merge may have over 2,000 lines, and then the next write starts afresh" {
  first = edited(Notes {}, "a", "top")
  count = each(2000, 2001)
  (ours, theirs) = ("\na".repeat(1000), "\nb".repeat(count - 1001))
  both = combined(edited(first, "a", "top{ours}"), edited(first, "b", "top{theirs}"))
  expect views.view_of(both, "list") == :merged("top{ours}{theirs}", ["a", "b"])
  expect afresh(both, "tea") == if count == 2001 { some(Afresh.too_long) } else { none }
}
