fn Notes.write(edit self, author: Str, take text: Text?) {
  @add("list", @next_version("list", author, text))
}

fn Notes.texts(self) -> List<Text> { @wordings("list").map(wording => copy wording.text) }

fn merged(first: Notes, second: Notes) -> Notes {
  var both = copy first
  both.merge(second)
  both
}

fn edited(before: Notes, author: Str, take text: Text?) -> Notes {
  var after = copy before
  after.write(author, text)
  after
}

test "an edit replaces the text that it saw, whichever arrives first" {
  first = edited(Notes {}, "phone", "milk")
  second = edited(first, "laptop", "eggs")
  expect merged(first, second).texts() == ["eggs"]
  expect merged(second, first).texts() == ["eggs"]
}

test "edits that didn't see each other are both kept, until one sees both" {
  both = merged(edited(Notes {}, "phone", "milk"), edited(Notes {}, "laptop", "eggs"))
  expect both.texts() == ["eggs", "milk"]
  expect merged(both, edited(both, "tablet", "tea")).texts() == ["tea"]
}

test "the same text from two devices is no conflict" {
  both = merged(edited(Notes {}, "phone", "milk"), edited(Notes {}, "laptop", "milk"))
  expect both.wordings("list") == [Wording { author: "laptop", text: "milk" }]
}

test "a deletion only removes the text that it saw" {
  first = edited(Notes {}, "phone", "milk")
  deleted = edited(first, "laptop", none)
  expect merged(deleted, first).shown().is_empty()
  expect merged(deleted, edited(first, "phone", "eggs")).texts() == ["eggs"]
}

test "an empty text isn't a deletion" { expect edited(Notes {}, "phone", "").texts() == [""] }

type Author = a | b | c
type Step = write(Author, Text?) | send(Author, Author)

test "merging gives the same notes in any order, and again" (steps: List<Step>) {
  var held = List.filled(3, Notes {})
  for step in steps {
    match step {
      :write(author, text) => held[Int(author)].write(author.name, text)
      :send(from, to) => held[Int(to)] = merged(held[Int(to)], held[Int(from)])
    }
  }

  all = merged(merged(held[0], held[1]), held[2])
  expect merged(held[2], merged(held[1], held[0])).shown() == all.shown()
  expect merged(all, held[1]) == all
  expect merged(Notes {}, all) == all
}

fn Notes.starts_afresh(self, text: Str) -> Bool {
  next = @next_version("list", "tablet", text)
  next.start() == next.stamp()
}

test "a write goes back to the same fresh start as the text that it saw" {
  first = edited(Notes {}, "phone", "milk")
  third = edited(edited(first, "laptop", ""), "phone", "eggs").by_title["list"].versions[0]
  expect third.start() == Stamp { author: "phone", number: 1 }
}

test "a write starts afresh on no note, a conflict, a deletion's survivor or identical rivals" {
  first = edited(Notes {}, "phone", "milk")
  oat = edited(first, "phone", "oat milk")
  expect not oat.starts_afresh("tea")
  expect Notes {}.starts_afresh("tea") and edited(oat, "phone", none).starts_afresh("tea")
  expect merged(oat, edited(first, "laptop", "soy milk")).starts_afresh("tea")
  expect merged(oat, edited(first, "laptop", none)).starts_afresh("tea")
  expect merged(oat, edited(first, "laptop", "oat milk")).starts_afresh("tea")
}

test "a write starts afresh if the old or new text has over 2,000 lines" {
  (old_count, new_count) = (each(1, 2000, 2001), each(1, 2000, 2001))
  before = edited(Notes {}, "phone", "a{"\n".repeat(old_count - 1)}")
  expect before.starts_afresh("b{"\n".repeat(new_count - 1)}")
    == (old_count == 2001 or new_count == 2001)
}
