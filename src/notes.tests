fn Notes.write(edit self, author: Str, take text: Text?) {
  @add("list", @next_version("list", author, text))
}

fn Notes.texts(self) -> List<Text> { @wordings("list").map(wording => copy wording.text) }

fn merged(first: Notes, second: Notes) -> Notes {
  var both = copy first
  both.merge(second)
  both
}

fn edited(before: Notes, author: Str, take text: Text?) -> Notes {
  var after = copy before
  after.write(author, text)
  after
}

test "an edit replaces the text that it saw, whichever arrives first" {
  first = edited(Notes {}, "phone", "milk")
  second = edited(first, "laptop", "eggs")
  expect merged(first, second).texts() == ["eggs"]
  expect merged(second, first).texts() == ["eggs"]
}

test "edits that didn't see each other are both kept, until one sees both" {
  both = merged(edited(Notes {}, "phone", "milk"), edited(Notes {}, "laptop", "eggs"))
  expect both.texts() == ["eggs", "milk"]
  expect merged(both, edited(both, "tablet", "tea")).texts() == ["tea"]
}

test "the same text from two devices is no conflict" {
  both = merged(edited(Notes {}, "phone", "milk"), edited(Notes {}, "laptop", "milk"))
  expect both.wordings("list") == [Wording { author: "laptop", text: "milk" }]
}

test "a deletion only removes the text that it saw" {
  first = edited(Notes {}, "phone", "milk")
  deleted = edited(first, "laptop", none)
  expect merged(deleted, first).shown().is_empty()
  expect merged(deleted, edited(first, "phone", "eggs")).texts() == ["eggs"]
}

test "an empty text isn't a deletion" { expect edited(Notes {}, "phone", "").texts() == [""] }

type Author = a | b | c
type Step = write(Author, Text?) | send(Author, Author)

test "merging gives the same notes in any order, and again" (steps: List<Step>) {
  var held = List.filled(3, Notes {})
  for step in steps {
    match step {
      :write(author, text) => held[Int(author)].write(author.name, text)
      :send(from, to) => held[Int(to)] = merged(held[Int(to)], held[Int(from)])
    }
  }

  all = merged(merged(held[0], held[1]), held[2])
  expect merged(held[2], merged(held[1], held[0])).shown() == all.shown()
  expect merged(all, held[1]) == all
  expect merged(Notes {}, all) == all
}
