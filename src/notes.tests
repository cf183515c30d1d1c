import ./views
import ./writing

fn Notes.write(edit self, author: Str, take text: Text?) {
  @add("list", writing.next_version(self, "list", author, text))
}

fn Notes.texts(self) -> List<Text> {
  views.wordings_of(self, "list").map(wording => copy wording.text)
}

// Other modules' tests use these two as well.
pub fn combined(first: Notes, second: Notes) -> Notes {
  var both = copy first
  both.add_all(second)
  both
}

pub fn edited(before: Notes, author: Str, take text: Text?) -> Notes {
  var after = copy before
  after.write(author, text)
  after
}

test "an edit replaces the text that it saw, whichever arrives first" {
  first = edited(Notes {}, "phone", "milk")
  second = edited(first, "laptop", "eggs")
  expect combined(first, second).texts() == ["eggs"]
  expect combined(second, first).texts() == ["eggs"]
}

test "edits that didn't see each other are both kept, until one sees both" {
  both = combined(edited(Notes {}, "phone", "milk"), edited(Notes {}, "laptop", "eggs"))
  expect both.texts() == ["eggs", "milk"]
  expect combined(both, edited(both, "tablet", "tea")).texts() == ["tea"]
}

test "a deletion only removes the text that it saw" {
  first = edited(Notes {}, "phone", "milk")
  deleted = edited(first, "laptop", none)
  expect views.shown(combined(deleted, first)).is_empty()
  expect combined(deleted, edited(first, "phone", "eggs")).texts() == ["eggs"]
}

test "an empty text isn't a deletion" { expect edited(Notes {}, "phone", "").texts() == [""] }

type Author = a | b | c
type Step = write(Author, Text?) | send(Author, Author)

test "combining gives the same notes in any order, and again" (steps: List<Step>) {
  var held = List.filled(3, Notes {})
  for step in steps {
    match step {
      :write(author, text) => held[Int(author)].write(author.name, text)
      :send(from, to) => held[Int(to)] = combined(held[Int(to)], held[Int(from)])
    }
  }

  all = combined(combined(held[0], held[1]), held[2])
  expect views.shown(combined(held[2], combined(held[1], held[0]))) == views.shown(all)
  expect combined(all, held[1]) == all
  expect combined(Notes {}, all) == all
}
