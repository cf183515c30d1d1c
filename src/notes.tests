import random
import ./model { ChangeFile, Model }
import ./revisions { outcomes, revised }
import ./views
import ./writing

fn Notes.write(edit self, author: Str, take text: Text?) {
  @add("list", writing.next_version(self, "list", author, text))
}

fn Notes.texts(self) -> List<Text> {
  views.wordings_of(self, "list").map(wording => copy wording.text)
}

// Other modules' tests use these two as well.
pub fn combined(first: Notes, second: Notes) -> Notes {
  var both = copy first
  both.add_all(second)
  both
}

pub fn edited(before: Notes, author: Str, take text: Text?) -> Notes {
  var after = copy before
  after.write(author, text)
  after
}

test "an edit replaces the text that it saw, whichever arrives first" {
  first = edited(Notes {}, "phone", "milk")
  second = edited(first, "laptop", "eggs")
  expect combined(first, second).texts() == ["eggs"]
  expect combined(second, first).texts() == ["eggs"]
}

test "edits that didn't see each other are both kept, until one sees both" {
  both = combined(edited(Notes {}, "phone", "milk"), edited(Notes {}, "laptop", "eggs"))
  expect both.texts() == ["eggs", "milk"]
  expect combined(both, edited(both, "tablet", "tea")).texts() == ["tea"]
}

test "the same text from two devices is no conflict" {
  both = combined(edited(Notes {}, "phone", "milk"), edited(Notes {}, "laptop", "milk"))
  expect views.wordings_of(both, "list") == [views.Wording { author: "laptop", text: "milk" }]
}

test "a deletion only removes the text that it saw" {
  first = edited(Notes {}, "phone", "milk")
  deleted = edited(first, "laptop", none)
  expect views.shown(combined(deleted, first)).is_empty()
  expect combined(deleted, edited(first, "phone", "eggs")).texts() == ["eggs"]
}

test "an empty text isn't a deletion" { expect edited(Notes {}, "phone", "").texts() == [""] }

type Author = a | b | c
type Step = write(Author, Text?) | send(Author, Author)

test "combining gives the same notes in any order, and again" (steps: List<Step>) {
  var held = List.filled(3, Notes {})
  for step in steps {
    match step {
      :write(author, text) => held[Int(author)].write(author.name, text)
      :send(from, to) => held[Int(to)] = combined(held[Int(to)], held[Int(from)])
    }
  }

  all = combined(combined(held[0], held[1]), held[2])
  expect views.shown(combined(held[2], combined(held[1], held[0]))) == views.shown(all)
  expect combined(all, held[1]) == all
  expect combined(Notes {}, all) == all
}

// Each edit travels by itself, so a device may get any of them, in any order. Returns how often a
// device showed a merge.
fn run_against_the_model(seed: Int, device_count: Int) -> Int {
  names = ["phone", "Watch", "laptop", "tablet", "desk"]
  var rng = random.new(seed), model = Model.new(), merges = 0
  var held = List.filled(device_count, Notes {}), sent = List<(ChangeFile, Version)>()
  for step in 0..60 {
    at = rng.below(device_count)
    name = names[at]
    if step == 0 or (not views.shown(held[at]).is_empty() and rng.below(5) < 2) {
      text = revised(model.shown_by(name).get("list"), edit rng)
      is_deletion = step > 0 and rng.below(40) == 0
      if is_deletion { model.delete(name, "list") } else { model.write(name, "list", text) }
      version = writing.next_version(held[at], "list", name, if is_deletion { none } else { text })
      held[at].add("list", version)
      model.upload((copy name, step))
      sent.push(((copy name, step), version))
    } else {
      (file, version) = sent[sent.size - 1 - rng.below(min(sent.size, 6))]
      held[at].add("list", version)
      model.download(name, [file])
    }

    expect outcomes(held[at]) == model.shown_by(name)
    if views.view_of(held[at], "list") is some(:merged(_, _)) { merges += 1 }
  }

  // Rule 11: the order of arrival makes no difference, even to what the next write saves.
  var forward = Notes {}, shuffled = Notes {}
  for (_, version) in sent { forward.add("list", version) }
  rng.shuffle(edit sent)
  for (_, version) in sent { shuffled.add("list", version) }
  expect views.shown(shuffled) == views.shown(forward)
  expect writing.next_version(shuffled, "list", "new", "tea")
    == writing.next_version(forward, "list", "new", "tea")
  merges
}

test "devices that revise a note show what the model does, in whatever order edits arrive" {
  set_time_limit(120s)
  device_count = each(2..=5)
  var merges = 0
  for seed in 0..400 { merges += run_against_the_model(seed, device_count) }
  expect merges >= 1000
}

// Each device makes up to three writes over the same text, which has few lines and repeats some.
// Returns whether they merge.
fn rivals_against_the_model(seed: Int, rival_count: Int) -> Bool {
  words = ["", "milk", "eggs", "tea"]
  var rng = random.new(seed), model = Model.new(), all = Notes {}
  text = List.filled_by(1 + rng.below(6), _ => words[rng.below(words.size)]).join("\n")
  base = edited(Notes {}, "desk", text)
  model.write("desk", "list", text)
  model.upload(("desk", 1))
  for name in ["phone", "Watch", "laptop"][..rival_count] {
    var held = copy base
    model.download(name, [("desk", 1)])
    for _ in 0..=rng.below(3) {
      next = revised(model.shown_by(name).get("list"), edit rng)
      held.write(name, next)
      model.write(name, "list", next)
    }

    all.add_all(held)
    model.upload((copy name, 1))
    model.download("desk", [(copy name, 1)])
  }

  expect outcomes(all) == model.shown_by("desk")
  views.view_of(all, "list") is some(:merged(_, _))
}

test "short rivals that repeat and remove lines conflict just when the model's do" {
  set_time_limit(120s)
  rival_count = each(2, 3)
  var merges = 0
  for seed in 0..10_000 {
    if rivals_against_the_model(seed, rival_count) { merges += 1 }
  }

  expect merges >= 3000
}

test "identical rivals merge like any others beside one that differs" {
  first = edited(Notes {}, "a", "milk")
  both = combined(edited(first, "a", "milk\ntea"), edited(first, "b", "milk\ntea"))
  expect views.view_of(both, "list") == :plain("milk\ntea")
  expect views.view_of(combined(both, edited(first, "c", "oat milk")), "list")
    == :merged("oat milk\ntea\ntea", ["a", "b", "c"])
}
