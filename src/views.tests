import random
import ./model { ChangeFile, Model }
import ./notes { Version, combined, edited }
import ./revisions { outcomes, revised }
import ./writing

test "the same text from two devices is no conflict" {
  both = combined(edited(Notes {}, "phone", "milk"), edited(Notes {}, "laptop", "milk"))
  expect wordings_of(both, "list") == [Wording { author: "laptop", text: "milk" }]
}

test "identical rivals merge like any others beside one that differs" {
  first = edited(Notes {}, "a", "milk")
  both = combined(edited(first, "a", "milk\ntea"), edited(first, "b", "milk\ntea"))
  expect view_of(both, "list") == :plain("milk\ntea")
  expect view_of(combined(both, edited(first, "c", "oat milk")), "list")
    == :merged("oat milk\ntea\ntea", ["a", "b", "c"])
}

// Each edit travels by itself, so a device may get any of them, in any order. Returns how often a
// device showed a merge.
fn run_against_the_model(seed: Int, device_count: Int) -> Int {
  names = ["phone", "Watch", "laptop", "tablet", "desk"]
  var rng = random.new(seed), model = Model.new(), merges = 0
  var held = List.filled(device_count, Notes {}), sent = List<(ChangeFile, Version)>()
  for step in 0..60 {
    at = rng.below(device_count)
    name = names[at]
    if step == 0 or (not shown(held[at]).is_empty() and rng.below(5) < 2) {
      text = revised(model.shown_by(name).get("list"), edit rng)
      is_deletion = step > 0 and rng.below(40) == 0
      if is_deletion { model.delete(name, "list") } else { model.write(name, "list", text) }
      version = writing.next_version(held[at], "list", name, if is_deletion { none } else { text })
      held[at].add("list", version)
      model.upload((copy name, step))
      sent.push(((copy name, step), version))
    } else {
      (file, version) = sent[sent.size - 1 - rng.below(min(sent.size, 6))]
      held[at].add("list", version)
      model.download(name, [file])
    }

    expect outcomes(held[at]) == model.shown_by(name)
    if view_of(held[at], "list") is some(:merged(_, _)) { merges += 1 }
  }

  // Rule 11: the order of arrival makes no difference, even to what the next write saves.
  var forward = Notes {}, shuffled = Notes {}
  for (_, version) in sent { forward.add("list", version) }
  rng.shuffle(edit sent)
  for (_, version) in sent { shuffled.add("list", version) }
  expect shown(shuffled) == shown(forward)
  expect writing.next_version(shuffled, "list", "new", "tea")
    == writing.next_version(forward, "list", "new", "tea")
  merges
}

test "devices that revise a note show what the model does, in whatever order edits arrive" {
  set_time_limit(120s)
  device_count = each(2..=5)
  var merges = 0
  for seed in 0..400 { merges += run_against_the_model(seed, device_count) }
  expect merges >= 1000
}

// Each device makes up to three writes over the same text, which has few lines and repeats some.
// Returns whether they merge.
fn rivals_against_the_model(seed: Int, rival_count: Int) -> Bool {
  words = ["", "milk", "eggs", "tea"]
  var rng = random.new(seed), model = Model.new(), all = Notes {}
  text = List.filled_by(1 + rng.below(6), _ => words[rng.below(words.size)]).join("\n")
  base = edited(Notes {}, "desk", text)
  model.write("desk", "list", text)
  model.upload(("desk", 1))
  for name in ["phone", "Watch", "laptop"][..rival_count] {
    var held = copy base
    model.download(name, [("desk", 1)])
    for _ in 0..=rng.below(3) {
      next = revised(model.shown_by(name).get("list"), edit rng)
      held = edited(held, name, next)
      model.write(name, "list", next)
    }

    all.add_all(held)
    model.upload((copy name, 1))
    model.download("desk", [(copy name, 1)])
  }

  expect outcomes(all) == model.shown_by("desk")
  view_of(all, "list") is some(:merged(_, _))
}

test "short rivals that repeat and remove lines conflict just when the model's do" {
  set_time_limit(120s)
  rival_count = each(2, 3)
  var merges = 0
  for seed in 0..10_000 {
    if rivals_against_the_model(seed, rival_count) { merges += 1 }
  }

  expect merges >= 3000
}
