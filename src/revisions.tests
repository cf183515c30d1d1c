// What the random runs of views.tests and world.tests share.
import random
import ./line_model { Outcome }
import ./notes { Notes }
import ./views

// There are only a few, so that lines repeat and changes agree.
const some_words: List<Text> = ["", "milk", "eggs", "tea", "jam", "tea\r", "bread"]

// A small change to what's shown, of the kind that can merge.
pub fn revised(shown: Outcome?, edit rng: random.Rng) -> Text {
  text = match shown {
    some(:plain(only)) | some(:merged(only, _)) => copy only
    some(:conflict(_)) | none => "milk\neggs\n\ntea\njam"
  }

  var words = text.split('\n').map(line => copy line)
  for _ in 0..1 + rng.below(2) {
    new = some_words[rng.below(some_words.size)]
    match if words.is_empty() { 0 } else { rng.below(8) } {
      0..=2 => words.insert(rng.below(words.size + 1), new)
      3..=5 => _ = words.remove(rng.below(words.size))
      6 => words[rng.below(words.size)] = new
      else => words.swap(rng.below(words.size), rng.below(words.size))
    }
  }

  words.join("\n")
}

// What the program shows, in the model's terms.
pub fn outcomes(notes: Notes) -> Map<Text, Outcome> {
  var found = Map<Text, Outcome>()
  for (title, view) in views.shown(notes) {
    found[title] = match view {
      :plain(text) => :plain(text)
      :merged(text, writers) => :merged(text, writers)
      :conflict(wordings) => :conflict(Set.of(wordings.map(wording => copy wording.text)))
    }
  }

  found
}
