fn first() -> Stamp { Stamp { author: "phone", number: 1 } }
fn second() -> Stamp { Stamp { author: "laptop", number: 1 } }

expect split("").is_empty()
expect split("\n") == ["", ""]
expect split("a\r\nb\n") == ["a\r", "b", ""]

expect not is_too_long("\n".repeat(1999)) and is_too_long("\n".repeat(2000))

test "a write's lines spell exactly its text" (before: List<Text>, after: List<Text>) {
  text = after.join("\n")
  expect text_of(afresh(text, first())) == text

  // A longer one always starts afresh.
  if not is_too_long(before.join("\n")) and not is_too_long(text) {
    expect text_of(rewrite(afresh(before.join("\n"), first()), text, second())) == text
  }
}

test "a line that's kept or changed is still the same line" {
  before = afresh("milk\neggs\ntea", first())
  expect rewrite(before, "oat milk\ntea\njam", second()) == [
    Line { id: before[0].id, words: "oat milk", written_by: [second()] },
    before[2],
    added("jam", 2, second()),
  ]
}

test "a write over one blank line adds its lines, since it saw an empty text" {
  expect rewrite([added("", 1, first())], "milk", second()) == afresh("milk", second())
}
