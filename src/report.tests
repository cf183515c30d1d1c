test "any quoted text reads back, and only unsafe characters get extra escapes" (text: Text) {
  expect json.unquote(quote(text)) == text
  if not text.char_list().any(char => char.is_unsafe_to_print()) {
    expect quote(text) == json.quote(text)
  }
}

expect quote("\u{10fe80}") == `"\udbff\ude80"`
