fn command(line: Str) -> Command { parse("devices a b\n{line}").remove(1) }

fn message(line: Str) -> Text {
  _ = parse("devices a b\n\n{line}") catch mistake {
    expect mistake.line_number == 3
    return mistake.message
  }

  "no mistake"
}

test "each command is read" {
  expect command("devices c d-2") == :add_devices(["c", "d-2"])
  expect command(`write a "my list" milk`) == :write("a", "my list", "milk")
  expect command("delete b list") == :delete("b", "list")
  expect command("sync a b") == :run(:sync, ["a", "b"])
  expect command("compact a") == :run(:compact, ["a"])
  expect command("start compact b a") == :start(:compact, ["b", "a"])
  expect command("step a") == :step("a", 1)
  expect command("step a 3") == :step("a", 3)
  expect command("finish a") == :finish(["a"])
  expect command("crash a") == :crash("a")
  expect command("fault a put lose-reply")
    == :fault("a", :put, Mishap { fault: :lose_reply, late_by: 10 })
  expect command("fault a get delay 7") == :fault("a", :get, Mishap { fault: :delay, late_by: 7 })
  expect command("faults 100") == :faults(100)
  expect command("lag 4") == :lag(Lag { least: 4, most: 4 })
  expect command("lag 0 9") == :lag(Lag { least: 0, most: 9 })
  expect command("hide changes/a") == :hide("changes/a")
  expect command("unhide") == :unhide
  expect command("calm") == :calm
  expect command("wait 5") == :wait(5)
  expect command("\treport  # a comment") == :report
}

test "blank lines and comments are skipped" { expect parse("\r\n  # one\n#two").is_empty() }

test "any text can be quoted" (title: Text, text: Text) {
  expect command("write a {json.quote(title)} {json.quote(text)}") == :write("a", title, text)
}

test "a mistake is explained, with its line" {
  expect message("snyc a") == `unknown command "snyc"`
  expect message("sync a c") == "unknown device \"c\"; add it with `devices` first"
  expect message("sync") == "expected: sync DEVICE..."
  expect message("write a list two words") == "expected: write DEVICE TITLE TEXT"
  expect message("step a -1") == "expected: step DEVICE [COUNT]"
  expect message("fault a put drop 5").starts_with("expected: fault")
  expect message("devices c c") == "there's already a device called c"
  expect message("devices c/d") == "a device's name needs ASCII letters, digits, - and _ only"
  expect message("faults 101") == "a percentage is a number from 0 to 100"
  expect message("wait 1000000001") == "ticks are a number from 0 to 1000000000"
  expect message("lag 2 1") == "the least lag is more than the most"
  expect message(`write a list "milk\"`) == "a quote isn't closed"
  expect message(`write a "list"milk`) == "a closing quote needs a space after it"
  expect message(`write a list "\q"`) == "a quoted text isn't a JSON string"
}

test "a hide may name a folder, a device in it, and anything below that" {
  folder = each("changes", "snapshots")
  rest = each("", "/", "/a", "/b/", "/a/1", "/a/1/", "/b/7/try-2", "/a/no/such/file", "/a//")
  expect command("hide {folder}{rest}") == :hide("{folder}{rest}")
}

test "a hide of any other folder is refused" {
  folder = each("chnages", "snapshot", "changes2", "Changes", "a", "")
  rest = each("", "/", "/a", "/changes", "/c/1")
  expect message("hide \"{folder}{rest}\"")
    == "unknown folder \"{folder}\"; use changes or snapshots"
}

test "a hide of a device that hasn't been added yet is refused" {
  folder = each("changes", "snapshots")
  (rest, device) = each(("c", "c"), ("c/", "c"), ("ab/1", "ab"), ("A", "A"), ("/", ""), ("/a", ""))
  expect message("hide {folder}/{rest}\ndevices c")
    == "unknown device \"{device}\"; add it with `devices` first"
}

test "half a surrogate pair is refused, and a whole one is read" {
  half = each(`\ud83d`, `\ude00`, `\ude00\ud83d`)
  expect message("write a \"{half}\" milk") == "a quoted text has half a surrogate pair"
  expect command(`write a "\ud83d\ude00" "\\ud83d"`) == :write("a", "\u{1f600}", `\ud83d`)
}

test "no line makes the parser panic" (verb: Verb, before: Text, after: Text) {
  _ = parse("devices a\n{verb.name} a {before} \"{after}") catch _ {}
}
