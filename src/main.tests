// These tests run the real main on a simulated machine. So do those in cases/, which has a file for
// each subject and uses the helpers here.
import json { quote }
import server/scenarios { CommandResult, run_command, write_file }
import ./report

pub fn with_tool(scene: fn()) { scenarios.run(main, autostart: false, scene) }

pub fn expect_output(arguments: Str, script: Str, output: Str) {
  expect run_command(arguments, input: script) == CommandResult { stdout: "{output}\n" }
}

// The trace of a phone that has made one edit, and compacts on empty storage.
pub const first_compaction = """
  1: phone list -> 0 files
  2: phone put changes/phone/1/try-1 -> done
  3: phone get changes/phone/1/try-1 -> found
  4: phone put snapshots/phone/1/phone=1 -> done
  5: phone get snapshots/phone/1/phone=1 -> found
  6: phone list -> 2 files
  7: phone delete changes/phone/1/try-1 -> done
  """

test "the report has notes, conflicts, missing files, unconfirmed edits and storage"
    with scenarios {
  script = """
    devices phone laptop
    write phone list "milk\\neggs"
    sync phone
    write phone plan hike
    sync phone
    write laptop plan swim
    hide changes/phone/1
    fault laptop put tear
    sync laptop
    delete laptop list
    write phone "to do" ""
    fault phone list delay 99
    start compact phone
    step phone
    """
  output = """
    laptop has no note "list", so it deleted nothing
    == report at tick 13
    phone: 3 notes (its compaction is under way)
      "list" = "milk\\neggs"
      "plan" = "hike"
      "to do" = ""
      unconfirmed edits: "to do"
      missing files: none
      unseen files: changes/laptop/1
    laptop: 1 note
      "plan" has a conflict
        from laptop: "swim"
        from phone: "hike"
      missing files: changes/phone/1
    storage: 4 files, 303 bytes (peak 303 bytes)
      changes/laptop/1/try-1: 43 bytes, damaged
      changes/laptop/1/try-2: 87 bytes
      changes/phone/1/try-1: 89 bytes
      changes/phone/2/try-1: 84 bytes
    network: 1 request still to arrive
    """
  with_tool(() => expect_output("", script, output))
}

test "a trace shows each request, with what went wrong" with scenarios {
  script = """
    devices phone
    write phone list milk
    fault phone put repeat 20
    start compact phone
    step phone 6
    crash phone
    report
    compact phone
    wait 20
    report
    """
  output = """
    1: phone list -> 0 files
    2: phone put changes/phone/1/try-1 -> done [repeat]
    3: phone get changes/phone/1/try-1 -> 84 bytes
    4: phone put snapshots/phone/1/phone=1 -> done
    5: phone get snapshots/phone/1/phone=1 -> 89 bytes
    6: phone list -> 2 files
    6: phone crashes
    == report at tick 6
    phone: 1 note (its last compaction crashed)
      "list" = "milk"
      missing files: none
    storage: 2 files, 173 bytes (peak 173 bytes)
      changes/phone/1/try-1: 84 bytes
      snapshots/phone/1/phone=1: 89 bytes
    network: 1 request still to arrive
    7: phone list -> 2 files
    8: phone list -> 2 files
    9: phone delete changes/phone/1/try-1 -> done
    22: phone put changes/phone/1/try-1 arrives late
    == report at tick 29
    phone: 1 note
      "list" = "milk"
      missing files: none
    storage: 2 files, 173 bytes (peak 173 bytes)
      changes/phone/1/try-1: 84 bytes
      snapshots/phone/1/phone=1: 89 bytes
    """
  with_tool(() => expect_output("--trace", script, output))
}

test "rivals conflict if their merge would drop a line that both have" with scenarios {
  script = """
    devices phone laptop
    write phone list "tea\\nmilk\\nmilk\\neggs"
    write phone plan "Mon\\ngym\\nTue\\ngym"
    write phone week "Mon\\ngym\\nTue\\ngym"
    sync phone
    sync laptop
    write phone list "green tea\\nmilk\\neggs"
    write laptop list "tea\\nmilk\\neggs"
    write phone plan "Monday\\ngym"
    write laptop plan "Mon\\ngym\\nTue\\nrest"
    write phone week "Monday\\ngym"
    write laptop week "Mon\\ngym"
    sync phone laptop
    sync phone laptop
    """
  notes = """
    3 notes
      "list" has a conflict
        from laptop: "tea\\nmilk\\neggs"
        from phone: "green tea\\nmilk\\neggs"
      "plan" has a conflict
        from laptop: "Mon\\ngym\\nTue\\nrest"
        from phone: "Monday\\ngym"
      "week" has a conflict
        from laptop: "Mon\\ngym"
        from phone: "Monday\\ngym"
      missing files: none
    """
  output = """
    == report at tick 15
    phone: {notes}
    laptop: {notes}
    storage: 3 files
      changes/laptop/1/try-1
      changes/phone/1/try-1
      changes/phone/2/try-1
    """
  with_tool(() => expect_output("--no-sizes", script, output))
}

test "a line's copies are counted between landmarks, and an empty line isn't one" with scenarios {
  script = """
    devices phone laptop
    write phone blank "open\\n\\nopen"
    write phone days "Mon\\ngym\\nTue\\ngym"
    write phone list "tea\\nmilk\\nmilk\\nmilk\\neggs"
    write phone week "Mon\\ngym\\nTue\\ngym\\nWed\\nrun\\nThu\\nswim"
    sync phone
    sync laptop
    write phone blank "done\\n\\nopen"
    write laptop blank "open\\n\\nlate"
    write phone days "Tue\\ngym"
    write laptop days "Mon\\ngym"
    write phone list "green tea\\nmilk\\nmilk\\neggs"
    write laptop list "tea\\nmilk\\nmilk\\neggs"
    write phone week "Monday\\ngym\\nWed\\nrun\\nThu\\nswim"
    write laptop week "Mon\\ngym\\nWed\\nrun\\nThu\\nswim"
    write laptop week "Mon\\ngym\\nWed\\nrun\\nThu\\ngym"
    sync phone laptop
    sync phone laptop
    """
  notes = """
    4 notes
      "blank" has a conflict
        from laptop: "open\\n\\nlate"
        from phone: "done\\n\\nopen"
      "days" has a conflict
        from laptop: "Mon\\ngym"
        from phone: "Tue\\ngym"
      "list" has a conflict
        from laptop: "tea\\nmilk\\nmilk\\neggs"
        from phone: "green tea\\nmilk\\nmilk\\neggs"
      "week" has a conflict
        from laptop: "Mon\\ngym\\nWed\\nrun\\nThu\\ngym"
        from phone: "Monday\\ngym\\nWed\\nrun\\nThu\\nswim"
      missing files: none
    """
  output = """
    == report at tick 15
    phone: {notes}
    laptop: {notes}
    storage: 3 files
      changes/laptop/1/try-1
      changes/phone/1/try-1
      changes/phone/2/try-1
    """
  with_tool(() => expect_output("--no-sizes", script, output))
}

test "rivals with repeated lines merge if no stretch has fewer than both do" with scenarios {
  script = """
    devices phone laptop
    write phone essay "a\\n\\nb\\n\\nc\\n\\nd"
    write phone jobs "one\\nopen\\ntwo\\nopen\\nthree\\nopen"
    write phone list "tea\\nmilk\\nmilk\\neggs"
    write phone week "Mon\\ngym\\nTue\\ngym"
    sync phone
    sync laptop
    write phone essay "a\\n\\nc\\n\\nd"
    write laptop essay "a\\n\\nb\\n\\nd"
    write phone jobs "two\\nopen\\nthree\\nopen"
    write laptop jobs "one\\nopen\\ntwo\\nopen"
    write phone list "tea\\nmilk\\neggs"
    write laptop list "tea\\nmilk\\neggs\\njam"
    write phone week "Mon\\nswim\\nTue\\ngym"
    write laptop week "Mon\\ngym\\nTue\\nrest"
    sync phone laptop
    sync phone laptop
    """
  notes = """
    4 notes
      "essay" = "a\\n\\nd" (merged from laptop, phone)
      "jobs" = "two\\nopen" (merged from laptop, phone)
      "list" = "tea\\nmilk\\neggs\\njam" (merged from laptop, phone)
      "week" = "Mon\\nswim\\nTue\\nrest" (merged from laptop, phone)
      missing files: none
    """
  output = """
    == report at tick 15
    phone: {notes}
    laptop: {notes}
    storage: 3 files
      changes/laptop/1/try-1
      changes/phone/1/try-1
      changes/phone/2/try-1
    """
  with_tool(() => expect_output("--no-sizes", script, output))
}

test "a line is only missed if all three rivals have it" with scenarios {
  script = """
    devices phone laptop tablet
    write phone plan "Mon\\ngym\\nTue\\ngym"
    write phone week "Mon\\ngym\\nTue\\ngym"
    sync phone
    sync laptop tablet
    write phone plan "Monday\\ngym"
    write laptop plan "Mon\\ngym"
    write tablet plan "Mon"
    write phone week "Monday\\ngym"
    write laptop week "Mon\\ngym"
    write tablet week "Mon\\ngym\\nTue\\ngym\\nWed"
    sync phone laptop tablet
    sync phone laptop tablet
    """
  notes = """
    2 notes
      "plan" = "Monday" (merged from laptop, phone, tablet)
      "week" has a conflict
        from laptop: "Mon\\ngym"
        from phone: "Monday\\ngym"
        from tablet: "Mon\\ngym\\nTue\\ngym\\nWed"
      missing files: none
    """
  output = """
    == report at tick 25
    phone: {notes}
    laptop: {notes}
    tablet: {notes}
    storage: 4 files
      changes/laptop/1/try-1
      changes/phone/1/try-1
      changes/phone/2/try-1
      changes/tablet/1/try-1
    """
  with_tool(() => expect_output("--no-sizes", script, output))
}

test "rivals conflict if their merge would swap two lines that nobody moved" with scenarios {
  script = """
    devices phone laptop
    write phone steps "unplug it"
    sync phone
    sync laptop
    write laptop steps "unplug it\\nopen it"
    sync laptop
    sync phone
    write phone steps "unplug it first"
    write laptop steps "open it"
    write laptop steps "open it slowly"
    sync phone laptop
    sync phone laptop
    """
  notes = """
    1 note
      "steps" has a conflict
        from laptop: "open it slowly"
        from phone: "unplug it first"
      missing files: none
    """
  output = """
    == report at tick 20
    phone: {notes}
    laptop: {notes}
    storage: 4 files
      changes/laptop/1/try-1
      changes/laptop/2/try-1
      changes/phone/1/try-1
      changes/phone/2/try-1
    """
  with_tool(() => expect_output("--no-sizes", script, output))
}

test "lines that one rival has seen merge only if their order is settled" with scenarios {
  script = """
    devices phone laptop
    write phone added "a\\nb"
    write phone chain "a\\nb\\nc"
    write phone lucky "a\\nb"
    write phone unseen "a\\nb"
    sync phone
    sync laptop
    write phone added "a\\nB"
    write laptop added "a\\nnew\\nb"
    write laptop added "a\\nnew"
    write phone chain "A\\nb"
    write laptop chain "b\\nC"
    write phone lucky "A"
    write laptop lucky "b"
    write laptop lucky "B"
    write phone unseen "a\\nb\\nbread"
    write laptop unseen "a\\nb\\njam"
    sync phone laptop
    sync phone laptop
    """
  notes = """
    4 notes
      "added" has a conflict
        from laptop: "a\\nnew"
        from phone: "a\\nB"
      "chain" = "A\\nb\\nC" (merged from laptop, phone)
      "lucky" has a conflict
        from laptop: "B"
        from phone: "A"
      "unseen" = "a\\nb\\njam\\nbread" (merged from laptop, phone)
      missing files: none
    """
  output = """
    == report at tick 15
    phone: {notes}
    laptop: {notes}
    storage: 3 files
      changes/laptop/1/try-1
      changes/phone/1/try-1
      changes/phone/2/try-1
    """
  with_tool(() => expect_output("--no-sizes", script, output))
}

test "a dropped line or an unsettled order is an ordinary conflict" with scenarios {
  script = """
    devices phone laptop
    write phone steps "a\\nb"
    write phone week "Mon\\ngym\\nTue\\ngym"
    sync phone
    sync laptop
    write phone steps "a\\nB"
    write laptop steps "a\\nnew\\nb"
    write laptop steps "a\\nnew"
    write phone week "Monday\\ngym"
    write laptop week "Mon\\ngym"
    compact phone
    compact laptop
    devices tablet
    sync phone tablet
    report
    write tablet week "Monday\\ngym"
    sync tablet
    sync phone laptop
    write phone week "Monday\\ngym at 6"
    write laptop week "Monday\\ngym\\nshop"
    sync phone laptop
    sync phone laptop tablet
    """
  before = """
    2 notes
      "steps" has a conflict
        from laptop: "a\\nnew"
        from phone: "a\\nB"
      "week" has a conflict
        from laptop: "Mon\\ngym"
        from phone: "Monday\\ngym"
      missing files: none
    """
  after = """
    2 notes
      "steps" has a conflict
        from laptop: "a\\nnew"
        from phone: "a\\nB"
      "week" = "Monday\\ngym at 6\\nshop" (merged from laptop, phone)
      missing files: none
    """
  output = """
    == report at tick 26
    phone: {before}
    laptop: {before}
    tablet: {before}
    storage: 1 file
      snapshots/laptop/2/laptop=1,phone=2
    == report at tick 46
    phone: {after}
    laptop: {after}
    tablet: {after}
    storage: 4 files
      changes/laptop/2/try-1
      changes/phone/3/try-1
      changes/tablet/1/try-1
      snapshots/laptop/2/laptop=1,phone=2
    """
  with_tool(() => expect_output("--no-sizes", script, output))
}

fn expect_note_after_compaction(title: Str, text: Str) {
  script = "devices a b\nwrite a {quote(title)} {quote(text)}\ncompact a\nsync b"
  output = run_command("", input: script).stdout
  for device in ["a", "b"] {
    expect output.contains(
      "\n{device}: 1 note\n  {report.quote(title)} = {report.quote(text)}\n  missing files: none\n"
    )
  }

  expect output.contains("\nstorage: 1 file,") and output.contains("\n  snapshots/a/1/a=1: ")
}

test "a note with a long title reaches another device through a snapshot" with scenarios {
  with_tool(() => expect_note_after_compaction("things to pack for the trip", "tent"))
}

test "any title and text get from the script to the report, through a snapshot" (
  title: Text,
  text: Text,
) with scenarios {
  with_tool(() => expect_note_after_compaction(title, text))
}

test "a note can't steer the terminal, or reverse the report's text" with scenarios {
  with_tool(() => {
    output = run_command("", input: "devices a\nwrite a \u{202e}list \u{9b}2J\u{7f}").stdout
    expect output.contains(`  "\u202elist" = "\u009b2J\u007f"`)
  })
}

test "no line of output has a character that's unsafe to print" with scenarios {
  var unsafe = ""
  for code in 0..=0x10ffff {
    if Char.of(u32(code)) is some(char) and char.is_unsafe_to_print() { unsafe.push_char(char) }
  }

  word = quote(unsafe)
  script = """
    devices a b
    delete a {word}
    write a {word} {word}
    write b {word} eggs
    report
    sync a
    sync b
    """
  with_tool(() => {
    output = run_command("--trace", input: script).stdout
    expect ["has no note", " = ", "unconfirmed", "from a"].all(line => output.contains(line))
    expect output.replace("\n", "").char_list().count(char => char.is_unsafe_to_print()) == 0
  })
}

test "a seed always gives the same run" with scenarios {
  script = "devices a b\nfaults 50\nlag 0 9\nwrite a list milk\ncompact a b\ncompact a b"
  with_tool(() => {
    write_file("script", script)
    first = run_command("script --trace --seed 7")
    expect first.exit_code == 0 and run_command("script --trace --seed 7") == first
    expect run_command("script --trace --seed 8") != first
  })
}

test "nothing runs if the script has a mistake or can't be read" with scenarios {
  with_tool(() => {
    expect run_command("", input: "report\ncrash")
      == CommandResult { exit_code: 1, stderr: "notesync: line 2: expected: crash DEVICE\n" }
    write_file("binary", [0xff])
    expect run_command("binary")
      == CommandResult { exit_code: 1, stderr: "notesync: the script isn't UTF-8\n" }
    expect run_command("x")
      == CommandResult { exit_code: 2, stderr: "notesync: \"x\": no such file or folder\n" }
  })
}

test "nothing runs if a hide is misspelled" with scenarios {
  (lines, message) = each(
    (
      "sync phone\nreport\nhide changes/phnoe/1",
      "line 5: unknown device \"phnoe\"; add it with `devices` first",
    ),
    (
      "compact phone\nhide snapshtos/phone",
      `line 4: unknown folder "snapshtos"; use changes or snapshots`,
    ),
  )
  script = "devices phone tablet\nwrite phone list milk\n{lines}\nsync tablet\n"
  with_tool(() => {
    expect run_command("", input: script)
      == CommandResult { exit_code: 1, stderr: "notesync: {message}\n" }
  })
}

const race: [u8] = embed "../examples/race.txt"
const gap: [u8] = embed "../examples/gap.txt"
const storm: [u8] = embed "../examples/storm.txt"

test "every device ends each example with the same notes, in one snapshot" with scenarios {
  (script, line, count) = each(
    (race, `  "plan" = "hike on Sunday"`, 3),
    (gap, `  "plan" = "hike"`, 2),
    (storm, `  "list" has a conflict`, 3),
  )
  with_tool(() => {
    write_file("script", script)
    output = run_command("script").stdout
    last_report = output.split_text("== report").last() else panic("a split has a part")
    expect last_report.count(line) == count and last_report.count("missing files: none") == count
    expect last_report.contains("storage: 1 file,")
  })
}
