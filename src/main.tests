// These tests run the real main on a simulated machine. So do those in cases/, which has a file for
// each subject and uses the helpers here.
import json { quote }
import server/scenarios { CommandResult, run_command, write_file }
import ./report

pub fn with_tool(scene: fn()) { scenarios.run(main, autostart: false, scene) }

pub fn expect_output(arguments: Str, script: Str, output: Str) {
  expect run_command(arguments, input: script) == CommandResult { stdout: "{output}\n" }
}

// The trace of a phone that has made one edit, and compacts on empty storage.
pub const first_compaction = """
  1: phone list -> 0 files
  2: phone put changes/phone/1/try-1 -> done
  3: phone get changes/phone/1/try-1 -> found
  4: phone put snapshots/phone/1/phone=1 -> done
  5: phone get snapshots/phone/1/phone=1 -> found
  6: phone list -> 2 files
  7: phone delete changes/phone/1/try-1 -> done
  """

test "the report has notes, conflicts, missing files, unconfirmed edits and storage"
    with scenarios {
  script = """
    devices phone laptop
    write phone list "milk\\neggs"
    sync phone
    write phone plan hike
    sync phone
    write laptop plan swim
    hide changes/phone/1
    fault laptop put tear
    sync laptop
    delete laptop list
    write phone "to do" ""
    fault phone list delay 99
    start compact phone
    step phone
    """
  output = """
    laptop has no note "list", so it deleted nothing
    == report at tick 13
    phone: 3 notes (its compaction is under way)
      "list" = "milk\\neggs"
      "plan" = "hike"
      "to do" = ""
      unconfirmed edits: "to do"
      missing files: none
      unseen files: changes/laptop/1
    laptop: 1 note
      "plan" has a conflict
        from laptop: "swim"
        from phone: "hike"
      missing files: changes/phone/1
    storage: 4 files, 303 bytes (peak 303 bytes)
      changes/laptop/1/try-1: 43 bytes, damaged
      changes/laptop/1/try-2: 87 bytes
      changes/phone/1/try-1: 89 bytes
      changes/phone/2/try-1: 84 bytes
    network: 1 request still to arrive
    """
  with_tool(() => expect_output("", script, output))
}

test "a trace shows each request, with what went wrong" with scenarios {
  script = """
    devices phone
    write phone list milk
    fault phone put repeat 20
    start compact phone
    step phone 6
    crash phone
    report
    compact phone
    wait 20
    report
    """
  output = """
    1: phone list -> 0 files
    2: phone put changes/phone/1/try-1 -> done [repeat]
    3: phone get changes/phone/1/try-1 -> 84 bytes
    4: phone put snapshots/phone/1/phone=1 -> done
    5: phone get snapshots/phone/1/phone=1 -> 89 bytes
    6: phone list -> 2 files
    6: phone crashes
    == report at tick 6
    phone: 1 note (its last compaction crashed)
      "list" = "milk"
      missing files: none
    storage: 2 files, 173 bytes (peak 173 bytes)
      changes/phone/1/try-1: 84 bytes
      snapshots/phone/1/phone=1: 89 bytes
    network: 1 request still to arrive
    7: phone list -> 2 files
    8: phone list -> 2 files
    9: phone delete changes/phone/1/try-1 -> done
    22: phone put changes/phone/1/try-1 arrives late
    == report at tick 29
    phone: 1 note
      "list" = "milk"
      missing files: none
    storage: 2 files, 173 bytes (peak 173 bytes)
      changes/phone/1/try-1: 84 bytes
      snapshots/phone/1/phone=1: 89 bytes
    """
  with_tool(() => expect_output("--trace", script, output))
}

fn expect_note_after_compaction(title: Str, text: Str) {
  script = "devices a b\nwrite a {quote(title)} {quote(text)}\ncompact a\nsync b"
  output = run_command("", input: script).stdout
  for device in ["a", "b"] {
    expect output.contains(
      "\n{device}: 1 note\n  {report.quote(title)} = {report.quote(text)}\n  missing files: none\n"
    )
  }

  expect output.contains("\nstorage: 1 file,") and output.contains("\n  snapshots/a/1/a=1: ")
}

test "a note with a long title reaches another device through a snapshot" with scenarios {
  with_tool(() => expect_note_after_compaction("things to pack for the trip", "tent"))
}

test "any title and text get from the script to the report, through a snapshot" (
  title: Text,
  text: Text,
) with scenarios {
  with_tool(() => expect_note_after_compaction(title, text))
}

test "a note can't steer the terminal, or reverse the report's text" with scenarios {
  with_tool(() => {
    output = run_command("", input: "devices a\nwrite a \u{202e}list \u{9b}2J\u{7f}").stdout
    expect output.contains(`  "\u202elist" = "\u009b2J\u007f"`)
  })
}

test "no line of output has a character that's unsafe to print" with scenarios {
  var unsafe = ""
  for code in 0..=0x10ffff {
    if Char.of(u32(code)) is some(char) and char.is_unsafe_to_print() { unsafe.push_char(char) }
  }

  word = quote(unsafe)
  script = """
    devices a b
    delete a {word}
    write a {word} {word}
    write b {word} eggs
    report
    sync a
    sync b
    """
  with_tool(() => {
    output = run_command("--trace", input: script).stdout
    expect ["has no note", " = ", "unconfirmed", "from a"].all(line => output.contains(line))
    expect output.replace("\n", "").char_list().count(char => char.is_unsafe_to_print()) == 0
  })
}

test "a seed always gives the same run" with scenarios {
  script = "devices a b\nfaults 50\nlag 0 9\nwrite a list milk\ncompact a b\ncompact a b"
  with_tool(() => {
    write_file("script", script)
    first = run_command("script --trace --seed 7")
    expect first.exit_code == 0 and run_command("script --trace --seed 7") == first
    expect run_command("script --trace --seed 8") != first
  })
}

test "nothing runs if the script has a mistake or can't be read" with scenarios {
  with_tool(() => {
    expect run_command("", input: "report\ncrash")
      == CommandResult { exit_code: 1, stderr: "notesync: line 2: expected: crash DEVICE\n" }
    write_file("binary", [0xff])
    expect run_command("binary")
      == CommandResult { exit_code: 1, stderr: "notesync: the script isn't UTF-8\n" }
    expect run_command("x")
      == CommandResult { exit_code: 2, stderr: "notesync: \"x\": no such file or folder\n" }
  })
}

test "nothing runs if a hide is misspelled" with scenarios {
  (lines, message) = each(
    (
      "sync phone\nreport\nhide changes/phnoe/1",
      "line 5: unknown device \"phnoe\"; add it with `devices` first",
    ),
    (
      "compact phone\nhide snapshtos/phone",
      `line 4: unknown folder "snapshtos"; use changes or snapshots`,
    ),
  )
  script = "devices phone tablet\nwrite phone list milk\n{lines}\nsync tablet\n"
  with_tool(() => {
    expect run_command("", input: script)
      == CommandResult { exit_code: 1, stderr: "notesync: {message}\n" }
  })
}

const race: [u8] = embed "../examples/race.txt"
const gap: [u8] = embed "../examples/gap.txt"
const storm: [u8] = embed "../examples/storm.txt"

test "every device ends each example with the same notes, in one snapshot" with scenarios {
  (script, line, count) = each(
    (race, `  "plan" = "hike on Sunday"`, 3),
    (gap, `  "plan" = "hike"`, 2),
    (storm, `  "list" has a conflict`, 3),
  )
  with_tool(() => {
    write_file("script", script)
    output = run_command("script").stdout
    last_report = output.split_text("== report").last() else panic("a split has a part")
    expect last_report.count(line) == count and last_report.count("missing files: none") == count
    expect last_report.contains("storage: 1 file,")
  })
}
