// Scripts with odd titles and texts, and scripts with mistakes.
import json { quote }
import server/scenarios { CommandResult, run_command, write_file }
import ../main { expect_output, with_tool }
import ../report

fn expect_note_after_compaction(title: Str, text: Str) {
  script = "devices a b\nwrite a {quote(title)} {quote(text)}\ncompact a\nsync b"
  output = run_command("", input: script).stdout
  for device in ["a", "b"] {
    expect output.contains(
      "\n{device}: 1 note\n  {report.quote(title)} = {report.quote(text)}\n  missing files: none\n"
    )
  }

  expect output.contains("\nstorage: 1 file,") and output.contains("\n  snapshots/a/1/a=1: ")
}

test "a note with a long title reaches another device through a snapshot" with scenarios {
  with_tool(() => expect_note_after_compaction("things to pack for the trip", "tent"))
}

test "any title and text get from the script to the report, through a snapshot" (
  title: Text,
  text: Text,
) with scenarios {
  with_tool(() => expect_note_after_compaction(title, text))
}

test "a note can't steer the terminal, or reverse the report's text" with scenarios {
  with_tool(() => {
    output = run_command("", input: "devices a\nwrite a \u{202e}list \u{9b}2J\u{7f}").stdout
    expect output.contains(`  "\u202elist" = "\u009b2J\u007f"`)
  })
}

test "no line of output has a character that's unsafe to print" with scenarios {
  var unsafe = ""
  for code in 0..=0x10ffff {
    if Char.of(u32(code)) is some(char) and char.is_unsafe_to_print() { unsafe.push_char(char) }
  }

  word = quote(unsafe)
  script = """
    devices a b
    delete a {word}
    write a {word} {word}
    write b {word} eggs
    report
    sync a
    sync b
    """
  with_tool(() => {
    output = run_command("--trace", input: script).stdout
    expect ["has no note", " = ", "unconfirmed", "from a"].all(line => output.contains(line))
    expect output.replace("\n", "").char_list().count(char => char.is_unsafe_to_print()) == 0
  })
}

test "a script may have a byte order mark, CR LF, tabs and comments" with scenarios {
  script = [
    "\u{feff}# Written on another system.",
    "devices phone laptop",
    "",
    "write\tphone \"to do\" \"a # b\"  # a comment",
    "sync phone",
    `delete laptop "to do"`,
    `write laptop "\u202eodd" "\u001b[2J"`,
    "",
  ].join("\r\n")
  output = """
    laptop has no note "to do", so it deleted nothing
    == report at tick 3
    phone: 1 note
      "to do" = "a # b"
      missing files: none
    laptop: 1 note
      "\\u202eodd" = "\\u001b[2J"
      unconfirmed edits: "\\u202eodd"
      missing files: none
      unseen files: changes/phone/1
    storage: 1 file
      changes/phone/1/try-1
    """
  with_tool(() => expect_output("--no-sizes", script, output))
}

test "nothing runs if the script has a mistake or can't be read" with scenarios {
  with_tool(() => {
    expect run_command("", input: "report\ncrash")
      == CommandResult { exit_code: 1, stderr: "notesync: line 2: expected: crash DEVICE\n" }
    write_file("binary", [0xff])
    expect run_command("binary")
      == CommandResult { exit_code: 1, stderr: "notesync: the script isn't UTF-8\n" }
    expect run_command("x")
      == CommandResult { exit_code: 2, stderr: "notesync: \"x\": no such file or folder\n" }
  })
}

test "nothing runs if a hide is misspelled" with scenarios {
  (lines, message) = each(
    (
      "sync phone\nreport\nhide changes/phnoe/1",
      "line 5: unknown device \"phnoe\"; add it with `devices` first",
    ),
    (
      "compact phone\nhide snapshtos/phone",
      `line 4: unknown folder "snapshtos"; use changes or snapshots`,
    ),
  )
  script = "devices phone tablet\nwrite phone list milk\n{lines}\nsync tablet\n"
  with_tool(() => {
    expect run_command("", input: script)
      == CommandResult { exit_code: 1, stderr: "notesync: {message}\n" }
  })
}
