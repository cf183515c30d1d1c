// These tests run the real main on a simulated machine. So do those in cases/, which has a file for
// each subject and uses the helpers here.
import server/scenarios { CommandResult, run_command, write_file }

pub fn with_tool(scene: fn()) { scenarios.run(main, autostart: false, scene) }

pub fn expect_output(arguments: Str, script: Str, output: Str) {
  expect run_command(arguments, input: script) == CommandResult { stdout: "{output}\n" }
}

// The trace of a phone that has made one edit, and compacts on empty storage.
pub const first_compaction = """
  1: phone list -> 0 files
  2: phone put changes/phone/1/try-1 -> done
  3: phone get changes/phone/1/try-1 -> found
  4: phone put snapshots/phone/1/phone=1 -> done
  5: phone get snapshots/phone/1/phone=1 -> found
  6: phone list -> 2 files
  7: phone delete changes/phone/1/try-1 -> done
  """

test "the report has notes, conflicts, missing files, unconfirmed edits and storage"
    with scenarios {
  script = """
    devices phone laptop
    write phone list "milk\\neggs"
    sync phone
    write phone plan hike
    sync phone
    write laptop plan swim
    hide changes/phone/1
    fault laptop put tear
    sync laptop
    delete laptop list
    write phone "to do" ""
    fault phone list delay 99
    start compact phone
    step phone
    """
  output = """
    laptop has no note "list", so it deleted nothing
    == report at tick 13
    phone: 3 notes (its compaction is under way)
      "list" = "milk\\neggs"
      "plan" = "hike"
      "to do" = ""
      unconfirmed edits: "to do"
      missing files: none
      unseen files: changes/laptop/1
    laptop: 1 note
      "plan" has a conflict
        from laptop: "swim"
        from phone: "hike"
      missing files: changes/phone/1
    storage: 4 files, 303 bytes (peak 303 bytes)
      changes/laptop/1/try-1: 43 bytes, damaged
      changes/laptop/1/try-2: 87 bytes
      changes/phone/1/try-1: 89 bytes
      changes/phone/2/try-1: 84 bytes
    network: 1 request still to arrive
    """
  with_tool(() => expect_output("", script, output))
}

test "a trace shows each request, with what went wrong" with scenarios {
  script = """
    devices phone
    write phone list milk
    fault phone put repeat 20
    start compact phone
    step phone 6
    crash phone
    report
    compact phone
    wait 20
    report
    """
  output = """
    1: phone list -> 0 files
    2: phone put changes/phone/1/try-1 -> done [repeat]
    3: phone get changes/phone/1/try-1 -> 84 bytes
    4: phone put snapshots/phone/1/phone=1 -> done
    5: phone get snapshots/phone/1/phone=1 -> 89 bytes
    6: phone list -> 2 files
    6: phone crashes
    == report at tick 6
    phone: 1 note (its last compaction crashed)
      "list" = "milk"
      missing files: none
    storage: 2 files, 173 bytes (peak 173 bytes)
      changes/phone/1/try-1: 84 bytes
      snapshots/phone/1/phone=1: 89 bytes
    network: 1 request still to arrive
    7: phone list -> 2 files
    8: phone list -> 2 files
    9: phone delete changes/phone/1/try-1 -> done
    22: phone put changes/phone/1/try-1 arrives late
    == report at tick 29
    phone: 1 note
      "list" = "milk"
      missing files: none
    storage: 2 files, 173 bytes (peak 173 bytes)
      changes/phone/1/try-1: 84 bytes
      snapshots/phone/1/phone=1: 89 bytes
    """
  with_tool(() => expect_output("--trace", script, output))
}

test "files with a changed line and a deletion take exactly these bytes" with scenarios {
  script = """
    devices phone
    write phone list "milk\\neggs"
    write phone idea boat
    sync phone
    write phone list "oat milk\\neggs"
    delete phone idea
    fault phone put delay 20
    compact phone
    report
    wait 20
    """
  output = """
    1: phone list -> 0 files
    2: phone put changes/phone/1/try-1 -> done
    3: phone get changes/phone/1/try-1 -> 130 bytes
    4: phone list -> 1 file
    5: phone put changes/phone/2/try-1 -> failed [delay]
    6: phone get changes/phone/2/try-1 -> not found
    7: phone put changes/phone/2/try-2 -> done
    8: phone get changes/phone/2/try-2 -> 159 bytes
    9: phone put snapshots/phone/1/phone=2 -> done
    10: phone get snapshots/phone/1/phone=2 -> 164 bytes
    11: phone list -> 3 files
    12: phone delete changes/phone/1/try-1 -> done
    13: phone delete changes/phone/2/try-2 -> done
    == report at tick 13
    phone: 1 note
      "list" = "oat milk\\neggs"
      missing files: none
    storage: 1 file, 164 bytes (peak 453 bytes)
      snapshots/phone/1/phone=2: 164 bytes
    network: 1 request still to arrive
    25: phone put changes/phone/2/try-1 arrives late
    == report at tick 33
    phone: 1 note
      "list" = "oat milk\\neggs"
      missing files: none
    storage: 2 files, 323 bytes (peak 453 bytes)
      changes/phone/2/try-1: 159 bytes
      snapshots/phone/1/phone=2: 164 bytes
    """
  with_tool(() => expect_output("--trace", script, output))
}

test "a seed always gives the same run" with scenarios {
  script = "devices a b\nfaults 50\nlag 0 9\nwrite a list milk\ncompact a b\ncompact a b"
  with_tool(() => {
    write_file("script", script)
    first = run_command("script --trace --seed 7")
    expect first.exit_code == 0 and run_command("script --trace --seed 7") == first
    expect run_command("script --trace --seed 8") != first
  })
}

const first_run: [u8] = embed "../examples/first.txt"
const race: [u8] = embed "../examples/race.txt"
const gap: [u8] = embed "../examples/gap.txt"
const storm: [u8] = embed "../examples/storm.txt"

test "the first example prints what README.md shows" with scenarios {
  output = """
    == report at tick 10
    phone: 1 note
      "list" = "oat milk\\neggs"
      unconfirmed edits: "list"
      missing files: none
      unseen files: changes/laptop/1
    laptop: 1 note
      "list" = "milk\\n6 eggs"
      missing files: none
    storage: 3 files, 284 bytes (peak 284 bytes)
      changes/laptop/1/try-1: 65 bytes, damaged
      changes/laptop/1/try-2: 130 bytes
      changes/phone/1/try-1: 89 bytes
    == report at tick 23
    phone: 1 note
      "list" = "oat milk\\n6 eggs" (merged from laptop, phone)
      missing files: none
    laptop: 1 note
      "list" = "oat milk\\n6 eggs" (merged from laptop, phone)
      missing files: none
    storage: 1 file, 204 bytes (peak 610 bytes)
      snapshots/phone/1/laptop=1,phone=2: 204 bytes
    """
  with_tool(() => {
    write_file("script", first_run)
    expect_output("script", "", output)
  })
}

test "every device ends each example with the same notes, in one snapshot" with scenarios {
  (script, line, count) = each(
    (race, `  "plan" = "hike on Sunday"`, 3),
    (gap, `  "plan" = "hike"`, 2),
    (storm, `  "list" has a conflict`, 3),
  )
  with_tool(() => {
    write_file("script", script)
    output = run_command("script").stdout
    last_report = output.split_text("== report").last() else panic("a split has a part")
    expect last_report.count(line) == count and last_report.count("missing files: none") == count
    expect last_report.contains("storage: 1 file,")
  })
}
