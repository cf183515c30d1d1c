// When a compaction reuses a listed snapshot, and when it writes its own.
import server/scenarios
import ../main { expect_output, first_compaction, with_tool }

test "compacting again with no edits takes just two listings" with scenarios {
  script = """
    devices phone
    write phone list milk
    compact phone
    compact phone
    compact phone
    """
  output = """
    {first_compaction}
    8: phone list -> 1 file
    9: phone list -> 1 file
    10: phone list -> 1 file
    11: phone list -> 1 file
    == report at tick 11
    phone: 1 note
      "list" = "milk"
      missing files: none
    storage: 1 file
      snapshots/phone/1/phone=1
    """
  with_tool(() => expect_output("--trace --no-sizes", script, output))
}

test "other devices reuse a snapshot, and download it only once" with scenarios {
  script = """
    devices phone laptop tablet
    write phone list milk
    compact phone
    sync tablet
    compact laptop
    compact tablet
    """
  output = """
    {first_compaction}
    8: tablet list -> 1 file
    9: tablet get snapshots/phone/1/phone=1 -> found
    10: laptop list -> 1 file
    11: laptop get snapshots/phone/1/phone=1 -> found
    12: laptop list -> 1 file
    13: tablet list -> 1 file
    14: tablet list -> 1 file
    == report at tick 14
    phone: 1 note
      "list" = "milk"
      missing files: none
    laptop: 1 note
      "list" = "milk"
      missing files: none
    tablet: 1 note
      "list" = "milk"
      missing files: none
    storage: 1 file
      snapshots/phone/1/phone=1
    """
  with_tool(() => expect_output("--trace --no-sizes", script, output))
}

test "a compaction that reuses a snapshot tidies up after one that crashed" with scenarios {
  script = """
    devices phone
    write phone list milk
    sync phone
    write phone idea "a boat"
    sync phone
    start compact phone
    step phone 4
    crash phone
    report
    fault phone delete drop
    compact phone
    """
  output = """
    1: phone list -> 0 files
    2: phone put changes/phone/1/try-1 -> done
    3: phone get changes/phone/1/try-1 -> found
    4: phone list -> 1 file
    5: phone put changes/phone/2/try-1 -> done
    6: phone get changes/phone/2/try-1 -> found
    7: phone list -> 2 files
    8: phone put snapshots/phone/1/phone=2 -> done
    9: phone get snapshots/phone/1/phone=2 -> found
    10: phone list -> 3 files
    10: phone crashes
    == report at tick 10
    phone: 2 notes (its last compaction crashed)
      "idea" = "a boat"
      "list" = "milk"
      missing files: none
    storage: 3 files
      changes/phone/1/try-1
      changes/phone/2/try-1
      snapshots/phone/1/phone=2
    11: phone list -> 3 files
    12: phone list -> 3 files
    13: phone delete changes/phone/1/try-1 -> failed [drop]
    14: phone delete changes/phone/1/try-1 -> done
    15: phone delete changes/phone/2/try-1 -> done
    == report at tick 15
    phone: 2 notes
      "idea" = "a boat"
      "list" = "milk"
      missing files: none
    storage: 1 file
      snapshots/phone/1/phone=2
    """
  with_tool(() => expect_output("--trace --no-sizes", script, output))
}

test "reusing a snapshot uses up no generation, and new changes call for a new one" with scenarios {
  script = """
    devices phone laptop
    write phone list milk
    compact phone
    compact laptop
    write laptop list "milk\\neggs"
    sync laptop
    compact phone
    compact phone
    delete phone list
    compact phone
    """
  output = """
    {first_compaction}
    8: laptop list -> 1 file
    9: laptop get snapshots/phone/1/phone=1 -> found
    10: laptop list -> 1 file
    11: laptop list -> 1 file
    12: laptop put changes/laptop/1/try-1 -> done
    13: laptop get changes/laptop/1/try-1 -> found
    14: phone list -> 2 files
    15: phone get changes/laptop/1/try-1 -> found
    16: phone put snapshots/phone/2/laptop=1,phone=1 -> done
    17: phone get snapshots/phone/2/laptop=1,phone=1 -> found
    18: phone list -> 3 files
    19: phone delete changes/laptop/1/try-1 -> done
    20: phone delete snapshots/phone/1/phone=1 -> done
    21: phone list -> 1 file
    22: phone list -> 1 file
    23: phone list -> 1 file
    24: phone put changes/phone/2/try-1 -> done
    25: phone get changes/phone/2/try-1 -> found
    26: phone put snapshots/phone/3/laptop=1,phone=2 -> done
    27: phone get snapshots/phone/3/laptop=1,phone=2 -> found
    28: phone list -> 3 files
    29: phone delete changes/phone/2/try-1 -> done
    30: phone delete snapshots/phone/2/laptop=1,phone=1 -> done
    == report at tick 30
    phone: 0 notes
      missing files: none
    laptop: 1 note
      "list" = "milk\\neggs"
      missing files: none
      unseen files: changes/phone/2
    storage: 1 file
      snapshots/phone/3/laptop=1,phone=2
    """
  with_tool(() => expect_output("--trace --no-sizes", script, output))
}

test "a snapshot that the listing left out isn't reused, and the later one is next time"
    with scenarios {
  script = """
    devices phone
    write phone list milk
    compact phone
    hide snapshots
    compact phone
    report
    unhide
    compact phone
    """
  output = """
    {first_compaction}
    8: phone list -> 0 files
    9: phone put snapshots/phone/2/phone=1 -> done
    10: phone get snapshots/phone/2/phone=1 -> found
    11: phone list -> 0 files
    == report at tick 11
    phone: 1 note
      "list" = "milk"
      missing files: none
    storage: 2 files
      snapshots/phone/1/phone=1
      snapshots/phone/2/phone=1
    12: phone list -> 2 files
    13: phone list -> 2 files
    14: phone delete snapshots/phone/1/phone=1 -> done
    == report at tick 14
    phone: 1 note
      "list" = "milk"
      missing files: none
    storage: 1 file
      snapshots/phone/2/phone=1
    """
  with_tool(() => expect_output("--trace --no-sizes", script, output))
}

test "of two snapshots of one generation, the last author's is reused" with scenarios {
  script = """
    devices phone laptop
    write phone list milk
    sync phone
    sync laptop
    start compact phone laptop
    step phone
    step laptop
    step phone 3
    step laptop 3
    crash phone
    crash laptop
    report
    compact phone
    """
  output = """
    1: phone list -> 0 files
    2: phone put changes/phone/1/try-1 -> done
    3: phone get changes/phone/1/try-1 -> found
    4: laptop list -> 1 file
    5: laptop get changes/phone/1/try-1 -> found
    6: phone list -> 1 file
    7: laptop list -> 1 file
    8: phone put snapshots/phone/1/phone=1 -> done
    9: phone get snapshots/phone/1/phone=1 -> found
    10: phone list -> 2 files
    11: laptop put snapshots/laptop/1/phone=1 -> done
    12: laptop get snapshots/laptop/1/phone=1 -> found
    13: laptop list -> 3 files
    13: phone crashes
    13: laptop crashes
    == report at tick 13
    phone: 1 note (its last compaction crashed)
      "list" = "milk"
      missing files: none
    laptop: 1 note (its last compaction crashed)
      "list" = "milk"
      missing files: none
    storage: 3 files
      changes/phone/1/try-1
      snapshots/laptop/1/phone=1
      snapshots/phone/1/phone=1
    14: phone list -> 3 files
    15: phone list -> 3 files
    16: phone delete changes/phone/1/try-1 -> done
    17: phone delete snapshots/laptop/1/phone=1 -> done
    == report at tick 17
    phone: 1 note
      "list" = "milk"
      missing files: none
    laptop: 1 note (its last compaction crashed)
      "list" = "milk"
      missing files: none
    storage: 1 file
      snapshots/phone/1/phone=1
    """
  with_tool(() => expect_output("--trace --no-sizes", script, output))
}

test "files beyond a gap don't call for a new snapshot, and they stay" with scenarios {
  script = """
    devices phone laptop
    write phone list milk
    compact phone
    write phone idea "a boat"
    sync phone
    write phone plan row
    sync phone
    hide changes/phone/2
    compact laptop
    """
  output = """
    {first_compaction}
    8: phone list -> 1 file
    9: phone put changes/phone/2/try-1 -> done
    10: phone get changes/phone/2/try-1 -> found
    11: phone list -> 2 files
    12: phone put changes/phone/3/try-1 -> done
    13: phone get changes/phone/3/try-1 -> found
    14: laptop list -> 2 files
    15: laptop get snapshots/phone/1/phone=1 -> found
    16: laptop get changes/phone/3/try-1 -> found
    17: laptop list -> 2 files
    == report at tick 17
    phone: 3 notes
      "idea" = "a boat"
      "list" = "milk"
      "plan" = "row"
      missing files: none
    laptop: 2 notes
      "list" = "milk"
      "plan" = "row"
      missing files: changes/phone/2
    storage: 3 files
      changes/phone/2/try-1
      changes/phone/3/try-1
      snapshots/phone/1/phone=1
    """
  with_tool(() => expect_output("--trace --no-sizes", script, output))
}

test "a compaction reuses a snapshot from its sync's last listing" with scenarios {
  script = """
    devices phone tablet
    write phone list tea
    compact phone
    start compact tablet
    step tablet
    write phone list milk
    compact phone
    finish tablet
    """
  output = """
    {first_compaction}
    8: tablet list -> 1 file
    9: phone list -> 1 file
    10: phone put changes/phone/2/try-1 -> done
    11: phone get changes/phone/2/try-1 -> found
    12: phone put snapshots/phone/2/phone=2 -> done
    13: phone get snapshots/phone/2/phone=2 -> found
    14: phone list -> 3 files
    15: phone delete changes/phone/2/try-1 -> done
    16: phone delete snapshots/phone/1/phone=1 -> done
    17: tablet get snapshots/phone/1/phone=1 -> not found
    18: tablet list -> 1 file
    19: tablet get snapshots/phone/2/phone=2 -> found
    20: tablet list -> 1 file
    == report at tick 20
    phone: 1 note
      "list" = "milk"
      missing files: none
    tablet: 1 note
      "list" = "milk"
      missing files: none
    storage: 1 file
      snapshots/phone/2/phone=2
    """
  with_tool(() => expect_output("--trace --no-sizes", script, output))
}

test "a snapshot that's reused stays for a sync that has listed it" with scenarios {
  script = """
    devices phone tablet
    write phone list milk
    compact phone
    start sync tablet
    step tablet
    compact phone
    finish tablet
    """
  output = """
    {first_compaction}
    8: tablet list -> 1 file
    9: phone list -> 1 file
    10: phone list -> 1 file
    11: tablet get snapshots/phone/1/phone=1 -> found
    == report at tick 11
    phone: 1 note
      "list" = "milk"
      missing files: none
    tablet: 1 note
      "list" = "milk"
      missing files: none
    storage: 1 file
      snapshots/phone/1/phone=1
    """
  with_tool(() => expect_output("--trace --no-sizes", script, output))
}

test "a torn snapshot is replaced, and its writer then reuses the new one" with scenarios {
  script = """
    devices phone laptop
    write phone list milk
    sync phone
    sync laptop
    fault phone put tear
    start compact phone
    step phone 2
    crash phone
    compact laptop
    compact phone
    """
  output = """
    1: phone list -> 0 files
    2: phone put changes/phone/1/try-1 -> done
    3: phone get changes/phone/1/try-1 -> found
    4: laptop list -> 1 file
    5: laptop get changes/phone/1/try-1 -> found
    6: phone list -> 1 file
    7: phone put snapshots/phone/1/phone=1 -> done [tear]
    7: phone crashes
    8: laptop list -> 2 files
    9: laptop get snapshots/phone/1/phone=1 -> found
    10: laptop put snapshots/laptop/2/phone=1 -> done
    11: laptop get snapshots/laptop/2/phone=1 -> found
    12: laptop list -> 3 files
    13: laptop delete changes/phone/1/try-1 -> done
    14: laptop delete snapshots/phone/1/phone=1 -> done
    15: phone list -> 1 file
    16: phone get snapshots/laptop/2/phone=1 -> found
    17: phone list -> 1 file
    == report at tick 17
    phone: 1 note
      "list" = "milk"
      missing files: none
    laptop: 1 note
      "list" = "milk"
      missing files: none
    storage: 1 file
      snapshots/laptop/2/phone=1
    """
  with_tool(() => expect_output("--trace --no-sizes", script, output))
}
