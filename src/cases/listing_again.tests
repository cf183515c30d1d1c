// When a sync lists again, because a file was gone or damaged.
import server/scenarios
import ../main { expect_output, first_compaction, with_tool }

test "a sync lists again for a snapshot that was replaced under it" with scenarios {
  script = """
    devices phone tablet
    write phone list milk
    compact phone
    start sync tablet
    step tablet
    hide snapshots
    start compact phone
    step phone
    unhide
    finish phone
    finish tablet
    """
  output = """
    {first_compaction}
    8: tablet list -> 1 file
    9: phone list -> 0 files
    10: phone put snapshots/phone/2/phone=1 -> done
    11: phone get snapshots/phone/2/phone=1 -> found
    12: phone list -> 2 files
    13: phone delete snapshots/phone/1/phone=1 -> done
    14: tablet get snapshots/phone/1/phone=1 -> not found
    15: tablet list -> 1 file
    16: tablet get snapshots/phone/2/phone=1 -> found
    == report at tick 16
    phone: 1 note
      "list" = "milk"
      missing files: none
    tablet: 1 note
      "list" = "milk"
      missing files: none
    storage: 1 file
      snapshots/phone/2/phone=1
    """
  with_tool(() => expect_output("--trace --no-sizes", script, output))
}

test "a compaction's sync tries again too, and a failed listing isn't one of its three"
    with scenarios {
  script = """
    devices phone tablet
    write phone list milk
    compact phone
    fault tablet get tear
    fault tablet get tear
    start compact tablet
    step tablet
    fault tablet list drop
    finish tablet
    """
  output = """
    {first_compaction}
    8: tablet list -> 1 file
    9: tablet get snapshots/phone/1/phone=1 -> found [tear]
    10: tablet list -> failed [drop]
    11: tablet list -> 1 file
    12: tablet get snapshots/phone/1/phone=1 -> found [tear]
    13: tablet list -> 1 file
    14: tablet get snapshots/phone/1/phone=1 -> found
    15: tablet list -> 1 file
    == report at tick 15
    phone: 1 note
      "list" = "milk"
      missing files: none
    tablet: 1 note
      "list" = "milk"
      missing files: none
    storage: 1 file
      snapshots/phone/1/phone=1
    """
  with_tool(() => expect_output("--trace --no-sizes", script, output))
}

test "a sync sends its edits after three tries at a damaged file" with scenarios {
  script = """
    devices phone tablet
    write phone list milk
    fault phone put tear
    start sync phone
    step phone 2
    write tablet x y
    sync tablet
    """
  output = """
    1: phone list -> 0 files
    2: phone put changes/phone/1/try-1 -> done [tear]
    3: tablet list -> 1 file
    4: tablet get changes/phone/1/try-1 -> found
    5: tablet list -> 1 file
    6: tablet get changes/phone/1/try-1 -> found
    7: tablet list -> 1 file
    8: tablet get changes/phone/1/try-1 -> found
    9: tablet put changes/tablet/1/try-1 -> done
    10: tablet get changes/tablet/1/try-1 -> found
    == report at tick 10
    phone: 1 note (its sync is under way)
      "list" = "milk"
      unconfirmed edits: "list"
      missing files: none
      unseen files: changes/tablet/1
    tablet: 1 note
      "x" = "y"
      missing files: changes/phone/1
    storage: 2 files
      changes/phone/1/try-1, damaged
      changes/tablet/1/try-1
    """
  with_tool(() => expect_output("--trace --no-sizes", script, output))
}

test "a sync doesn't list again if other files had all that the damaged one covered"
    with scenarios {
  script = """
    devices phone tablet
    write phone list milk
    sync phone
    fault phone put tear
    start compact phone
    step phone 2
    sync tablet
    """
  output = """
    1: phone list -> 0 files
    2: phone put changes/phone/1/try-1 -> done
    3: phone get changes/phone/1/try-1 -> found
    4: phone list -> 1 file
    5: phone put snapshots/phone/1/phone=1 -> done [tear]
    6: tablet list -> 2 files
    7: tablet get snapshots/phone/1/phone=1 -> found
    8: tablet get changes/phone/1/try-1 -> found
    == report at tick 8
    phone: 1 note (its compaction is under way)
      "list" = "milk"
      missing files: none
    tablet: 1 note
      "list" = "milk"
      missing files: none
    storage: 2 files
      changes/phone/1/try-1
      snapshots/phone/1/phone=1, damaged
    """
  with_tool(() => expect_output("--trace --no-sizes", script, output))
}

test "a sync doesn't list again for a gap, which a hide that ends with a slash can make"
    with scenarios {
  script = """
    devices phone tablet
    hide changes/phone/1/
    hide snapshots/
    write phone list milk
    sync phone
    write phone idea boat
    sync phone
    sync tablet
    """
  output = """
    1: phone list -> 0 files
    2: phone put changes/phone/1/try-1 -> done
    3: phone get changes/phone/1/try-1 -> found
    4: phone list -> 0 files
    5: phone put changes/phone/2/try-1 -> done
    6: phone get changes/phone/2/try-1 -> found
    7: tablet list -> 1 file
    8: tablet get changes/phone/2/try-1 -> found
    == report at tick 8
    phone: 2 notes
      "idea" = "boat"
      "list" = "milk"
      missing files: none
    tablet: 1 note
      "idea" = "boat"
      missing files: changes/phone/1
    storage: 2 files
      changes/phone/1/try-1
      changes/phone/2/try-1
    """
  with_tool(() => expect_output("--trace --no-sizes", script, output))
}

test "each sync has three listings of its own, and using them up isn't giving up" with scenarios {
  script = """
    devices phone tablet
    write phone list milk
    sync phone
    lag 100
    compact phone
    sync tablet
    sync tablet
    """
  output = """
    1: phone list -> 0 files
    2: phone put changes/phone/1/try-1 -> done
    3: phone get changes/phone/1/try-1 -> found
    4: phone list -> 1 file
    5: phone put snapshots/phone/1/phone=1 -> done
    6: phone get snapshots/phone/1/phone=1 -> found
    7: phone list -> 1 file
    8: phone delete changes/phone/1/try-1 -> done
    9: tablet list -> 1 file
    10: tablet get changes/phone/1/try-1 -> not found
    11: tablet list -> 1 file
    12: tablet get changes/phone/1/try-1 -> not found
    13: tablet list -> 1 file
    14: tablet get changes/phone/1/try-1 -> not found
    15: tablet list -> 1 file
    16: tablet get changes/phone/1/try-1 -> not found
    17: tablet list -> 1 file
    18: tablet get changes/phone/1/try-1 -> not found
    19: tablet list -> 1 file
    20: tablet get changes/phone/1/try-1 -> not found
    == report at tick 20
    phone: 1 note
      "list" = "milk"
      missing files: none
    tablet: 0 notes
      missing files: changes/phone/1
    storage: 1 file
      snapshots/phone/1/phone=1
    """
  with_tool(() => expect_output("--trace --no-sizes", script, output))
}
