// What counts toward giving up, and what the next job does.
import server/scenarios
import ../main { expect_output, with_tool }

test "a failed put isn't a setback by itself" with scenarios {
  script = """
    devices phone
    write phone list milk
    fault phone put lose-reply
    fault phone get drop
    fault phone get drop
    fault phone get drop
    fault phone get drop
    sync phone
    """
  output = """
    1: phone list -> 0 files
    2: phone put changes/phone/1/try-1 -> failed [lose-reply]
    3: phone get changes/phone/1/try-1 -> failed [drop]
    4: phone get changes/phone/1/try-1 -> failed [drop]
    5: phone get changes/phone/1/try-1 -> failed [drop]
    6: phone get changes/phone/1/try-1 -> failed [drop]
    7: phone get changes/phone/1/try-1 -> found
    == report at tick 7
    phone: 1 note
      "list" = "milk"
      missing files: none
    storage: 1 file
      changes/phone/1/try-1
    """
  with_tool(() => expect_output("--trace --no-sizes", script, output))
}

test "a sync gives up after five lost uploads, and the next one skips a name" with scenarios {
  script = """
    devices phone
    write phone list milk
    fault phone put drop
    fault phone put drop
    fault phone put drop
    fault phone put drop
    fault phone put drop
    sync phone
    report
    sync phone
    """
  output = """
    1: phone list -> 0 files
    2: phone put changes/phone/1/try-1 -> failed [drop]
    3: phone get changes/phone/1/try-1 -> not found
    4: phone put changes/phone/1/try-2 -> failed [drop]
    5: phone get changes/phone/1/try-2 -> not found
    6: phone put changes/phone/1/try-3 -> failed [drop]
    7: phone get changes/phone/1/try-3 -> not found
    8: phone put changes/phone/1/try-4 -> failed [drop]
    9: phone get changes/phone/1/try-4 -> not found
    10: phone put changes/phone/1/try-5 -> failed [drop]
    11: phone get changes/phone/1/try-5 -> not found
    == report at tick 11
    phone: 1 note (its last sync gave up)
      "list" = "milk"
      unconfirmed edits: "list"
      missing files: none
    storage: 0 files
    12: phone list -> 0 files
    13: phone put changes/phone/1/try-7 -> done
    14: phone get changes/phone/1/try-7 -> found
    == report at tick 14
    phone: 1 note
      "list" = "milk"
      missing files: none
    storage: 1 file
      changes/phone/1/try-7
    """
  with_tool(() => expect_output("--trace --no-sizes", script, output))
}
