// How rivals merge line by line, or conflict over a line or a fresh start.
import server/scenarios
import ../main { expect_output, with_tool }

test "edits to different lines merge, until a write replaces the rivals" with scenarios {
  script = """
    devices phone laptop
    write phone list "milk\\neggs\\ntea"
    sync phone
    sync laptop
    write phone list "oat milk\\neggs\\ntea\\nbread"
    write laptop list "milk\\n6 eggs\\ntea\\njam"
    sync phone laptop
    sync phone laptop
    report
    write phone list "oat milk\\n6 eggs\\njam\\nbread"
    sync phone
    sync laptop
    """
  before = """
    1 note
      "list" = "oat milk\\n6 eggs\\ntea\\njam\\nbread" (merged from laptop, phone)
      missing files: none
    """
  after = """
    1 note
      "list" = "oat milk\\n6 eggs\\njam\\nbread"
      missing files: none
    """
  output = """
    == report at tick 15
    phone: {before}
    laptop: {before}
    storage: 3 files
      changes/laptop/1/try-1
      changes/phone/1/try-1
      changes/phone/2/try-1
    == report at tick 20
    phone: {after}
    laptop: {after}
    storage: 4 files
      changes/laptop/1/try-1
      changes/phone/1/try-1
      changes/phone/2/try-1
      changes/phone/3/try-1
    """
  with_tool(() => expect_output("--no-sizes", script, output))
}

test "merges apply removals, pair off changes, and never combine added lines" with scenarios {
  script = """
    devices phone laptop
    write phone both "a\\nb\\nc\\nd\\ne"
    write phone empty "a\\nb"
    write phone pairs "a\\nb\\nc\\nd"
    write phone twice "a\\nb\\n"
    sync phone
    sync laptop
    write phone both "a\\nc\\nd\\ne"
    write phone both "a\\nC\\nd\\ne"
    write phone both "a\\nC\\ne"
    write laptop both "a\\nb\\nC\\nd\\nE"
    write phone empty b
    write laptop empty a
    write phone pairs "a\\nX\\nd"
    write laptop pairs "a\\nb\\nC\\nd"
    write phone twice "A\\nb\\nnew\\n"
    write laptop twice "a\\nb\\nnew\\n"
    sync phone laptop
    sync phone laptop
    """
  notes = """
    4 notes
      "both" = "a\\nC\\nE" (merged from laptop, phone)
      "empty" = "" (merged from laptop, phone)
      "pairs" = "a\\nX\\nC\\nd" (merged from laptop, phone)
      "twice" = "A\\nb\\nnew\\nnew\\n" (merged from laptop, phone)
      missing files: none
    """
  output = """
    == report at tick 15
    phone: {notes}
    laptop: {notes}
    storage: 3 files
      changes/laptop/1/try-1
      changes/phone/1/try-1
      changes/phone/2/try-1
    """
  with_tool(() => expect_output("--no-sizes", script, output))
}

test "two changes of one line conflict, and the write that settles that starts afresh"
    with scenarios {
  script = """
    devices phone laptop tablet
    write phone list "milk\\neggs\\ntea"
    sync phone
    sync laptop tablet
    write phone list "oat milk\\neggs\\ntea"
    write laptop list "soy milk\\neggs\\ntea\\njam"
    sync phone laptop
    sync phone laptop
    report
    write phone list "oat milk\\neggs\\ntea\\njam"
    write tablet list "milk\\n6 eggs\\ntea"
    sync phone tablet
    sync phone laptop tablet
    """
  before = """
    1 note
      "list" has a conflict
        from laptop: "soy milk\\neggs\\ntea\\njam"
        from phone: "oat milk\\neggs\\ntea"
      missing files: none
    """
  after = """
    1 note
      "list" has a conflict
        from phone: "oat milk\\neggs\\ntea\\njam"
        from tablet: "milk\\n6 eggs\\ntea"
      missing files: none
    """
  output = """
    == report at tick 17
    phone: {before}
    laptop: {before}
    tablet: 1 note
      "list" = "milk\\neggs\\ntea"
      missing files: none
      unseen files: changes/laptop/1, changes/phone/2
    storage: 3 files
      changes/laptop/1/try-1
      changes/phone/1/try-1
      changes/phone/2/try-1
    == report at tick 32
    phone: {after}
    laptop: {after}
    tablet: {after}
    storage: 5 files
      changes/laptop/1/try-1
      changes/phone/1/try-1
      changes/phone/2/try-1
      changes/phone/3/try-1
      changes/tablet/1/try-1
    """
  with_tool(() => expect_output("--no-sizes", script, output))
}

test "rivals merge however many writes, crashes and compactions lie behind them" with scenarios {
  script = """
    devices phone laptop
    write phone plan "mon\\ntue\\nwed\\nthu"
    sync phone
    sync laptop
    write laptop plan "Monday\\ntue\\nwed\\nthu"
    write laptop plan "Monday\\ntue\\nwed\\nthu\\nfri"
    crash laptop
    write phone plan "mon\\ntue: dentist\\nwed\\nthu"
    compact phone
    write phone plan "mon\\ntue: dentist\\nthu"
    compact phone
    write phone plan "mon\\ntue: dentist at 3\\nthu\\nsat"
    compact phone
    compact laptop
    sync phone
    devices tablet
    sync tablet
    """
  notes = """
    1 note
      "plan" = "Monday\\ntue: dentist at 3\\nthu\\nfri\\nsat" (merged from laptop, phone)
      missing files: none
    """
  output = """
    == report at tick 42
    phone: {notes}
    laptop: {notes}
    tablet: {notes}
    storage: 1 file
      snapshots/laptop/4/laptop=1,phone=4
    """
  with_tool(() => expect_output("--no-sizes", script, output))
}

test "three rivals merge, and a write over a merge can merge in its turn" with scenarios {
  script = """
    devices phone laptop tablet
    write phone list "a\\nb\\nc\\nd\\ne"
    sync phone
    sync laptop tablet
    write phone list "A\\nb\\nc\\nd\\ne"
    write laptop list "a\\nb\\nC\\nd\\ne"
    write tablet list "a\\nb\\nc\\nd\\nE"
    sync phone laptop
    sync phone laptop
    sync tablet
    report
    write laptop list "A\\nB\\nC\\nd\\ne"
    compact laptop
    sync phone tablet
    """
  before = """
    1 note
      "list" = "A\\nb\\nC\\nd\\ne" (merged from laptop, phone)
      missing files: none
      unseen files: changes/tablet/1
    """
  after = """
    1 note
      "list" = "A\\nB\\nC\\nd\\nE" (merged from laptop, tablet)
      missing files: none
    """
  output = """
    == report at tick 22
    phone: {before}
    laptop: {before}
    tablet: 1 note
      "list" = "A\\nb\\nC\\nd\\nE" (merged from laptop, phone, tablet)
      missing files: none
    storage: 4 files
      changes/laptop/1/try-1
      changes/phone/1/try-1
      changes/phone/2/try-1
      changes/tablet/1/try-1
    == report at tick 38
    phone: {after}
    laptop: {after}
    tablet: {after}
    storage: 1 file
      snapshots/laptop/1/laptop=2,phone=2,tablet=1
    """
  with_tool(() => expect_output("--no-sizes", script, output))
}

test "rivals from different fresh starts conflict, unless they're identical" with scenarios {
  script = """
    devices phone laptop
    write phone same "a\\nb"
    write phone saved "a\\nb"
    sync phone
    sync laptop
    write phone made "a\\nb"
    write laptop made "a\\nb\\nc"
    write phone same "a\\nb\\nc"
    write laptop same "a\\nb\\nc"
    delete phone saved
    write laptop saved "a\\nB"
    sync phone laptop
    sync phone laptop
    report
    write phone same "A\\nb\\nc"
    write laptop same "a\\nb\\nC"
    write phone saved "A\\nB"
    write laptop saved "a\\nB\\nc"
    sync phone laptop
    sync phone laptop
    """
  before = """
    3 notes
      "made" has a conflict
        from laptop: "a\\nb\\nc"
        from phone: "a\\nb"
      "same" = "a\\nb\\nc"
      "saved" = "a\\nB"
      missing files: none
    """
  after = """
    3 notes
      "made" has a conflict
        from laptop: "a\\nb\\nc"
        from phone: "a\\nb"
      "same" has a conflict
        from laptop: "a\\nb\\nC"
        from phone: "A\\nb\\nc"
      "saved" has a conflict
        from laptop: "a\\nB\\nc"
        from phone: "A\\nB"
      missing files: none
    """
  output = """
    == report at tick 15
    phone: {before}
    laptop: {before}
    storage: 3 files
      changes/laptop/1/try-1
      changes/phone/1/try-1
      changes/phone/2/try-1
    == report at tick 25
    phone: {after}
    laptop: {after}
    storage: 5 files
      changes/laptop/1/try-1
      changes/laptop/2/try-1
      changes/phone/1/try-1
      changes/phone/2/try-1
      changes/phone/3/try-1
    """
  with_tool(() => expect_output("--no-sizes", script, output))
}

test "rivals merge without the files before them, and a deletion replaces them all" with scenarios {
  script = """
    devices phone laptop tablet
    write phone list "milk\\neggs\\ntea"
    sync phone
    sync laptop
    write phone list "oat milk\\neggs\\ntea"
    sync phone
    write phone list "oat milk\\neggs\\ntea\\nbread"
    sync phone
    hide changes/phone/2
    write laptop list "milk\\neggs\\ngreen tea"
    sync laptop
    hide changes/phone/1
    sync tablet
    report
    delete tablet list
    calm
    sync tablet
    sync phone laptop
    """
  after = """
    0 notes
      missing files: none
    """
  output = """
    == report at tick 18
    phone: 1 note
      "list" = "oat milk\\neggs\\ntea\\nbread"
      missing files: none
      unseen files: changes/laptop/1
    laptop: 1 note
      "list" = "oat milk\\neggs\\ngreen tea\\nbread" (merged from laptop, phone)
      missing files: changes/phone/2
    tablet: 1 note
      "list" = "oat milk\\neggs\\ngreen tea\\nbread" (merged from laptop, phone)
      missing files: changes/phone/1, changes/phone/2
    storage: 4 files
      changes/laptop/1/try-1
      changes/phone/1/try-1
      changes/phone/2/try-1
      changes/phone/3/try-1
    == report at tick 29
    phone: {after}
    laptop: {after}
    tablet: {after}
    storage: 5 files
      changes/laptop/1/try-1
      changes/phone/1/try-1
      changes/phone/2/try-1
      changes/phone/3/try-1
      changes/tablet/1/try-1
    """
  with_tool(() => expect_output("--no-sizes", script, output))
}

test "rivals merge though two are identical, or they've survived a deletion" with scenarios {
  script = """
    devices phone laptop tablet
    write phone list milk
    write phone plan "mon\\ntue"
    sync phone
    sync laptop tablet
    write phone list "milk\\neggs"
    write laptop list "milk\\neggs"
    write tablet list "oat milk"
    write phone plan "Monday\\ntue"
    write laptop plan mon
    delete tablet plan
    sync phone laptop tablet
    sync phone laptop tablet
    """
  notes = """
    2 notes
      "list" = "oat milk\\neggs\\neggs" (merged from laptop, phone, tablet)
      "plan" = "Monday" (merged from laptop, phone)
      missing files: none
    """
  output = """
    == report at tick 25
    phone: {notes}
    laptop: {notes}
    tablet: {notes}
    storage: 4 files
      changes/laptop/1/try-1
      changes/phone/1/try-1
      changes/phone/2/try-1
      changes/tablet/1/try-1
    """
  with_tool(() => expect_output("--no-sizes", script, output))
}
