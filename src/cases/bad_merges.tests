// Rules 14 and 15: a merge that would drop a line, or guess the order of two, is a conflict.
import server/scenarios
import ../main { expect_output, with_tool }

test "rivals conflict if their merge would drop a line that both have" with scenarios {
  script = """
    devices phone laptop
    write phone list "tea\\nmilk\\nmilk\\neggs"
    write phone plan "Mon\\ngym\\nTue\\ngym"
    write phone week "Mon\\ngym\\nTue\\ngym"
    sync phone
    sync laptop
    write phone list "green tea\\nmilk\\neggs"
    write laptop list "tea\\nmilk\\neggs"
    write phone plan "Monday\\ngym"
    write laptop plan "Mon\\ngym\\nTue\\nrest"
    write phone week "Monday\\ngym"
    write laptop week "Mon\\ngym"
    sync phone laptop
    sync phone laptop
    """
  notes = """
    3 notes
      "list" has a conflict
        from laptop: "tea\\nmilk\\neggs"
        from phone: "green tea\\nmilk\\neggs"
      "plan" has a conflict
        from laptop: "Mon\\ngym\\nTue\\nrest"
        from phone: "Monday\\ngym"
      "week" has a conflict
        from laptop: "Mon\\ngym"
        from phone: "Monday\\ngym"
      missing files: none
    """
  output = """
    == report at tick 15
    phone: {notes}
    laptop: {notes}
    storage: 3 files
      changes/laptop/1/try-1
      changes/phone/1/try-1
      changes/phone/2/try-1
    """
  with_tool(() => expect_output("--no-sizes", script, output))
}

test "a line's copies are counted between landmarks, and an empty line isn't one" with scenarios {
  script = """
    devices phone laptop
    write phone blank "open\\n\\nopen"
    write phone days "Mon\\ngym\\nTue\\ngym"
    write phone list "tea\\nmilk\\nmilk\\nmilk\\neggs"
    write phone week "Mon\\ngym\\nTue\\ngym\\nWed\\nrun\\nThu\\nswim"
    sync phone
    sync laptop
    write phone blank "done\\n\\nopen"
    write laptop blank "open\\n\\nlate"
    write phone days "Tue\\ngym"
    write laptop days "Mon\\ngym"
    write phone list "green tea\\nmilk\\nmilk\\neggs"
    write laptop list "tea\\nmilk\\nmilk\\neggs"
    write phone week "Monday\\ngym\\nWed\\nrun\\nThu\\nswim"
    write laptop week "Mon\\ngym\\nWed\\nrun\\nThu\\nswim"
    write laptop week "Mon\\ngym\\nWed\\nrun\\nThu\\ngym"
    sync phone laptop
    sync phone laptop
    """
  notes = """
    4 notes
      "blank" has a conflict
        from laptop: "open\\n\\nlate"
        from phone: "done\\n\\nopen"
      "days" has a conflict
        from laptop: "Mon\\ngym"
        from phone: "Tue\\ngym"
      "list" has a conflict
        from laptop: "tea\\nmilk\\nmilk\\neggs"
        from phone: "green tea\\nmilk\\nmilk\\neggs"
      "week" has a conflict
        from laptop: "Mon\\ngym\\nWed\\nrun\\nThu\\ngym"
        from phone: "Monday\\ngym\\nWed\\nrun\\nThu\\nswim"
      missing files: none
    """
  output = """
    == report at tick 15
    phone: {notes}
    laptop: {notes}
    storage: 3 files
      changes/laptop/1/try-1
      changes/phone/1/try-1
      changes/phone/2/try-1
    """
  with_tool(() => expect_output("--no-sizes", script, output))
}

test "rivals with repeated lines merge if no stretch has fewer than both do" with scenarios {
  script = """
    devices phone laptop
    write phone essay "a\\n\\nb\\n\\nc\\n\\nd"
    write phone jobs "one\\nopen\\ntwo\\nopen\\nthree\\nopen"
    write phone list "tea\\nmilk\\nmilk\\neggs"
    write phone week "Mon\\ngym\\nTue\\ngym"
    sync phone
    sync laptop
    write phone essay "a\\n\\nc\\n\\nd"
    write laptop essay "a\\n\\nb\\n\\nd"
    write phone jobs "two\\nopen\\nthree\\nopen"
    write laptop jobs "one\\nopen\\ntwo\\nopen"
    write phone list "tea\\nmilk\\neggs"
    write laptop list "tea\\nmilk\\neggs\\njam"
    write phone week "Mon\\nswim\\nTue\\ngym"
    write laptop week "Mon\\ngym\\nTue\\nrest"
    sync phone laptop
    sync phone laptop
    """
  notes = """
    4 notes
      "essay" = "a\\n\\nd" (merged from laptop, phone)
      "jobs" = "two\\nopen" (merged from laptop, phone)
      "list" = "tea\\nmilk\\neggs\\njam" (merged from laptop, phone)
      "week" = "Mon\\nswim\\nTue\\nrest" (merged from laptop, phone)
      missing files: none
    """
  output = """
    == report at tick 15
    phone: {notes}
    laptop: {notes}
    storage: 3 files
      changes/laptop/1/try-1
      changes/phone/1/try-1
      changes/phone/2/try-1
    """
  with_tool(() => expect_output("--no-sizes", script, output))
}

test "a line is only missed if all three rivals have it" with scenarios {
  script = """
    devices phone laptop tablet
    write phone plan "Mon\\ngym\\nTue\\ngym"
    write phone week "Mon\\ngym\\nTue\\ngym"
    sync phone
    sync laptop tablet
    write phone plan "Monday\\ngym"
    write laptop plan "Mon\\ngym"
    write tablet plan "Mon"
    write phone week "Monday\\ngym"
    write laptop week "Mon\\ngym"
    write tablet week "Mon\\ngym\\nTue\\ngym\\nWed"
    sync phone laptop tablet
    sync phone laptop tablet
    """
  notes = """
    2 notes
      "plan" = "Monday" (merged from laptop, phone, tablet)
      "week" has a conflict
        from laptop: "Mon\\ngym"
        from phone: "Monday\\ngym"
        from tablet: "Mon\\ngym\\nTue\\ngym\\nWed"
      missing files: none
    """
  output = """
    == report at tick 25
    phone: {notes}
    laptop: {notes}
    tablet: {notes}
    storage: 4 files
      changes/laptop/1/try-1
      changes/phone/1/try-1
      changes/phone/2/try-1
      changes/tablet/1/try-1
    """
  with_tool(() => expect_output("--no-sizes", script, output))
}

test "rivals conflict if their merge would lack a landmark" with scenarios {
  script = """
    devices phone laptop
    write phone list "milk\\neggs"
    sync phone
    sync laptop
    write phone list "milk\\n6 eggs"
    write laptop list "milk\\n6 eggs"
    sync phone laptop
    write phone list milk
    write laptop list milk
    sync phone laptop
    report
    write phone list "oat milk\\n6 eggs"
    write laptop list "milk\\n6 eggs\\ntea"
    sync phone laptop
    sync phone laptop
    """
  after = """
    1 note
      "list" has a conflict
        from laptop: "milk\\n6 eggs\\ntea"
        from phone: "oat milk\\n6 eggs"
      missing files: none
    """
  output = """
    == report at tick 19
    phone: 1 note
      "list" = "milk\\n6 eggs" (merged from laptop, phone)
      missing files: none
      unseen files: changes/laptop/2
    laptop: 1 note
      "list" = "milk\\n6 eggs" (merged from laptop, phone)
      missing files: none
      unseen files: changes/phone/3
    storage: 5 files
      changes/laptop/1/try-1
      changes/laptop/2/try-1
      changes/phone/1/try-1
      changes/phone/2/try-1
      changes/phone/3/try-1
    == report at tick 31
    phone: {after}
    laptop: {after}
    storage: 7 files
      changes/laptop/1/try-1
      changes/laptop/2/try-1
      changes/laptop/3/try-1
      changes/phone/1/try-1
      changes/phone/2/try-1
      changes/phone/3/try-1
      changes/phone/4/try-1
    """
  with_tool(() => expect_output("--no-sizes", script, output))
}

test "rivals conflict if their merge would swap two lines that nobody moved" with scenarios {
  script = """
    devices phone laptop
    write phone steps "unplug it"
    sync phone
    sync laptop
    write laptop steps "unplug it\\nopen it"
    sync laptop
    sync phone
    write phone steps "unplug it first"
    write laptop steps "open it"
    write laptop steps "open it slowly"
    sync phone laptop
    sync phone laptop
    """
  notes = """
    1 note
      "steps" has a conflict
        from laptop: "open it slowly"
        from phone: "unplug it first"
      missing files: none
    """
  output = """
    == report at tick 20
    phone: {notes}
    laptop: {notes}
    storage: 4 files
      changes/laptop/1/try-1
      changes/laptop/2/try-1
      changes/phone/1/try-1
      changes/phone/2/try-1
    """
  with_tool(() => expect_output("--no-sizes", script, output))
}

test "lines that one rival has seen merge only if their order is settled" with scenarios {
  script = """
    devices phone laptop
    write phone added "a\\nb"
    write phone chain "a\\nb\\nc"
    write phone lucky "a\\nb"
    write phone unseen "a\\nb"
    sync phone
    sync laptop
    write phone added "a\\nB"
    write laptop added "a\\nnew\\nb"
    write laptop added "a\\nnew"
    write phone chain "A\\nb"
    write laptop chain "b\\nC"
    write phone lucky "A"
    write laptop lucky "b"
    write laptop lucky "B"
    write phone unseen "a\\nb\\nbread"
    write laptop unseen "a\\nb\\njam"
    sync phone laptop
    sync phone laptop
    """
  notes = """
    4 notes
      "added" has a conflict
        from laptop: "a\\nnew"
        from phone: "a\\nB"
      "chain" = "A\\nb\\nC" (merged from laptop, phone)
      "lucky" has a conflict
        from laptop: "B"
        from phone: "A"
      "unseen" = "a\\nb\\njam\\nbread" (merged from laptop, phone)
      missing files: none
    """
  output = """
    == report at tick 15
    phone: {notes}
    laptop: {notes}
    storage: 3 files
      changes/laptop/1/try-1
      changes/phone/1/try-1
      changes/phone/2/try-1
    """
  with_tool(() => expect_output("--no-sizes", script, output))
}

test "a dropped line or an unsettled order is an ordinary conflict" with scenarios {
  script = """
    devices phone laptop
    write phone steps "a\\nb"
    write phone week "Mon\\ngym\\nTue\\ngym"
    sync phone
    sync laptop
    write phone steps "a\\nB"
    write laptop steps "a\\nnew\\nb"
    write laptop steps "a\\nnew"
    write phone week "Monday\\ngym"
    write laptop week "Mon\\ngym"
    compact phone
    compact laptop
    devices tablet
    sync phone tablet
    report
    write tablet week "Monday\\ngym"
    sync tablet
    sync phone laptop
    write phone week "Monday\\ngym at 6"
    write laptop week "Monday\\ngym\\nshop"
    sync phone laptop
    sync phone laptop tablet
    """
  before = """
    2 notes
      "steps" has a conflict
        from laptop: "a\\nnew"
        from phone: "a\\nB"
      "week" has a conflict
        from laptop: "Mon\\ngym"
        from phone: "Monday\\ngym"
      missing files: none
    """
  after = """
    2 notes
      "steps" has a conflict
        from laptop: "a\\nnew"
        from phone: "a\\nB"
      "week" = "Monday\\ngym at 6\\nshop" (merged from laptop, phone)
      missing files: none
    """
  output = """
    == report at tick 26
    phone: {before}
    laptop: {before}
    tablet: {before}
    storage: 1 file
      snapshots/laptop/2/laptop=1,phone=2
    == report at tick 46
    phone: {after}
    laptop: {after}
    tablet: {after}
    storage: 4 files
      changes/laptop/2/try-1
      changes/phone/3/try-1
      changes/tablet/1/try-1
      snapshots/laptop/2/laptop=1,phone=2
    """
  with_tool(() => expect_output("--no-sizes", script, output))
}
