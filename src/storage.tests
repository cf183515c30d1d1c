fn Storage.put(edit self, path: Str, text: Str, now: Int = 0, lag: Int = 0) {
  expect @handle(:put(path, copy text.bytes), now, lag) == :done
}

fn Storage.listing(edit self, now: Int) -> List<Text> {
  :listing(paths) = @handle(:list, now, 0) else panic("a list gets a listing")
  paths
}

test "a new file can be read before it's listed" {
  var storage = Storage.new()
  storage.put("a", "one", lag: 5)
  expect storage.handle(:get("a"), 1, 0) == :contents(copy "one".bytes)
  expect storage.listing(4).is_empty()
  expect storage.listing(5) == ["a"]
}

test "a later file can be listed before an earlier one" {
  var storage = Storage.new()
  storage.put("1", "", now: 0, lag: 9)
  storage.put("2", "", now: 1, lag: 1)
  expect storage.listing(2) == ["2"]
  expect storage.listing(9) == ["1", "2"]
}

test "a deleted file is still listed for a while" {
  var storage = Storage.new()
  storage.put("a", "one")
  expect storage.handle(:delete("a"), 1, 5) == :done
  expect storage.handle(:get("a"), 2, 0) == :not_found
  expect storage.listing(5) == ["a"]
  expect storage.listing(6).is_empty()
}

test "a delete takes its whole lag, though a repeated put shows in the meantime" {
  var storage = Storage.new()
  storage.put("a", "one", now: 0, lag: 100)
  storage.put("a", "one", now: 20, lag: 100)
  expect storage.handle(:delete("a"), 110, 100) == :done
  expect storage.listing(209) == ["a"]
  expect storage.listing(210).is_empty()
}

test "hiding a folder hides just what's in it" {
  var storage = Storage.new()
  for path in ["a/1/x", "a/10/x", "b"] { storage.put(path, "") }
  storage.hide(each("a/1", "a/1/", "a/1/x"))
  expect storage.listing(0) == ["a/10/x", "b"]
  storage.unhide()
  expect storage.listing(0).size == 3
}

test "a repeated put or delete is only counted once" {
  var storage = Storage.new()
  for _ in 0..2 { storage.put("a", "one") }
  storage.put("b", "three")
  for _ in 0..2 { _ = storage.handle(:delete("b"), 0, 0) }
  expect (storage.used_bytes, storage.peak_bytes) == (3, 8)
}

// Lags are longer than the pauses between requests, so that they overlap.
type Pause = Int where 0 <= it <= 3
type ShortLag = Int where 0 <= it <= 12
type File = a | b

data Change { file: File, is_put: Bool, lag: ShortLag, pause: Pause }

test "a listing goes by each file's latest put or delete whose lag is over" (
  changes: List<Change>,
) {
  var storage = Storage.new(), now = 0, made = List<(Int, Change)>()
  for change in changes {
    request: Request = if change.is_put {
      :put(change.file.name, [])
    } else {
      :delete(change.file.name)
    }

    expect storage.handle(request, now, change.lag) == :done
    made.push((now, change))
    for tick in now..=now + 12 {
      var later = copy storage
      expect later.listing(tick) == expected_listing(made, tick)
    }

    now += change.pause
  }
}

// Each change comes with the tick at which it was made.
fn expected_listing(made: [(Int, Change)], now: Int) -> List<Text> {
  var listed = Set<Text>()
  for (tick, change) in made {
    if tick + change.lag > now { continue }
    if change.is_put {
      listed.add(change.file.name)
    } else {
      _ = listed.swap_remove(change.file.name)
    }
  }

  listed.keys().sorted()
}
