import ./names { named }
import ./network { Fault, Mishap, Network }
import ./requests { Operation }

fn Device.step(edit self, edit network: Network) {
  request = @request() else return
  @receive(network.send(@name, request).reply)
}

fn Device.finish(edit self, edit network: Network) {
  while @is_busy() { @step(edit network) }
}

fn Device.run(edit self, goal: Goal, edit network: Network) {
  @start(goal)
  @finish(edit network)
}

// Finishes the job, and returns what kinds of request that took.
fn Device.remaining_operations(edit self, edit network: Network) -> List<Operation> {
  var operations = List<Operation>()
  while @request() is some(request) {
    operations.push(request.operation())
    @step(edit network)
  }

  operations
}

fn Device.texts(self) -> List<Text> {
  views.shown(@notes).flat_map(((title, view)) => match view {
    :plain(text) | :merged(text, _) => ["{title}={text}"]
    :conflict(wordings) => wordings.map(wording => "{title}={wording.text}")
  })
}

fn Network.paths(self) -> List<Text> { @storage.files.keys().sorted() }

fn Network.fail_next(edit self, device: Str, operation: Operation, fault: Fault) {
  @plan(device, operation, Mishap { fault, late_by: 10 })
}

// What a device that joins now would show.
fn Network.newcomer_texts(self) -> List<Text> {
  var network = copy self, newcomer = Device.new("newcomer")
  newcomer.run(:sync, edit network)
  newcomer.texts()
}

// A phone that has sent a change file for each title.
fn phone_with(titles: [Str], edit network: Network) -> Device {
  var phone = Device.new("phone")
  for title in titles {
    phone.write(title, "1")
    phone.run(:sync, edit network)
  }

  phone
}

test "edits and deletions travel in numbered files" {
  var network = Network.new(1), laptop = Device.new("laptop")
  var phone = phone_with(["a", "b"], edit network)
  laptop.run(:sync, edit network)
  expect laptop.delete("a") and not laptop.delete("a")
  laptop.write("b", "2")
  expect laptop.unsent() == ["a", "b"]
  laptop.run(:sync, edit network)
  phone.run(:sync, edit network)
  expect phone.texts() == ["b=2"] and laptop.unsent().is_empty()
  expect network.paths()
    == ["changes/laptop/1/try-1", "changes/phone/1/try-1", "changes/phone/2/try-1"]
}

test "an empty listing deletes nothing, and nothing is sent again" {
  var network = Network.new(1)
  var phone = phone_with(["a"], edit network)
  network.hide("changes")
  phone.run(:sync, edit network)
  expect phone.texts() == ["a=1"] and network.paths() == ["changes/phone/1/try-1"]
}

test "a gap in the numbers is a missing file, and the later files are still read" {
  var network = Network.new(1), laptop = Device.new("laptop")
  _ = phone_with(["a", "b", "c"], edit network)
  network.hide("changes/phone/2")
  laptop.run(:sync, edit network)
  expect laptop.texts() == ["a=1", "c=1"]
  expect laptop.missing() == [FileId { author: "phone", number: 2 }]
  network.unhide()
  laptop.run(:sync, edit network)
  expect laptop.texts() == ["a=1", "b=1", "c=1"] and laptop.missing().is_empty()
}

test "a file that first shows in a compaction's second listing is missing" {
  var network = Network.new(1), laptop = Device.new("laptop")
  var phone = phone_with(["a"], edit network)
  phone.start(:compact)
  phone.step(edit network)
  laptop.write("b", "1")
  laptop.run(:sync, edit network)
  phone.finish(edit network)
  expect phone.missing() == [FileId { author: "laptop", number: 1 }]
}

test "an edit arrives whatever happens to a request" {
  var network = Network.new(1)
  network.fail_next("phone", each(Operation.all), each(Fault.all))
  phone = phone_with(["a"], edit network)
  _ = network.wait(10)
  expect phone.unsent().is_empty() and network.newcomer_texts() == ["a=1"]
}

test "a torn upload is sent again under a new name" {
  var network = Network.new(1)
  network.fail_next("phone", :put, :tear)
  _ = phone_with(["a"], edit network)
  expect network.paths() == ["changes/phone/1/try-1", "changes/phone/1/try-2"]
}

test "a crash at any point of a sync loses neither the edit before it nor the one after" {
  var network = Network.new(1), phone = Device.new("phone"), laptop = Device.new("laptop")
  phone.write("a", "1")
  phone.start(:sync)
  for _ in 0..each(0..4) { phone.step(edit network) }
  phone.crash()
  laptop.run(:sync, edit network)
  if each(true, false) { network.hide("changes") }
  phone.write("b", "1")
  phone.run(:sync, edit network)
  network.unhide()
  laptop.run(:sync, edit network)
  expect laptop.texts() == ["a=1", "b=1"]
}

test "a sync gives up on storage that keeps failing, and the next one carries on" {
  var network = Network.new(1)
  for _ in 0..patience { network.fail_next("phone", :put, :drop) }
  var phone = phone_with(["a"], edit network)
  expect phone.activity is :gave_up(:sync) and phone.unsent() == ["a"]
  phone.run(:sync, edit network)
  expect phone.activity is :idle and network.newcomer_texts() == ["a=1"]
}

test "a second listing's new files are read too, and nothing is read twice" {
  var network = Network.new(1), laptop = Device.new("laptop")
  var phone = phone_with(["a", "b"], edit network)
  network.fail_next("laptop", :get, :tear)
  laptop.start(:sync)
  laptop.step(edit network)
  phone.write("c", "1")
  phone.run(:sync, edit network)
  expect laptop.remaining_operations(edit network) == [:get, :get, :list, :get, :get]
  expect laptop.texts() == ["a=1", "b=1", "c=1"]
}

test "a lost file that the second listing leaves out stays missing" {
  var network = Network.new(1), laptop = Device.new("laptop")
  _ = phone_with(["a"], edit network)
  network.fail_next("laptop", :get, :tear)
  laptop.start(:sync)
  laptop.step(edit network)
  network.hide("changes")
  expect laptop.remaining_operations(edit network) == [:get, :list]
  expect laptop.missing() == [FileId { author: "phone", number: 1 }]
}

test "a sync doesn't list again for its own damaged upload" {
  var network = Network.new(1), phone = Device.new("phone")
  phone.write("a", "1")
  network.fail_next("phone", :put, :tear)
  phone.start(:sync)
  for _ in 0..2 { phone.step(edit network) }
  phone.crash()
  phone.start(:sync)
  expect phone.remaining_operations(edit network) == [:list, :get, :put, :get]
}

test "a sync doesn't list again for another's snapshot, if only its own edits in it are unread" {
  var network = Network.new(1), laptop = Device.new("laptop")
  var phone = phone_with(["a"], edit network)

  // The laptop reads the phone's file and puts its own, but doesn't read that back.
  laptop.write("b", "1")
  laptop.start(:sync)
  for _ in 0..3 { laptop.step(edit network) }
  laptop.crash()
  phone.run(:compact, edit network)
  expect network.paths() == ["snapshots/phone/1/laptop=1,phone=1"]
  network.fail_next("laptop", :get, :tear)
  laptop.start(:sync)
  expect laptop.remaining_operations(edit network) == [:list, :get, :put, :get]
}

test "a sync gives up if its second listing keeps failing" {
  var network = Network.new(1), laptop = Device.new("laptop")
  _ = phone_with(["a"], edit network)
  network.fail_next("laptop", :get, :drop)
  network.fail_next("laptop", :get, :tear)
  laptop.start(:sync)
  laptop.step(edit network)
  failures = each(4, 5)
  for _ in 0..failures { network.fail_next("laptop", :list, :drop) }
  laptop.finish(edit network)
  expect if failures == 5 { laptop.activity is :gave_up(:sync) } else { laptop.texts() == ["a=1"] }
}

test "compaction leaves one snapshot, with the same notes" {
  var network = Network.new(1), laptop = Device.new("laptop")
  var phone = phone_with(["a", "b", "c"], edit network)
  laptop.run(:sync, edit network)
  expect phone.delete("b")
  phone.run(:compact, edit network)
  expect network.paths() == ["snapshots/phone/1/phone=4"]
  laptop.run(:sync, edit network)
  for texts in [phone.texts(), laptop.texts(), network.newcomer_texts()] {
    expect texts == ["a=1", "c=1"]
  }
}

test "there's no snapshot of nothing" {
  var network = Network.new(1), phone = Device.new("phone")
  phone.run(:compact, edit network)
  expect phone.activity is :idle and network.paths().is_empty()
}

test "compaction keeps the files from a gap onward" {
  var network = Network.new(1), laptop = Device.new("laptop")
  _ = phone_with(["a", "b", "c"], edit network)
  network.hide("changes/phone/2")
  laptop.run(:compact, edit network)
  expect network.paths()
    == ["changes/phone/2/try-1", "changes/phone/3/try-1", "snapshots/laptop/1/phone=1"]
}

test "nothing is deleted for a snapshot that didn't arrive whole" {
  var network = Network.new(1), laptop = Device.new("laptop")
  var phone = phone_with(["a"], edit network)
  fault = each(Fault.tear, Fault.drop, Fault.delay)
  for _ in 0..patience { network.fail_next("phone", :put, fault) }
  phone.run(:compact, edit network)
  expect phone.activity is :gave_up(:compact) and network.paths().has("changes/phone/1/try-1")

  // The laptop's snapshot clears out the phone's, though it loses on its author's name.
  _ = network.wait(10)
  laptop.run(:compact, edit network)
  expect network.paths().size == 1 and network.newcomer_texts() == ["a=1"]
}

test "a whole file with the wrong notes isn't a verified snapshot" {
  var network = Network.new(1)
  var phone = phone_with(["a"], edit network)
  phone.start(:compact)
  for _ in 0..2 { phone.step(edit network) }
  :get(path) = phone.request() else panic("the snapshot is read back")
  name = named(path)
  _ = network.send("vandal", :put(path, files.encode(name, Notes {})))
  phone.finish(edit network)
  expect network.paths() == ["snapshots/phone/2/phone=1"] and network.newcomer_texts() == ["a=1"]
}

test "an edit during a compaction waits for the next sync" {
  var network = Network.new(1)
  var phone = phone_with(["a"], edit network)
  phone.start(:compact)
  for _ in 0..each(1..5) { phone.step(edit network) }
  phone.write("a", "2")
  phone.finish(edit network)
  expect phone.texts() == ["a=2"] and network.newcomer_texts() == ["a=1"]
  phone.run(:sync, edit network)
  expect network.newcomer_texts() == ["a=2"]
}

test "a file that isn't ours is left alone" {
  var network = Network.new(1)
  var phone = phone_with(["a"], edit network)
  _ = network.send("camera", :put("holiday.jpg", [1]))
  phone.run(:compact, edit network)
  expect network.paths() == ["holiday.jpg", "snapshots/phone/1/phone=1"]
}

// Runs a compaction, and returns what kinds of request that took.
fn Device.compaction_operations(edit self, edit network: Network) -> List<Operation> {
  @start(:compact)
  @remaining_operations(edit network)
}

// Has a device that's up to date put a snapshot, and crash before it reads that back.
fn Device.abandon_snapshot(edit self, edit network: Network) {
  network.hide("snapshots")
  @start(:compact)
  for _ in 0..2 { @step(edit network) }
  @crash()
  network.unhide()
}

test "a snapshot is downloaded once before it's reused, even by its writer" {
  var network = Network.new(1), laptop = Device.new("laptop")
  var phone = phone_with(["a"], edit network)
  laptop.run(:sync, edit network)
  phone.abandon_snapshot(edit network)
  var device = each(phone, laptop)
  expect device.compaction_operations(edit network) == [:list, :get, :list, :delete]
  expect device.compaction_operations(edit network) == [:list, :list]
  expect network.paths() == ["snapshots/phone/1/phone=1"]
}

test "a snapshot that's torn or gone isn't reused, and nothing is deleted for it" {
  var network = Network.new(1), laptop = Device.new("laptop")
  var phone = phone_with(["a"], edit network)
  laptop.run(:sync, edit network)
  is_torn = each(true, false)
  if is_torn { network.fail_next("phone", :put, :tear) }
  phone.abandon_snapshot(edit network)
  var device = each(phone, laptop)
  device.start(:compact)
  device.step(edit network)
  if not is_torn {
    _ = network.send("vandal", :delete("snapshots/phone/1/phone=1"))
  }

  expect device.remaining_operations(edit network).first_items(5)
    == [:get, :put, :get, :list, :delete]
  expect network.paths() == ["snapshots/{device.name}/2/phone=1"]
  expect network.newcomer_texts() == ["a=1"]
}

test "a whole file with the wrong notes isn't reused" {
  var network = Network.new(1)
  var phone = phone_with(["a"], edit network)
  name = named("snapshots/laptop/1/phone=1")
  _ = network.send("vandal", :put(name.path(), files.encode(name, Notes {})))
  phone.run(:compact, edit network)
  expect network.paths() == ["snapshots/phone/2/phone=1"] and network.newcomer_texts() == ["a=1"]
}

test "one compaction leaves one file, though a damaged snapshot outranks a whole one" {
  var network = Network.new(1)
  var phone = phone_with(["a"], edit network)
  phone.run(:compact, edit network)
  network.fail_next("phone", :put, :tear)
  phone.abandon_snapshot(edit network)
  phone.run(:compact, edit network)
  expect network.paths() == ["snapshots/phone/3/phone=1"] and network.newcomer_texts() == ["a=1"]
}

test "a device remembers each snapshot of its changes that it has read, and not just the last" {
  var network = Network.new(1)
  var phone = phone_with(["a"], edit network)
  network.hide("snapshots")
  for _ in 0..2 { phone.run(:compact, edit network) }
  network.unhide()
  network.hide("snapshots/phone/2")
  expect phone.compaction_operations(edit network) == [:list, :list]

  // It forgets them once a snapshot covers more.
  phone.write("b", "1")
  phone.run(:compact, edit network)
  expect phone.intact.size == 1
}

test "devices that got a note's rivals in different orders reuse each other's snapshots" {
  var network = Network.new(1), phone = Device.new("phone"), laptop = Device.new("laptop")
  phone.write("a", "1")
  laptop.write("a", "2")
  phone.run(:sync, edit network)
  network.hide("changes")
  laptop.run(:sync, edit network)
  network.unhide()
  laptop.run(:sync, edit network)
  phone.run(:compact, edit network)
  expect laptop.history.notes != phone.history.notes
  expect laptop.compaction_operations(edit network) == [:list, :get, :list]
}

test "a sync's listing still counts after it has sent a change file again" {
  var network = Network.new(1), phone = Device.new("phone"), laptop = Device.new("laptop")
  phone.write("a", "1")
  phone.start(:sync)
  for _ in 0..2 { phone.step(edit network) }
  phone.crash()
  laptop.run(:compact, edit network)
  network.fail_next("phone", :get, :tear)
  expect phone.compaction_operations(edit network)
    == [:list, :get, :put, :get, :get, :list, :delete]
  expect network.paths() == ["snapshots/laptop/1/phone=1"]
}

test "a failed download of a snapshot to reuse is a setback, and a damaged one ends a row of them" {
  var network = Network.new(1)
  var phone = phone_with(["a"], edit network)
  phone.abandon_snapshot(edit network)
  failures = each(4, 5)
  for _ in 0..failures { network.fail_next("phone", :get, :drop) }
  network.fail_next("phone", :get, :tear)
  for _ in 0..4 { network.fail_next("phone", :put, :drop) }
  phone.run(:compact, edit network)
  if failures == 5 {
    expect phone.activity is :gave_up(:compact)
    expect network.paths() == ["changes/phone/1/try-1", "snapshots/phone/1/phone=1"]
  } else {
    expect phone.activity is :idle and network.paths() == ["snapshots/phone/6/phone=1"]
  }
}

// Tries every order of the two devices' remaining requests, and returns how many there were. Each
// point on the way is also where both might crash.
fn explore(network: Network, devices: [Device], expected: [Text]) -> Int {
  expect network.newcomer_texts() == expected
  var orders = 0
  for at, device in devices {
    if not device.is_busy() { continue }
    var next_network = copy network, next_devices = copy devices
    next_devices[at].step(edit next_network)
    orders += explore(next_network, next_devices, expected)
  }

  max(orders, 1)
}

test "two devices can compact at once, in every order" {
  set_time_limit(120s)
  var network = Network.new(1), laptop = Device.new("laptop")
  var phone = phone_with(["a"], edit network)
  laptop.run(:sync, edit network)

  // The snapshots cover the same changes, or the phone's covers more, or each has one of its own.
  writers = each(0..3)
  network.hide("changes")
  var devices: List<Device> = [phone, laptop], expected: List<Text> = ["a=1"]
  for at, title in ["b", "c"] {
    if at < writers {
      devices[at].write(title, "1")
      devices[at].run(:sync, edit network)
      expected.push("{title}=1")
    }

    devices[at].start(:compact)
    devices[at].step(edit network)
  }

  network.unhide()
  expect explore(network, devices, expected) > 100
}

test "a device can reuse a snapshot while another reuses or replaces it, in every order" {
  set_time_limit(120s)
  var network = Network.new(1), laptop = Device.new("laptop")
  var phone = phone_with(["a"], edit network), expected: List<Text> = ["a=1"]
  laptop.run(:sync, edit network)
  if each(true, false) { network.fail_next("phone", :put, :tear) }
  phone.abandon_snapshot(edit network)
  laptop.start(:compact)
  laptop.step(edit network)

  // The phone means to reuse it too, or to write another of the same changes, or one of more.
  plan = each(0..3)
  if plan == 1 { network.hide("snapshots") }
  if plan == 2 {
    phone.write("b", "1")
    phone.run(:sync, edit network)
    expected.push("b=1")
  }

  phone.start(:compact)
  phone.step(edit network)
  network.unhide()
  expect explore(network, [phone, laptop], expected) >= 10
}
