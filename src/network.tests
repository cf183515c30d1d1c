fn put(path: Str) -> Request { :put(path, copy "abcd".bytes) }

fn network_with(operation: Operation, fault: Fault) -> Network {
  var network = Network.new(1)
  network.plan("phone", operation, Mishap { fault, late_by: 10 })
  network
}

test "a put that fails may or may not have been carried out" {
  (fault, is_stored) = each((Fault.drop, false), (Fault.lose_reply, true))
  var network = network_with(:put, fault)
  expect network.send("phone", put("a")).reply == :failed
  expect network.wait(100).is_empty()
  expect network.storage.files.has("a") == is_stored
}

test "a delayed put arrives after it has failed" {
  var network = network_with(:put, :delay)
  expect network.send("phone", put("a")).reply == :failed
  expect network.wait(9).is_empty() and network.late_count() == 1
  expect network.wait(1) == [(10, Sent { device: "phone", request: put("a") })]
  expect network.storage.files.has("a") and network.late_count() == 0
}

test "a repeated put brings back a file that was deleted" {
  var network = network_with(:put, :repeat)
  expect network.send("phone", put("a")).reply == :done
  expect network.send("phone", :delete("a")).reply == :done
  expect network.storage.files.is_empty()
  _ = network.wait(10)
  expect network.storage.files.has("a")
}

test "a torn put seems to succeed" {
  var network = network_with(:put, :tear)
  expect network.send("phone", put("a")).reply == :done
  expect network.storage.files["a"] == "ab".bytes
}

test "a torn get leaves the file whole" {
  var network = network_with(:get, :tear)
  _ = network.send("phone", put("a"))
  expect network.send("phone", :get("a")).reply == :contents(copy "ab".bytes)
  expect network.send("phone", :get("a")).reply == :contents(copy "abcd".bytes)
}

test "a planned fault strikes one request, of one device" {
  var network = network_with(:put, :drop)
  expect network.send("laptop", put("a")).fault is none
  expect network.send("phone", :list).fault is none
  expect network.send("phone", put("b")).fault == Fault.drop
  expect network.send("phone", put("b")).fault is none
}

test "random faults come at the given rate, and in every kind" {
  var network = Network.new(1)
  network.fault_rate = 30
  faults = List.filled_by(1000, _ => network.send("phone", :list).fault).filter_map(fault => fault)
  expect 250 <= faults.size <= 350
  expect Fault.all.all(fault => faults.has(fault))
}
