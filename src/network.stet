// The simulated network between the devices and storage. It keeps the time, in ticks, and decides
// what goes wrong. The same seed and the same calls always give the same run.
import random
import sorted { SortedMap }
import ./requests { Operation, Reply, Request }
import ./storage { Storage }

pub table Fault | word: Str    | is_late: Bool {
  drop          | "drop"       | false  // it fails, and never arrives
  lose_reply    | "lose-reply" | false  // it's carried out, but seems to fail
  delay         | "delay"      | true   // it seems to fail, and is carried out later
  repeat        | "repeat"     | true   // it's carried out now, and again later
  tear          | "tear"       | false  // half of its data is lost, and nobody is told
}

pub type Ticks = Int where 0 <= it <= 1_000_000_000
pub type Percent = Int where 0 <= it <= 100

// How long each put or delete takes to show in listings.
pub data Lag { least: Ticks, most: Ticks } where least <= most

// `late_by` is how long a request that's delayed or repeated stays in the network.
pub data Mishap { fault: Fault, late_by: Ticks }

const longest_random_delay = 50

pub data Exchange { reply: Reply, fault: Fault? }
pub data Sent { device: Text, request: Request }

pub type Network {
  pub readonly storage: Storage = Storage.new(),
  pub readonly now: Int = 0,
  pub lag: Lag = Lag { least: 0, most: 0 },
  pub fault_rate: Percent = 0,
  rng: random.Rng,
  planned: Map<(Text, Operation), Deque<Mishap>> = Map(),
  late: SortedMap<Int, List<Sent>> = SortedMap.new(),            // by the tick at which they arrive
  pub readonly sent: ProofOnly<List<Request>> = proof_only([]),  // as the devices made them
}
  // Storage only gets requests that were sent, and only holds what was put, or the start of it.
  claim @late.is_valid()
  claim every due in @late.entries() {
    every each in due.value { @sent.has(each.request) }
  }
  claim every path, contents in @storage.files { was_put(@sent, path, contents) }

// These bytes are all or the start of an upload to this path.
pub spec fn was_put(sent: [Request], path: Text, contents: [u8]) -> Bool {
  any request in sent {
    request is :put(target, whole) and target == path and contents.is_prefix_of(whole)
  }
}

// Storage has just what was put at this path, unless a device has asked to delete it.
pub spec fn Network.keeps(self, path: Text) -> Bool {
  @sent.has(:delete(path))
    or (@storage.files.get(path) is some(contents) and every request in @sent {
      if request is :put(target, whole) and target == path { whole == contents }
    })
}

pub fn Network.new(seed: Int) -> Network {
  claim result.sent.is_empty()

  Network { rng: random.new(seed) }
}

// Has this happen to the device's next such request that has no fault planned yet.
pub fn Network.plan(edit self, device: Str, operation: Operation, mishap: Mishap) {
  @planned.get_or_insert((copy device, operation), Deque()).push_back(mishap)
}

pub fn Network.hide(edit self, path: Str) { @storage.hide(path) }

pub fn Network.unhide(edit self) { @storage.unhide() }

// Ends every fault, lag and hiding from here on. What's already late still takes its time.
pub fn Network.calm(edit self) {
  @fault_rate = 0
  @lag = Lag { least: 0, most: 0 }
  @planned.clear()
  @storage.unhide()
}

// How many requests are still on their way to storage.
pub fn Network.late_count(self) -> Int { @late.iter().map((_, due) => due.size).sum() }

// Lets time pass, and returns the late requests that arrived, each with its tick. Nobody hears
// their replies.
pub fn Network.wait(edit self, ticks: Ticks) -> List<(Int, Sent)> {
  claim @sent == old @sent
  claim every path: Text {
    if (old self).keeps(path) { @keeps(path) }
  }

  until = @now + ticks
  var arrived = List<(Int, Sent)>()
  while @late.first() is some(next) and next.key <= until {
    due = @late.pop_first() else panic("there's a first entry")
    @now = due.key
    for sent in due.value {
      _ = @deliver(sent.request)
      arrived.push((due.key, sent))
    }
  }

  @now = until
  arrived
}

// The request is recorded, no fault harms a whole file unless its name is used again, and a
// download is all or the start of what storage holds.
pub spec fn Network.follows(self, before: Network, request: Request, reply: Reply) -> Bool {
  @sent == before.sent + [request]
    and (every path: Text {
      if before.keeps(path) and not (request is :put(target, _) and target == path) { @keeps(path) }
    })
    and if reply is :contents(contents) {
      request is :get(path)
        and @storage.files.get(path) is some(stored)
        and contents.is_prefix_of(stored)
    }
}

pub fn Network.send(edit self, device: Str, request: Request) -> Exchange {
  claim @follows(old self, request, result.reply)

  @sent = proof_only(@sent + [request])
  mishap = @next_mishap(device, request.operation())
    else return Exchange { reply: @deliver(request), fault: none }

  if mishap.fault.is_late {
    tick = @now + mishap.late_by
    var due = @late.remove(tick) else []
    due.push(Sent { device, request })
    _ = @late.put(tick, due)
  }

  reply: Reply = match mishap.fault {
    :drop | :delay => :failed
    :lose_reply => {
      _ = @deliver(request)
      :failed
    }
    :repeat => @deliver(request)
    :tear => torn_reply(@deliver(torn_request(request)))
  }

  Exchange { reply, fault: mishap.fault }
}

fn Network.next_mishap(edit self, device: Str, operation: Operation) -> Mishap? {
  if edit @planned.get((copy device, operation)) is some(queue) and not queue.is_empty() {
    return queue.pop_front()
  }

  if @rng.below(100) >= @fault_rate { return none }
  fault = @rng.choice(Fault.all) else panic("there are faults to choose from")
  Mishap { fault, late_by: 1 + @rng.below(longest_random_delay) }
}

fn Network.deliver(edit self, request: Request) -> Reply {
  proved require if request is :put(path, contents) { was_put(@sent, path, contents) }

  lag = @lag.least + @rng.below(@lag.most - @lag.least + 1)
  @storage.handle(request, @now, lag)
}

fn torn_request(request: Request) -> Request {
  match request {
    :put(path, contents) => :put(path, contents[..contents.size / 2])
    :list | :get(_) | :delete(_) => request
  }
}

fn torn_reply(reply: Reply) -> Reply {
  match reply {
    :listing(paths) => :listing(paths[..paths.size / 2])
    :contents(contents) => :contents(contents[..contents.size / 2])
    :done | :not_found | :failed => reply
  }
}
