// Runs a script's commands on some devices that share one network.
import json
import ./device { Device, Goal }
import ./network { Network, Ticks }
import ./report
import ./script { Command }

pub type World {
  pub readonly devices: Map<Text, Device> = Map(),
  pub readonly network: Network,
  is_tracing: Bool,
  output: List<Text> = [],
}

pub fn World.new(seed: Int, is_tracing: Bool = false) -> World {
  World { network: Network.new(seed), is_tracing }
}

// Returns the lines that the command prints. It can only name devices that have been added.
pub fn World.run(edit self, command: Command) -> List<Text> {
  match command {
    :add_devices(names) => for name in names { @devices[name] = Device.new(name) }
    :write(name, title, text) => @devices[name].write(title, text)
    :delete(name, title) => if not @devices[name].delete(title) {
      @output.push("{name} has no note {json.quote(title)}, so it deleted nothing")
    }
    :run(goal, names) => {
      @start(goal, names)
      @finish(names)
    }
    :start(goal, names) => @start(goal, names)
    :step(name, count) => for _ in 0..count {
      if not @devices[name].is_busy() { break }
      @step(name)
    }
    :finish(names) => @finish(names)
    :crash(name) => {
      @devices[name].crash()
      if @is_tracing { @output.push("{@network.now}: {name} crashes") }
    }
    :fault(name, operation, mishap) => @network.plan(name, operation, mishap)
    :faults(rate) => @network.fault_rate = rate
    :lag(lag) => @network.lag = lag
    :hide(path) => @network.hide(path)
    :unhide => @network.unhide()
    :calm => @network.calm()
    :wait(ticks) => @wait(ticks)
    :report => @output.append(report.of_world(@devices, @network))
  }

  replace(edit @output, [])
}

// A device has one job at a time, so it first finishes any that's under way.
fn World.start(edit self, goal: Goal, names: [Text]) {
  for name in names {
    @finish([name])
    @devices[name].start(goal)
  }
}

// The devices take turns, with one request each.
fn World.finish(edit self, names: [Text]) {
  while names.any(name => @devices[name].is_busy()) {
    for name in names { @step(name) }
  }
}

// Has a device make its next request, if it has one. That takes a tick.
fn World.step(edit self, name: Str) {
  request = @devices[name].request() else return
  @wait(1)
  exchange = @network.send(name, request)
  @devices[name].receive(exchange.reply)
  if @is_tracing {
    @output.push("{@network.now}: {name} {report.of_exchange(request, exchange)}")
  }
}

fn World.wait(edit self, ticks: Ticks) {
  for (tick, sent) in @network.wait(ticks) {
    if @is_tracing {
      @output.push("{tick}: {sent.device} {report.of_request(sent.request)} arrives late")
    }
  }
}
