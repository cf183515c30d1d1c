// notesync [--seed N] [--trace] [--no-sizes] [SCRIPT]
import cli
import io
import system
import ./script
import ./world { World }

// Runs a script of edits, syncs and crashes on simulated devices that share plain file storage, and
// reports each device's notes, its missing files and the storage that's used.
data Options {
  script: cli.File?,  // the script, which is otherwise read from standard input
  seed: Int = 1,      // chooses the random faults and lags
  trace: Bool,        // print every request and its reply
  no_sizes: Bool,     // print no byte counts
}

Options is cli.Cli { script as "SCRIPT" }

fn main() -> u8 {
  options = cli.read<Options>("notesync") catch e { return cli.report(e) }
  input = io.reader_or_stdin(options.script?.path()).read_all() catch e {
    return io.report(2, "notesync: {e}")
  }

  text = input.utf8() else return io.report(1, "notesync: the script isn't UTF-8")
  var commands = script.parse(text.trim_prefix("\u{feff}")) catch mistake {
    message = system.unquoted_line(mistake.message)
    return io.report(1, "notesync: line {mistake.line_number}: {message}")
  }

  if commands.last() is not some(:report) { commands.push(:report) }
  var world = World.new(options.seed, options.trace, shows_sizes: not options.no_sizes)
  for command in commands {
    for line in world.run(command) { Console.print(line) }
  }

  0
}
