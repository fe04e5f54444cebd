// garden [--file FILE] COMMAND
//
// Exits with 1 if the command is refused, 2 if it's mistyped, and 3 if a file or the output fails.
import cli
import io
import system
import time { Date }
import zone
import ./command_line { Options }
import ./commands
import ./refusal { Refusal }
import ./store

// Whatever the command, a saved garden has every record that was just read from its file.
claim before store.encode(now) inside store.change, store.create {
  not store.decode called or (last store.decode returned was and now.remembers(was))
}

claim never uses files except [files.read, store.create, store.change]

fn stop(exit_code: u8, message: Str) -> u8 {
  io.report(exit_code, "garden: {system.unquoted_line(message)}")
}

fn today() -> Date { zone.local(system.time_zone()).to_local(Clock.now()).date }

fn main() -> u8 {
  options = cli.read<Options>("garden") catch e { return cli.report(e) }
  path: Path = if options.file is some(file) { file.path() } else { "garden.json" }
  reply = commands.run(options.command, path, today()) catch failure {
    return match failure {
      Refusal(refusal) => stop(1, "{refusal}")
      else => stop(3, "{failure}")
    }
  }

  io.with_stdout(add => add(reply)) catch e {
    return stop(3, "the command was carried out, but its output was lost: {e}")
  }

  0
}
