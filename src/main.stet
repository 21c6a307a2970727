// Reads the conductor's lines from standard input, and prints the choir's reply to each.
import cli
import io
import ./help

// Direct a choir's pronunciation through the centuries. Type "help" once it has started.
data Options {}

Options is cli.Cli

fn converse() {
  var input = io.stdin()
  while input.read_line() is some(line) {
    if line.utf8_lossy() == "sounds" { Console.print(help.sound_chart()) }
  }
}

fn main() -> u8 {
  _ = cli.read<Options>("conduct") catch e { return cli.report(e) }
  converse() catch e { return io.report(2, "conduct: {e}") }
  0
}
