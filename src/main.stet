// Reads the conductor's lines from standard input, and prints the choir's reply to each.
import cli
import io
import ./help
import ./session { Session }

// Direct a choir's pronunciation through the centuries. Type "help" once it has started.
data Options {
  seed: Int?,  // invent another founding vocabulary from this number
}

Options is cli.Cli

fn converse(seed: Int?) {
  var session = Session(seed), input = io.stdin()
  Console.print(help.greeting)
  while not session.is_over and input.read_line() is some(line) {
    reply = session.reply(line.utf8_lossy())
    if not reply.is_empty() { Console.print(reply) }
  }
}

fn main() -> u8 {
  options = cli.read<Options>("conduct") catch e { return cli.report(e) }
  converse(options.seed) catch e { return io.report(2, "conduct: {e}") }
  0
}
