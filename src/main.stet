// Reads the player's lines from standard input, and prints the game.
import cli
import io
import ./morning { Morning }
import ./results
import ./season { Season }
import ./session { Session }
import ./view

// A bargaining game among camel herders who buy and sell places in line at a well.
data Options {
  seed: Int?,  // play a given morning, and not a random one
}

Options is cli.Cli { seed as "--seed N" }

fn main() -> u8 {
  options = cli.read<Options>("trough") catch e { return cli.report(e) }
  play(options.seed else Random.below(1_000_000)) catch e { return io.report(1, "trough: {e}") }
  0
}

fn play(seed: Int) {
  var session = Session.new(Season.new(Morning.from_seed(seed), seed, 1)), input = io.stdin()
  io.write_stdout(view.opening(session.season.today, seed) + view.prompt(session.season.today))
  while not session.is_over() {
    reply = if input.read_line() is some(typed) {
      session.respond(typed.utf8_lossy())
    } else {
      session.leave()
    }

    io.write_stdout(reply)
  }

  io.write_stdout(results.report(session.season))
}
