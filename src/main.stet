// Reads the player's lines from standard input, and prints the game.
import cli
import io
import ./morning { Morning }
import ./results
import ./season { Days, Season }
import ./session { Session }
import ./view

// A bargaining game among camel herders who buy and sell places in line at a well.
data Options {
  seed: Int?,      // play a given morning, and not a random one
  days: Days = 1,  // play a season of this many days
}

Options is cli.Cli { seed as "--seed N", days as "--days N" }

fn main() -> u8 {
  options = cli.read<Options>("trough") catch e { return cli.report(e) }
  seed = options.seed else Random.below(1_000_000)
  play(seed, options.days) catch e { return io.report(1, "trough: {e}") }
  0
}

fn play(seed: Int, days: Days) {
  var session = Session.new(Season.new(Morning.from_seed(seed), seed, days)), input = io.stdin()
  io.write_stdout(view.opening(session.season, seed) + view.prompt(session.season))
  while not session.is_over() {
    if input.read_line() is some(typed) {
      io.write_stdout(session.respond(typed.utf8_lossy()))
    } else {
      session.quit()
    }
  }

  io.write_stdout(results.report(session.season))
}
