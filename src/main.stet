// Plays one game on standard input and output, a line at a time.
import cli
import io
import ./game { Game }
import ./mode { Mode }
import ./page { Page }

// Decode an ambassador's language, though his interpreter turns every insult into praise.
data Options {
  seed: Int?,  // play the puzzle with this number, and not a random one
  hard: Bool,  // play the hard game, in which his daughter only counts
}

Options is cli.Cli { seed as "--seed N" }

// A random seed is short enough to note down.
const random_seeds = 1_000_000

fn show(page: Page) {
  for line in page.lines { Console.print(line) }
}

fn play(seed: Int, mode: Mode) {
  var game = Game(seed, mode), input = io.stdin()
  show(game.opening())
  while not game.is_over() {
    line = input.read_line() else return
    show(game.respond(line.utf8_lossy()))
  }
}

fn main() -> u8 {
  options = cli.read<Options>("interpreter") catch e { return cli.report(e) }
  mode: Mode = if options.hard { :hard } else { :ordinary }
  play(options.seed else Random.below(random_seeds), mode) catch e {
    return io.report(1, "interpreter: {e}")
  }

  0
}
