import cli
import io
import printf
import ./game { Game }
import ./habits
import ./page

// A seed that's picked for you is short, so that it's easy to pass on.
const highest_random_seed = 99_999

// The Heart in the Pan, a kitchen farce. Type HELP at the prompt for the commands.
data Options {
  seed: Int?,  // which evening to play; without it, one is picked at random
}

Options is cli.Cli { seed as "--seed N" }

fn main() -> u8 {
  options = cli.read<Options>("heart") catch e { return cli.report(e) }
  seed = options.seed else (1 + Random.below(highest_random_seed))
  play(Game.new(habits.setup_for_seed(seed)))
  print(["", "That was evening {seed}. To have it over again, run with --seed {seed}."])
  0
}

fn play(take game: Game) {
  var input = io.stdin()
  print(game.opening())
  while not game.is_finished {
    print(["", "What do you do?"])
    bytes = input.read_line() else return print(game.finish())
    line = bytes.utf8_lossy()

    // A terminal has already shown the line. Anywhere else, this makes the output a transcript.
    if not Terminal.is_terminal(:input) { print(["> {printf.replace_control_chars(line)}"]) }
    print(game.answer(line))
  }
}

fn print(paragraphs: [Text]) {
  for line in paragraphs.flat_map(paragraph => page.lines_of(paragraph)) { Console.print(line) }
}
