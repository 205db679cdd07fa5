import io
import unicode/wrapping
import ./game { Game }
import ./habits

const page_width = 79

fn main() {
  var game = Game.new(habits.setup_numbered(0)), input = io.stdin()
  print(game.opening())
  while not game.is_finished {
    Console.print("")
    line = input.read_line() else return print(game.finish())
    print(game.answer(line.utf8_lossy()))
  }
}

fn print(paragraphs: [Text]) {
  for paragraph in paragraphs {
    // A line that fits is printed as it is, which keeps the columns of the help.
    if paragraph.size <= page_width {
      Console.print(paragraph)
    } else {
      for row in wrapping.at_spaces(paragraph, F64(page_width), word => F64(word.size)) {
        Console.print(row)
      }
    }
  }
}
