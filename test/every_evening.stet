// Plays every setup that a seed can pick. Typing what the hints say has to end it happily, and
// standing still mustn't.
import /src/game { Game }
import /src/habits { Setup, setup_count }

fn closing_lines(setup: Setup, is_following_hints: Bool) -> Text {
  var game = Game.new(setup)
  loop {
    hint = if is_following_hints { game.answer("hint")[0] } else { "suggest: wait" }
    (_, some(line)) = hint.cut_text("suggest: ") else return hint
    answer = game.answer(line)
    if game.is_finished { return answer.join("\n") }
    if not answer.any(paragraph => paragraph.contains("boils in")) { return "{line} was refused" }
  }
}

// This goes by what the player reads, and not by the game's own idea of a happy ending.
fn is_happy(closing: Str) -> Bool {
  closing.contains("You expect to marry Robin")
    and closing.contains("Robin expects to marry you")
    and ["Mr Pym", "Mrs Tibbs"].all(
      name => not closing.contains("{name} expects to marry you")
        and not closing.contains("{name} expects to marry Robin")
    )
}

fn main() -> u8 {
  for number in 0..setup_count {
    for is_following_hints in [true, false] {
      closing = closing_lines(habits.setup_numbered(number), is_following_hints)
      if is_happy(closing) != is_following_hints {
        Console.print("setup {number}, following hints {is_following_hints}:\n{closing}")
        return 1
      }
    }
  }

  Console.print("all {setup_count} setups can end happily")
  0
}
