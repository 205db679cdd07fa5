// Starts rumours and asks for news, as a player would.
import ./game { Game }
import ./habits

// The evening after these lines, which have commas between them.
fn after(seed: Int, lines: Str) -> Game {
  var game = Game.new(habits.setup_for_seed(seed))
  for line in lines.split(',') { _ = game.answer(line) }
  game
}

// The line has to print just this, and change nothing.
fn expect_free(start: Game, line: Str, printed: [Text]) {
  var game = copy start
  expect game.answer(line) == printed
  expect game == start
}

test "asking for news is free, and says who told it" {
  line = each("talk to robin", "ask robin for news")
  expect_free(after(7, "parlour"), line, ["Robin has heard nothing."])
  expect_free(after(7, "wait,".repeat(7) + "parlour"), line, [
    "Robin has it from Mrs Tibbs that Mr Pym is marrying you.",
  ])
}

test "there's no news from another room, or from the goat" {
  expect_free(after(7, ""), "talk to goat", ["The goat isn't in this room."])
  expect_free(after(7, "wait, wait"), "talk to the goat", ["The goat is above gossip."])
}
