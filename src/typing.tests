// Types whole sentences into the game, and checks what each turn is spent on.
import ./game { Game }
import ./habits

const unsure = "You aren't sure what you meant by that, so you do nothing. Try HELP."

// Evening 7, after these lines.
fn after(lines: [Str]) -> Game {
  var game = Game.new(habits.setup_for_seed(7))
  for line in lines { _ = game.answer(line) }
  game
}

fn expect_refusal(start: Game, line: Str, message: Str) {
  var game = copy start
  expect game.answer(line) == [message]
  expect game == start
}

fn expect_same_turn(start: Game, line: Str, plain_line: Str) {
  var game = copy start, plain_game = copy start
  expect game.answer(line) == plain_game.answer(plain_line)
  expect game == plain_game and game.evening.house.heat == start.evening.house.heat + 1
}

test "a line is refused if it names something that the turn would ignore" {
  expect_refusal(after([]), each("put lamp in parlour", "run from pym"), unsure)
}

test "nobody looks in the pan when you meant something else" {
  line = each("peek in parlour", "peer at pym", "point at lamp", "show pym the parlour")
  expect_refusal(after(["call pym"]), line, unsure)
}

test "asking someone to carry the lamp off doesn't take it from them" {
  game = after(["call pym", "give lamp to pym"])
  expect_refusal(game, "ask pym to go to parlour with the lamp", unsure)
  expect_same_turn(game, "ask pym for the lamp", "take lamp")
}
