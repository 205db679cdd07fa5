// What the tests share, to set an evening up and type at it as a player would.
import ./evening { Action, Evening }
import ./game { Game }
import ./habits { Setup }

pub const unsure: List<Text> = [
  "You aren't sure what you meant by that, so you do nothing. Try HELP.",
]

// Lines to play at random. Each takes a turn unless it's refused, and some are listed more than
// once to make them likelier.
pub const moves: List<Text> = [
  "kitchen", "kitchen", "kitchen", "parlour", "scullery", "take lamp", "take lantern", "drop",
  "stir", "peer", "propose", "propose", "wait",
]
  + ["pym", "tibbs", "goat", "robin"].flat_map(name => [
    "give {name}",
    "call {name}",
    "shoo {name}",
    "explain {name}",
  ])

// Types these lines, which have commas between them, and returns all that they print.
pub fn type_lines(edit game: Game, lines: Str) -> List<Text> {
  lines.split(',').list().flat_map(line => game.answer(line))
}

// The game once these lines have been typed.
pub fn after(lines: Str, seed: Int = 7) -> Game {
  var game = Game.new(habits.setup_for_seed(seed))
  _ = type_lines(edit game, lines)
  game
}

// All that these lines print, as one long line.
pub fn printed_by(lines: Str, seed: Int = 7) -> Text {
  var game = after("", seed)
  type_lines(edit game, lines).join(" ")
}

// For the tests that play turns without a game.
pub fn evening_after(actions: [Action], setup: Setup = habits.setup_numbered(0)) -> Evening {
  var evening = Evening.new(setup)
  for action in actions { evening.play_turn(action) }
  evening
}

// Returns what the line prints, and the game that it leaves.
pub fn outcome(take game: Game, line: Str) -> (List<Text>, Game) {
  printed = game.answer(line)
  (printed, game)
}

// The line has to print just this, and change nothing, as a refused line or a free one does.
pub fn expect_free(start: Game, line: Str, expected: [Text]) {
  (printed, game) = outcome(start, line)
  expect printed == expected
  expect game == start
}

// The line has to take a turn, and do just what the plain one does.
pub fn expect_same_turn(start: Game, line: Str, plain_line: Str) {
  (printed, game) = outcome(start, line)
  (plainly_printed, plain_game) = outcome(start, plain_line)
  expect printed == plainly_printed
  expect game == plain_game and game.evening.house.heat == start.evening.house.heat + 1
}

// Asks for a hint, and returns the line that it suggests.
pub fn hinted_line(edit game: Game) -> Text {
  (_, some(line)) = game.answer("hint")[0].cut_text("suggest: ") else panic("no hint")
  line
}
