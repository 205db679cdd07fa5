// Asks the stuffed pike for hints, and follows them.
import ./game { Game, Sitting }
import ./habits
import ./player { after, expect_free, hinted_line, type_lines }

fn follow_hint(edit game: Game) {
  line = hinted_line(edit game)
  _ = game.answer(line)
}

fn expect_hints_to_win(take game: Game) {
  while not game.is_finished { follow_hint(edit game) }
  expect game.evening.is_happy()
}

test "hints find a new way after you've ignored one" {
  var game = after("", seed: each(1..=5))
  follow_hint(edit game)
  _ = type_lines(edit game, "scullery, drop, wait")
  expect_hints_to_win(game)
}

test "hints keep to their way through detours that you take back" {
  var game = after("", seed: each(1..=5)), direct = copy game
  while not game.is_finished {
    line = hinted_line(edit game)
    expect line == hinted_line(edit direct)

    _ = game.answer(if game.evening.house.room_of(:you) == :kitchen { "stir" } else { "wait" })
    _ = game.answer("hint")
    _ = game.answer("undo")
    expect hinted_line(edit game) == line
    expect game.answer(line) == direct.answer(line)
  }

  expect game.evening.is_happy()
}

test "a hint finds the only way back from an evening that has gone wrong" {
  set_time_limit(120s)
  (seed, turns, move) = each((15, 11, "GO TO SCULLERY"), (73, 10, "GO TO KITCHEN"))
  var game = after("wait,".repeat(turns), seed)
  expect game.answer("hint") == ["The stuffed pike seems to suggest: {move}"]
  expect_hints_to_win(game)
}

test "hints win evenings on which you've stood about too long" {
  set_time_limit(120s)
  (seed, turns) = each((37, 10), (44, 10), (58, 10), (45, 9), (107, 9), (128, 9))
  expect_hints_to_win(after("wait,".repeat(turns), seed))
}

test "hints win evenings that only a rumour can save" {
  set_time_limit(300s)
  var sitting = Sitting.new(each(7, 30, 49)), rumours = 0
  for _ in 0..10 { sitting.enter("wait") }
  while not sitting.game.is_finished {
    line = hinted_line(edit sitting.game)
    if line.starts_with("TELL") { rumours += 1 }
    sitting.enter(line)
  }

  expect sitting.witness.curtain() == :happy and rumours > 0
}

test "a hint admits when it has nothing" {
  var game = Game.new(habits.setup_numbered(0))
  for _ in 0..17 { _ = game.answer("stir") }
  expect game.answer("hint")[0].contains("can't see a way")
}

test "the pike gives up once you've waited for the milk to simmer" {
  expect_free(after("wait,".repeat(17), seed: -3), "hint", [
    "The stuffed pike can't see a way out of this one. You might still find one.",
  ])
}
