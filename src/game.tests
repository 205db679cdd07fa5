// Plays random evenings beside a witness.
import random
import ./habits
import ./witness { Witness }

const typed_lines: List<Text> = [
  "kitchen", "kitchen", "kitchen", "parlour", "scullery", "take lamp", "take lantern", "drop",
  "stir", "peer", "propose", "propose", "wait",
]
  + ["pym", "tibbs", "goat", "robin"].flat_map(name => [
    "give {name}",
    "call {name}",
    "shoo {name}",
    "explain {name}",
  ])

fn play_at_random(seed: Int) {
  var game = Game.new(habits.setup_for_seed(seed)), rng = random.new(seed), witness = Witness.new()
  while not game.is_finished {
    before = copy game.evening
    printed = game.answer(typed_lines[rng.below(typed_lines.size)])
    if game.evening != before { witness.check_turn(game.evening) }
    if game.is_finished { witness.check_closing(printed) }
  }

  expect witness.turn <= 21
}

test "hearts, beliefs and closing lines agree with the witness" (seed: Int) { play_at_random(seed) }

test "and they do on a thousand fixed evenings" {
  set_time_limit(120s)
  for seed in 0..1000 { play_at_random(seed) }
}

fn Game.follow_hint(edit self) {
  (_, some(line)) = @answer("hint")[0].cut_text("suggest: ") else panic("no hint")
  _ = @answer(line)
}

test "hints find a new way after you've ignored one" {
  var game = Game.new(habits.setup_for_seed(each(1..=5)))
  game.follow_hint()
  for line in ["scullery", "drop", "wait"] { _ = game.answer(line) }
  while not game.is_finished { game.follow_hint() }
  expect game.evening.is_happy()
}

test "a hint admits when it has nothing" {
  var game = Game.new(habits.setup_numbered(0))
  for _ in 0..17 { _ = game.answer("stir") }
  expect game.answer("hint")[0].contains("can't see a way")
}

test "the lodger accepts you once, and after that he only announces it" {
  var game = Game.new(habits.setup_numbered(0))
  printed = ["wait", "wait", "wait", "wait", "parlour", "wait"].flat_map(line => game.answer(line))
  expect printed.count(line => line.contains("I must wire Mother")) == 1
  expect printed.has("Mr Pym announces his engagement to you.")
}
