// Looking, and the other commands that are free.
import ../game { Game }
import ../habits

test "looking at someone tells you their own habit, and costs no turn" (seed: Int) {
  setup = habits.setup_for_seed(seed)
  var game = Game.new(setup)
  for at, name in ["pym", "tibbs", "goat", "robin"] {
    expect game.answer("look at {name}") == [setup[at].habit.description]
  }

  expect game.answer("look at myself") == ["You have your good boots on."]
  expect game == Game.new(setup)
}
