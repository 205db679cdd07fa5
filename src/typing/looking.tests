// Looking, and the other commands that are free.
import ../game { Game }
import ../habits
import ../player { after }

test "looking at someone tells you their own habit, and costs no turn" (seed: Int) {
  setup = habits.setup_for_seed(seed)
  var game = Game.new(setup)
  for at, name in ["pym", "tibbs", "goat", "robin"] {
    expect game.answer("look at {name}") == [setup[at].habit.description]
  }

  expect game.answer("look at myself") == ["You have your good boots on."]
  expect game == Game.new(setup)
}

test "you can look at yourself as me" {
  var game = after("")
  expect game.answer(each("look at me", "x me", "examine me")) == ["You have your good boots on."]
  expect game.answer("look around me") == game.answer("look")
}

test "a free command doesn't mind what else the line says" {
  var game = after("")
  expect game.answer("look at pym from the scullery") == game.answer("look at pym")
  expect game.answer("look around in the parlour") == game.answer("look")
  expect game.answer("help me with the lamp") == game.answer("help")
}
