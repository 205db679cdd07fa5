// Looking, and the other commands that are free.
import ../game { Game }
import ../habits
import ../player { after, expect_free, outcome }

test "looking at someone tells you their own habit, and costs no turn" (seed: Int) {
  setup = habits.setup_for_seed(seed)
  var game = Game.new(setup)
  for at, name in ["pym", "tibbs", "goat", "robin"] {
    expect game.answer("look at {name}") == [setup[at].habit.description]
  }

  expect game.answer("look at myself") == ["You have your good boots on."]
  expect game == Game.new(setup)
}

test "you can look at yourself as me" {
  var game = after("")
  expect game.answer(each("look at me", "x me", "examine me")) == ["You have your good boots on."]
  expect game.answer("look around me") == game.answer("look")
}

test "a free command doesn't mind what else the line says" {
  var game = after("")
  expect game.answer("look at pym from the scullery") == game.answer("look at pym")
  expect game.answer("look around in the parlour") == game.answer("look")
  expect game.answer("help me with the lamp") == game.answer("help")
}

test "looking at the goat or Robin describes their habit" {
  game = after("")
  expect_free(game, "look at the goat", [
    "The goat is looking at people's backs in a measuring way.",
  ])
  expect_free(game, "x robin", ["Robin is doing the crossword, and won't stir unless called."])
}

test "look describes your room, and so does a talk that names nobody" {
  expect outcome(after(""), "look").0[0]
    == "The kitchen is a stove with walls round it. Any lamp in here is beside the pan."
  expect_free(after("parlour"), each("look", "talk"), [
    "The parlour has two chairs, a stuffed pike and no room for anything else.",
    "",
    "  kitchen   -",
    "  parlour   you (lamp), Mr Pym, Robin (busy)",
    "  scullery  Mrs Tibbs, the goat, the lantern",
    "  milk      cold; simmers in 16, boils in 19 turns",
    "  pan       no heart: no lamp in the kitchen",
  ])
}

test "HELP, or a lone question mark, lists the commands" {
  expect_free(after(""), each("help", "?"), [
    "Each of these takes a turn:",
    "  kitchen, parlour, scullery    go there",
    "  take lamp, drop lamp          there's a lantern too",
    "  give lamp to pym              or to tibbs, robin or the goat",
    "  call robin                    to the room that you're in",
    "  send pym to parlour           or just: shoo pym",
    "  stir                          no heart this turn or the next",
    "  propose                       everyone else in the kitchen looks in the pan",
    "  peer                          so do you",
    "  explain to pym                that it was all a trick of the light",
    "  tell pym that tibbs is marrying him",
    "                                or any such rumour, but you may be found out",
    "  wait",
    "These are free:",
    "  look, look at pym             everybody has a habit",
    "  talk to pym                   or: ask pym for news",
    "  who                           expects to marry whom",
    "  undo                          take back your latest turn",
    "  hint, help, quit",
  ])
}
