// Types whole sentences into the game, and checks what each turn is spent on.
import ./player { after, expect_free, expect_same_turn, unsure }

test "a line is refused if it names something that the turn would ignore" {
  expect_free(after(""), each("put lamp in parlour", "run from pym"), unsure)
}

test "nobody looks in the pan when you meant something else" {
  line = each("peek in parlour", "peer at pym", "point at lamp", "show pym the parlour")
  expect_free(after("call pym"), line, unsure)
}

test "naming something that fits is fine" {
  (line, plain_line) = each(
    ("stir the milk", "stir"),
    ("stir the milk pan on the stove myself", "stir"),
    ("look in the pan", "peer"),
    ("peer into the pan with pym", "peer"),
    ("propose to pym", "propose"),
    ("show pym the heart", "propose"),
    ("point at the pan", "propose"),
    ("ask pym to marry me", "propose"),
    ("wait for robin", "wait"),
    ("wait in the kitchen", "wait"),
    ("put the lamp down by the pan", "drop lamp"),
    ("put lamp in kitchen", "drop lamp"),
    ("go to robin in the parlour with the lamp", "parlour"),
    ("go to the scullery for the lantern", "scullery"),
    ("run from pym to the scullery", "scullery"),
    ("call in mrs tibbs", "call tibbs"),
    ("call for tibbs", "call tibbs"),
    ("bring tibbs to me", "call tibbs"),
    ("explain the heart to pym", "explain to pym"),
  )
  expect_same_turn(after("call pym"), line, plain_line)
}

test "so is naming Robin in a proposal" {
  game = after("wait, call tibbs, give lamp to tibbs, propose, take lamp, wait, wait, call robin")
  expect_same_turn(game, each("propose to robin", "show robin the heart"), "propose")
}

test "a name has to play the right part in the turn" {
  line = each(
    "give me the lamp, pym",
    "send lamp to pym",
    "send pym to me",
    "send for tibbs",
    "get to robin",
    "ask tibbs for it",
    "apologise to pym in the parlour",
    "go to the scullery with pym",
    "go to pym in the parlour",
    "drop the lamp in the milk",
    "show pym the kitchen",
    "point to pym",
    "wait in the parlour",
  )
  expect_free(after("call pym"), line, unsure)
}

test "what can't be done anyway still says why" {
  (line, message) = each(
    ("ask pym for the lamp", "You already have the lamp."),
    ("take lantern from tibbs", "The lantern isn't in this room."),
    ("point at lamp", "It goes beautifully, but there's nobody here."),
    ("propose to robin in the parlour", "Robin isn't in this room."),
    ("give lamp to me", "Say who: Robin, Pym, Tibbs or the goat."),
    ("send pym to tibbs", "One at a time, please."),
  )
  expect_free(after(""), line, [message])
}

test "telling someone to come calls them" {
  line = each("tell tibbs to come here", "tell tibbs to come in", "ask tibbs to come here")
  expect_same_turn(each(after(""), after("parlour")), line, "call tibbs")
}

test "a line is refused if the turn would go against its direction" {
  line = each(
    "call tibbs away",
    "ask robin out",
    "tell tibbs to come away",
    "send pym here",
    "send pym in",
    "send pym back",
    "call tibbs here to the parlour",
    "go away, robin",
    "put the lamp away",
    "give pym up",
    "show pym out",
    "show pym to go",
    "ask pym to look away",
    "peer around",
  )
  expect_free(after("call pym"), line, unsure)
}

test "a direction that fits is fine" {
  (line, plain_line) = each(
    ("call tibbs in", "call tibbs"),
    ("call tibbs over here", "call tibbs"),
    ("call out to tibbs", "call tibbs"),
    ("get tibbs back", "call tibbs"),
    ("shoo pym away", "shoo pym"),
    ("send pym out", "shoo pym"),
    ("get pym away from me", "shoo pym"),
    ("send pym back to the parlour", "send pym to parlour"),
    ("ask pym to go away to the parlour", "send pym to parlour"),
    ("go out to the scullery", "scullery"),
    ("hand over the lamp to pym", "give lamp to pym"),
    ("put the lamp down here", "drop lamp"),
    ("point out the heart to pym", "propose"),
    ("propose to pym here", "propose"),
    ("ask pym to come look in the pan", "propose"),
    ("wait here for robin to come to the stove", "wait"),
  )
  expect_same_turn(after("call pym"), line, plain_line)
}

test "the pan is a place to go" {
  expect_same_turn(after(""), "send pym to the pan", "call pym")
  game = after("call pym, parlour")
  expect_same_turn(game, "call tibbs to the pan", "send tibbs to kitchen")
}

test "a free command doesn't mind what else the line says" {
  var game = after("")
  expect game.answer("look at pym from the scullery") == game.answer("look at pym")
  expect game.answer("look around in the parlour") == game.answer("look")
  expect game.answer("help me with the lamp") == game.answer("help")
}

test "a name isn't made to fit by the words around it" {
  line = each("hold me", "tell pym to go look in the kitchen", "ask for come pym to look")
  expect_free(after("call pym, give lamp to pym"), line, unsure)
}

test "nor is it refused for them" {
  (line, plain_line) = each(
    ("get me the lamp", "take lamp"),
    ("look at the heart on the milk", "peer"),
    ("look for the heart", "peer"),
    ("show pym the heart on the milk", "propose"),
    ("ask pym to marry me in the kitchen", "propose"),
    ("blow into the pan", "stir"),
  )
  expect_same_turn(after("call pym, give lamp to pym"), line, plain_line)
}

test "a line that stops short of a name isn't finished for you" {
  line = each("hold on", "tell pym to", "send pym to the")
  expect_free(after("call pym, give lamp to pym"), line, unsure)
}

test "a verb in the wrong place isn't called an unknown word" {
  line = each("robin please call", "help propose", "tell pym to stir", "robin, wait")
  expect_free(after(""), line, unsure)
}

test "you can look at yourself as me" {
  var game = after("")
  expect game.answer(each("look at me", "x me", "examine me")) == ["You have your good boots on."]
  expect game.answer("look around me") == game.answer("look")
}

test "backing off isn't coming here, and the back is no place to take a lamp" {
  line = each("ask pym to back up", "get pym to the back", "take the lamp to the back")
  expect_free(after("drop lamp"), line, unsure)
}

test "someone can still come back, or back into a room" {
  line = each("tell pym to come back", "call pym back in", "ask pym to back into the kitchen")
  expect_same_turn(after(""), line, "call pym")
}
