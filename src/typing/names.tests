// Whatever a line names has to play its part in the turn.
import ../player { after, expect_free, expect_same_turn, unsure }

test "a line is refused if it names something that the turn would ignore" {
  expect_free(after(""), each("put lamp in parlour", "run from pym"), unsure)
}

test "nobody looks in the pan when you meant something else" {
  line = each("peek in parlour", "peer at pym", "point at lamp", "show pym the parlour")
  expect_free(after("call pym"), line, unsure)
}

test "naming something that fits is fine" {
  (line, plain_line) = each(
    ("stir the milk", "stir"),
    ("stir the milk pan on the stove myself", "stir"),
    ("look in the pan", "peer"),
    ("peer into the pan with pym", "peer"),
    ("propose to pym", "propose"),
    ("show pym the heart", "propose"),
    ("point at the pan", "propose"),
    ("ask pym to marry me", "propose"),
    ("wait for robin", "wait"),
    ("wait in the kitchen", "wait"),
    ("put the lamp down by the pan", "drop lamp"),
    ("put lamp in kitchen", "drop lamp"),
    ("go to robin in the parlour with the lamp", "parlour"),
    ("go to the scullery for the lantern", "scullery"),
    ("run from pym to the scullery", "scullery"),
    ("call in mrs tibbs", "call tibbs"),
    ("call for tibbs", "call tibbs"),
    ("bring tibbs to me", "call tibbs"),
    ("explain the heart to pym", "explain to pym"),
  )
  expect_same_turn(after("call pym"), line, plain_line)
}

test "naming Robin in a proposal is fine" {
  game = after("wait, call tibbs, give lamp to tibbs, propose, take lamp, wait, wait, call robin")
  expect_same_turn(game, each("propose to robin", "show robin the heart"), "propose")
}

test "a name has to play the right part in the turn" {
  line = each(
    "give me the lamp, pym",
    "send lamp to pym",
    "send pym to me",
    "send for tibbs",
    "get to robin",
    "ask tibbs for it",
    "apologise to pym in the parlour",
    "go to the scullery with pym",
    "go to pym in the parlour",
    "drop the lamp in the milk",
    "show pym the kitchen",
    "point to pym",
    "wait in the parlour",
  )
  expect_free(after("call pym"), line, unsure)
}

test "a name isn't made to fit by the words around it" {
  line = each("hold me", "tell pym to go look in the kitchen", "ask for come pym to look")
  expect_free(after("call pym, give lamp to pym"), line, unsure)
}

test "a name that fits isn't refused for the words around it" {
  (line, plain_line) = each(
    ("get me the lamp", "take lamp"),
    ("look at the heart on the milk", "peer"),
    ("look for the heart", "peer"),
    ("show pym the heart on the milk", "propose"),
    ("ask pym to marry me in the kitchen", "propose"),
    ("blow into the pan", "stir"),
  )
  expect_same_turn(after("call pym, give lamp to pym"), line, plain_line)
}

test "asking someone to look for you is a proposal" {
  expect_same_turn(after("call pym"), "ask pym to look for me", "propose")
}
