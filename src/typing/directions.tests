// Lines that say which way someone or something is to go.
import random
import ../player { after, expect_free, expect_same_turn, outcome, unsure }
import ./phrasebook { draw, nouns, stages_of, verbs }

test "telling someone to come calls them" {
  line = each("tell tibbs to come here", "tell tibbs to come in", "ask tibbs to come here")
  expect_same_turn(each(after(""), after("parlour")), line, "call tibbs")
}

test "a line is refused if the turn would go against its direction" {
  line = each(
    "call tibbs away",
    "ask robin out",
    "tell tibbs to come away",
    "send pym here",
    "send pym in",
    "send pym back",
    "call tibbs here to the parlour",
    "go away, robin",
    "put the lamp away",
    "give pym up",
    "show pym out",
    "show pym to go",
    "ask pym to look away",
    "peer around",
  )
  expect_free(after("call pym"), line, unsure)
}

test "a direction that fits is fine" {
  (line, plain_line) = each(
    ("call tibbs in", "call tibbs"),
    ("call tibbs over here", "call tibbs"),
    ("call out to tibbs", "call tibbs"),
    ("get tibbs back", "call tibbs"),
    ("shoo pym away", "shoo pym"),
    ("send pym out", "shoo pym"),
    ("get pym away from me", "shoo pym"),
    ("send pym back to the parlour", "send pym to parlour"),
    ("ask pym to go away to the parlour", "send pym to parlour"),
    ("go out to the scullery", "scullery"),
    ("hand over the lamp to pym", "give lamp to pym"),
    ("put the lamp down here", "drop lamp"),
    ("point out the heart to pym", "propose"),
    ("propose to pym here", "propose"),
    ("ask pym to come look in the pan", "propose"),
    ("wait here for robin to come to the stove", "wait"),
  )
  expect_same_turn(after("call pym"), line, plain_line)
}

test "the pan is a place to go" {
  expect_same_turn(after(""), "send pym to the pan", "call pym")
  game = after("call pym, parlour")
  expect_same_turn(game, "call tibbs to the pan", "send tibbs to kitchen")
}

const journeys: List<Text> = [
  "", "come", "go", "run back", "call robin", "bring tibbs", "get pym", "send pym", "shoo the goat",
  "send pym away", "tell tibbs", "tell pym to go", "ask robin to come",
]

test "as a place to go, the pan is the stove" (seed: Int) {
  for game in stages_of(seed) {
    for journey in journeys {
      for pan in ["the pan", "the milk"] {
        expect outcome(game, "{journey} to {pan}") == outcome(game, "{journey} to the stove")
      }
    }
  }
}

test "backing off isn't coming here, and the back is no place to take a lamp" {
  line = each("ask pym to back up", "get pym to the back", "take the lamp to the back")
  expect_free(after("drop lamp"), line, unsure)
}

test "someone can come back, or back into a room" {
  line = each("tell pym to come back", "call pym back in", "ask pym to back into the kitchen")
  expect_same_turn(after(""), line, "call pym")
}

test "nobody and no lamp is moved to the back, since no room is called that" (seed: Int) {
  var rng = random.new(seed)
  for game in stages_of(seed) {
    for verb in verbs {
      for (name, _) in nouns.filter(noun => noun.1 is :person(_) | :lamp(_)) {
        place = draw(edit rng, ["to the back", "into the back", "in the back", "to back up"])
        (_, next) = outcome(game, "{verb} {name} {draw(edit rng, ["", "over", "down"])} {place}")
        expect next == game or next.evening.events[0].deed is :went(_, _)
      }
    }
  }
}
