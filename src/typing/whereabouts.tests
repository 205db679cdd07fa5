// Lines that say where someone is now, after "from" or "in", and what else "from" may lead to.
import random
import ../cast { Person, Room }
import ../player { after, expect_free, expect_same_turn, outcome, unsure }
import ./phrasebook { draw, headings, plain_lines, stages_of, verbs }

test "a room after from is where someone is now" {
  expect_free(after(""), "fetch tibbs from the parlour", unsure)
  expect_same_turn(after(""), "call pym from parlour", "call pym")
  expect_same_turn(after("call pym"), "shoo pym from kitchen", "shoo pym")
  expect_same_turn(after("call pym, shoo pym from kitchen"), "wait for robin", "wait")
}

test "a room after from can be where a lamp is, even if nobody is there" {
  game = after("wait, call tibbs")
  expect_same_turn(game, "wait from the scullery for the tin lantern", "wait")
  expect_free(game, "wait for the lantern from the parlour", unsure)
}

test "from here and from the pan say where someone is, as a room does" {
  place = each("here", "the pan")
  expect_same_turn(after("call pym"), "get pym away from {place}", "shoo pym")
  expect_free(after(""), "shoo pym from {place}", unsure)
  expect_free(after("parlour"), "run from the pan", unsure)
}

test "a wrong room is refused even if from passes a direction on its way there" {
  expect_free(after("call pym, give lamp to pym"), "fetch tibbs from around the parlour", unsure)
}

const errands: List<(Person, Text, Text)> = [
  (:lodger, "call pym", ""),
  (:lodger, "shoo pym", ""),
  (:lodger, "tell pym to go away", ""),
  (:lodger, "explain to pym", ""),
  (:lodger, "send pym", "to the scullery"),
  (:widow, "fetch tibbs", ""),
  (:widow, "get tibbs out", ""),
  (:widow, "take the lantern from tibbs", ""),
  (:goat, "bring the goat", "to the pan"),
  (:sweetheart, "wait for robin", ""),
  (:you, "go", "to the parlour"),
  (:you, "run", ""),
  (:you, "", "to the kitchen"),
]

test "saying where someone is from changes nothing if it's true, and is refused if not" (
  seed: Int,
) {
  for game in stages_of(seed) {
    for (person, start, end) in errands {
      for room in Room.all {
        is_true = game.evening.house.room_of(person) == room
        expected = if is_true { outcome(game, "{start} {end}") } else { (unsure, game) }
        expect outcome(game, "{start} from the {room} {end}") == expected
        for detour in ["over in", "around", "back by"] {
          expect outcome(game, "{start} {end} from {detour} the {room}") == expected
        }
      }
    }
  }
}

test "from has to lead to more than a direction" {
  line = each(
    "wait from back",
    "stir from out",
    "send tibbs from out back to me",
    "send pym from the back to the kitchen",
  )
  expect_free(after("call pym"), line, unsure)
  expect_free(after(""), "take lamp from the back", ["You already have the lamp."])
  expect_same_turn(after(""), "call pym from over in the parlour", "call pym")
}

const sequels: List<Text> = [
  "",
  "please",
  "for me",
  "for robin",
  "with the lamp",
  "to me",
  "to come",
  "to go away",
  "robin",
  "to the kitchen",
  "to the parlour",
  "into the scullery",
  "to the pan",
  "from the kitchen",
  "from the parlour",
  "come in the scullery",
]

test "a line whose from leads only to a direction changes nothing, whatever follows" (seed: Int) {
  var rng = random.new(seed)
  starts = verbs + plain_lines + errands.map(errand => errand.1)
  for game in stages_of(seed) {
    for start in starts {
      heading = "{draw(edit rng, ["", "the", "out"])} {draw(edit rng, headings)}"
      line = "{start} from {heading} {draw(edit rng, sequels)}"
      expect outcome(game, line).1 == game
    }
  }
}

test "a room that says where someone is isn't where they're sent" {
  expect_free(after(""), "tell tibbs in the parlour to come", unsure)
  expect_same_turn(after(""), "tell tibbs in the scullery to come", "call tibbs")

  game = after("call tibbs, parlour")
  expect_free(game, "tell tibbs in the scullery to go away", unsure)
  expect_same_turn(game, "tell tibbs in the kitchen to go away", "shoo tibbs")
}

test "a room after in is where they're to go, unless an order follows it" {
  line = each("get pym in the kitchen", "tell pym to come in the kitchen")
  expect_same_turn(after(each("", "scullery")), line, "send pym to kitchen")
}

const orders: List<Text> = [
  "to come",
  "to come here",
  "to please come in",
  "to come to the stove",
  "to go",
  "to go away",
  "to go in the scullery",
  "to go to the parlour",
  "to come look in the pan",
]

test "saying which room someone is in, before an order, is like saying where they're from" (
  seed: Int,
) {
  var rng = random.new(seed)
  for game in stages_of(seed) {
    for person in Person.all[1..] {
      for order in orders {
        verb = draw(edit rng, ["tell", "ask", "get", "send", "call", "wait for", "go to"])
        if order.contains("look") and verb is not "tell" | "ask" { continue }
        start = "{verb} {person.title} {draw(edit rng, ["", "", "over", "for me"])}"
        for room in Room.all {
          is_true = game.evening.house.room_of(person) == room
          expected = if is_true { outcome(game, "{start} {order}") } else { (unsure, game) }
          expect outcome(game, "{start} in the {room} {order}") == expected
        }
      }
    }
  }
}
