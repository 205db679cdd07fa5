// Lines that are unfinished, jumbled or impossible, and what each of them is told.
import random
import ../player { after, expect_free, outcome, unsure }
import ./phrasebook { draw, draw_phrase, prepositions, stages_of, verbs }

test "a line whose action can't be done anyway says why" {
  (line, message) = each(
    ("ask pym for the lamp", "You already have the lamp."),
    ("take lantern from tibbs", "The lantern isn't in this room."),
    ("point at lamp", "It goes beautifully, but there's nobody here."),
    ("propose to robin in the parlour", "Robin isn't in this room."),
    ("give lamp to me", "Say who: Robin, Pym, Tibbs or the goat."),
    ("send pym to tibbs", "One at a time, please."),
  )
  expect_free(after(""), line, [message])
}

test "a verb in the wrong place isn't called an unknown word" {
  line = each("robin please call", "help propose", "tell pym to stir", "robin, wait")
  expect_free(after(""), line, unsure)
}

test "a line that stops short of a name isn't finished for you" {
  line = each("hold on", "tell pym to", "send pym to the")
  expect_free(after("call pym, give lamp to pym"), line, unsure)
}

test "a sentence that's cut off before a name changes nothing" (seed: Int) {
  var rng = random.new(seed)
  for game in stages_of(seed) {
    for verb in verbs {
      phrase = draw_phrase(edit rng, true)
      start = if rng.below(2) == 0 { "" } else { "{phrase.preposition} {phrase.words}" }
      line = "{verb} {start} {draw(edit rng, prepositions)} {draw(edit rng, ["", "the"])}"
      expect outcome(game, line).1 == game
    }
  }
}

test "a line that lacks something, or can't be done, is told just what's wrong" {
  (line, message) = each(
    ("", "The milk waits for you to type something. HELP lists the commands."),
    ("please", "Start with what to do, as in CALL ROBIN."),
    ("call", "Say who: Robin, Pym, Tibbs or the goat."),
    ("go", "Say where: the kitchen, the parlour or the scullery."),
    ("take", "There's no lamp to hand for that."),
    ("call pym robin", "One at a time, please."),
    ("take the pan", "The pan stays on the stove. It's the only plan you have."),
    ("drop lantern", "You haven't got the lantern."),
    ("give lamp to myself", "You have been talking to yourself quite enough."),
    ("propose", "It goes beautifully, but there's nobody here."),
  )
  expect_free(after(""), line, [message])
  expect_free(after("scullery"), "stir", ["The pan is in the kitchen, and you aren't."])
}
