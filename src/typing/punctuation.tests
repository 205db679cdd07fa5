// Stops, commas, question marks and an opening "please".
import random
import ../player { after, expect_free, expect_same_turn, outcome, unsure }
import ./phrasebook { draw, plain_lines, stages_of, verbs }

test "two commands on one line don't become a third" {
  line = each(
    "tell pym to go. look",
    "tell pym to go! look",
    "tell pym to go? look",
    "call tibbs. go to the parlour",
  )
  expect_free(after(each("", "call pym")), line, unsure)
}

test "a title's stop doesn't end a command, and nor does a comma" {
  (line, plain_line) = each(
    ("Call Mrs. Tibbs.", "call tibbs"),
    (
      "Tell Mr. Pym that Mrs. Tibbs is marrying the goat.",
      "tell pym that tibbs is marrying the goat",
    ),
    ("tell pym to go, please!", "shoo pym"),
    ("\"Wait...\"", "wait"),
  )
  expect_same_turn(after("call pym"), line, plain_line)
}

// Commands of every kind but the hint, which is slow.
const whole_lines: List<Text> = verbs + plain_lines + [
  "go to the parlour",
  "tell pym to go away",
  "ask pym to look in the pan",
  "give robin the lamp",
  "call out to mr. pym",
  "tell mr. pym that mrs. tibbs is marrying him",
  "ask pym for news",
  "look at mrs. tibbs",
  "undo",
  "undo please",
  "quit please",
  "the pan",
  "frolic",
]

test "a stop between any two words refuses a line, and a comma changes nothing" (seed: Int) {
  var rng = random.new(seed)
  for game in stages_of(seed) {
    for first in whole_lines {
      second = draw(edit rng, ["", draw(edit rng, whole_lines)])
      words = "{first} {second}".words().map(word => "{word}")
      if words.size == 1 { continue }
      gap = 1 + rng.below(words.size - 1)
      (start, end) = (words[..gap].join(" "), words[gap..].join(" "))
      stop = draw(edit rng, [". ", "! ", "? ", ".", " . ", "... ", "?! ", ".\" ", "., "])
      expect outcome(game, "{start}{stop}{end}") == (unsure, game)
      expect outcome(game, "{start}, {end}") == outcome(game, "{start} {end}")
    }
  }
}

test "an opening please or a closing question mark counts for nothing" (seed: Int) {
  var rng = random.new(seed)
  for game in stages_of(seed) {
    for line in whole_lines {
      opening = draw(edit rng, ["", "please ", "Please, ", "please please "])
      closing = draw(edit rng, ["", "?", " ?", "??", "?!", "?\""])
      expect outcome(game, "{opening}{line}{closing}") == outcome(game, line)
    }
  }
}

test "a wait with an order after a comma is only a wait" {
  expect_same_turn(after("call pym"), "wait, pym, come here!", "wait")
}
