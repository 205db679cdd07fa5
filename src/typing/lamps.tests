// Lines that take a lamp, give one or try to put one out.
import ../game { Game }
import ../player { after, expect_free, expect_same_turn, outcome, unsure }
import ./phrasebook { runs_of, stages_of }

test "asking someone to carry the lamp off doesn't take it from them" {
  game = after("call pym, give lamp to pym")
  expect_free(game, "ask pym to go to parlour with the lamp", unsure)
  expect_same_turn(game, "ask pym for the lamp", "take lamp")
}

test "a lamp is taken from someone only if that's what was asked" {
  game = after("call tibbs, call pym, give lamp to pym")
  line = each("grab pym", "take lamp to pym", "fetch pym the lamp", "ask tibbs for the lamp")
  expect_free(game, line, unsure)
  expect_same_turn(game, "take it from pym", "take lamp")
  expect_same_turn(game, "send pym to parlour with the lamp", "send pym to parlour")
}

// You have the lantern, and Robin has the lamp.
fn with_a_lamp_each() -> Game { after("scullery, take lantern, parlour, give lamp to robin") }

test "a lamp doesn't change hands the wrong way" {
  line = each(
    "give it here, robin",
    "pass it over here robin",
    "pass the lantern, robin",
    "give it, robin",
    "hold the lamp for me, robin",
    "take the lamp, robin",
    "take robin the lamp",
  )
  expect_free(with_a_lamp_each(), line, unsure)
}

test "whoever is being given back doesn't get your lamp" {
  expect_free(after("wait, wait"), each("give the goat back", "hand over the goat"), unsure)
}

test "a lamp changes hands when it's clear which way" {
  (line, plain_line) = each(
    ("give robin the lantern", "give lantern to robin"),
    ("hand my sweetheart it back", "give lantern to robin"),
    ("pass it over to robin", "give lantern to robin"),
    ("give robin", "give lantern to robin"),
    ("give lantern robin", "give lantern to robin"),
    ("lend tin lantern my sweetheart please", "give lantern to robin"),
    ("take the lamp back from robin", "take lamp"),
    ("ask robin for the lamp", "take lamp"),
    ("ask for the lamp from robin", "take lamp"),
    ("take lamp robin", "take lamp"),
  )
  expect_same_turn(with_a_lamp_each(), line, plain_line)
}

// The words without "the" or a stutter, and with a space on both sides of each.
fn spaced(run: [Text]) -> Text {
  var words = run.filter(word => word != "the")
  words.dedup()
  " {words.join(" ")} "
}

// Whether the words say that Robin is to have the lamp.
fn names_receiver(run: [Text]) -> Bool {
  words = spaced(run)
  [" to robin ", " robin lamp ", " robin it "].any(phrase => words.contains(phrase))
    or is_curt(run, " robin ")
    or is_curt(run, " lamp robin ")
}

// Whether the words say that Robin is to part with the lamp, or don't name Robin at all.
fn names_loser(verb: Str, run: [Text]) -> Bool {
  words = spaced(run)
  not spaced(run.filter(word => word is not "by" | "back"))
      .replace("from robin", "")
      .contains("robin")
    or (verb == "ask" and words.starts_with(" robin ") and words.contains(" for lamp "))
    or (verb != "ask" and is_curt(run, " lamp robin "))
}

// "Take the lamp, Robin" isn't curt. It's an order to Robin.
fn is_curt(run: [Text], form: Str) -> Bool {
  spaced(run) == form and not (run.has("lamp") and run[0] == "the")
}

test "a lamp passes between you and Robin only the way that the words say" {
  set_time_limit(120s)
  words: List<Text> = [
    "robin", "lamp", "it", "the", "to", "from", "for", "by", "me", "here", "back",
  ]
  verb = each("give", "take", "hold", "ask", "get")
  start = after(if verb == "give" { "parlour" } else { "parlour, give lamp to robin" })
  var handovers = 0
  for run in runs_of(words, 4) {
    line = "{verb} {run.join(" ")}"
    (_, next) = outcome(start, line)
    if next == start { continue }
    is_as_typed = match next.evening.events[0].deed {
      :gave(_, _) => names_receiver(run)
      :took(_, _) => names_loser(verb, run)
      else => continue
    }

    if not is_as_typed { panic("\"{line}\" moved the lamp") }
    handovers += 1
  }

  expect handovers > 20
}

const lamps_stay_lit = "The lamps stay lit. To be rid of one, take it to another room."

test "a lamp can't be put out" {
  line = each("blow out lamp", "put out the lamp", "blow out the lantern")
  expect_free(after(""), line, [lamps_stay_lit])
  expect_free(after(""), each("blow out the milk", "put pym out", "set out the lamp"), unsure)
  expect_same_turn(after(""), "blow on the milk", "stir")
}

test "either lamp stays lit, wherever it is and whoever has it" (seed: Int) {
  for game in stages_of(seed) {
    for verb in ["blow", "put"] {
      for lamp in ["lamp", "my brass lamp", "the lantern", "it"] {
        expect_free(game, "{verb} out {lamp}", [lamps_stay_lit])
        expect_free(game, "{verb} {lamp} out in the scullery", [lamps_stay_lit])
      }
    }
  }
}

test "back can follow the lamp that's given, but not come between it and the name" {
  expect_free(after("call pym"), "give pym back the lamp", unsure)
  expect_same_turn(after("call pym"), "give pym the lamp back", "give lamp to pym")
}
