// Takes turns back, as a player would.
import random
import ./game { Game }
import ./player { after, expect_free, hinted_line, moves, unsure }

const second_thoughts = "You think better of it, and so does the milk."
const no_regrets = "You haven't done anything to regret yet."

// The line has to leave the game just as `earlier` is, and show its warnings and status.
fn Game.expect_undo(edit self, take earlier: Game, line: Str = "undo") {
  printed = @answer(line)
  expect self == earlier
  expect printed[0] == second_thoughts and printed[1..] == earlier.answer("look")[1..]
}

test "a hasty proposal can be taken back" {
  var game = after("call pym, propose")
  expect game.answer("who")[0] == "You expect to marry Mr Pym, having been told so by Mr Pym."
  expect game.answer("undo") == [
    second_thoughts,
    "",
    "  kitchen   you (lamp), Mr Pym",
    "  parlour   Robin (busy)",
    "  scullery  Mrs Tibbs, the goat, the lantern",
    "  milk      cold; simmers in 16, boils in 19 turns",
    "  pan       a heart, from you",
  ]
  expect game.answer("who").all(line => line.ends_with("to marry nobody."))
}

test "undo goes back a turn at a time, as far as the start" {
  var game = after("undo, scullery, take lantern")
  game.expect_undo(after("scullery"))
  game.expect_undo(after(""), each("UNDO", "Undo, please!"))
  expect_free(game, "undo", [no_regrets])
}

test "undo passes over free commands and refused lines, but not a wasted turn" {
  var game = after("stir, look, call robin, frolic, take lamp, who, help, talk to pym, hint")
  game.expect_undo(after("stir"))
  game.expect_undo(after(""))
}

test "an undo that says more takes nothing back" {
  game = after(each("", "stir"))
  expect_free(game, "undo 2", ["Nobody here knows the word \"2\". Try HELP."])
  expect_free(game, "undo pym robin", ["One at a time, please."])
  for rest in ["lamp", "it", "that", "stir", "undo", "to", "from the kitchen", "from back"] {
    expect_free(game, "undo {rest}", unsure)
  }
}

test "an undo puts news and huffs back to how they were" {
  var game = after("call pym, tell pym that tibbs is marrying the goat, call tibbs")
  for reply in [
    "Mr Pym isn't speaking to you. You had better explain.",
    "Mr Pym has it from you that Mrs Tibbs is marrying the goat.",
    "Mr Pym has heard nothing.",
  ] {
    expect game.answer("talk to pym") == [reply]
    _ = game.answer("undo")
  }
}

test "an undo repeats the warnings, and you can heed them or not" {
  var game = after("wait, wait, wait, wait"), earlier = after("wait, wait, wait")
  expect game.answer("undo")[..3] == [second_thoughts, "The goat is edging towards the pan.", ""]
  line = each("wait", "stir")
  expect game.answer(line) == earlier.answer(line)
}

test "an evening can be won after a blunder is taken back" {
  game = after(
    "wait, call tibbs, propose, undo, give lamp to tibbs, propose, take lamp, wait, wait, "
      + "call robin, propose"
  )
  expect game.is_finished and game.evening.is_happy()
}

test "the milk boils after twenty turns that weren't taken back" {
  var game =
    after("parlour," + "wait,".repeat(18) + "undo,".repeat(3) + "wait,".repeat(3), seed: 30)
  expect not game.is_finished
  expect game.answer("wait").any(line => line.contains("goes over the side"))
}

test "the pike goes back to its plan, whether the undone turn followed it or not" {
  var game = after("hint")
  hinted = hinted_line(edit game)
  _ = game.answer(each(hinted, "drop lamp"))
  game.expect_undo(after("hint"))
}

test "HELP lists undo among the free commands" {
  var game = after("")
  help = game.answer("help")
  heading = help.find("These are free:") else panic("nothing is free")
  expect help[heading..].any(line => line.starts_with("  undo "))
}

// An undo has to pass over the lines that take no turn, and take back rumours too.
const lines_to_undo: List<Text> = moves
  + ["look", "who", "frolic", "undo lamp"]
  + ["pym", "tibbs", "goat", "robin"].flat_map(name => [
    "talk to {name}",
    "tell pym that {name} is marrying him",
    "tell tibbs that {name} is marrying me",
  ])

// The model never undoes anything. For each line, it starts afresh and types the turns that stand.
fn dither_at_random(seed: Int) {
  var game = after("", seed), rng = random.new(seed), turns = List<Text>()
  while not game.is_finished {
    if rng.below(12) == 0 {
      for _ in 0..=rng.below(4) {
        if turns.pop() is none {
          expect_free(game, "undo", [no_regrets])
        } else {
          game.expect_undo(after(turns.join(","), seed))
        }
      }
    }

    line = lines_to_undo[rng.below(lines_to_undo.size)]
    var model = after(turns.join(","), seed)
    expect game.answer(line) == model.answer(line)
    if model.evening.house.heat > turns.size { turns.push(line) }
  }
}

test "the story goes on as if the undone turns had never been played" (seed: Int) {
  dither_at_random(seed)
}

test "two hundred fixed evenings go on as if the undone turns had never been played" {
  set_time_limit(120s)
  for seed in 0..200 { dither_at_random(seed) }
}
