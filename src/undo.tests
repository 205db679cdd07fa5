// Takes turns back, as a player would.
import random
import ./game { Game }
import ./habits

const second_thoughts = "You think better of it, and so does the milk."
const no_regrets = "You haven't done anything to regret yet."
const unsure = "You aren't sure what you meant by that, so you do nothing. Try HELP."

// The evening after these lines, which have commas between them.
fn after(seed: Int, lines: Str) -> Game {
  var game = Game.new(habits.setup_for_seed(seed))
  for line in lines.split(',') { _ = game.answer(line) }
  game
}

// The line has to leave the game just as `earlier` is, and show its warnings and status.
fn Game.expect_undo(edit self, take earlier: Game, line: Str = "undo") {
  printed = @answer(line)
  expect self == earlier
  expect printed[0] == second_thoughts and printed[1..] == earlier.answer("look")[1..]
}

fn expect_refusal(start: Game, line: Str, message: Str) {
  var game = copy start
  expect game.answer(line) == [message]
  expect game == start
}

test "a hasty proposal can be taken back" {
  var game = after(7, "call pym, propose")
  expect game.answer("who")[0] == "You expect to marry Mr Pym, having been told so by Mr Pym."
  expect game.answer("undo") == [
    second_thoughts,
    "",
    "  kitchen   you (lamp), Mr Pym",
    "  parlour   Robin (busy)",
    "  scullery  Mrs Tibbs, the goat, the lantern",
    "  milk      cold; simmers in 16, boils in 19 turns",
    "  pan       a heart, from you",
  ]
  expect game.answer("who").all(line => line.ends_with("to marry nobody."))
}

test "undo goes back a turn at a time, as far as the start" {
  var game = after(7, "undo, scullery, take lantern")
  game.expect_undo(after(7, "scullery"))
  game.expect_undo(after(7, ""), each("UNDO", "Undo, please!"))
  expect_refusal(game, "undo", no_regrets)
}

test "it passes over free commands and refused lines, but not a wasted turn" {
  var game = after(7, "stir, look, call robin, frolic, take lamp, who, help, talk to pym, hint")
  game.expect_undo(after(7, "stir"))
  game.expect_undo(after(7, ""))
}

test "a line that says more takes nothing back" {
  game = after(7, each("", "stir"))
  expect_refusal(game, "undo 2", "Nobody here knows the word \"2\". Try HELP.")
  expect_refusal(game, "undo pym robin", "One at a time, please.")
  for rest in ["lamp", "it", "that", "stir", "undo", "to", "from the kitchen", "from back"] {
    expect_refusal(game, "undo {rest}", unsure)
  }
}

test "news and huffs go back to how they were" {
  var game = after(7, "call pym, tell pym that tibbs is marrying the goat, call tibbs")
  for reply in [
    "Mr Pym isn't speaking to you. You had better explain.",
    "Mr Pym has it from you that Mrs Tibbs is marrying the goat.",
    "Mr Pym has heard nothing.",
  ] {
    expect game.answer("talk to pym") == [reply]
    _ = game.answer("undo")
  }
}

test "an undo repeats the warnings, and you can heed them or not" {
  var game = after(7, "wait, wait, wait, wait"), earlier = after(7, "wait, wait, wait")
  expect game.answer("undo")[..3] == [second_thoughts, "The goat is edging towards the pan.", ""]
  line = each("wait", "stir")
  expect game.answer(line) == earlier.answer(line)
}

test "an evening can be won after a blunder is taken back" {
  game = after(
    7,
    "wait, call tibbs, propose, undo, give lamp to tibbs, propose, take lamp, wait, wait, "
      + "call robin, propose",
  )
  expect game.is_finished and game.evening.is_happy()
}

test "the milk boils after twenty turns that weren't taken back" {
  var game = after(30, "parlour," + "wait,".repeat(18) + "undo,".repeat(3) + "wait,".repeat(3))
  expect not game.is_finished
  expect game.answer("wait").any(line => line.contains("goes over the side"))
}

test "the pike goes back to its plan, whether the undone turn followed it or not" {
  var game = after(7, "hint")
  (_, some(hinted)) = game.answer("hint")[0].cut_text("suggest: ") else panic("no hint")
  _ = game.answer(each(hinted, "drop lamp"))
  game.expect_undo(after(7, "hint"))
}

test "HELP lists undo among the free commands" {
  var game = after(7, "")
  help = game.answer("help")
  heading = help.find("These are free:") else panic("nothing is free")
  expect help[heading..].any(line => line.starts_with("  undo "))
}

const typed_lines: List<Text> = [
  "kitchen", "kitchen", "parlour", "scullery", "take lamp", "take lantern", "drop", "stir", "peer",
  "propose", "propose", "wait", "look", "who", "frolic", "undo lamp",
]
  + ["pym", "tibbs", "goat", "robin"].flat_map(name => [
    "give {name}",
    "call {name}",
    "shoo {name}",
    "explain {name}",
    "talk to {name}",
    "tell pym that {name} is marrying him",
    "tell tibbs that {name} is marrying me",
  ])

// The model never undoes anything. For each line, it starts afresh and types the turns that stand.
fn dither_at_random(seed: Int) {
  var game = after(seed, ""), rng = random.new(seed), turns = List<Text>()
  while not game.is_finished {
    if rng.below(12) == 0 {
      for _ in 0..=rng.below(4) {
        if turns.pop() is none {
          expect_refusal(game, "undo", no_regrets)
        } else {
          game.expect_undo(after(seed, turns.join(",")))
        }
      }
    }

    line = typed_lines[rng.below(typed_lines.size)]
    var model = after(seed, turns.join(","))
    expect game.answer(line) == model.answer(line)
    if model.evening.house.heat > turns.size { turns.push(line) }
  }
}

test "the story goes on as if the undone turns had never been played" (seed: Int) {
  dither_at_random(seed)
}

test "and it does on two hundred fixed evenings" {
  set_time_limit(120s)
  for seed in 0..200 { dither_at_random(seed) }
}
