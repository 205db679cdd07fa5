// Starts rumours and asks for news, as a player would.
import ./game { Game }
import ./habits

// The evening after these lines, which have commas between them.
fn after(seed: Int, lines: Str) -> Game {
  var game = Game.new(habits.setup_for_seed(seed))
  for line in lines.split(',') { _ = game.answer(line) }
  game
}

// The line has to print just this, and change nothing.
fn expect_free(start: Game, line: Str, printed: [Text]) {
  var game = copy start
  expect game.answer(line) == printed
  expect game == start
}

test "asking for news is free, and says who told it" {
  line = each("talk to robin", "ask robin for news")
  expect_free(after(7, "parlour"), line, ["Robin has heard nothing."])
  expect_free(after(7, "wait,".repeat(7) + "parlour"), line, [
    "Robin has it from Mrs Tibbs that Mr Pym is marrying you.",
  ])
}

test "there's no news from another room, or from the goat" {
  expect_free(after(7, ""), "talk to goat", ["The goat isn't in this room."])
  expect_free(after(7, "wait, wait"), "talk to the goat", ["The goat is above gossip."])
}

// The line has to take a turn, whose story begins with these lines.
fn Game.expect_turn(edit self, line: Str, story: [Text]) {
  heat = @evening.house.heat
  expect @answer(line)[..story.size] == story
  expect @evening.house.heat == heat + 1
}

fn Game.shows(edit self, note: Str) -> Bool { @answer("look").any(row => row.contains(note)) }

test "a rumour gets the first refusal that fits" {
  (lines, line, refusal) = each(
    ("", "tell pym that pym is marrying tibbs", "Mr Pym isn't in this room."),
    ("", "tell goat that pym is marrying tibbs", "The goat isn't in this room."),
    ("scullery", "tell goat that the goat is marrying her", "The goat is above gossip."),
    ("parlour", "tell pym that pym is marrying tibbs", "Nobody would believe that."),
    ("parlour", "tell pym that tibbs is marrying tibbs", "Nobody would believe that."),
    ("parlour", "tell robin I am marrying robin", "Your nerve fails. That's what the milk is for."),
  )
  expect_free(after(7, lines), line, [refusal])
}

test "only the listener hears a murmur, and Robin isn't matched by one" {
  game = after(7, "parlour, tell robin that the goat is marrying robin")
  expect_free(game, "talk to robin", ["Robin has it from you that the goat is marrying Robin."])
  expect_free(game, "talk to pym", ["Mr Pym has heard nothing."])
  expect game.evening.minds.intended(:sweetheart) is none
}

test "a free bystander believes that someone is marrying them, but isn't courting" {
  var game = after(1, "call pym")
  game.expect_turn("tell pym that the goat is marrying him", [
    "You murmur to Mr Pym that the goat is marrying him.",
    "Mr Pym had suspected as much.",
    "Mr Pym announces his engagement to the goat.",
  ])
  expect game.answer("wait")[1] == "Mr Pym asks the goat for views on Bognor, as a honeymoon."
  expect game.answer("who")[1] == "Mr Pym expects to marry the goat, having been told so by you."
  expect not game.shows("courting")
}

const gossip = "\"It's not my place to say,\" Mrs Tibbs tells Robin, and says that"

const offence =
  "\"I hope you'll both be very happy,\" says Robin, icily. This will need explaining."

test "the widow carries a rumour to Robin, which can start a sulk or end one" {
  var game = after(1, "scullery, tell tibbs I'm marrying the goat")
  game.expect_turn("parlour", [
    "You go into the parlour.",
    "{gossip} you are marrying the goat.",
    offence,
  ])
  expect_free(game, "talk to robin", [
    "Robin has it from Mrs Tibbs that you are marrying the goat.",
  ])

  _ = game.answer("tell robin that I am marrying the goat")
  expect_free(game, "talk to robin", ["Robin has it from you that you are marrying the goat."])

  _ = game.answer("call tibbs")
  expect game.shows("Robin (sulking)")
  game.expect_turn("tell tibbs that I am marrying robin", [
    "You murmur to Mrs Tibbs that you are marrying Robin.",
    "{gossip} you are marrying Robin.",
  ])
  expect game.shows("Robin (busy)") and game.evening.minds.intended(:sweetheart) is none
}

test "a rumour parts a courting couple" {
  var game = after(
    7,
    "wait, call tibbs, give lamp to tibbs, propose, parlour, "
      + "tell robin that pym is marrying tibbs, scullery, call robin",
  )
  expect_free(game, "talk to robin", [
    "Robin has it from Mr Pym that Mr Pym is marrying Mrs Tibbs.",
    "Robin has it from Mrs Tibbs that Mrs Tibbs is marrying Mr Pym.",
  ])
  game.expect_turn("tell tibbs that the goat is marrying pym", [
    "You murmur to Mrs Tibbs that the goat is marrying Mr Pym.",
    "Mrs Tibbs gives Mr Pym up, and puts a cardigan back on.",
    "Mr Pym is deep in the question of linen.",
    "{gossip} the goat is marrying Mr Pym.",
  ])
  expect_free(game, "talk to tibbs", [
    "Mrs Tibbs has it from Mr Pym that Mr Pym is marrying her.",
    "Mrs Tibbs has it from you that the goat is marrying Mr Pym.",
  ])
}
