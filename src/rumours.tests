// Starts rumours and asks for news, as a player would.
import ./game { Game }
import ./player { after, expect_free }

test "asking for news is free, and says who told it" {
  line = each("talk to robin", "ask robin for news")
  expect_free(after("parlour"), line, ["Robin has heard nothing."])
  expect_free(after("wait,".repeat(7) + "parlour"), line, [
    "Robin has it from Mrs Tibbs that Mr Pym is marrying you.",
  ])
}

test "there's no news from another room, or from the goat" {
  expect_free(after(""), "talk to goat", ["The goat isn't in this room."])
  expect_free(after("wait, wait"), "talk to the goat", ["The goat is above gossip."])
}

// The line has to take a turn, whose story begins with these lines.
fn Game.expect_turn(edit self, line: Str, story: [Text]) {
  heat = @evening.house.heat
  expect @answer(line)[..story.size] == story
  expect @evening.house.heat == heat + 1
}

fn Game.shows(edit self, note: Str) -> Bool { @answer("look").any(row => row.contains(note)) }

test "a rumour gets the first refusal that fits" {
  (lines, line, refusal) = each(
    ("", "tell pym that pym is marrying tibbs", "Mr Pym isn't in this room."),
    ("", "tell goat that pym is marrying tibbs", "The goat isn't in this room."),
    ("scullery", "tell goat that the goat is marrying her", "The goat is above gossip."),
    ("parlour", "tell pym that pym is marrying tibbs", "Nobody would believe that."),
    ("parlour", "tell pym that tibbs is marrying tibbs", "Nobody would believe that."),
    ("parlour", "tell robin I am marrying robin", "Your nerve fails. That's what the milk is for."),
  )
  expect_free(after(lines), line, [refusal])
}

test "only the listener hears a murmur, and Robin isn't matched by one" {
  game = after("parlour, tell robin that the goat is marrying robin")
  expect_free(game, "talk to robin", ["Robin has it from you that the goat is marrying Robin."])
  expect_free(game, "talk to pym", ["Mr Pym has heard nothing."])
  expect game.evening.minds.intended(:sweetheart) is none
}

test "a free bystander believes that someone is marrying them, but isn't courting" {
  var game = after("call pym", seed: 1)
  game.expect_turn("tell pym that the goat is marrying him", [
    "You murmur to Mr Pym that the goat is marrying him.",
    "Mr Pym had suspected as much.",
    "Mr Pym announces his engagement to the goat.",
  ])
  expect game.answer("wait")[1] == "Mr Pym asks the goat for views on Bognor, as a honeymoon."
  expect game.answer("who")[1] == "Mr Pym expects to marry the goat, having been told so by you."
  expect not game.shows("courting")
}

const gossip = "\"It's not my place to say,\" Mrs Tibbs tells Robin, and says that"

const offence =
  "\"I hope you'll both be very happy,\" says Robin, icily. This will need explaining."

test "the widow carries a rumour to Robin, which can start a sulk or end one" {
  var game = after("scullery, tell tibbs I'm marrying the goat", seed: 1)
  game.expect_turn("parlour", [
    "You go into the parlour.",
    "{gossip} you are marrying the goat.",
    offence,
  ])
  expect_free(game, "talk to robin", [
    "Robin has it from Mrs Tibbs that you are marrying the goat.",
  ])

  _ = game.answer("tell robin that I am marrying the goat")
  expect_free(game, "talk to robin", ["Robin has it from you that you are marrying the goat."])

  _ = game.answer("call tibbs")
  expect game.shows("Robin (sulking)")
  game.expect_turn("tell tibbs that I am marrying robin", [
    "You murmur to Mrs Tibbs that you are marrying Robin.",
    "{gossip} you are marrying Robin.",
  ])
  expect game.shows("Robin (busy)") and game.evening.minds.intended(:sweetheart) is none
}

test "a rumour parts a courting couple" {
  var game = after(
    "wait, call tibbs, give lamp to tibbs, propose, parlour, "
      + "tell robin that pym is marrying tibbs, scullery, call robin"
  )
  expect_free(game, "talk to robin", [
    "Robin has it from Mr Pym that Mr Pym is marrying Mrs Tibbs.",
    "Robin has it from Mrs Tibbs that Mrs Tibbs is marrying Mr Pym.",
  ])
  game.expect_turn("tell tibbs that the goat is marrying pym", [
    "You murmur to Mrs Tibbs that the goat is marrying Mr Pym.",
    "Mrs Tibbs gives Mr Pym up, and puts a cardigan back on.",
    "Mr Pym is deep in the question of linen.",
    "{gossip} the goat is marrying Mr Pym.",
  ])
  expect_free(game, "talk to tibbs", [
    "Mrs Tibbs has it from Mr Pym that Mr Pym is marrying her.",
    "Mrs Tibbs has it from you that the goat is marrying Mr Pym.",
  ])
}

test "two who have each been told ask each other, and start courting" {
  var game = after("call pym, tell pym that tibbs is marrying him", seed: 4)
  game.expect_turn("tell tibbs that pym is marrying her", [
    "You murmur to Mrs Tibbs that Mr Pym is marrying her.",
    "Mrs Tibbs had suspected as much.",
    "Mr Pym asks Mrs Tibbs if it's true.",
    "Mrs Tibbs turns to Mr Pym. \"Well, it's about time. June, I think.\"",
    "Mrs Tibbs asks Mr Pym if it's true.",
    "Mr Pym turns to Mrs Tibbs. \"I had no idea. I accept. I must wire Mother.\"",
  ])
  expect game.shows("Mr Pym (courting), Mrs Tibbs (courting)")
  expect_free(game, "talk to pym", ["Mr Pym has it from Mrs Tibbs that Mrs Tibbs is marrying him."])

  for line in ["wait", "wait", "call robin"] { _ = game.answer(line) }
  expect game.answer("propose")
    .has("Mrs Tibbs expects to marry Mr Pym, having been told so by you.")
  expect game.evening.is_happy()
}

test "whoever finds you out is huffy until you explain" {
  var game = after("call pym, tell Mr Pym Mrs Tibbs is marrying Mr Pym")
  game.expect_turn("call tibbs", [
    "You call Mrs Tibbs.",
    "Mrs Tibbs sails in.",
    "Mr Pym asks Mrs Tibbs if it's true.",
    "\"Certainly not,\" says Mrs Tibbs. Mr Pym gives you a look.",
    "Mr Pym gives Mrs Tibbs up, and blows his nose.",
  ])
  excuse = "Mr Pym isn't speaking to you. You had better explain."
  game.expect_turn("send pym to parlour", [
    "You tell Mr Pym that something is wanted in the parlour.",
    excuse,
  ])
  for line in [
    "talk to pym",
    "tell pym that the goat is marrying him",
    "tell pym I'm marrying me",
  ] {
    expect_free(game, line, [excuse])
  }

  expect game.shows("you (lamp), Mr Pym (huffy)")
  _ = game.answer("explain to pym")
  expect_free(game, "talk to pym", ["Mr Pym has heard nothing."])
  expect game.answer("shoo pym")[1] == "Mr Pym pads off to the scullery."
}

test "a busy Robin asks too, and the huff hides the other excuse" {
  var game = after("parlour")
  game.expect_turn("tell robin that pym is marrying me", [
    "You murmur to Robin that Mr Pym is marrying you.",
    offence,
    "Robin asks Mr Pym if it's true.",
    "\"Certainly not,\" says Mr Pym. Robin gives you a look.",
  ])
  expect game.shows("Robin (huffy)")
  _ = game.answer("explain to robin")
  expect game.shows("Robin (busy)")
}

test "the widow stops carrying a rumour that's denied" {
  var game = after("parlour, tell robin that pym is marrying me, explain to robin, kitchen")
  game.expect_turn("tell tibbs that pym is marrying the goat", [
    "You murmur to Mrs Tibbs that Mr Pym is marrying the goat.",
    "Mr Pym peers into the pan. A heart! And from you! His spectacles mist over.",
    "Mrs Tibbs asks Mr Pym if it's true.",
    "\"Certainly not,\" says Mr Pym. Mrs Tibbs gives you a look.",
  ])
  for line in ["explain to pym", "stir"] { _ = game.answer(line) }
  expect game.evening.minds.heard_of(:sweetheart, :lodger) is none
}

test "an explanation takes back what you've told" {
  game = after("call pym, tell pym that the goat is marrying him, wait, explain to pym", seed: 1)
  expect_free(game, "talk to pym", ["Mr Pym has heard nothing."])
}

test "a rumour saves evening 7 after ten waits" {
  game = after(
    "wait,".repeat(10)
      + "give lamp to pym, parlour, tell pym that tibbs is marrying me, "
      + "take lamp, send robin to kitchen, kitchen, peer"
  )
  expect game.evening.is_happy()
}
