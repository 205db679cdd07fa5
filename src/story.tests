// Examples of the story's wording. story_reader.tests reads whole evenings back.
import ./game { Game }
import ./habits
import ./player { after, outcome, type_lines }

test "the lodger accepts you once, and after that he only announces it" {
  var game = Game.new(habits.setup_numbered(0))
  printed = type_lines(edit game, "wait, wait, wait, wait, parlour, wait")
  expect printed.count(line => line.contains("I must wire Mother")) == 1
  expect printed.has("Mr Pym announces his engagement to you.")
}

test "someone who is butted into your room arrives in front of you" {
  var game = after("")
  printed = type_lines(edit game, "scullery, wait, wait, wait, wait")
  expect printed.filter(line => line.contains("buckets"))
    == ["Mr Pym arrives in the scullery, among the buckets."]
}

test "a heart that nobody holds is only optics, to all who look" {
  (printed, game) = outcome(after("drop lamp, ask pym to back into the kitchen"), "peer")
  expect printed[..3] == ["You peer", "Mr Pym peers", "The goat peers"].map(
    viewer => "{viewer} into the pan. A heart! But nobody is holding the light, so it's only optics."
  )
  expect outcome(game, "who").0.all(line => line.ends_with("to marry nobody."))
}

test "whatever you do with the goat is told in words of its own" {
  var game = after("")
  expect game.answer("call goat")[..2]
    == ["You call the goat.", "The goat has never yet done anything for someone in another room."]
  expect type_lines(edit game, "wait, give lamp to the goat")
    .has("You hang the lamp on the goat's horn. It suits her.")
  expect game.answer("take lamp")[0] == "After a short, undignified contest, you have the lamp."
  expect outcome(game, "explain to the goat").0[0]
    == "You take the goat aside and explain about reflected light. You feel better for it. "
      + "She eats your diagram."
  expect game.answer("send goat to parlour")[..2]
    == ["You urge the goat to consider the parlour.", "The goat clatters off to the parlour."]
}

test "Robin's yes makes a crowded church while Mr Pym still expects you" {
  var game =
    after("call pym, shoo tibbs, propose, wait, shoo tibbs, peer, shoo pym, shoo tibbs", seed: 4)
  expect game.answer("shoo pym")[3..6] == [
    "\"Oh, you idiot,\" says Robin. \"Yes. Of course, yes.\"",
    "You had a speech ready. What you say is \"Oh, good.\"",
    "Robin is yours, but somebody else still has the wrong idea. WHO will say who.",
  ]
  expect game.answer("quit") == [
    "Robin has said yes. Unfortunately, so has somebody else. It will be a crowded church.",
    "",
    "You expect to marry Robin, having been told so by Robin.",
    "Mr Pym expects to marry you, having seen it in the milk.",
    "Mrs Tibbs expects to marry nobody.",
    "The goat expects to marry you, having seen it in the milk.",
    "Robin expects to marry you, having seen it in the milk.",
  ]
}
