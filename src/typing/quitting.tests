// Lines that end the evening, and those that only seem to.
import ../player { after, expect_free, outcome, unsure }
import ./phrasebook { headings, prepositions, runs_of }

test "leaving a room doesn't end the evening" {
  line = each("exit kitchen", "exit to the parlour", "quit the kitchen", "exit from the kitchen")
  expect_free(after(""), line, unsure)
}

test "a quit that says more doesn't end the evening" {
  line = each("exit from the back", "quit from over", "exit from in")
  expect_free(after("wait"), line, unsure)
}

const courtesies: List<Text> = ["the", "a", "my", "please"]

test "only a plain quit ends the evening early" {
  start = after("")
  others: List<Text> = ["pym", "kitchen", "lamp", "pan", "me", "here", "it", "go", "quit"]
  verb = each("quit", "q", "exit", "undo", "who", "wait")
  for run in runs_of(prepositions + headings + courtesies + others, 3) {
    line = "{verb} {run.join(" ")}"
    is_plain_quit = verb is "quit" | "q" | "exit" and run.all(word => courtesies.has(word))
    expect outcome(start, line).1.is_finished == is_plain_quit
  }
}

test "a polite quit takes the pan off the stove" {
  (printed, game) = outcome(after("parlour"), "Quit, please.")
  expect printed[0] == "You take the pan off the stove. There will be other evenings."
  expect game.is_finished
}
