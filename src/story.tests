// Lines of the story that depend on what came before. story_reader.tests checks all the rest.
import ./game { Game }
import ./habits
import ./player { after, type_lines }

test "the lodger accepts you once, and after that he only announces it" {
  var game = Game.new(habits.setup_numbered(0))
  printed = type_lines(edit game, "wait, wait, wait, wait, parlour, wait")
  expect printed.count(line => line.contains("I must wire Mother")) == 1
  expect printed.has("Mr Pym announces his engagement to you.")
}

test "someone who is butted into your room arrives in front of you" {
  var game = after("")
  printed = type_lines(edit game, "scullery, wait, wait, wait, wait")
  expect printed.filter(line => line.contains("buckets"))
    == ["Mr Pym arrives in the scullery, among the buckets."]
}
