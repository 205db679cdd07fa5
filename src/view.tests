import ./evening { Action }
import ./habits

fn after(actions: [Action]) -> Evening {
  var evening = Evening.new(habits.setup_numbered(0))
  for action in actions { evening.play_turn(action) }
  evening
}

test "the status shows the house, and warns of the lodger in time to stir" {
  expect status(after([:wait, :wait])) == [
    "Mr Pym is edging towards the pan.",
    "The goat is edging towards the pan.",
    "",
    "  kitchen   you (lamp), Mr Pym, Mrs Tibbs, the goat",
    "  parlour   Robin (busy)",
    "  scullery  the lantern",
    "  milk      cold; simmers in 15, boils in 18 turns",
    "  pan       a heart, from you",
  ]
  expect after([:wait, :wait, :stir]).minds.intended(:lodger) is none
}
