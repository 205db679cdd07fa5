import ./player { evening_after }

test "the status shows the house, and warns of the lodger in time to stir" {
  expect status(evening_after([:wait, :wait])) == [
    "Mr Pym is edging towards the pan.",
    "The goat is edging towards the pan.",
    "",
    "  kitchen   you (lamp), Mr Pym, Mrs Tibbs, the goat",
    "  parlour   Robin (busy)",
    "  scullery  the lantern",
    "  milk      cold; simmers in 15, boils in 18 turns",
    "  pan       a heart, from you",
  ]
  expect evening_after([:wait, :wait, :stir]).minds.intended(:lodger) is none
}
