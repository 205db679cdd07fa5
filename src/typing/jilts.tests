// Lines that jilt someone.
import ../player { after, expect_free, expect_same_turn, outcome }
import ./phrasebook { stages_of }

const no_jilting = "You could no more jilt Robin than fly."

test "jilting Robin doesn't engage you to Robin" {
  var game =
    after("wait, shoo pym, call pym, wait, wait, shoo tibbs, shoo pym, wait, shoo tibbs", seed: 11)
  expect_free(game, "jilt robin", [no_jilting])
  expect_free(after(""), "jilt robin", [no_jilting])

  _ = game.answer("explain to robin")
  expect game.evening.is_happy()
}

test "Mr Pym can be jilted" {
  expect_same_turn(after("call pym, propose"), "jilt pym", "explain to pym")
}

test "a jilt is an explanation to anyone but Robin, wherever they are" (seed: Int) {
  for game in stages_of(seed) {
    for name in ["robin", "my sweetheart", "robin here", "robin in the parlour"] {
      expect_free(game, "jilt {name}", [no_jilting])
    }

    for name in ["pym", "tibbs", "the goat", "myself", "pym in the parlour", ""] {
      expect outcome(game, "jilt {name}") == outcome(game, "explain {name}")
    }
  }
}
