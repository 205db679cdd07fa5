// What stops the widow from carrying her news to Robin, and what doesn't.
import ./player { printed_by }

const tale = "Mrs Tibbs tells Robin, and says that Mr Pym is marrying you."

test "an explanation makes the widow drop her news, and go back to her habit" {
  printed = printed_by("call pym, explain pym, parlour, explain tibbs, explain pym", seed: 1506)
  expect printed.contains(
    "she takes the point. Mr Pym sidles in. Mrs Tibbs sweeps out to the kitchen."
  )
  expect not printed.contains(tale) and not printed.contains("sulking")
}

test "an explanation makes the widow drop her news even while she's engaged" {
  printed = printed_by(
    "call pym, propose, give lamp to pym, call tibbs, propose, explain tibbs, wait, wait",
    seed: 10,
  )
  expect printed.contains("she takes the point. Mrs Tibbs weighs your spoon in her hand")
  expect not printed.contains(tale) and not printed.contains("sulking")
}

test "the widow carries the news if she hears it again after an explanation" {
  expect printed_by("call pym, propose, explain tibbs, propose, wait, wait", seed: 2).contains(tale)
}

test "explaining to someone else doesn't stop the widow" {
  expect printed_by("call pym, call tibbs, wait, explain pym", seed: 0).contains(tale)
}

test "an explanation to the widow leaves Robin with what she has already told" {
  printed =
    printed_by("call pym, call tibbs, wait, explain pym, call tibbs, explain tibbs", seed: 0)
  (_, some(afterwards)) = printed.cut_text("she takes the point") else panic("no explanation")
  expect afterwards.contains("Robin (sulking)")
}
