// These run the real main on a simulated machine.
import random
import server/scenarios { run_command }

// Returns what the game printed, as one long line.
fn transcript(input: [u8]) -> Text {
  result = run_command("--seed 1", input: input)
  expect result.exit_code == 0 and result.stderr == ""
  expect result.stdout.ends_with("\n")
  result.stdout.replace("\n", " ")
}

test "the closing lines come when the input ends, or you quit" with scenarios {
  scenarios.run(main, autostart: false, () => {
    printed = transcript("call pym\npropose\n" + each("", "quit\nexplain to pym\n"))
    expect printed.contains("Mr Pym expects to marry you, having seen it in the milk.")
    expect printed.contains("Robin expects to marry nobody.")
  })
}

test "the milk boils over after twenty turns" with scenarios {
  scenarios.run(main, autostart: false, () => {
    expect not transcript("wait\n".repeat(19)).contains("goes over the side")
    expect transcript("wait\n".repeat(20)).contains("goes over the side")
  })
}

test "an ending can't be taken back" with scenarios {
  won =
    "wait\ncall tibbs\ngive lamp to tibbs\npropose\ntake lamp\nwait\nwait\ncall robin\npropose\n"
  (input, curtain) = each(
    ("wait\n".repeat(20), "goes over the side"),
    (won, "engaged, on purpose"),
    ("wait\nquit\n", "There will be other evenings"),
  )
  scenarios.run(main, autostart: false, () => {
    ended = run_command("--seed 7", input: input)
    expect ended.stdout.contains(curtain)
    expect run_command("--seed 7", input: "{input}undo\n") == ended
  })
}

test "nonsense, refusals and questions cost no turn" with scenarios {
  scenarios.run(main, autostart: false, () => {
    input = concat(["\nfrolic\nkitchen\ntake lantern\nhelp\nwho\nlook\n", [0xff, 0x1b], "\nwait\n"])
    printed = transcript(input)
    expect printed.contains("boils in 19 turns") and not printed.contains("18 turns")
    expect not printed.has(0x1b)
  })
}

test "an evening picked at random names the seed that replays it" with scenarios {
  scenarios.run(main, autostart: false, () => {
    input = "wait\n".repeat(20)
    first = run_command("", input: input).stdout
    seed = first.words().last() else panic("nothing was printed")
    expect run_command("--seed {seed.trim_suffix(".")}", input: input).stdout == first
  })
}

test "any whole number is a seed, and nothing else is" with scenarios {
  scenarios.run(main, autostart: false, () => {
    for seed in [0, -1, Int.min_value(), Int.max_value()] {
      expect run_command("--seed {seed}").exit_code == 0
    }

    refused = run_command("--seed tuesday")
    expect refused.exit_code == 2 and refused.stdout == "" and refused.stderr.contains("integer")
  })
}

const lines_to_type: List<Text> = [
  "wait", "parlour", "kitchen", "call pym", "call robin", "give tibbs", "take lamp", "propose",
  "peer", "who", "look", "help", "frolic", "undo",
]

fn words_of(text: Str) -> List<Text> { text.words().map(word => "{word}") }

// The other tests read the game's answers, so this checks that a player gets those same words.
test "every answer is printed whole and in order, within 79 columns" (seed: Int) with scenarios {
  var game = Game.new(habits.setup_for_seed(seed)), rng = random.new(seed)
  var input = "", paragraphs = game.opening()
  while not game.is_finished {
    line = lines_to_type[rng.below(lines_to_type.size)]
    input.add("{line}\n")
    paragraphs.push("What do you do? > {line}")
    paragraphs.append(game.answer(line))
  }

  paragraphs.push("That was evening {seed}. To have it over again, run with --seed {seed}.")
  scenarios.run(main, autostart: false, () => {
    printed = run_command("--seed {seed}", input: input).stdout
    expect words_of(printed) == words_of(paragraphs.join(" "))
    expect printed.lines().all(line => line.size <= 79)
  })
}
