// Plays random evenings beside a witness.
import random
import ./habits
import ./player { after, hinted_line, moves, outcome, printed_by, type_lines }
import ./reading
import ./warnings
import ./witness { Curtain, Witness }

type Sitting { game: Game, witness: Witness }

fn Sitting.new(seed: Int) -> Sitting {
  setup = habits.setup_for_seed(seed)
  Sitting { game: Game.new(setup), witness: Witness.new(robin_busy_until: setup[3].delay) }
}

fn Sitting.answer_to(self, line: Str) -> List<Text> { outcome(@game, line).0 }

// The status is any warnings, then a blank line, and then the rows. LOOK repeats it.
fn Sitting.check_status(self, printed: [Text]) {
  expect printed == @answer_to("look")[1..]
  gap = printed.find("") else panic("the status has no blank line")
  @witness.check_status(printed[gap + 1..])

  is_crowded = gap > 0 and printed[gap - 1].starts_with("Robin is yours, but somebody else")
  expect is_crowded == (@witness.curtain() == :crowded)
  warnings.check(printed[..if is_crowded { gap - 1 } else { gap }], @game.evening)
}

// Types the line, and has the witness check what comes of it, and of quitting straight after.
fn Sitting.enter(edit self, line: Str) {
  before = copy @game.evening
  printed = @game.answer(line)
  if @game.evening == before {
    expect printed.size == 1 and not @game.is_finished
    return
  }

  @witness.check_turn(@game.evening)
  rest = reading.check_story(printed, before, @game.evening.events)
  expect @game.is_finished == @witness.is_evening_over()
  if @game.is_finished {
    expect rest[0] == ""
    return @witness.check_closing(rest[1..])
  }

  @check_status(rest)
  @witness.check_engagements(@answer_to("who"))
  @witness.check_closing(@answer_to("quit"))
  for person in Person.all[1..] {
    @witness.check_news(person, @answer_to("talk to {person.title}"))
  }
}

fn play_at_random(take sitting: Sitting, seed: Int) -> Curtain {
  var rng = random.new(seed)
  while not sitting.game.is_finished { sitting.enter(moves[rng.below(moves.size)]) }
  sitting.witness.curtain()
}

test "the opening shows the house as it is" (seed: Int) {
  sitting = Sitting.new(seed)
  sitting.check_status(sitting.game.opening()[prologue.size..])
}

test "looking at someone tells you their own habit, and costs no turn" (seed: Int) {
  setup = habits.setup_for_seed(seed)
  var game = Game.new(setup)
  for at, name in ["pym", "tibbs", "goat", "robin"] {
    expect game.answer("look at {name}") == [setup[at].habit.description]
  }

  expect game.answer("look at myself") == ["You have your good boots on."]
  expect game == Game.new(setup)
}

test "hearts, beliefs and all that's printed of them agree with the witness" (seed: Int) {
  _ = play_at_random(Sitting.new(seed), seed)
}

test "and they do on a thousand fixed evenings" {
  set_time_limit(120s)
  for seed in 0..1000 { _ = play_at_random(Sitting.new(seed), seed) }
}

const names: List<Text> = ["me", "pym", "tibbs", "the goat", "robin"]

// Half of the lines are rumours, though most of those are refused.
fn gossip_at_random(take sitting: Sitting, seed: Int) {
  var rng = random.new(seed)
  while not sitting.game.is_finished {
    line: Text = if rng.below(2) == 0 {
      moves[rng.below(moves.size)]
    } else {
      "tell {names[1 + rng.below(4)]} {names[rng.below(5)]} is marrying {names[rng.below(5)]}"
    }

    sitting.enter(line)
  }
}

test "and when you start rumours" (seed: Int) { gossip_at_random(Sitting.new(seed), seed) }

test "and on a thousand fixed evenings of rumours" {
  set_time_limit(120s)
  for seed in 0..1000 { gossip_at_random(Sitting.new(seed), seed) }
}

// Random play seldom gets near Robin's yes, so this sets out from each step on the way there.
test "and on evenings that follow the hints, or stray from them at any point" {
  set_time_limit(120s)
  for seed in 0..30 {
    var sitting = Sitting.new(seed)
    while not sitting.game.is_finished {
      _ = play_at_random(sitting, seed * 100 + sitting.witness.turn)
      sitting.enter(hinted_line(edit sitting.game))
    }

    expect sitting.witness.curtain() == :happy
  }
}

// On each, you and Robin end up agreed, but the lodger or the widow has a claim on one of you.
const crowded_evenings: List<(Int, Text, Text)> = [
  (
    4,
    "call pym, shoo tibbs, propose, wait, shoo tibbs, peer, shoo pym, shoo tibbs, shoo pym",
    "Mr Pym expects to marry you",
  ),
  (
    4,
    "parlour, call tibbs, explain robin, kitchen, parlour, wait, shoo pym, kitchen, shoo tibbs",
    "Mrs Tibbs expects to marry you",
  ),
  (
    2,
    "shoo tibbs, call tibbs, shoo pym, shoo tibbs, peer, call robin, give robin, propose, "
      + "explain robin, wait, call robin, peer",
    "Mr Pym expects to marry Robin",
  ),
  (
    2,
    "wait, parlour, give robin, take lamp, call pym, shoo pym, shoo tibbs, give robin, "
      + "explain robin, wait, kitchen, call robin, wait, explain robin, propose, call robin, peer",
    "Mrs Tibbs expects to marry Robin",
  ),
]

test "Robin's yes isn't a happy ending while a bystander has a claim on either of you" {
  var endings = Set<Curtain>()
  for (seed, lines, rival_claim) in crowded_evenings {
    var sitting = Sitting.new(seed)
    for line in lines.split(',') { sitting.enter(line) }
    expect sitting.witness.curtain() == :crowded
    expect sitting.answer_to("quit").any(line => line.starts_with(rival_claim))
    for way_on in 0..25 { endings.add(play_at_random(sitting, way_on)) }
  }

  expect endings == Set.of([Curtain.happy, :crowded, :boiled])
}

fn Game.follow_hint(edit self) { _ = @answer(hinted_line(edit self)) }

test "hints find a new way after you've ignored one" {
  var game = after("", seed: each(1..=5))
  game.follow_hint()
  _ = type_lines(edit game, "scullery, drop, wait")
  expect_hints_to_win(game)
}

test "hints keep to their way through detours that you take back" {
  var game = after("", seed: each(1..=5)), direct = copy game
  while not game.is_finished {
    line = hinted_line(edit game)
    expect line == hinted_line(edit direct)

    _ = game.answer(if game.evening.house.room_of(:you) == :kitchen { "stir" } else { "wait" })
    _ = game.answer("hint")
    _ = game.answer("undo")
    expect hinted_line(edit game) == line
    expect game.answer(line) == direct.answer(line)
  }

  expect game.evening.is_happy()
}

fn expect_hints_to_win(take game: Game) {
  while not game.is_finished { game.follow_hint() }
  expect game.evening.is_happy()
}

test "a hint finds the only way back from an evening that has gone wrong" {
  set_time_limit(120s)
  (seed, turns, move) = each((15, 11, "GO TO SCULLERY"), (73, 10, "GO TO KITCHEN"))
  var game = after("wait,".repeat(turns), seed)
  expect game.answer("hint") == ["The stuffed pike seems to suggest: {move}"]
  expect_hints_to_win(game)
}

test "hints win other evenings on which you've stood about too long" {
  set_time_limit(120s)
  (seed, turns) = each((37, 10), (44, 10), (58, 10), (45, 9), (107, 9), (128, 9))
  expect_hints_to_win(after("wait,".repeat(turns), seed))
}

test "hints win evenings that only a rumour can save" {
  set_time_limit(300s)
  var sitting = Sitting.new(each(7, 30, 49)), rumours = 0
  for _ in 0..10 { sitting.enter("wait") }
  while not sitting.game.is_finished {
    line = hinted_line(edit sitting.game)
    if line.starts_with("TELL") { rumours += 1 }
    sitting.enter(line)
  }

  expect sitting.witness.curtain() == :happy and rumours > 0
}

test "a hint admits when it has nothing" {
  var game = Game.new(habits.setup_numbered(0))
  for _ in 0..17 { _ = game.answer("stir") }
  expect game.answer("hint")[0].contains("can't see a way")
}

test "the lodger accepts you once, and after that he only announces it" {
  var game = Game.new(habits.setup_numbered(0))
  printed = type_lines(edit game, "wait, wait, wait, wait, parlour, wait")
  expect printed.count(line => line.contains("I must wire Mother")) == 1
  expect printed.has("Mr Pym announces his engagement to you.")
}

test "someone who is butted into your room arrives in front of you" {
  var game = after("")
  printed = type_lines(edit game, "scullery, wait, wait, wait, wait")
  expect printed.filter(line => line.contains("buckets"))
    == ["Mr Pym arrives in the scullery, among the buckets."]
}

const tale = "Mrs Tibbs tells Robin, and says that Mr Pym is marrying you."

test "an explanation makes the widow drop her news, and go back to her habit" {
  printed = printed_by("call pym, explain pym, parlour, explain tibbs, explain pym", seed: 1506)
  expect printed.contains(
    "she takes the point. Mr Pym sidles in. Mrs Tibbs sweeps out to the kitchen."
  )
  expect not printed.contains(tale) and not printed.contains("sulking")
}

test "it does so while she's engaged, too" {
  printed = printed_by(
    "call pym, propose, give lamp to pym, call tibbs, propose, explain tibbs, wait, wait",
    seed: 10,
  )
  expect printed.contains("she takes the point. Mrs Tibbs weighs your spoon in her hand")
  expect not printed.contains(tale) and not printed.contains("sulking")
}

test "she carries the news if she hears it again" {
  expect printed_by("call pym, propose, explain tibbs, propose, wait, wait", seed: 2).contains(tale)
}

test "explaining to someone else doesn't stop her" {
  expect printed_by("call pym, call tibbs, wait, explain pym", seed: 0).contains(tale)
}

test "Robin keeps what she has already told" {
  printed =
    printed_by("call pym, call tibbs, wait, explain pym, call tibbs, explain tibbs", seed: 0)
  (_, some(afterwards)) = printed.cut_text("she takes the point") else panic("no explanation")
  expect afterwards.contains("Robin (sulking)")
}
