// Plays random evenings beside a witness.
import random
import ./habits
import ./player { hinted_line, moves, outcome }
import ./story_reader
import ./warnings
import ./witness { Curtain, Witness }

// A game, and a witness who checks each line that's entered.
pub data Sitting { game: Game, witness: Witness }

pub fn Sitting.new(seed: Int) -> Sitting {
  setup = habits.setup_for_seed(seed)
  Sitting { game: Game.new(setup), witness: Witness.new(robin_busy_until: setup[3].delay) }
}

fn Sitting.answer_to(self, line: Str) -> List<Text> { outcome(@game, line).0 }

// The status is any warnings, then a blank line, and then the rows. LOOK repeats it.
fn Sitting.check_status(self, printed: [Text]) {
  expect printed == @answer_to("look")[1..]
  gap = printed.find("") else panic("the status has no blank line")
  @witness.check_status(printed[gap + 1..])

  is_crowded = gap > 0 and printed[gap - 1].starts_with("Robin is yours, but somebody else")
  expect is_crowded == (@witness.curtain() == :crowded)
  warnings.check(printed[..if is_crowded { gap - 1 } else { gap }], @game.evening)
}

// Types the line, and has the witness check what comes of it, and of quitting straight after.
pub fn Sitting.enter(edit self, line: Str) {
  before = copy @game.evening
  printed = @game.answer(line)
  if @game.evening == before {
    expect printed.size == 1 and not @game.is_finished
    return
  }

  @witness.check_turn(@game.evening)
  rest = story_reader.check_story(printed, before, @game.evening.events)
  expect @game.is_finished == @witness.is_evening_over()
  if @game.is_finished {
    expect rest[0] == ""
    return @witness.check_closing(rest[1..])
  }

  @check_status(rest)
  @witness.check_engagements(@answer_to("who"))
  @witness.check_closing(@answer_to("quit"))
  for person in Person.all[1..] {
    @witness.check_news(person, @answer_to("talk to {person.title}"))
  }
}

fn play_at_random(take sitting: Sitting, seed: Int) -> Curtain {
  var rng = random.new(seed)
  while not sitting.game.is_finished { sitting.enter(moves[rng.below(moves.size)]) }
  sitting.witness.curtain()
}

test "the opening shows the house as it is" (seed: Int) {
  sitting = Sitting.new(seed)
  sitting.check_status(sitting.game.opening()[prologue.size..])
}

test "hearts, beliefs and all that's printed of them agree with the witness" (seed: Int) {
  _ = play_at_random(Sitting.new(seed), seed)
}

test "a thousand fixed evenings agree with the witness" {
  set_time_limit(120s)
  for seed in 0..1000 { _ = play_at_random(Sitting.new(seed), seed) }
}

const names: List<Text> = ["me", "pym", "tibbs", "the goat", "robin"]

// Half of the lines are rumours, though most of those are refused.
fn gossip_at_random(take sitting: Sitting, seed: Int) {
  var rng = random.new(seed)
  while not sitting.game.is_finished {
    line: Text = if rng.below(2) == 0 {
      moves[rng.below(moves.size)]
    } else {
      "tell {names[1 + rng.below(4)]} {names[rng.below(5)]} is marrying {names[rng.below(5)]}"
    }

    sitting.enter(line)
  }
}

test "an evening of rumours agrees with the witness" (seed: Int) {
  gossip_at_random(Sitting.new(seed), seed)
}

test "a thousand fixed evenings of rumours agree with the witness" {
  set_time_limit(120s)
  for seed in 0..1000 { gossip_at_random(Sitting.new(seed), seed) }
}

// Random play seldom gets near Robin's yes, so this sets out from each step on the way there.
test "evenings that follow the hints, or stray from them at any point, agree with the witness" {
  set_time_limit(120s)
  for seed in 0..30 {
    var sitting = Sitting.new(seed)
    while not sitting.game.is_finished {
      _ = play_at_random(sitting, seed * 100 + sitting.witness.turn)
      sitting.enter(hinted_line(edit sitting.game))
    }

    expect sitting.witness.curtain() == :happy
  }
}

// On each, you and Robin end up agreed, but the lodger or the widow has a claim on one of you.
const crowded_evenings: List<(Int, Text, Text)> = [
  (
    4,
    "call pym, shoo tibbs, propose, wait, shoo tibbs, peer, shoo pym, shoo tibbs, shoo pym",
    "Mr Pym expects to marry you",
  ),
  (
    4,
    "parlour, call tibbs, explain robin, kitchen, parlour, wait, shoo pym, kitchen, shoo tibbs",
    "Mrs Tibbs expects to marry you",
  ),
  (
    2,
    "shoo tibbs, call tibbs, shoo pym, shoo tibbs, peer, call robin, give robin, propose, "
      + "explain robin, wait, call robin, peer",
    "Mr Pym expects to marry Robin",
  ),
  (
    2,
    "wait, parlour, give robin, take lamp, call pym, shoo pym, shoo tibbs, give robin, "
      + "explain robin, wait, kitchen, call robin, wait, explain robin, propose, call robin, peer",
    "Mrs Tibbs expects to marry Robin",
  ),
]

test "Robin's yes isn't a happy ending while a bystander has a claim on either of you" {
  var endings = Set<Curtain>()
  for (seed, lines, rival_claim) in crowded_evenings {
    var sitting = Sitting.new(seed)
    for line in lines.split(',') { sitting.enter(line) }
    expect sitting.witness.curtain() == :crowded
    expect sitting.answer_to("quit").any(line => line.starts_with(rival_claim))
    for way_on in 0..25 { endings.add(play_at_random(sitting, way_on)) }
  }

  expect endings == Set.of([Curtain.happy, :crowded, :boiled])
}
