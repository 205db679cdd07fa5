// Plays random evenings beside a witness, who knows only the spec and the events of each turn.
import random
import ./cast { Lamp, Person, Room }
import ./events { Event }
import ./habits

type Witness {
  rooms: Map<Person, Room>,
  holders: Map<Lamp, Person> = Map.of_pairs([(Lamp.brass, Person.you)]),
  // Where each lamp was last let go of.
  shelves: Map<Lamp, Room> = Map.of_pairs([(Lamp.tin, Room.scullery)]),
  turn: Int = 1,
  last_stirred: Int = -9,
  intended: Map<Person, Person> = Map(),
  // The pairs (listener, suitor) in which the suitor has said yes to the listener's face this turn.
  accepted: Set<(Person, Person)> = Set(),
  // Those who have been told anything this turn.
  addressed: Set<Person> = Set(),
}

fn Witness.new() -> Witness {
  rooms: List<(Person, Room)> = [
    (:you, :kitchen),
    (:lodger, :parlour),
    (:widow, :scullery),
    (:goat, :scullery),
    (:sweetheart, :parlour),
  ]
  Witness { rooms: Map.of_pairs(rooms) }
}

fn Witness.room_of_lamp(self, lamp: Lamp) -> Room {
  if @holders.get(lamp) is some(holder) { @rooms[holder] } else { @shelves[lamp] }
}

// Returns the lamp that is making a heart, if one is.
fn Witness.heart(self) -> Lamp? {
  is_still = @turn > @last_stirred + 1 and @turn <= 17
  beside = Lamp.all.filter(lamp => @room_of_lamp(lamp) == :kitchen)
  if is_still and beside.size == 1 { beside[0] } else { none }
}

fn Witness.address_room(edit self, room: Room) {
  @addressed.extend(Person.all.filter(person => @rooms[person] == room and person != :goat))
}

fn Witness.watch(edit self, event: Event) {
  actor = event.actor
  here = @rooms[actor]
  expect event.room == here
  match event.deed {
    :went(_, to) | :landed(to) => @rooms[actor] = to
    :took(lamp, _) => {
      expect @room_of_lamp(lamp) == here
      @holders[lamp] = actor
    }
    :gave(lamp, person) => {
      expect @holders[lamp] == actor and @rooms[person] == here
      @holders[lamp] = person
    }
    :put_down(lamp) | :dropped(lamp) => {
      expect @holders.swap_remove(lamp) == actor
      @shelves[lamp] = here
    }
    :disturbed_milk => {
      expect here == :kitchen
      @last_stirred = @turn
    }
    :looked(sight) => {
      expect here == :kitchen and (sight is :heart(_)) == (@heart() is not none)
      if @heart() is some(lamp) and @holders.get(lamp) is some(holder) and holder != actor {
        @intended[actor] = holder
      }
    }
    :announced(partner, _) => {
      expect @intended[actor] == partner and actor != :goat
      @address_room(here)
      if @rooms[partner] == here { @accepted.add((partner, actor)) }
    }
    :gossiped(_) => @address_room(here)
    :agreed(suitor) => {
      expect @accepted.has((actor, suitor))
      @intended[actor] = suitor
    }
    :gave_up(partner) => expect @addressed.has(actor) and @intended.swap_remove(actor) == partner
    :took_offence => expect @addressed.has(actor)
    :explained(listener) => {
      expect @rooms[listener] == here
      @addressed.extend([listener, :you])
      if listener != :sweetheart and @intended.get(:you) == listener {
        _ = @intended.swap_remove(:you)
      }

      is_unshaken =
        listener == :goat or (listener == :sweetheart and @intended.get(listener) == :you)
      if not is_unshaken { _ = @intended.swap_remove(listener) }
    }
    :butted(victim) => expect @rooms[victim] == here
    :pointed_at_pan | :asked(_, _) | :declined(_) | :idled(_) | :waited => {}
  }
}

fn Witness.check_turn(edit self, before: Evening, after: Evening) {
  for event in after.events { @watch(event) }
  for person in Person.all {
    expect after.house.room_of(person) == @rooms[person]
    expect after.minds.intended(person) == @intended.get(person)
    if not @addressed.has(person) {
      expect after.minds.of(person).heard == before.minds.of(person).heard
    }
  }

  expect after.house.heat == @turn
  @turn += 1
  @accepted.clear()
  @addressed.clear()
  expect (after.house.sight() is :heart(_)) == (@heart() is not none)
}

fn Witness.check_closing(self, closing: [Text]) {
  for person in Person.all {
    partner = @intended.get(person)?.title else "nobody"
    verb = if person == :you { "expect" } else { "expects" }
    opening = "{person.title} {verb} to marry {partner}".lower_ascii()
    expect closing.count(line => line.lower_ascii().starts_with(opening)) == 1
  }
}

const typed_lines: List<Text> = [
  "kitchen", "kitchen", "kitchen", "parlour", "scullery", "take lamp", "take lantern", "drop",
  "stir", "peer", "propose", "propose", "wait",
]
  + ["pym", "tibbs", "goat", "robin"].flat_map(name => [
    "give {name}",
    "call {name}",
    "shoo {name}",
    "explain {name}",
  ])

fn play_at_random(seed: Int) {
  var game = Game.new(habits.setup_for_seed(seed)), rng = random.new(seed), witness = Witness.new()
  while not game.is_finished {
    before = copy game.evening
    printed = game.answer(typed_lines[rng.below(typed_lines.size)])
    if game.evening != before { witness.check_turn(before, game.evening) }
    if game.is_finished { witness.check_closing(printed) }
  }

  expect witness.turn <= 21
}

test "hearts, beliefs and closing lines agree with the witness" (seed: Int) { play_at_random(seed) }

test "and they do on a thousand fixed evenings" {
  set_time_limit(120s)
  for seed in 0..1000 { play_at_random(seed) }
}

fn Game.follow_hint(edit self) {
  (_, some(line)) = @answer("hint")[0].cut_text("suggest: ") else panic("no hint")
  _ = @answer(line)
}

test "hints find a new way after you've ignored one" {
  var game = Game.new(habits.setup_for_seed(each(1..=5)))
  game.follow_hint()
  for line in ["scullery", "drop", "wait"] { _ = game.answer(line) }
  while not game.is_finished { game.follow_hint() }
  expect game.evening.is_happy()
}

test "a hint admits when it has nothing" {
  var game = Game.new(habits.setup_numbered(0))
  for _ in 0..17 { _ = game.answer("stir") }
  expect game.answer("hint")[0].contains("can't see a way")
}

test "the lodger accepts you once, and after that he only announces it" {
  var game = Game.new(habits.setup_numbered(0))
  printed = ["wait", "wait", "wait", "wait", "parlour", "wait"].flat_map(line => game.answer(line))
  expect printed.count(line => line.contains("I must wire Mother")) == 1
  expect printed.has("Mr Pym announces his engagement to you.")
}
