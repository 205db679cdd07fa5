// Makes up sentences, and checks that any turn which one takes did all that the sentence says.
// This goes by the turn's events, and knows nothing of how a line is read.
import random
import ../cast { Lamp, Person, Room }
import ../events { Deed }
import ../game { Game }
import ../house { House }
import ./phrasebook { Noun, Phrase, draw, draw_phrase, stages_of, verbs }

const directions: List<Text> = ["away", "out", "to go away", "here", "to come here", "up", "down"]

// What you did with a turn, and how the house stood when you began it.
data Turn { house: House, deed: Deed }

// Whoever the turn is meant to move, and otherwise you.
fn Turn.mover(self) -> Person {
  if @deed is :asked(person, _) { person } else { :you }
}

// Where the mover is meant to end up.
fn Turn.scene(self) -> Room {
  if @deed is :went(_, room) | :asked(_, room) { room } else { @house.room_of(:you) }
}

fn Turn.is_journey(self) -> Bool { @deed is :went(_, _) | :asked(_, _) }

fn Turn.lamp_moved(self) -> Lamp? {
  if @deed is :took(lamp, _) | :put_down(lamp) | :gave(lamp, _) { lamp } else { none }
}

fn Turn.addresses(self, person: Person) -> Bool {
  match @deed {
    :gave(_, other) | :asked(other, _) | :explained(other) => other == person
    :pointed_at_pan => @house.room_of(person) == :kitchen
    else => false
  }
}

fn Turn.goes_to(self, room: Room) -> Bool { @deed is :went(_, to) and to == room }

fn Turn.bears_out(self, preposition: Str, noun: Noun) -> Bool {
  match noun {
    :person(person) => @bears_out_person(preposition, person)
    :room(room) => @bears_out_room(preposition, room)
    :lamp(lamp) => @bears_out_lamp(preposition, lamp)
    :pan => @bears_out_pan(preposition)
  }
}

fn Turn.bears_out_person(self, preposition: Str, person: Person) -> Bool {
  room = @house.room_of(person)
  is_taken_from = @deed is :took(_, holder) and holder == person
  match preposition {
    "" => @addresses(person) or @goes_to(room) or is_taken_from or @deed == :waited
    "to" => @addresses(person) or @goes_to(room)
    "for" => @goes_to(room) or @deed == :waited or @mover() == person
    "from" => is_taken_from or (@deed is :went(left, _) and left == room)
    "with" => room == @scene() and not @is_journey()
    "beside" => room == @scene()
    else => @goes_to(room)
  }
}

fn Turn.bears_out_room(self, preposition: Str, room: Room) -> Bool {
  match preposition {
    "with" => false
    // Someone who is waited for may be anywhere.
    "from" if @deed == :waited => Person.all.any(person => @house.room_of(person) == room)
    "from" => room == @house.room_of(@mover()) and not (@is_journey() and room == @scene())
    else => room == @scene()
  }
}

fn Turn.bears_out_pan(self, preposition: Str) -> Bool {
  match @deed {
    :disturbed_milk | :looked(_) | :pointed_at_pan => true
    :took(_, _) if preposition == "from" => @scene() == :kitchen
    :explained(_) if preposition == "" => true
    :waited => preposition == "for" or @scene() == :kitchen
    :went(_, _) => @bears_out_room(preposition, :kitchen)
    :asked(_, _) => preposition is not "" | "for" and @bears_out_room(preposition, :kitchen)
    else => preposition is "at" | "beside" and @scene() == :kitchen
  }
}

fn Turn.bears_out_lamp(self, preposition: Str, lamp: Lamp) -> Bool {
  is_approached = @goes_to(@house.room_of_lamp(lamp))
  match preposition {
    "" => @lamp_moved() == lamp
    "with" => @house.is_holding(@mover(), lamp) and @lamp_moved() != lamp
    "for" => is_approached or @deed == :waited or (@deed is :took(taken, _) and taken == lamp)
    "from" => @deed is :went(left, to) and left == @house.room_of_lamp(lamp) and left != to
    else => is_approached
  }
}

fn Turn.follows(self, direction: Str, verb: Str) -> Bool {
  is_elsewhere = @scene() != @house.room_of(:you)
  is_sent_off = @deed is :asked(_, _) and is_elsewhere
  match direction {
    "here" => not is_elsewhere
    "to come here" => not is_elsewhere and @deed is :asked(_, _) | :waited
    "to go away" => is_sent_off or @deed is :went(_, _) | :waited
    "away" => is_sent_off or @deed is :went(_, _) | :took(_, some(_)) | :gave(_, _) | :waited
    "out" => is_sent_off or verb == "point" or @deed is :went(_, _) | :gave(_, _)
    "up" => @deed is not :put_down(_) | :looked(_) | :pointed_at_pan | :explained(_)
    else => @deed is not :took(_, _) | :explained(_)
  }
}

fn Turn.suits_verb(self, verb: Str) -> Bool {
  match @deed {
    :went(_, _) => verb is "go" | "run"
    :took(_, _) => verb is "take" | "grab" | "call" | "ask" | "get" | "fetch"
    :put_down(_) => verb is "drop" | "put"
    :gave(_, _) => verb is "give" | "pass"
    :disturbed_milk => verb is "stir" | "blow"
    :looked(_) => verb is "peek" | "look"
    :pointed_at_pan => verb is "propose" | "marry" | "show" | "point"
    :asked(_, _) => verb is "call" | "ask" | "get" | "fetch" | "send" | "shoo" | "tell"
    // An explanation never parts you from Robin.
    :explained(person) => verb is "tell" | "apologise" or (verb == "jilt" and person != :sweetheart)
    :waited => verb == "wait"
    else => false
  }
}

// Returns true if the sentence took a turn.
fn try_sentence(start: Game, edit rng: random.Rng) -> Bool {
  verb = draw(edit rng, verbs)
  direction = if rng.below(2) == 0 { some(draw(edit rng, directions)) } else { none }
  var line = copy verb, phrases = List<Phrase>()
  for index in 0..=rng.below(3) {
    phrase = draw_phrase(edit rng, index == 0)
    line.add(" {phrase.preposition} {phrase.words}")
    if index == 0 and direction is some(words) { line.add(" {words}") }
    phrases.push(phrase)
  }

  var game = copy start
  _ = game.answer(line)
  if game.evening.house.heat == start.evening.house.heat {
    expect game == start
    return false
  }

  turn = Turn { house: start.evening.house, deed: game.evening.events[0].deed }

  // In "wait for Pym to go away to the parlour", the room is part of what's awaited.
  if turn.deed == :waited and direction is some(words) and words.starts_with("to ") {
    phrases.retain(phrase => not (phrase.preposition == "to" and phrase.noun is :room(_) | :pan))
  }

  // So is the room in "wait for the lantern from the scullery", if that's where the lantern is.
  if turn.deed == :waited
      and phrases.first_where(phrase => phrase.noun is :lamp(_))?.noun is some(:lamp(lamp)) {
    origin = Noun.room(turn.house.room_of_lamp(lamp))
    phrases.retain(phrase => not (phrase.preposition == "from" and phrase.noun == origin))
  }

  is_as_typed = turn.suits_verb(verb)
    and phrases.all(phrase => turn.bears_out(phrase.preposition, phrase.noun))
    and (direction.map(words => turn.follows(words, verb)) else true)
  if not is_as_typed { panic("\"{line}\" was taken for {turn.deed}") }
  true
}

// Returns how many of the sentences took a turn.
fn try_evening(seed: Int) -> Int {
  var rng = random.new(seed), turns = 0
  for game in stages_of(seed) {
    for _ in 0..50 {
      if try_sentence(game, edit rng) { turns += 1 }
    }
  }

  turns
}

test "a line takes a turn only if that turn does what the line says" (seed: Int) {
  _ = try_evening(seed)
}

test "on a hundred fixed evenings plenty of lines take a turn, and each does what it says" {
  set_time_limit(120s)
  var turns = 0
  for seed in 0..100 { turns += try_evening(seed) }
  expect turns > 3000
}
