// Reads a typed line, in five stages. The first stage that finds a fault gives the refusal.
// 1. `parse` makes sure that there's just one command on the line.
// 2. `command_in` finds the line's form, and reads what it names, from left to right. That settles
//    a rumour or a free command.
// 3. `action_for` checks what the line says of where someone is.
// 4. `suggested_action` picks the action that the verb suggests, or says why there's none.
// 5. `Reading.refusal` checks that this action does all that the line says.
part fit, forms, sentence, telling, words

import ./cast { Lamp, Person, Room, pronoun_for }
import ./evening { Action }
import ./house { House }
import ./minds { News }

pub type Command =
  | act(Action)
  | look
  | look_at(Person)
  | talk_to(Person)
  | who
  | hint
  | undo
  | help
  | quit

pub type Confusion =
  | blank
  | unknown_word(Text)
  | no_verb
  | needs_person
  | needs_room
  | needs_lamp
  | too_many_things
  | pan_stays_put
  | lamps_stay_lit
  | cannot_jilt_robin
  | absent(Person)
  | already_out_of_the_way(Person)
  // The line says something that `guess`, the action that its verb suggests, wouldn't do.
  | unclear(guess: Action?)

// The house settles what the line leaves unsaid, such as which lamp "drop" means.
pub fn parse(line: Str, house: House) -> Command {
  // A line that's read as quitting says nothing else.
  claim if succeeds and result == :quit { is_lone_word(words_in(line.lower_ascii())) }

  lowered = line.lower_ascii()
  if runs_on(lowered) { fail Confusion.unclear(none) }
  all_words = words_in(lowered)
  start = all_words.find_where(word => word != "please") else {
    if line.has('?') { return :help }
    fail if all_words.is_empty() { Confusion.blank } else { Confusion.no_verb }
  }

  command_in(all_words[start..], house)
}

// Whether there's just one word, after any "please" and before any "please", "the", "a" or "my".
spec fn is_lone_word(words: [Str]) -> Bool {
  every first in 0..words.size, later in first + 1..words.size {
    words[first] == "please" or words[later] is "please" | "the" | "a" | "my"
  }
}

fn command_in(words: [Str], house: House) -> Command {
  claim if succeeds and result == :quit { are_fillers(words[1..]) }

  form = form_of(words)
  match form {
    :rumour => :act(rumour_in(words[1..]))
    :invitation(verb) | :action(verb) =>
      :act(action_for(verb, sentence_in(words[1..], form), house))
    :request_for_news => {
      sentence = sentence_in(words[1..], form)
      if sentence.person is none { fail Confusion.needs_person }
      free_command(:talk, sentence, house)
    }
    :call_out => :act(action_for(:call, sentence_in(words[2..], form), house))
    :free(verb) => free_command(verb, sentence_in(words[1..], form), house)
    :place => {
      sentence = sentence_in(words, form)
      if not sentence.names_only_a_place() { fail Confusion.no_verb }
      :act(action_for(:go, sentence, house))
    }
  }
}

// A free command doesn't mind what else the line says, unless it can't be taken back.
fn free_command(verb: FreeVerb, sentence: Sentence, house: House) -> Command {
  match verb {
    :talk if sentence.names_another() => :talk_to(sentence.named_person())
    :look | :talk if sentence.has_pan => :act(action_for(:peer, sentence, house))
    :look | :talk => {
      if sentence.person is some(person) { return :look_at(person) }
      is_about_me = sentence.has(:at, :me) or sentence.has(:bare, :me)
      if is_about_me and not sentence.says(:around) { :look_at(:you) } else { :look }
    }
    :who => :who
    :hint => :hint
    :help => :help
    // "Exit kitchen" doesn't ask to quit, and "undo lamp" may not mean the latest turn.
    :undo | :quit if not sentence.pieces.is_empty() => fail Confusion.unclear(none)
    :undo => :undo
    :quit => :quit
  }
}

fn action_for(verb: Verb, sentence: Sentence, house: House) -> Action {
  if not are_whereabouts_true(verb, sentence, house) { fail Confusion.unclear(none) }
  action = suggested_action(verb, sentence, house)
  reading = Reading { verb, sentence, house, action }
  if reading.refusal() is some(confusion) { fail confusion }
  action
}

// Whether the line is right wherever it says where someone is now.
fn are_whereabouts_true(verb: Verb, sentence: Sentence, house: House) -> Bool {
  subjects_room = match (verb, sentence.person, sentence.lamp) {
    (:go, _, _) | (_, none, none) => house.room_of(:you)
    (_, some(person), _) => house.room_of(person)
    (_, none, some(lamp)) => house.room_of_lamp(lamp)
  }

  sentence.pieces.all(piece => match piece {
    :whereabouts(room, some(person)) => room == house.room_of(person)
    :whereabouts(room, none) => room == subjects_room
    else => true
  })
}

fn suggested_action(verb: Verb, sentence: Sentence, house: House) -> Action {
  here = house.room_of(:you)
  match verb {
    :go => :go(destination(sentence, house))
    :pick_up => :pick_up(lamp_to_take(sentence, house))
    :put | :blow if sentence.says(:out) and sentence.is_about_lamp() =>
      fail Confusion.lamps_stay_lit
    :put_down | :put => :put_down(sentence.lamp_or_guess(lamp => house.is_holding(:you, lamp)))
    :give => {
      given = sentence.lamp_or_guess(lamp => house.is_holding(:you, lamp))
      :give(given, sentence.named_person())
    }
    :stir | :blow => :stir
    :peer => :peer
    // A proposal goes to the whole kitchen, so don't make one that would miss the person named.
    :propose | :show | :point | :marry => {
      if sentence.person is some(person) and house.room_of(person) != here {
        fail Confusion.absent(person)
      }

      :propose
    }
    :call | :fetch | :get | :ask if sentence.lamp is some(lamp) => :pick_up(lamp)
    :call | :fetch | :get | :ask | :send => request(verb, sentence, house)
    :tell if sentence.says(:come) or sentence.says(:go) or sentence.has(:to, :pan) =>
      request(verb, sentence, house)
    // An explanation would only reassure Robin.
    :jilt if sentence.person == :sweetheart => fail Confusion.cannot_jilt_robin
    :tell | :explain | :jilt if sentence.room is not none => request(verb, sentence, house)
    :tell | :explain | :jilt => :explain(sentence.named_person())
    :wait => :wait
  }
}

fn lamp_to_take(sentence: Sentence, house: House) -> Lamp {
  if sentence.person is some(person) {
    return sentence.lamp_or_guess(lamp => house.is_holding(person, lamp))
  }

  sentence.lamp_or_guess(
    lamp => house.room_of_lamp(lamp) == house.room_of(:you) and not house.is_holding(:you, lamp)
  )
}

fn destination(sentence: Sentence, house: House) -> Room {
  if sentence.place() is some(room) { return room }
  if sentence.person is some(person) {
    if sentence.has(:from, :person(person)) { fail Confusion.unclear(none) }
    return house.room_of(person)
  }

  if sentence.has_pan { :kitchen } else { fail Confusion.needs_room }
}

fn request(verb: Verb, sentence: Sentence, house: House) -> Action {
  person = sentence.named_person()
  if sentence.place() is some(room) { return :ask(person, room) }
  if is_dismissal(verb, sentence) { return :ask(person, out_of_the_way(person, house)) }
  :ask(person, house.room_of(:you))
}

// Whether a request that names no room is to go away, and not to come here.
fn is_dismissal(verb: Verb, sentence: Sentence) -> Bool {
  is_told_to_go = sentence.says(:go) and not sentence.has_destination()
  match verb {
    :send => true
    :get => is_told_to_go or sentence.says(:out) or sentence.says(:away)
    :ask | :tell => is_told_to_go
    else => false
  }
}

// Someone who is sent off goes neither to the pan nor to you, which may leave them where they are.
fn out_of_the_way(person: Person, house: House) -> Room {
  [Room.scullery, :parlour].first_where(
    room => room != house.room_of(person) and room != house.room_of(:you)
  ) else house.room_of(person)
}

// Returns a line that `parse` reads as this action, wherever you are.
pub table wording(action: Action) -> Text {
  :go(room)              => "go to {room}"
  :pick_up(lamp)         => "take {lamp.title}"
  :put_down(lamp)        => "drop {lamp.title}"
  :give(lamp, person)    => "give {lamp.title} to {person.title}"
  :stir                  => "stir"
  :peer                  => "peer"
  :propose               => "propose"
  :ask(person, :kitchen) => "call {person.title} to kitchen"
  :ask(person, room)     => "send {person.title} to {room}"
  :explain(person)       => "explain to {person.title}"
  :murmur(news, person)  => rumour_wording(news, person)
  :wait                  => "wait"
}
