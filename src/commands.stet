// Reads a typed line, in five stages. The first stage that finds a fault gives the refusal.
// 1. `parse` makes sure that there's just one command on the line.
// 2. `command_in` finds the line's form, and reads what it names, from left to right. That settles
//    a rumour or a free command.
// 3. `action_for` checks what the line says of where someone is.
// 4. `suggested_action` picks the action that the verb suggests.
// 5. `Reading.refusal` checks that this action does all that the line says.
part fit, forms, mentions, order, telling

import ./cast { Lamp, Person, Room, pronoun_for }
import ./evening { Action }
import ./house { House }
import ./minds { News }

pub type Command =
  | act(Action)
  | look
  | look_at(Person)
  | talk_to(Person)
  | who
  | hint
  | undo
  | help
  | quit

pub type Confusion =
  | blank
  | unknown_word(Text)
  | no_verb
  | needs_person
  | needs_room
  | needs_lamp
  | too_many_things
  | pan_stays_put
  | lamps_stay_lit
  | cannot_jilt_robin
  | absent(Person)
  | already_out_of_the_way(Person)
  // The line says something that `guess`, the action that its verb suggests, wouldn't do.
  | unclear(guess: Action?)

// The house settles what the line leaves unsaid, such as which lamp "drop" means.
pub fn parse(line: Str, house: House) -> Command {
  // A line that's read as quitting says nothing else.
  claim if succeeds and result == :quit { is_lone_word(words_in(line.lower_ascii())) }

  lowered = line.lower_ascii()
  if runs_on(lowered) { fail Confusion.unclear(none) }
  all_words = words_in(lowered)
  start = all_words.find_where(word => word != "please") else {
    if line.has('?') { return :help }
    fail if all_words.is_empty() { Confusion.blank } else { Confusion.no_verb }
  }

  command_in(all_words[start..], house)
}

// Whether there's just one word, after any "please" and before any "please", "the", "a" or "my".
spec fn is_lone_word(words: [Str]) -> Bool {
  every first in 0..words.size, later in first + 1..words.size {
    words[first] == "please" or words[later] is "please" | "the" | "a" | "my"
  }
}

const punctuation = ascii_set(".,!?\"'")
const stops = ascii_set(".!?")

fn words_in(line: Str) -> List<Str> {
  line.words().map(word => word.trim_chars(punctuation)).filter(word => word != "")
}

// Whether more words follow the end of a sentence. They may be a second command.
fn runs_on(line: Str) -> Bool {
  if line.find_in(stops) is none { return false }
  var plain: Text = line
  for title in Title.all { plain = plain.replace("{title.name}.", title.name) }
  stop = plain.find_in(stops) else return false
  not words_in(plain[stop + 1..]).is_empty()
}

// Whether the line ends in a preposition. "In" can stand by itself, as in "call Pym in".
fn is_cut_short(words: [Str]) -> Bool {
  last = words.last_where(word => meaning_of(word) != :filler) else return false
  meaning_of(last) is some(:link(link)) and link != :inside
}

fn command_in(words: [Str], house: House) -> Command {
  rest = words[1..]
  match form_of(words) {
    :rumour => :act(rumour_in(rest))
    :invitation(verb) => {
      mentions = mentions_in(rest.filter(word => not is_invitation(word)), skips_come_and_go: true)
      :act(action_for(verb, words, mentions, house))
    }
    :request_for_news => {
      mentions = mentions_in(rest.filter(word => word != "news"))
      if mentions.person is none { fail Confusion.needs_person }
      free_command(:talk, words, mentions, house)
    }
    :call_out => :act(action_for(:call, words, mentions_in(rest[1..]), house))
    :action(verb) => :act(action_for(verb, words, mentions_in(rest), house))
    :free(verb) => free_command(verb, words, mentions_in(rest), house)
    :place => {
      mentions = mentions_in(words)
      if not mentions.names_only_a_place() { fail Confusion.no_verb }
      :act(action_for(:go, words, mentions, house))
    }
  }
}

// A free command doesn't mind what else the line says, unless it can't be taken back.
fn free_command(verb: FreeVerb, words: [Str], mentions: Mentions, house: House) -> Command {
  match verb {
    :talk if mentions.names_another() => :talk_to(mentions.named_person())
    :look | :talk if mentions.has_pan => :act(action_for(:peer, words, mentions, house))
    :look | :talk => {
      if mentions.person is some(person) { return :look_at(person) }
      is_about_me = mentions.has(:at, :me) or mentions.has(:bare, :me)
      if is_about_me and not mentions.says(:around) { :look_at(:you) } else { :look }
    }
    :who => :who
    :hint => :hint
    :help => :help
    // "Exit kitchen" doesn't ask to quit, and "undo lamp" may not mean the latest turn.
    :undo | :quit if words[1..].any(word => meaning_of(word) != :filler) =>
      fail Confusion.unclear(none)
    :undo => :undo
    :quit => :quit
  }
}

fn action_for(verb: Verb, words: [Str], mentions: Mentions, house: House) -> Action {
  if not are_origins_true(verb, mentions, house) { fail Confusion.unclear(none) }
  action = suggested_action(verb, mentions, house)
  reading = Reading { words, verb, mentions, house, action }
  if reading.refusal() is some(confusion) { fail confusion }
  action
}

// Whether the line is right about where its subject is now.
fn are_origins_true(verb: Verb, mentions: Mentions, house: House) -> Bool {
  if mentions.person is some(person)
      and mentions.whereabouts.any(place => place != house.room_of(person)) {
    return false
  }

  room = match (verb, mentions.person, mentions.lamp) {
    (:go, _, _) | (_, none, none) => house.room_of(:you)
    (_, some(person), _) => house.room_of(person)
    (_, none, some(lamp)) => house.room_of_lamp(lamp)
  }

  mentions.origins.all(origin => origin == room)
}

fn suggested_action(verb: Verb, mentions: Mentions, house: House) -> Action {
  here = house.room_of(:you)
  match verb {
    :go => :go(destination(mentions, house))
    :pick_up => :pick_up(lamp_to_take(mentions, house))
    :put | :blow if mentions.says(:out) and mentions.is_about_lamp() =>
      fail Confusion.lamps_stay_lit
    :put_down | :put => :put_down(mentions.lamp_or_guess(lamp => house.is_holding(:you, lamp)))
    :give => {
      given = mentions.lamp_or_guess(lamp => house.is_holding(:you, lamp))
      :give(given, mentions.named_person())
    }
    :stir | :blow => :stir
    :peer => :peer
    // A proposal goes to the whole kitchen, so don't make one that would miss the person named.
    :propose | :show | :point | :marry => {
      if mentions.person is some(person) and house.room_of(person) != here {
        fail Confusion.absent(person)
      }

      :propose
    }
    :call | :fetch | :get | :ask if mentions.lamp is some(lamp) => :pick_up(lamp)
    :call | :fetch | :get | :ask | :send => request(verb, mentions, house)
    :tell if mentions.says(:come) or mentions.says(:go) or mentions.has(:to, :pan) =>
      request(verb, mentions, house)
    // An explanation would only reassure Robin.
    :jilt if mentions.person == :sweetheart => fail Confusion.cannot_jilt_robin
    :tell | :explain | :jilt if mentions.room is not none => request(verb, mentions, house)
    :tell | :explain | :jilt => :explain(mentions.named_person())
    :wait => :wait
  }
}

fn lamp_to_take(mentions: Mentions, house: House) -> Lamp {
  if mentions.person is some(person) {
    return mentions.lamp_or_guess(lamp => house.is_holding(person, lamp))
  }

  mentions.lamp_or_guess(
    lamp => house.room_of_lamp(lamp) == house.room_of(:you) and not house.is_holding(:you, lamp)
  )
}

fn destination(mentions: Mentions, house: House) -> Room {
  if mentions.place() is some(room) { return room }
  if mentions.person is some(person) {
    if mentions.has(:from, :person(person)) { fail Confusion.unclear(none) }
    return house.room_of(person)
  }

  if mentions.has_pan { :kitchen } else { fail Confusion.needs_room }
}

fn request(verb: Verb, mentions: Mentions, house: House) -> Action {
  person = mentions.named_person()
  if mentions.place() is some(room) { return :ask(person, room) }
  if is_dismissal(verb, mentions) { return :ask(person, out_of_the_way(person, house)) }
  :ask(person, house.room_of(:you))
}

// Whether a request that names no room is to go away, and not to come here.
fn is_dismissal(verb: Verb, mentions: Mentions) -> Bool {
  is_told_to_go = mentions.says(:go) and not mentions.has_destination()
  match verb {
    :send => true
    :get => is_told_to_go or mentions.says(:out) or mentions.says(:away)
    :ask | :tell => is_told_to_go
    else => false
  }
}

// Someone who is sent off goes neither to the pan nor to you, which may leave them where they are.
fn out_of_the_way(person: Person, house: House) -> Room {
  [Room.scullery, :parlour].first_where(
    room => room != house.room_of(person) and room != house.room_of(:you)
  ) else house.room_of(person)
}

// Returns a line that `parse` reads as this action, wherever you are.
pub table wording(action: Action) -> Text {
  :go(room)              => "go to {room}"
  :pick_up(lamp)         => "take {lamp.title}"
  :put_down(lamp)        => "drop {lamp.title}"
  :give(lamp, person)    => "give {lamp.title} to {person.title}"
  :stir                  => "stir"
  :peer                  => "peer"
  :propose               => "propose"
  :ask(person, :kitchen) => "call {person.title} to kitchen"
  :ask(person, room)     => "send {person.title} to {room}"
  :explain(person)       => "explain to {person.title}"
  :murmur(news, person)  => rumour_wording(news, person)
  :wait                  => "wait"
}
