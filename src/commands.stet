// Reads a typed line. A command is a verb, and then the people and things it's about, in any order.
// The verb suggests an action, which has to fit all the rest of the line.
part fit, mentions, order, telling

import ./cast { Lamp, Person, Room, pronoun_for }
import ./evening { Action }
import ./house { House }
import ./minds { News }

pub type Command =
  | act(Action)
  | look
  | look_at(Person)
  | talk_to(Person)
  | who
  | hint
  | undo
  | help
  | quit

pub type Confusion =
  | blank
  | unknown_word(Text)
  | no_verb
  | needs_person
  | needs_room
  | needs_lamp
  | too_many_things
  | pan_stays_put
  | lamps_stay_lit
  | cannot_jilt_robin
  | absent(Person)
  | already_out_of_the_way(Person)
  // The line says something that `guess`, the action that its verb suggests, wouldn't do.
  | unclear(guess: Action?)

table Verb | words: Str {
  go       | "go walk enter run"
  pick_up  | "take grab pick hold borrow"
  put_down | "drop set"
  put      | "put"
  give     | "give lend hand pass"
  stir     | "stir jog"
  blow     | "blow"
  peer     | "peer peek"
  propose  | "propose"
  show     | "show"
  point    | "point"
  marry    | "marry"
  call     | "call invite"
  fetch    | "fetch bring"
  get      | "get"
  ask      | "ask"
  send     | "send shoo push"
  tell     | "tell"
  explain  | "explain apologise apologize"
  jilt     | "jilt"
  wait     | "wait z"
  look     | "look l examine x watch inventory i"
  talk     | "talk"
  who      | "who score"
  hint     | "hint"
  undo     | "undo"
  help     | "help h"
  quit     | "quit q exit"
}

fn verb_called(word: Str) -> Verb? { Verb.all.first_where(verb => verb.words.words().has(word)) }

// The house settles what the line leaves unsaid, such as which lamp "drop" means.
pub fn parse(line: Str, house: House) -> Command {
  // A line that's read as quitting says nothing else.
  claim if succeeds and result == :quit { is_lone_word(words_in(line.lower_ascii())) }

  lowered = line.lower_ascii()
  if runs_on(lowered) { fail Confusion.unclear(none) }
  all_words = words_in(lowered)
  start = all_words.find_where(word => word != "please") else {
    if line.has('?') { return :help }
    fail if all_words.is_empty() { Confusion.blank } else { Confusion.no_verb }
  }

  words = all_words[start..]
  if words is ["tell", ..] and words.any(is_rumour_word) { return :act(rumour_in(words[1..])) }
  (verb, mentions) = split_verb(words)
  if takes_turn(verb, mentions) and not are_origins_true(verb, mentions, house) {
    fail Confusion.unclear(none)
  }

  command = command_for(verb, mentions, house)
  if command is :act(action) {
    reading = Reading { words, verb, mentions, house, action }
    is_clear = not is_cut_short(words) and not has_loose_from(words) and reading.fits()
    if action is :ask(person, room) and room == house.room_of(person) and reading.is_shoo() {
      // An unclear line gets no guess here, or it would be refused for a room that it never named.
      fail if is_clear { Confusion.already_out_of_the_way(person) } else { Confusion.unclear(none) }
    }

    if not is_clear { fail Confusion.unclear(action) }
  }

  // Neither can be taken back. "Exit kitchen" doesn't ask to quit, and "undo lamp" may not mean the
  // latest turn.
  if command is :quit | :undo and words[1..].any(word => meaning_of(word) != :filler) {
    fail Confusion.unclear(none)
  }

  command
}

// Whether there's just one word, after any "please" and before any "please", "the", "a" or "my".
spec fn is_lone_word(words: [Str]) -> Bool {
  every first in 0..words.size, later in first + 1..words.size {
    words[first] == "please" or words[later] is "please" | "the" | "a" | "my"
  }
}

const punctuation = ascii_set(".,!?\"'")
const stops = ascii_set(".!?")

fn words_in(line: Str) -> List<Str> {
  line.words().map(word => word.trim_chars(punctuation)).filter(word => word != "")
}

// Whether more words follow the end of a sentence. They may be a second command.
fn runs_on(line: Str) -> Bool {
  if line.find_in(stops) is none { return false }
  var plain: Text = line
  for title in Title.all { plain = plain.replace("{title.name}.", title.name) }
  stop = plain.find_in(stops) else return false
  not words_in(plain[stop + 1..]).is_empty()
}

// Whether the line ends in a preposition. "In" can stand by itself, as in "call Pym in".
fn is_cut_short(words: [Str]) -> Bool {
  last = words.last_where(word => meaning_of(word) != :filler) else return false
  meaning_of(last) is some(:link(link)) and link != :inside
}

fn split_verb(words: [Str]) -> (Verb, Mentions) {
  first = words[0]

  // "Ask Robin to marry me" and "tell Robin to come look in the pan" are both proposals.
  if first is "ask" | "tell" and words.any(is_invitation) {
    verb: Verb = if words.has("marry") { :marry } else { :show }
    rest = words[1..].filter(word => not is_invitation(word))
    return (verb, mentions_in(rest, skips_come_and_go: true))
  }

  if first is "ask" | "talk" and words.has("news") {
    mentions = mentions_in(words[1..].filter(word => word != "news"))
    if mentions.person is none { fail Confusion.needs_person }
    return (:talk, mentions)
  }

  // In "call out to Pym", it isn't Pym who's to go out.
  if words is ["call", "out", "to" | "for", ..] { return (:call, mentions_in(words[2..])) }
  if verb_called(first) is some(verb) { return (verb, mentions_in(words[1..])) }

  // A room's name is a command by itself.
  mentions = mentions_in(words)
  has_room = mentions.room is not none or not mentions.origins.is_empty()
  is_place = if mentions.has_pan { mentions.has(:to, :pan) } else { has_room }
  if not is_place or mentions.person is not none or mentions.lamp is not none {
    fail Confusion.no_verb
  }

  (:go, mentions)
}

fn takes_turn(verb: Verb, mentions: Mentions) -> Bool {
  match verb {
    :talk if mentions.names_another() => false
    :look | :talk => mentions.has_pan
    else => verb is not :who | :hint | :undo | :help | :quit
  }
}

// Whether the line is right about where its subject is now.
fn are_origins_true(verb: Verb, mentions: Mentions, house: House) -> Bool {
  if mentions.person is some(person)
      and mentions.whereabouts.any(place => place != house.room_of(person)) {
    return false
  }

  room = match (verb, mentions.person, mentions.lamp) {
    (:go, _, _) | (_, none, none) => house.room_of(:you)
    (_, some(person), _) => house.room_of(person)
    (_, none, some(lamp)) => house.room_of_lamp(lamp)
  }

  mentions.origins.all(origin => origin == room)
}

fn is_invitation(word: Str) -> Bool { word is "marry" | "look" | "peer" }

fn command_for(verb: Verb, mentions: Mentions, house: House) -> Command {
  here = house.room_of(:you)
  match verb {
    :go => :act(:go(destination(mentions, house)))
    :pick_up => {
      if mentions.lamp is none and mentions.person is some(person) {
        return :act(:pick_up(mentions.lamp_or_guess(lamp => house.is_holding(person, lamp))))
      }

      :act(
        :pick_up(
          mentions.lamp_or_guess(
            lamp => house.room_of_lamp(lamp) == here and not house.is_holding(:you, lamp)
          )
        )
      )
    }
    :put | :blow if mentions.says(:out) and mentions.is_about_lamp() =>
      fail Confusion.lamps_stay_lit
    :put_down | :put =>
      :act(:put_down(mentions.lamp_or_guess(lamp => house.is_holding(:you, lamp))))
    :give => {
      given = mentions.lamp_or_guess(lamp => house.is_holding(:you, lamp))
      :act(:give(given, mentions.named_person()))
    }
    :stir | :blow => :act(:stir)
    :peer => :act(:peer)
    // A proposal goes to the whole kitchen, so don't make one that would miss the person named.
    :propose | :show | :point | :marry => {
      if mentions.person is some(person) and house.room_of(person) != here {
        fail Confusion.absent(person)
      }

      :act(:propose)
    }
    :call | :fetch | :get | :ask if mentions.lamp is some(lamp) => :act(:pick_up(lamp))
    :call | :fetch | :get | :ask | :send => :act(request(verb, mentions, house))
    :tell if mentions.says(:come) or mentions.says(:go) or mentions.has(:to, :pan) =>
      :act(request(verb, mentions, house))
    // An explanation would only reassure Robin.
    :jilt if mentions.person == :sweetheart => fail Confusion.cannot_jilt_robin
    :tell | :explain | :jilt if mentions.room is not none => :act(request(verb, mentions, house))
    :tell | :explain | :jilt => :act(:explain(mentions.named_person()))
    :wait => :act(:wait)
    :talk if mentions.names_another() => :talk_to(mentions.named_person())
    :look | :talk => {
      if mentions.has_pan { return :act(:peer) }
      if mentions.person is some(person) { return :look_at(person) }
      is_about_me = mentions.has(:at, :me) or mentions.has(:bare, :me)
      if is_about_me and not mentions.says(:around) { :look_at(:you) } else { :look }
    }
    :who => :who
    :hint => :hint
    :undo => :undo
    :help => :help
    :quit => :quit
  }
}

fn destination(mentions: Mentions, house: House) -> Room {
  if mentions.place() is some(room) { return room }
  if mentions.person is some(person) {
    if mentions.has(:from, :person(person)) { fail Confusion.unclear(none) }
    return house.room_of(person)
  }

  if mentions.has_pan { :kitchen } else { fail Confusion.needs_room }
}

fn request(verb: Verb, mentions: Mentions, house: House) -> Action {
  person = mentions.named_person()
  if mentions.place() is some(room) { return :ask(person, room) }
  if is_dismissal(verb, mentions) { return :ask(person, out_of_the_way(person, house)) }
  :ask(person, house.room_of(:you))
}

// Whether a request that names no room is to go away, and not to come here.
fn is_dismissal(verb: Verb, mentions: Mentions) -> Bool {
  is_told_to_go = mentions.says(:go) and not mentions.has_destination()
  match verb {
    :send => true
    :get => is_told_to_go or mentions.says(:out) or mentions.says(:away)
    :ask | :tell => is_told_to_go
    else => false
  }
}

// Someone who is sent off goes neither to the pan nor to you, which may leave them where they are.
fn out_of_the_way(person: Person, house: House) -> Room {
  [Room.scullery, :parlour].first_where(
    room => room != house.room_of(person) and room != house.room_of(:you)
  ) else house.room_of(person)
}

// Returns a line that `parse` reads as this action, wherever you are.
pub table wording(action: Action) -> Text {
  :go(room)              => "go to {room}"
  :pick_up(lamp)         => "take {lamp.title}"
  :put_down(lamp)        => "drop {lamp.title}"
  :give(lamp, person)    => "give {lamp.title} to {person.title}"
  :stir                  => "stir"
  :peer                  => "peer"
  :propose               => "propose"
  :ask(person, :kitchen) => "call {person.title} to kitchen"
  :ask(person, room)     => "send {person.title} to {room}"
  :explain(person)       => "explain to {person.title}"
  :murmur(news, person)  => rumour_wording(news, person)
  :wait                  => "wait"
}
