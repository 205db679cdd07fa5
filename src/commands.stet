// Reads a typed line. A command is a verb, and then the people and things it's about, in any order.
import ./cast { Lamp, Person, Room }
import ./evening { Action }
import ./house { House }

pub type Command = act(Action) | look | look_at(Person) | who | hint | help | quit

pub type Confusion =
  | blank
  | unknown_word(Text)
  | no_verb
  | needs_person
  | needs_room
  | needs_lamp
  | too_many_things
  | pan_stays_put
  | absent(Person)

table Verb | words: Str {
  go       | "go walk enter run"
  pick_up  | "take grab pick hold borrow"
  put_down | "drop put set"
  give     | "give lend hand pass"
  stir     | "stir blow jog"
  peer     | "peer peek"
  propose  | "propose show point marry"
  call     | "call ask invite bring get fetch"
  send     | "send shoo push"
  explain  | "explain tell apologise apologize jilt"
  wait     | "wait z"
  look     | "look l examine x watch talk inventory i"
  who      | "who score"
  hint     | "hint"
  help     | "help h ?"
  quit     | "quit q exit"
}

type Word = person(Person) | room(Room) | lamp(Lamp) | pan | filler

table meaning_of(word: Str) -> Word? {
  "pym" or "lodger" or "mr"    => :person(:lodger)
  "tibbs" or "widow" or "mrs"  => :person(:widow)
  "you" or "myself"            => :person(:you)
  "goat"                       => :person(:goat)
  "robin" or "sweetheart"      => :person(:sweetheart)
  "kitchen" or "stove" or "k"  => :room(:kitchen)
  "parlour" or "parlor" or "p" => :room(:parlour)
  "scullery" or "s"            => :room(:scullery)
  "lamp" or "brass"            => :lamp(:brass)
  "lantern" or "tin"           => :lamp(:tin)
  "pan" or "milk" or "heart"   => :pan
  "the" or "a" or "my" or "it" or "to" or "at" or "in" or "into" or "on" or "from" => :filler
  "up" or "down" or "back" or "out" or "away" or "here" or "over" or "around" => :filler
  "by" or "beside" or "with" or "come" or "go" or "for" or "me" or "please" => :filler
  else                         => none
}

data Mentions {
  person: Person? = none,
  room: Room? = none,
  lamp: Lamp? = none,
  has_pan: Bool = false,
}

// The house settles what the line leaves unsaid, such as which lamp "drop" means.
pub fn parse(line: Str, house: House) -> Command {
  lowered = line.lower_ascii()
  words = lowered.words().map(word => word.trim_chars(punctuation)).filter(word => word != "")
  first = words.first() else fail Confusion.blank

  // "Ask Robin to marry me" and "tell Robin to look in the pan" are both proposals.
  if first is "ask" | "tell" and words.any(is_invitation) {
    return command_for(
      :propose,
      mentions_in(words[1..].filter(word => not is_invitation(word))),
      house,
    )
  }

  if Verb.all.first_where(verb => verb.words.words().has(first)) is some(verb) {
    return command_for(verb, mentions_in(words[1..]), house)
  }

  // A room's name is a command by itself.
  mentions = mentions_in(words)
  room = mentions.room else fail Confusion.no_verb
  if mentions != (Mentions { room }) { fail Confusion.no_verb }
  :act(:go(room))
}

fn is_invitation(word: Str) -> Bool { word is "marry" | "look" | "peer" }

const punctuation = ascii_set(".,!\"'")

fn mentions_in(words: [Str]) -> Mentions {
  var mentions = Mentions {}
  for word in words {
    match meaning_of(word) else fail Confusion.unknown_word(word) {
      :person(person) => mention(edit mentions.person, person)
      :room(room) => mention(edit mentions.room, room)
      :lamp(lamp) => mention(edit mentions.lamp, lamp)
      :pan => mentions.has_pan = true
      :filler => {}
    }
  }

  mentions
}

fn mention<T: Equal + Copy>(edit slot: T?, thing: T) {
  from thing

  if slot is some(earlier) and earlier != thing { fail Confusion.too_many_things }
  slot = thing
}

fn Mentions.named_person(self) -> Person { @person else fail Confusion.needs_person }

// Returns the lamp that was named, or else the first that `is_likely`.
fn Mentions.lamp_or_guess(self, is_likely: fn(Lamp) -> Bool) -> Lamp {
  if @lamp is some(lamp) { return lamp }
  if @has_pan { fail Confusion.pan_stays_put }
  Lamp.all.first_where(is_likely) else fail Confusion.needs_lamp
}

fn command_for(verb: Verb, mentions: Mentions, house: House) -> Command {
  here = house.room_of(:you)
  match verb {
    :go => :act(:go(destination(mentions, house)))
    :pick_up => {
      if mentions.lamp is none and mentions.person is some(person) {
        return :act(:pick_up(mentions.lamp_or_guess(lamp => house.is_holding(person, lamp))))
      }

      :act(
        :pick_up(
          mentions.lamp_or_guess(
            lamp => house.room_of_lamp(lamp) == here and not house.is_holding(:you, lamp)
          )
        )
      )
    }
    :put_down => :act(:put_down(mentions.lamp_or_guess(lamp => house.is_holding(:you, lamp))))
    :give => {
      given = mentions.lamp_or_guess(lamp => house.is_holding(:you, lamp))
      :act(:give(given, mentions.named_person()))
    }
    :stir => :act(:stir)
    :peer => :act(:peer)
    // A proposal goes to the whole kitchen, so don't make one that would miss the person named.
    :propose => {
      if mentions.person is some(person) and house.room_of(person) != here {
        fail Confusion.absent(person)
      }

      :act(:propose)
    }
    :call if mentions.lamp is some(lamp) => :act(:pick_up(lamp))
    :call => :act(:ask(mentions.named_person(), mentions.room else here))
    :send => {
      person = mentions.named_person()
      :act(:ask(person, mentions.room else out_of_the_way(person, house)))
    }
    :explain if mentions.room is some(room) => :act(:ask(mentions.named_person(), room))
    :explain => :act(:explain(mentions.named_person()))
    :wait => :act(:wait)
    :look => {
      if mentions.has_pan { return :act(:peer) }
      if mentions.person is some(person) { :look_at(person) } else { :look }
    }
    :who => :who
    :hint => :hint
    :help => :help
    :quit => :quit
  }
}

fn destination(mentions: Mentions, house: House) -> Room {
  if mentions.room is some(room) { return room }
  if mentions.person is some(person) { return house.room_of(person) }
  if mentions.has_pan { :kitchen } else { fail Confusion.needs_room }
}

fn out_of_the_way(person: Person, house: House) -> Room {
  if house.room_of(person) == :scullery { :parlour } else { :scullery }
}

// Returns a line that `parse` reads as this action, wherever you are.
pub table wording(action: Action) -> Text {
  :go(room)              => "go to {room}"
  :pick_up(lamp)         => "take {lamp.title}"
  :put_down(lamp)        => "drop {lamp.title}"
  :give(lamp, person)    => "give {lamp.title} to {person.title}"
  :stir                  => "stir"
  :peer                  => "peer"
  :propose               => "propose"
  :ask(person, :kitchen) => "call {person.title} to kitchen"
  :ask(person, room)     => "send {person.title} to {room}"
  :explain(person)       => "explain to {person.title}"
  :wait                  => "wait"
}
