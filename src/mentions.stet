// What a line says after its verb: whom and what it names, and the part that each of them plays.
part of commands

type Thing = person(Person) | room(Room) | lamp(Lamp) | pan | me | here | pronoun

// The preposition that leads to a thing, or `bare` if there is none.
type Link = bare | to | into | inside | at | on | beside | from | along_with | intended_for

// To go `back` is to return, unlike going `rearward`, as in "to the back" or "to back up".
type Direction = come | go | inward | out | away | up | down | back | rearward | over | around

type Word = thing(Thing) | link(Link) | direction(Direction) | filler

// A title can be written with a stop, and stands for its owner with or without their name.
table Title | owner: Person {
  mr        | :lodger
  mrs       | :widow
}

table meaning_of(word: Str) -> Word? {
  "pym" or "lodger"                => :thing(:person(:lodger))
  "tibbs" or "widow"               => :thing(:person(:widow))
  "you" or "myself"                => :thing(:person(:you))
  "goat"                           => :thing(:person(:goat))
  "robin" or "sweetheart"          => :thing(:person(:sweetheart))
  "kitchen" or "stove" or "k"      => :thing(:room(:kitchen))
  "parlour" or "parlor" or "p"     => :thing(:room(:parlour))
  "scullery" or "s"                => :thing(:room(:scullery))
  "lamp" or "brass"                => :thing(:lamp(:brass))
  "lantern" or "tin"               => :thing(:lamp(:tin))
  "pan" or "milk" or "heart"       => :thing(:pan)
  "me"                             => :thing(:me)
  "here"                           => :thing(:here)
  "it"                             => :thing(:pronoun)
  "to"                             => :link(:to)
  "into"                           => :link(:into)
  "in"                             => :link(:inside)
  "at"                             => :link(:at)
  "on"                             => :link(:on)
  "by" or "beside"                 => :link(:beside)
  "from"                           => :link(:from)
  "with"                           => :link(:along_with)
  "for"                            => :link(:intended_for)
  "the" or "a" or "my" or "please" => :filler
  "come"                           => :direction(:come)
  "go"                             => :direction(:go)
  "out"                            => :direction(:out)
  "away"                           => :direction(:away)
  "up"                             => :direction(:up)
  "down"                           => :direction(:down)
  "back"                           => :direction(:back)
  "over"                           => :direction(:over)
  "around"                         => :direction(:around)
  else                             => Title.from_name(word).map(title => Word.thing(:person(title.owner)))
}

data Phrase { link: Link, thing: Thing }

fn Phrase.is_lamp_as_object(self) -> Bool { @link == :bare and @thing is :lamp(_) | :pronoun }

data Mentions {
  person: Person? = none,
  room: Room? = none,
  lamp: Lamp? = none,
  has_pan: Bool = false,
  // The rooms that follow "from", which are left out of `room` and `phrases`.
  origins: List<Room> = [],
  // Likewise those that say where `person` is, as in "tell Pym in the parlour to come".
  whereabouts: List<Room> = [],
  phrases: List<Phrase> = [],
  directions: List<Direction> = [],
}

fn mentions_in(words: [Str], skips_come_and_go: Bool = false) -> Mentions {
  var mentions = Mentions {}, link = Link.bare, latest: Thing? = none
  order_at = find_to_come_or_go(words)
  for at, word in words {
    match meaning_of(word) else fail confusion_over(word) {
      :thing(thing) => {
        // "Mr Pym" and "milk pan" are one name each.
        is_same_name = link == :bare and latest == thing
        is_before_order = mentions.person is not none and order_at is some(end) and at < end
        if is_before_order and link == :inside and thing is :room(room) {
          mentions.whereabouts.push_unique(room)
        } else if not is_same_name {
          mentions.add(Phrase { link, thing })
        }

        link = :bare
        latest = thing
      }
      :direction(:over | :around | :back | :out | :up | :down) if link == :from => {}
      :direction(:come | :go) if skips_come_and_go => {}
      :direction(:back) if link is :to | :into | :inside => {
        link = mentions.relink(link, :bare)
        mentions.directions.push_unique(:rearward)
      }
      :link(next) => link = mentions.relink(link, next)
      :direction(direction) => {
        link = mentions.relink(link, :bare)
        mentions.directions.push_unique(direction)
      }
      :filler => {}
    }
  }

  _ = mentions.relink(link, :bare)
  mentions
}

// A verb means nothing after the start of a line, but it isn't an unknown word. The same goes for
// the words of a rumour or of a request for news, outside one.
fn confusion_over(word: Str) -> Confusion {
  is_known = form_of_verb(word) is not none or is_rumour_word(word) or word == "news"
  if is_known { :unclear(none) } else { :unknown_word(word) }
}

// Returns the link that holds when `unused` has led to no thing, and `next` follows it.
fn Mentions.relink(edit self, unused: Link, next: Link) -> Link {
  // "From over in the parlour" is still from the parlour.
  if unused == :from { return :from }

  // By itself, as in "call Pym in", this is a direction.
  if unused == :inside { @directions.push_unique(:inward) }
  next
}

fn Mentions.add(edit self, phrase: Phrase) {
  if phrase.link == :from and phrase.thing is :room(room) { return @origins.push_unique(room) }
  match phrase.thing {
    :person(person) => mention(edit @person, person)
    :room(room) => mention(edit @room, room)
    :lamp(lamp) => mention(edit @lamp, lamp)
    :pan => @has_pan = true
    :me | :here | :pronoun => {}
  }

  @phrases.push_unique(phrase)
}

fn mention<T: Equal + Copy>(edit slot: T?, thing: T) {
  from thing

  if slot is some(earlier) and earlier != thing { fail Confusion.too_many_things }
  slot = thing
}

fn Mentions.has(self, link: Link, thing: Thing) -> Bool { @phrases.has(Phrase { link, thing }) }

fn Mentions.says(self, direction: Direction) -> Bool { @directions.has(direction) }

// The room that the line names as a place to go. The pan stands for the kitchen.
fn Mentions.place(self) -> Room? {
  is_at_pan = [Link.to, :into, :inside, :at, :beside].any(link => @has(link, :pan))
  if @room is none and is_at_pan { :kitchen } else { @room }
}

// Whether the line gives somewhere to go, if only "here" or "to me".
fn Mentions.has_destination(self) -> Bool {
  @place() is not none
    or @phrases.any(
      phrase => phrase.thing is :here | :me and phrase.link is not :from | :intended_for
    )
}

// Such a line is a command without a verb.
fn Mentions.names_only_a_place(self) -> Bool {
  has_room = @room is not none or not @origins.is_empty()
  @person is none and @lamp is none and if @has_pan { @has(:to, :pan) } else { has_room }
}

fn Mentions.is_about_lamp(self) -> Bool { @phrases.any(phrase => phrase.is_lamp_as_object()) }

fn Mentions.names_another(self) -> Bool { @person is some(person) and person != :you }

fn Mentions.named_person(self) -> Person { @person else fail Confusion.needs_person }

// Returns the lamp that was named, or else the first that `is_likely`.
fn Mentions.lamp_or_guess(self, is_likely: fn(Lamp) -> Bool) -> Lamp {
  if @lamp is some(lamp) { return lamp }
  if @has_pan { fail Confusion.pan_stays_put }
  Lamp.all.first_where(is_likely) else fail Confusion.needs_lamp
}
