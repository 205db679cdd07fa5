// What a line says after its verb: whom and what it names, and the part that each of them plays.
part of commands

data Phrase { link: Link, thing: Thing }

fn Phrase.is_lamp_as_object(self) -> Bool { @link == :bare and @thing is :lamp(_) | :pronoun }

data Sentence {
  person: Person? = none,
  room: Room? = none,
  lamp: Lamp? = none,
  has_pan: Bool = false,
  // The rooms that follow "from", which are left out of `room` and `phrases`.
  origins: List<Room> = [],
  // Likewise those that say where `person` is, as in "tell Pym in the parlour to come".
  whereabouts: List<Room> = [],
  phrases: List<Phrase> = [],
  directions: List<Direction> = [],
}

fn sentence_in(words: [Str], skips_come_and_go: Bool = false) -> Sentence {
  var sentence = Sentence {}, link = Link.bare, latest: Thing? = none
  order_at = find_to_come_or_go(words)
  for at, word in words {
    match meaning_of(word) else fail confusion_over(word) {
      :thing(thing) => {
        // "Mr Pym" and "milk pan" are one name each.
        is_same_name = link == :bare and latest == thing
        is_before_order = sentence.person is not none and order_at is some(end) and at < end
        if is_before_order and link == :inside and thing is :room(room) {
          sentence.whereabouts.push_unique(room)
        } else if not is_same_name {
          sentence.add(Phrase { link, thing })
        }

        link = :bare
        latest = thing
      }
      :direction(:over | :around | :back | :out | :up | :down) if link == :from => {}
      :direction(:come | :go) if skips_come_and_go => {}
      :direction(:back) if link is :to | :into | :inside => {
        link = sentence.relink(link, :bare)
        sentence.directions.push_unique(:rearward)
      }
      :link(next) => link = sentence.relink(link, next)
      :direction(direction) => {
        link = sentence.relink(link, :bare)
        sentence.directions.push_unique(direction)
      }
      :filler => {}
    }
  }

  _ = sentence.relink(link, :bare)
  sentence
}

// Returns the link that holds when `unused` has led to no thing, and `next` follows it.
fn Sentence.relink(edit self, unused: Link, next: Link) -> Link {
  // "From over in the parlour" is still from the parlour.
  if unused == :from { return :from }

  // By itself, as in "call Pym in", this is a direction.
  if unused == :inside { @directions.push_unique(:inward) }
  next
}

fn Sentence.add(edit self, phrase: Phrase) {
  if phrase.link == :from and phrase.thing is :room(room) { return @origins.push_unique(room) }
  match phrase.thing {
    :person(person) => mention(edit @person, person)
    :room(room) => mention(edit @room, room)
    :lamp(lamp) => mention(edit @lamp, lamp)
    :pan => @has_pan = true
    :me | :here | :pronoun => {}
  }

  @phrases.push_unique(phrase)
}

fn mention<T: Equal + Copy>(edit slot: T?, thing: T) {
  from thing

  if slot is some(earlier) and earlier != thing { fail Confusion.too_many_things }
  slot = thing
}

fn Sentence.has(self, link: Link, thing: Thing) -> Bool { @phrases.has(Phrase { link, thing }) }

fn Sentence.says(self, direction: Direction) -> Bool { @directions.has(direction) }

// The room that the line names as a place to go. The pan stands for the kitchen.
fn Sentence.place(self) -> Room? {
  is_at_pan = [Link.to, :into, :inside, :at, :beside].any(link => @has(link, :pan))
  if @room is none and is_at_pan { :kitchen } else { @room }
}

// Whether the line gives somewhere to go, if only "here" or "to me".
fn Sentence.has_destination(self) -> Bool {
  @place() is not none
    or @phrases.any(
      phrase => phrase.thing is :here | :me and phrase.link is not :from | :intended_for
    )
}

// Such a line is a command without a verb.
fn Sentence.names_only_a_place(self) -> Bool {
  has_room = @room is not none or not @origins.is_empty()
  @person is none and @lamp is none and if @has_pan { @has(:to, :pan) } else { has_room }
}

fn Sentence.is_about_lamp(self) -> Bool { @phrases.any(phrase => phrase.is_lamp_as_object()) }

fn Sentence.names_another(self) -> Bool { @person is some(person) and person != :you }

fn Sentence.named_person(self) -> Person { @person else fail Confusion.needs_person }

// Returns the lamp that was named, or else the first that `is_likely`.
fn Sentence.lamp_or_guess(self, is_likely: fn(Lamp) -> Bool) -> Lamp {
  if @lamp is some(lamp) { return lamp }
  if @has_pan { fail Confusion.pan_stays_put }
  Lamp.all.first_where(is_likely) else fail Confusion.needs_lamp
}
