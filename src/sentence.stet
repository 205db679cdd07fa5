// What a line says after its verb, in order: whom and what it names, and the part that each plays.
part of commands

data Phrase { link: Link, thing: Thing }

fn Phrase.is_lamp_as_object(self) -> Bool { @link == :bare and @thing is :lamp(_) | :pronoun }

type Piece =
  | phrase(Phrase)
  | direction(Direction)
  // Where someone is now. If it doesn't say who, it's about the subject of the line.
  | whereabouts(Room, of: Person?)
  // A "from" or a last preposition that leads to no name, as in "from the back" or "hold on".
  | loose_end

fn Piece.thing(self) -> Thing? {
  match self {
    :phrase(phrase) => phrase.thing
    :whereabouts(room, _) => :room(room)
    :direction(_) | :loose_end => none
  }
}

data Sentence {
  pieces: List<Piece> = [],
  // What the phrases name. A sentence can't have two different people, rooms or lamps.
  person: Person? = none,
  room: Room? = none,
  lamp: Lamp? = none,
  has_pan: Bool = false,
  opens_with_filler: Bool,
}

fn sentence_in(words: [Str], form: Form) -> Sentence {
  // After a free verb, any word but a filler leaves a piece. That's how a plain quit is known.
  claim if succeeds and form is :free(_) and result.pieces.is_empty() { are_fillers(words) }

  opens_with_filler = words is [first, ..] and meaning_of(first) == :filler
  order_at = find_order(words) else 0

  // `lead` has the prepositions and directions since the latest name.
  var sentence = Sentence { opens_with_filler }, lead = List<Word>(), last = Word.filler
  for at, word in words {
    invariant if form is :free(_) and sentence.pieces.is_empty() {
      if lead.is_empty() {
        are_fillers(words[..at])
      } else {
        lead.last() == last and last is :link(_) | :direction(_)
      }
    }

    meaning = meaning_in(form, word) else fail confusion_over(word)
    match meaning {
      :thing(thing) => {
        sentence.add_name(lead, thing, is_before_order: at < order_at)
        lead.clear()
      }
      :link(_) | :direction(_) | :helping_verb => lead.push(meaning)
      :main_verb => {}
      :filler => continue
    }

    last = meaning
  }

  sentence.add_ending(lead, last)
  sentence
}

spec fn are_fillers(words: [Str]) -> Bool {
  every word in words { meaning_of(word) == :filler }
}

// Finds an order to someone, which begins at the line's first "come" or "go" if that follows "to".
fn find_order(words: [Str]) -> Int? {
  at = try words.find_where(word => word is "come" | "go")
  before = words[..at].last_where(word => meaning_of(word) is some(meaning) and meaning != :filler)
  if before == "to" { at } else { none }
}

// Adds a name, with the words that lead up to it.
fn Sentence.add_name(edit self, lead: [Word], thing: Thing, is_before_order: Bool) {
  if lead.find(:link(:from)) is some(at) { return @add_from(lead, at, thing) }
  link = @add_directions(lead)
  match (link, thing) {
    // As in "tell Pym in the parlour to come".
    (:inside, :room(room)) if is_before_order and @person is not none =>
      @add(:whereabouts(room, of: @person))
    // "Mr Pym" and "milk pan" are one name each, so the second word says the same as the first.
    (:bare, _) if @latest_name() is some(piece) and piece.thing() == thing => @add(piece)
    else => @add_phrase(Phrase { link, thing })
  }
}

// Adds the words that follow the last name.
fn Sentence.add_ending(edit self, lead: [Word], last: Word) {
  if lead.find(:link(:from)) is some(at) { return @add_from(lead, at, none) }
  if @add_directions(lead) == :inside {
    @add(:direction(:inward))
  } else if last is :link(_) {
    @add(:loose_end)
  }
}

// Adds the directions among these words, and returns the preposition that they end in.
fn Sentence.add_directions(edit self, words: [Word]) -> Link {
  var link = Link.bare
  for word in words {
    if word == :helping_verb { continue }

    // "In" is a direction when no name comes next, as in "call Pym in here".
    if link == :inside { @add(:direction(:inward)) }
    if word is :direction(direction) {
      is_rearward = direction == :back and link is :to | :into | :inside
      @add(:direction(if is_rearward { :rearward } else { direction }))
    }

    link = if word is :link(next) { next } else { :bare }
  }

  link
}

// "From" leads to the next name, whatever comes between. A room there is where someone is now.
fn Sentence.add_from(edit self, lead: [Word], from_at: Int, thing: Thing?) {
  _ = @add_directions(lead[..=from_at])

  // The other directions only describe the place, as in "from over in the parlour".
  for word in lead[from_at..] {
    if word is :direction(direction) and direction is :away | :come | :go {
      @add(:direction(direction))
    }
  }

  name = thing else return @add(:loose_end)
  if not can_from_reach(lead[from_at..], name) { @add(:loose_end) }
  match name {
    :room(room) => @add(:whereabouts(room, of: none))
    else => @add_phrase(Phrase { link: :from, thing: name })
  }
}

// `words` run from a "from", which may be stuttered, up to the name.
fn can_from_reach(words: [Word], name: Thing) -> Bool {
  start = words.find_where(word => word != :link(:from)) else return true
  detour = words[start..]

  // "From the back, Robin" isn't from Robin.
  if name is :person(_) | :lamp(_) and detour.last() is some(:direction(_) | :link(:inside)) {
    return false
  }

  detour.all(
    word => word is :link(:inside | :at | :on | :beside)
      or (word is :direction(direction) and direction is not :come | :go)
  )
}

fn Sentence.add_phrase(edit self, phrase: Phrase) {
  match phrase.thing {
    :person(person) => mention(edit @person, person)
    :room(room) => mention(edit @room, room)
    :lamp(lamp) => mention(edit @lamp, lamp)
    :pan => @has_pan = true
    :me | :here | :pronoun => {}
  }

  @add(:phrase(phrase))
}

fn mention<T: Equal + Copy>(edit slot: T?, thing: T) {
  from thing

  if slot is some(earlier) and earlier != thing { fail Confusion.too_many_things }
  slot = thing
}

// What's said twice running counts once.
fn Sentence.add(edit self, piece: Piece) {
  if @pieces.last() != piece { @pieces.push(piece) }
}

fn Sentence.latest_name(self) -> Piece? { @pieces.last_where(piece => piece.thing() is not none) }

// A line can be of any length, but there are only so many different things that it can say.
fn Sentence.distinct_pieces(self) -> List<Piece> {
  var distinct = List<Piece>()
  for piece in @pieces { distinct.push_unique(piece) }
  distinct
}

fn Sentence.any_phrase(self, is_wanted: fn(Phrase) -> Bool) -> Bool {
  @pieces.any(piece => piece is :phrase(phrase) and is_wanted(phrase))
}

fn Sentence.has(self, link: Link, thing: Thing) -> Bool {
  @pieces.has(:phrase(Phrase { link, thing }))
}

fn Sentence.says(self, direction: Direction) -> Bool { @pieces.has(:direction(direction)) }

fn Sentence.opens_with(self, person: Person) -> Bool {
  @pieces.first() == :phrase(Phrase { link: :bare, thing: :person(person) })
}

// As in "give Robin the lamp".
fn Sentence.has_name_before_lamp(self) -> Bool {
  for at in 1..@pieces.size {
    is_lamp = @pieces[at] is :phrase(phrase) and phrase.is_lamp_as_object()
    if is_lamp and @pieces[at - 1].thing() is some(:person(_)) { return true }
  }

  false
}

// As in "give Robin" and "take lamp Robin". "Take the lamp, Robin" isn't curt, but an order to
// Robin.
fn Sentence.is_curt(self) -> Bool {
  match @pieces[..] {
    [:phrase(Phrase { link: :bare, thing: :person(_) })] => true
    [
      :phrase(Phrase { link: :bare, thing: :lamp(_) }),
      :phrase(Phrase { link: :bare, thing: :person(_) }),
    ] => not @opens_with_filler
    else => false
  }
}

// The room that the line names as a place to go. The pan stands for the kitchen.
fn Sentence.place(self) -> Room? {
  is_at_pan = [Link.to, :into, :inside, :at, :beside].any(link => @has(link, :pan))
  if @room is none and is_at_pan { :kitchen } else { @room }
}

// Whether the line gives somewhere to go, if only "here" or "to me".
fn Sentence.has_destination(self) -> Bool {
  @place() is not none
    or @any_phrase(
      phrase => phrase.thing is :here | :me and phrase.link is not :from | :intended_for
    )
}

// Such a line is a command without a verb.
fn Sentence.names_only_a_place(self) -> Bool {
  has_room = @room is not none or @pieces.any(piece => piece is :whereabouts(_, _))
  @person is none and @lamp is none and if @has_pan { @has(:to, :pan) } else { has_room }
}

fn Sentence.is_about_lamp(self) -> Bool { @any_phrase(phrase => phrase.is_lamp_as_object()) }

fn Sentence.names_another(self) -> Bool { @person is some(person) and person != :you }

fn Sentence.named_person(self) -> Person { @person else fail Confusion.needs_person }

// Returns the lamp that was named, or else the first that `is_likely`.
fn Sentence.lamp_or_guess(self, is_likely: fn(Lamp) -> Bool) -> Lamp {
  if @lamp is some(lamp) { return lamp }
  if @has_pan { fail Confusion.pan_stays_put }
  Lamp.all.first_where(is_likely) else fail Confusion.needs_lamp
}
