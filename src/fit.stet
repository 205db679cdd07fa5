// Decides whether an action does all that a line says. Whatever isn't listed here doesn't fit, so a
// line that nobody thought of is refused.
part of commands

// A line, and the action that its verb suggests.
data Reading { verb: Verb, sentence: Sentence, house: House, action: Action }

// Returns why the action won't do for the line, if it won't.
fn Reading.refusal(self) -> Confusion? {
  if @action is :ask(person, room) and room == @house.room_of(person) and @is_shoo() {
    // An unclear line gets no guess here, or it would be refused for a room that it never named.
    return if @fits() { :already_out_of_the_way(person) } else { :unclear(none) }
  }

  if @fits() { none } else { :unclear(@action) }
}

fn Reading.fits(self) -> Bool {
  @sentence.distinct_pieces().all(piece => match piece {
    :phrase(phrase) => @fits_phrase(phrase)
    :direction(direction) => @fits_direction(direction)
    :whereabouts(_, _) => true  // These have been checked already.
    :loose_end => false
  })
}

fn Reading.fits_phrase(self, phrase: Phrase) -> Bool {
  if phrase.link == :intended_for and phrase.thing is :me | :person(:you) { return true }
  match @action {
    :go(room) => @fits_going(phrase, room)
    :ask(person, room) => @fits_request(phrase, person, room)
    :pick_up(lamp) => @fits_taking(phrase, lamp)
    :put_down(_) => phrase.is_lamp_as_object() or @is_setting(phrase)
    :give(_, _) => @fits_giving(phrase)
    :stir => @fits_stirring(phrase)
    :peer => @fits_peering(phrase)
    :propose => @fits_proposal(phrase)
    :explain(_) => @fits_explanation(phrase)
    :murmur(_, _) => false
    :wait => @fits_waiting(phrase)
  }
}

fn Reading.room_of(self, thing: Thing) -> Room? {
  match thing {
    :person(person) => @house.room_of(person)
    :room(room) => room
    :lamp(lamp) => @house.room_of_lamp(lamp)
    :pan => :kitchen
    :me | :here => @house.room_of(:you)
    :pronoun => none
  }
}

fn Reading.is_here(self, thing: Thing) -> Bool { @room_of(thing) == @house.room_of(:you) }

fn Reading.is_carrying(self, person: Person, thing: Thing) -> Bool {
  match thing {
    :lamp(lamp) => @house.is_holding(person, lamp)
    :pronoun => @house.lamp_held_by(person) is not none
    else => false
  }
}

// Whether the phrase just says, truly, where you are or that you do the thing yourself.
fn Reading.is_setting(self, phrase: Phrase) -> Bool {
  match (phrase.link, phrase.thing) {
    (:into | :inside | :at | :on | :beside, :room(_)) => @is_here(phrase.thing)
    (_, :here) => true
    (:at | :beside, :pan) | (:beside, :person(_) | :me) => @is_here(phrase.thing)
    // "Drop lamp kitchen" is only curt, but "drop the kitchen" isn't about a lamp.
    (:bare, :room(_)) => @is_here(phrase.thing) and (@sentence.lamp is not none or @action == :wait)
    (:bare, :person(:you)) => @sentence.lamp is not none or @sentence.has_pan
    else => false
  }
}

fn Reading.fits_going(self, phrase: Phrase, destination: Room) -> Bool {
  match (phrase.link, phrase.thing) {
    (:bare, :person(:you)) => true
    (:along_with, thing) => @is_carrying(:you, thing)
    (:from, _) => @is_here(phrase.thing) and not @is_carrying(:you, phrase.thing)
    (:bare, :lamp(_)) => false
    (_, thing) => @room_of(thing) == destination
  }
}

fn Reading.fits_request(self, phrase: Phrase, person: Person, destination: Room) -> Bool {
  // "Apologise to Pym in the parlour" doesn't ask him to go there.
  if @verb is :explain | :jilt { return false }
  match (phrase.link, phrase.thing) {
    (:bare, :person(_)) => true
    // "Call for Pym" and "bring in Pym" are requests to him, unlike "send for" and "get to".
    (:to | :intended_for, :person(_)) => @verb is :call | :ask
    (:inside, :person(_)) => @verb is :call | :fetch | :get | :ask
    (:from, :me) => not @is_here(:room(destination))
    (:from, :here | :pan) => @room_of(phrase.thing) == @house.room_of(person)
    (_, :me | :here) => @is_here(:room(destination))
    (:along_with, thing) => @is_carrying(person, thing)
    (:bare | :on, :room(room)) => room == destination
    (:to | :into | :inside | :at | :beside, :room(_) | :pan) =>
      @room_of(phrase.thing) == destination
    else => false
  }
}

fn Reading.fits_taking(self, phrase: Phrase, lamp: Lamp) -> Bool {
  match (phrase.link, phrase.thing) {
    (:bare | :intended_for, :lamp(_) | :pronoun) => true
    (:bare | :to | :along_with, :me) => @sentence.is_about_lamp()
    (:bare, :person(:you)) => @is_setting(phrase)
    (:from, :person(person)) => @house.is_holding(person, lamp)
    (:bare, :person(person)) =>
      @sentence.lamp == lamp and @house.is_holding(person, lamp) and @takes_it_off(person, lamp)
    (:beside, :person(person)) if @house.is_holding(person, lamp) => false
    (:from, :pan) => @is_here(:pan)
    else => @is_setting(phrase)
  }
}

// "Ask Pym for the lamp" and "take lamp Pym" get it from him, though they have no "from". "Fetch
// Pym the lamp" and "hold the lamp for me, Pym" don't.
fn Reading.takes_it_off(self, person: Person, lamp: Lamp) -> Bool {
  match @verb {
    :pick_up => @sentence.is_curt()
    :ask => @sentence.opens_with(person) and @sentence.has(:intended_for, :lamp(lamp))
    else => false
  }
}

fn Reading.fits_giving(self, phrase: Phrase) -> Bool {
  match phrase.thing {
    :lamp(_) | :pronoun => phrase.link == :bare
    // "Give it here, Robin" asks for a lamp, and "give the goat back" isn't about one.
    :person(_) if phrase.link == :bare => @sentence.has_name_before_lamp() or @sentence.is_curt()
    :person(_) => phrase.link == :to
    else => @is_setting(phrase)
  }
}

fn Reading.fits_stirring(self, phrase: Phrase) -> Bool {
  match (phrase.link, phrase.thing) {
    (:bare | :into | :inside | :at | :on, :pan | :pronoun) => true
    else => @is_setting(phrase)
  }
}

fn Reading.fits_peering(self, phrase: Phrase) -> Bool {
  match (phrase.link, phrase.thing) {
    (:bare | :into | :inside | :at | :on | :intended_for, :pan | :pronoun) => true
    (:along_with, :person(_)) => @is_here(phrase.thing)
    (:along_with, thing) => @is_carrying(:you, thing)
    // To peek in the kitchen isn't to look in the pan.
    (_, :room(_)) if not @sentence.has_pan => false
    else => @is_setting(phrase)
  }
}

fn Reading.fits_proposal(self, phrase: Phrase) -> Bool {
  match (phrase.link, phrase.thing) {
    (:bare | :to | :into | :inside | :at | :on, :pan | :pronoun) | (:along_with, :pan) => true
    (:bare | :to, :me) => @verb == :marry
    // To point at Pym, or have him look in the kitchen, isn't to show him the pan.
    (:bare | :to, :person(person)) => person != :you and (@verb != :point or @sentence.has_pan)
    (_, :room(_)) if @verb is :point | :show and not @sentence.has_pan => false
    (:along_with, thing) => @is_carrying(:you, thing)
    (:bare, :room(_)) | (_, :person(_)) => false
    else => @is_setting(phrase)
  }
}

fn Reading.fits_explanation(self, phrase: Phrase) -> Bool {
  match (phrase.link, phrase.thing) {
    (:bare, :pan | :pronoun) => true
    (link, :person(_)) => link is :bare | :to
    else => @is_setting(phrase)
  }
}

fn Reading.fits_waiting(self, phrase: Phrase) -> Bool {
  match (phrase.link, phrase.thing) {
    (:intended_for, :person(_) | :lamp(_) | :pan | :pronoun) | (:bare, :person(_)) => true
    (:to, :room(_) | :pan) => @is_awaiting_arrival()
    (:along_with, :person(_)) => @is_here(phrase.thing)
    (:along_with, thing) => @is_carrying(:you, thing)
    else => @is_setting(phrase)
  }
}

// In "wait for Robin to come to the stove", it's Robin who is going somewhere.
fn Reading.is_awaiting_arrival(self) -> Bool {
  @sentence.person is not none and (@sentence.says(:come) or @sentence.says(:go))
}

fn Reading.fits_direction(self, direction: Direction) -> Bool {
  match @action {
    :go(_) => direction is not :out | :away | :around or not @has_bare_landmark()
    :ask(_, room) => @fits_request_direction(direction, room)
    // A lamp that you pick up stays in the room, so it's only taken away from whoever had it.
    :pick_up(_) => direction is :up | :back | :over or (direction == :away and @is_from_someone())
    :put_down(_) => direction is :down | :over or (direction == :back and @says_where_to_put())
    :give(_, _) =>
      direction is :back | :over or (direction is :up | :out | :away and @sentence.lamp is not none)
    :stir => direction is :up | :around | :over
    :peer => direction is :inward | :down | :over
    :propose => match direction {
      :inward | :down | :over => @sentence.has_pan
      :out => @verb == :point and @sentence.has_pan
      else => false
    }
    :explain(_) | :murmur(_, _) => false
    :wait => direction == :around or @is_awaiting_arrival()
  }
}

// Whether a request sends someone off without saying where to.
fn Reading.is_shoo(self) -> Bool { @sentence.place() is none and is_dismissal(@verb, @sentence) }

fn Reading.fits_request_direction(self, direction: Direction, destination: Room) -> Bool {
  is_shoo = @is_shoo()
  match direction {
    :go => is_shoo or @sentence.has_destination()
    :rearward => not is_shoo and @sentence.has_destination()
    // "Out the parlour" isn't out to the parlour.
    :out | :away =>
      is_shoo or not (@is_here(:room(destination)) or @sentence.has(:bare, :room(destination)))
    else => not is_shoo
  }
}

// "Go away, Pym" and "run out the parlour" name what's to be left, and not where to go.
fn Reading.has_bare_landmark(self) -> Bool { @sentence.any_phrase(phrase => phrase.link == :bare) }

fn Reading.is_from_someone(self) -> Bool {
  @sentence.person is some(person) and @sentence.has(:from, :person(person))
}

// "Put it back" could mean in another room.
fn Reading.says_where_to_put(self) -> Bool { @sentence.says(:down) or @sentence.has_destination() }
