// What everyone believes. The minds are private to this module, which changes one only when its
// owner looks in the pan or is spoken to.
import ./cast { Person }
import ./house { House, Sight }

// How someone came to think that they are engaged.
pub type Source = heart | word_of(Person)

pub data Engagement { partner: Person, source: Source }

// A report that `who` is marrying `partner`.
pub data News { who: Person, partner: Person }

pub data Mind {
  engagement: Engagement? = none,
  // Whom each of the others was marrying, when this person last heard. It may be out of date.
  heard: [Person?; 5] = [none; 5],
}

pub type Minds { minds: [Mind; 5] }

pub fn Minds.new() -> Minds {
  claim every person: Person { result.of(person) == Mind {} }

  Minds { minds: [Mind {}; 5] }
}

pub fn Minds.of(self, person: Person) -> Mind { @minds[Int(person)] }

// Whom this person thinks they are marrying.
pub fn Minds.intended(self, person: Person) -> Person? { @of(person).engagement?.partner }

pub fn Minds.has_heard(self, person: Person, news: News) -> Bool {
  @of(person).heard[Int(news.who)] == news.partner
}

pub fn Minds.look_in_pan(edit self, house: House, viewer: Person) -> Sight {
  proved require house.room_of(viewer) == :kitchen
  claim result == house.sight()

  // Anyone who sees the heart takes it as a declaration from whoever is holding the lamp.
  claim if house.sight() is :heart(some(holder)) and holder != viewer {
    @of(viewer).engagement == Engagement { partner: holder, source: :heart }
  } else {
    @of(viewer) == old @of(viewer)
  }

  claim every other: Person {
    if other != viewer { @of(other) == old @of(other) }
  }

  sight = house.sight()
  if sight.declarer_for(viewer) is some(holder) {
    @minds[Int(viewer)].engagement = Engagement { partner: holder, source: :heart }
  }

  sight
}

pub type Reaction = unmoved | agrees | gives_up(Person)

fn reaction_to(news: News, speaker: Person, listener: Person, intended: Person?) -> Reaction {
  if news.partner == listener {
    // Anyone free is too polite to refuse, and for Robin you would break any engagement.
    is_willing = intended is none or (listener == :you and speaker == :sweetheart)
    is_accepted = speaker == news.who and intended != speaker
    return if is_willing and is_accepted { :agrees } else { :unmoved }
  }

  // You never give up on Robin, whatever you hear.
  if listener == :you and intended == :sweetheart { return :unmoved }
  partner = intended else return :unmoved
  if partner == news.who or partner == news.partner { :gives_up(partner) } else { :unmoved }
}

pub fn can_follow_speech(person: Person) -> Bool { person != :goat }

pub fn Minds.hear(
  edit self,
  house: House,
  speaker: Person,
  listener: Person,
  news: News,
) -> Reaction {
  proved require house.are_together(speaker, listener)
  claim every other: Person {
    if other != listener { @of(other) == old @of(other) }
  }

  // Words engage you only to the speaker, and only if they have just said that they're marrying
  // you.
  claim @of(listener).engagement == old @of(listener).engagement
    or @intended(listener) is none
    or (@intended(listener) == speaker and news == News { who: speaker, partner: listener })

  // The listener learns nothing about the others but what was said.
  claim every other: News {
    if @has_heard(listener, other) { other == news or old @has_heard(listener, other) }
  }

  if not can_follow_speech(listener) or listener == news.who { return :unmoved }
  reaction = reaction_to(news, speaker, listener, @intended(listener))
  edit mind = @minds[Int(listener)]
  mind.heard[Int(news.who)] = news.partner
  match reaction {
    :unmoved => {}
    :agrees => mind.engagement = Engagement { partner: speaker, source: :word_of(speaker) }
    :gives_up(_) => mind.engagement = none
  }

  reaction
}

// You tell the listener that it was all a trick of the light. They forget their engagement and any
// talk about you, and you are released from them. You never explain away yourself and Robin.
pub fn Minds.explain(edit self, house: House, listener: Person) {
  proved require house.are_together(:you, listener)
  claim every other: Person {
    if other != listener and other != :you { @of(other) == old @of(other) }
  }

  // An explanation gives nobody a new idea.
  claim every person: Person {
    @of(person).engagement == old @of(person).engagement or @intended(person) is none
  }

  claim every person: Person, news: News {
    if @has_heard(person, news) { old @has_heard(person, news) }
  }

  if listener != :sweetheart and @intended(:you) == listener {
    @minds[Int(Person.you)].engagement = none
  }

  if not can_follow_speech(listener) { return }
  is_true_love = listener == :sweetheart and @intended(listener) == :you
  edit mind = @minds[Int(listener)]
  if not is_true_love { mind.engagement = none }
  for edit partner in mind.heard {
    if partner == :you { partner = none }
  }

  mind.heard[Int(Person.you)] = none
}
