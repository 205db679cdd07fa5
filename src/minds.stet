// What everyone believes. The minds are private to this module, which changes one only when its
// owner looks in the pan or is spoken to.
import ./cast { Person }
import ./house { House, Sight }

// How someone came to think that they are engaged.
pub type Source = heart | word_of(Person)

pub data Engagement { partner: Person, source: Source }

// A report that `who` is marrying `partner`.
pub data News { who: Person, partner: Person }

// Whom someone is said to be marrying, and who said so.
pub data Hearsay { partner: Person, teller: Person }

pub data Mind {
  engagement: Engagement? = none,
  // Whom each of the others was marrying, when this person last heard. It may be out of date.
  heard: [Hearsay?; 5] = [none; 5],
}

pub type Minds { minds: [Mind; 5] }
  // Nobody expects to marry themselves, and the only word that engages anyone is their intended's,
  // or for a bystander yours.
  claim every person: Person {
    if @minds[Int(person)].engagement is some(engagement) {
      engagement.partner != person
        and (engagement.source == :heart
          or engagement.source == :word_of(engagement.partner)
          or (engagement.source == :word_of(:you) and person is :lodger | :widow))
    }
  }

pub fn Minds.new() -> Minds {
  claim every person: Person { result.of(person) == Mind {} }

  Minds { minds: [Mind {}; 5] }
}

pub fn Minds.of(self, person: Person) -> Mind { @minds[Int(person)] }

// Whom this person thinks they are marrying.
pub fn Minds.intended(self, person: Person) -> Person? { @of(person).engagement?.partner }

pub fn Minds.heard_of(self, person: Person, subject: Person) -> Hearsay? {
  @minds[Int(person)].heard[Int(subject)]
}

pub fn Minds.has_heard(self, person: Person, news: News) -> Bool {
  @heard_of(person, news.who)?.partner == news.partner
}

pub fn Minds.has_it_from(self, person: Person, teller: Person, news: News) -> Bool {
  @heard_of(person, news.who) == Hearsay { partner: news.partner, teller }
}

pub fn Minds.look_in_pan(edit self, house: House, viewer: Person) -> Sight {
  proved require house.room_of(viewer) == :kitchen
  claim result == house.sight()

  // Anyone who sees the heart takes it as a declaration from whoever is holding the lamp.
  claim if house.sight() is :heart(some(holder)) and holder != viewer {
    @of(viewer).engagement == Engagement { partner: holder, source: :heart }
  } else {
    @of(viewer) == old @of(viewer)
  }

  claim every other: Person {
    if other != viewer { @of(other) == old @of(other) }
  }

  sight = house.sight()
  if sight.declarer_for(viewer) is some(holder) {
    @minds[Int(viewer)].engagement = Engagement { partner: holder, source: :heart }
  }

  sight
}

pub type Reaction = unmoved | agrees | gives_up(Person)

fn reaction_to(news: News, speaker: Person, listener: Person, intended: Person?) -> Reaction {
  if news.partner == listener {
    // Anyone free is too polite to refuse, and for Robin you would break any engagement.
    is_willing = intended is none or (listener == :you and speaker == :sweetheart)
    is_credible = speaker == news.who or (speaker == :you and listener is :lodger | :widow)
    is_accepted = is_credible and intended != news.who
    return if is_willing and is_accepted { :agrees } else { :unmoved }
  }

  // You never give up on Robin, whatever you hear.
  if listener == :you and intended == :sweetheart { return :unmoved }
  partner = intended else return :unmoved
  if partner == news.who or partner == news.partner { :gives_up(partner) } else { :unmoved }
}

pub fn can_follow_speech(person: Person) -> Bool { person != :goat }

// The goat understands no speech, and nobody is told their own news.
pub spec fn takes_in(listener: Person, news: News) -> Bool {
  listener != :goat and listener != news.who
}

// Whether the news has `intended` marrying someone other than the listener.
pub spec fn is_news_of_rival(news: News, listener: Person, intended: Person) -> Bool {
  (news.who == intended and news.partner != listener)
    or (news.partner == intended and news.who != listener)
}

// Whether a free listener takes these words for an offer of marriage.
spec fn is_offer(news: News, speaker: Person, listener: Person) -> Bool {
  news.partner == listener
    and (news.who == speaker or (speaker == :you and listener is :lodger | :widow))
}

pub fn Minds.hear(
  edit self,
  house: House,
  speaker: Person,
  listener: Person,
  news: News,
) -> Reaction {
  proved require house.are_together(speaker, listener)
  claim every other: Person {
    if other != listener { @of(other) == old @of(other) }
  }

  // The listener learns what was said, and it replaces only what they had heard of the same person.
  claim if takes_in(listener, news) {
    @has_heard(listener, news)
  } else {
    @of(listener) == old @of(listener)
  }

  claim every subject: Person {
    if subject != news.who {
      @heard_of(listener, subject) == old @heard_of(listener, subject)
    }
  }

  // News heard again keeps its teller, unless its subject now tells it.
  claim if old @has_heard(listener, news) and speaker != news.who {
    @heard_of(listener, news.who) == old @heard_of(listener, news.who)
  } else if takes_in(listener, news) {
    @has_it_from(listener, speaker, news)
  }

  // The reaction that's returned, and so told in the story, is the change that was made.
  claim @of(listener).engagement == match result {
    :unmoved => old @of(listener).engagement
    :agrees => Engagement { partner: news.who, source: :word_of(speaker) }
    :gives_up(_) => none
  }

  // Anyone who is accepted while free goes along with it, and you always accept Robin.
  claim (result == :agrees)
    == (takes_in(listener, news)
      and is_offer(news, speaker, listener)
      and (old @intended(listener) is none
        or (listener == :you and speaker == :sweetheart and old @intended(:you) != :sweetheart)))

  // People give up just on hearing of a rival, but you never give up Robin.
  claim every partner: Person {
    (result == :gives_up(partner))
      == (takes_in(listener, news)
        and old @intended(listener) == partner
        and is_news_of_rival(news, listener, partner)
        and not (listener == :you and partner == :sweetheart))
  }

  if not can_follow_speech(listener) or listener == news.who { return :unmoved }
  reaction = reaction_to(news, speaker, listener, @intended(listener))
  keeps_teller = @has_heard(listener, news) and speaker != news.who
  edit mind = @minds[Int(listener)]
  if not keeps_teller {
    mind.heard[Int(news.who)] = Hearsay { partner: news.partner, teller: speaker }
  }

  match reaction {
    :unmoved => {}
    :agrees => mind.engagement = Engagement { partner: news.who, source: :word_of(speaker) }
    :gives_up(_) => mind.engagement = none
  }

  reaction
}

// The subject of the news tells the asker that it isn't so. Returns true if the asker gives them
// up.
pub fn Minds.hear_denial(edit self, house: House, asker: Person, subject: Person) -> Bool {
  proved require house.are_together(asker, subject)
  claim every other: Person {
    if other != asker { @of(other) == old @of(other) }
  }

  // The asker forgets that news, and no other.
  claim every who: Person {
    @heard_of(asker, who) == if who == subject { none } else { old @heard_of(asker, who) }
  }

  // An engagement ends only if it was to the subject, and on your word.
  claim result
    == (old @of(asker).engagement == Engagement { partner: subject, source: :word_of(:you) })
  claim @of(asker).engagement == if result { none } else { old @of(asker).engagement }

  edit mind = @minds[Int(asker)]
  mind.heard[Int(subject)] = none
  was_misled = mind.engagement == Engagement { partner: subject, source: :word_of(:you) }
  if was_misled { mind.engagement = none }
  was_misled
}

// Whether an explanation ends this person's engagement to `partner`.
pub spec fn is_explained_away(listener: Person, person: Person, partner: Person) -> Bool {
  if person == :you and partner == listener { return partner != :sweetheart }
  person == listener and person != :goat and not (person == :sweetheart and partner == :you)
}

// You tell the listener that it was all a trick of the light. They forget their engagement and any
// talk about you or from you, and you are released from them. You never explain away yourself and
// Robin.
pub fn Minds.explain(edit self, house: House, listener: Person) {
  proved require house.are_together(:you, listener)
  claim every other: Person {
    if other != listener and other != :you { @of(other) == old @of(other) }
  }

  // An explanation gives nobody a new idea.
  claim every person: Person {
    @of(person).engagement == old @of(person).engagement or @intended(person) is none
  }

  claim every person: Person, subject: Person {
    @heard_of(person, subject) is none
      or @heard_of(person, subject) == old @heard_of(person, subject)
  }

  // It ends the listener's engagement and yours to them, but none between you and Robin.
  claim every person: Person {
    if old @intended(person) is some(partner) {
      (@intended(person) is none) == is_explained_away(listener, person, partner)
    }
  }

  // The listener forgets all talk about you or from you, and nothing else is forgotten.
  claim every person: Person, news: News {
    if old @has_heard(person, news) {
      @has_heard(person, news)
        == not (person == listener
          and person != :goat
          and (news.who == :you or news.partner == :you or old @has_it_from(person, :you, news)))
    }
  }

  if listener != :sweetheart and @intended(:you) == listener {
    @minds[Int(Person.you)].engagement = none
  }

  if not can_follow_speech(listener) { return }
  is_true_love = listener == :sweetheart and @intended(listener) == :you
  edit mind = @minds[Int(listener)]
  if not is_true_love { mind.engagement = none }
  for edit hearsay in mind.heard {
    if hearsay?.partner == :you or hearsay?.teller == :you { hearsay = none }
  }

  mind.heard[Int(Person.you)] = none
}

// As much of the minds as can affect a later turn, with a number for each. Its digits are the
// person's engagement, and then what they've heard of each of the cast.
pub type Outlook = [Int; 5]

pub fn Minds.outlook(self) -> Outlook {
  var outlook = [0; 5]
  for person in Person.all {
    var number = engagement_digit(@minds[Int(person)].engagement)
    for subject in Person.all {
      number = number * hearsay_base + hearsay_digit(person, subject, @heard_of(person, subject))
    }

    outlook[Int(person)] = number
  }

  outlook
}

const cast_size = Person.all.size

// A belief is a partner and the grounds for it. Zero is left over, to mean no belief.
fn belief_digit(partner: Person, grounds: Size) -> Int {
  // Both can be read back, so no two beliefs share a digit.
  claim result > 0
  claim (result - 1) % cast_size == Int(partner) and (result - 1) / cast_size == grounds

  1 + Int(partner) + cast_size * grounds
}

// This digit comes first in its number, so it needn't be less than the base.
fn engagement_digit(engagement: Engagement?) -> Int {
  Engagement { partner, source } = engagement else return 0
  belief_digit(partner, if source is :word_of(speaker) { 1 + Int(speaker) } else { 0 })
}

// A teller makes a difference only by being you, or a suitor whose own word would start a
// courtship.
type TellerKind = anyone_else | you | suitor

// There's a digit for no hearsay, and one for each partner with each kind of teller.
const hearsay_base = 1 + cast_size * TellerKind.all.size

fn hearsay_digit(listener: Person, subject: Person, hearsay: Hearsay?) -> Int {
  // It never spills into the digit before it.
  claim 0 <= result < hearsay_base

  Hearsay { partner, teller } = hearsay else return 0
  is_from_suitor = teller == subject and partner == listener and listener != :you
  kind: TellerKind = if teller == :you {
    :you
  } else if is_from_suitor {
    :suitor
  } else {
    :anyone_else
  }

  belief_digit(partner, Int(kind))
}
