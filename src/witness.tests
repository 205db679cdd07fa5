// A witness to an evening, who knows only the rules and the events of each turn.
import ./cast { Lamp, Person, Room }
import ./evening { Evening }
import ./events { Deed, Event, Excuse }
import ./house { Sight }
import ./minds { Engagement, News }

pub type Witness {
  rooms: Map<Person, Room>,
  holders: Map<Lamp, Person> = Map.of_pairs([(Lamp.brass, Person.you)]),
  // Where each lamp was last let go of.
  shelves: Map<Lamp, Room> = Map.of_pairs([(Lamp.tin, Room.scullery)]),
  pub readonly turn: Int = 1,
  last_stirred: Int = -9,
  engagements: Map<Person, Engagement> = Map(),
  // For each pair (listener, who), whom the listener last heard that `who` was marrying.
  heard: Map<(Person, Person), Person> = Map(),
  // For each of those pairs, whom the listener has it from.
  tellers: Map<(Person, Person), Person> = Map(),
  // What the widow means to tell Robin.
  gossip: News? = none,
  // The pairs (speaker, listener) in which the speaker has told of their own engagement, since
  // they last saw a heart or took your word for one.
  told: Set<(Person, Person)> = Set(),
  // The last turn that each will spend where they were put.
  stays_until: Map<Person, Int> = Map(),
  huffy: Set<Person> = Set(),
  // Whether you or Robin have seen the other's heart.
  is_true_heart_seen: Bool = false,
  robin_busy_until: Int,
  // What the rules say has to happen next, in answer to the latest deed.
  owed: List<(Person, Deed)> = [],
}

pub fn Witness.new(robin_busy_until: Int) -> Witness {
  rooms: List<(Person, Room)> = [
    (:you, :kitchen),
    (:lodger, :parlour),
    (:widow, :scullery),
    (:goat, :scullery),
    (:sweetheart, :parlour),
  ]
  Witness { rooms: Map.of_pairs(rooms), robin_busy_until }
}

fn Witness.room_of_lamp(self, lamp: Lamp) -> Room {
  if @holders.get(lamp) is some(holder) { @rooms[holder] } else { @shelves[lamp] }
}

fn Witness.sight(self) -> Sight {
  if @turn <= @last_stirred + 1 or @turn > 17 { return :moving_milk }
  match Lamp.all.filter(lamp => @room_of_lamp(lamp) == :kitchen) {
    [] => :darkness
    [lamp] => :heart(@holders.get(lamp))
    else => :glare
  }
}

fn Witness.intended(self, person: Person) -> Person? { @engagements.get(person)?.partner }

fn Witness.company_of(self, person: Person) -> List<Person> {
  Person.all.filter(other => other != person and @rooms[other] == @rooms[person])
}

fn Witness.is_robin_sulking(self) -> Bool {
  @intended(:sweetheart) is none
    and @heard.any(
      ((listener, who), partner) => listener == :sweetheart
        and ((who == :you and partner != :sweetheart) or partner == :you)
    )
}

fn Witness.is_courting(self, person: Person) -> Bool {
  @intended(person) is some(partner)
    and partner != :you
    and @heard.get((person, partner)) == person
    and @tellers[(person, partner)] == partner
}

fn Witness.excuse(self, person: Person) -> Excuse? {
  match person {
    _ if @huffy.has(person) => :huffy
    :goat if @rooms[:goat] != @rooms[:you] => :is_a_goat
    _ if @is_courting(person) => :courting
    :sweetheart if @is_robin_sulking() => :sulking
    :sweetheart if @turn <= @robin_busy_until => :busy
    else => none
  }
}

fn Witness.announcement(self, speaker: Person, partner: Person) -> Deed {
  is_first_time = speaker == :you or not @told.has((speaker, partner))
  :announced(partner, is_acceptance: is_first_time and @rooms[partner] == @rooms[speaker])
}

fn Witness.go_or_do(self, person: Person, room: Room, deed: Deed) -> Deed {
  if @rooms[person] == room { deed } else { :went(@rooms[person], room) }
}

fn Witness.is_from_you(self, listener: Person, subject: Person) -> Bool {
  @heard.has((listener, subject)) and @tellers[(listener, subject)] == :you
}

// What this person has to do with their turn, or none if they're left to their habit.
fn Witness.duty(self, person: Person) -> Deed? {
  for subject in @company_of(person) {
    if subject is not :you | :goat and @is_from_you(person, subject) { return :questioned(subject) }
  }

  has_new_audience = person != :goat
    and @company_of(person).any(other => other != :goat and not @told.has((person, other)))
  if @intended(person) is some(partner) and has_new_audience {
    return @announcement(person, partner)
  }

  if @turn <= (@stays_until.get(person) else 0) { return :idled(:obliging) }
  if @is_courting(person) { return @go_or_do(person, :scullery, :idled(:courting)) }
  if @intended(person) is some(partner) {
    return @go_or_do(person, @rooms[partner], :idled(:doting(partner)))
  }

  match person {
    :sweetheart if @is_robin_sulking() => @go_or_do(person, :parlour, :idled(:sulking))
    :widow if @gossip is some(news) => @go_or_do(person, @rooms[:sweetheart], :gossiped(news))
    else => none
  }
}

fn Witness.follow_request(edit self, person: Person, room: Room) {
  if @excuse(person) is some(excuse) { return @owed.push((person, :declined(excuse))) }
  @owed.push((person, :went(@rooms[person], room)))
  @stays_until[person] = if person == :sweetheart { @turn + 1 } else { @turn }
}

fn Witness.crowd_round_pan(edit self) {
  expect @rooms[:you] == :kitchen
  for person in @company_of(:you) {
    @owed.push((person, :looked(@sight())))
    if @sight() is :heart(_) {
      @stays_until[person] = max(@stays_until.get(person) else 0, @turn)
    }
  }
}

// Works out who hears this, and what each of them has to make of it.
fn Witness.follow_speech(edit self, speaker: Person, news: News) {
  for listener in @company_of(speaker) {
    if speaker == news.who { @told.add((speaker, listener)) }
    if listener == :goat or listener == news.who { continue }
    was_sulking = @is_robin_sulking()
    @note(speaker, listener, news)
    @react(speaker, listener, news)
    if @is_robin_sulking() and not was_sulking { @owed.push((:sweetheart, :took_offence)) }
    if listener == :widow and news.partner == :you and @rooms[:sweetheart] != @rooms[:widow] {
      @gossip = news
    }
  }

  // Agreeing is done aloud.
  if @owed.has((news.partner, :agreed(speaker))) {
    @follow_speech(news.partner, News { who: news.partner, partner: speaker })
  }
}

fn Witness.note(edit self, speaker: Person, listener: Person, news: News) {
  pair = (listener, news.who)
  if @heard.get(pair) != news.partner or speaker == news.who { @tellers[pair] = speaker }
  @heard[pair] = news.partner
}

fn Witness.react(edit self, speaker: Person, listener: Person, news: News) {
  intended = @intended(listener)
  if listener == :you and intended == :sweetheart { return }
  if news == News { who: speaker, partner: listener } {
    if intended is none or (listener == :you and speaker == :sweetheart) {
      @engagements[listener] = Engagement { partner: speaker, source: :word_of(speaker) }
      @owed.push((listener, :agreed(speaker)))
    }
  } else if intended is some(partner)
      and news.partner != listener
      and (partner == news.who or partner == news.partner) {
    _ = @engagements.swap_remove(listener)
    @owed.push((listener, :gave_up(partner)))
  }
}

fn Witness.follow_murmur(edit self, listener: Person, news: News) {
  expect @company_of(:you).has(listener) and listener != :goat and not @huffy.has(listener)
  expect news.who != listener and news.who != news.partner
  was_sulking = @is_robin_sulking()
  @note(:you, listener, news)
  if news.partner != listener {
    @react(:you, listener, news)
  } else if listener == :sweetheart {
    expect news.who != :you
  } else if @intended(listener) is none {
    @engagements[listener] = Engagement { partner: news.who, source: :word_of(:you) }
    @told.retain(((speaker, _)) => speaker != listener)
    @owed.push((listener, :believed(news.who)))
  }

  if @is_robin_sulking() and not was_sulking { @owed.push((:sweetheart, :took_offence)) }
  if listener == :widow { @gossip = news }
}

fn Witness.follow_question(edit self, asker: Person, subject: Person) {
  partner = @heard[(asker, subject)]
  reply: Deed = if @intended(subject) == partner {
    @announcement(subject, partner)
  } else {
    :denied(asker)
  }

  @owed.push((subject, reply))
}

fn Witness.follow_denial(edit self, asker: Person, subject: Person) {
  partner = @heard.swap_remove((asker, subject)) else panic("there was nothing to deny")
  if asker == :widow and @gossip == News { who: subject, partner } { @gossip = none }
  @huffy.add(asker)
  if @intended(asker) == subject and @engagements[asker].source == :word_of(:you) {
    _ = @engagements.swap_remove(asker)
    @owed.push((asker, :gave_up(subject)))
  }
}

fn Witness.follow_explanation(edit self, listener: Person) {
  if listener != :sweetheart and @intended(:you) == listener { _ = @engagements.swap_remove(:you) }
  if listener == :goat { return }
  if listener == :widow { @gossip = none }
  if listener != :sweetheart or @intended(listener) != :you {
    _ = @engagements.swap_remove(listener)
  }

  _ = @huffy.swap_remove(listener)
  for subject in Person.all {
    if @is_from_you(listener, subject) { _ = @heard.swap_remove((listener, subject)) }
  }

  @heard.retain(((person, who), partner) => person != listener or (who != :you and partner != :you))
}

fn Witness.watch(edit self, event: Event) {
  actor = event.actor
  here = @rooms[actor]
  expect event.room == here
  match event.deed {
    :went(from, to) => {
      expect from == here and to != here
      @rooms[actor] = to
    }
    :landed(room) => @rooms[actor] = room
    :took(lamp, from) => {
      expect @room_of_lamp(lamp) == here and from == @holders.get(lamp) and from != actor
      @holders[lamp] = actor
    }
    :gave(lamp, person) => {
      expect @holders[lamp] == actor and @rooms[person] == here
      @holders[lamp] = person
    }
    :put_down(lamp) | :dropped(lamp) => {
      expect @holders.swap_remove(lamp) == actor
      @shelves[lamp] = here
    }
    :disturbed_milk => {
      expect here == :kitchen
      @last_stirred = @turn
    }
    :looked(sight) => {
      expect here == :kitchen and sight == @sight()
      if sight is :heart(some(holder)) and holder != actor {
        @engagements[actor] = Engagement { partner: holder, source: :heart }
        @told.retain(((speaker, _)) => speaker != actor)
        if actor is :you | :sweetheart and holder is :you | :sweetheart {
          @is_true_heart_seen = true
        }
      }

      if actor == :you { @crowd_round_pan() }
    }
    :pointed_at_pan => @crowd_round_pan()
    :asked(person, room) => @follow_request(person, room)
    :announced(partner, _) => {
      expect @intended(actor) == partner and actor != :goat
      @follow_speech(actor, News { who: actor, partner })
    }
    :gossiped(news) => {
      expect actor == :widow and @gossip.take() == news and @rooms[:sweetheart] == here
      @follow_speech(actor, news)
    }
    :murmured(news, listener) => @follow_murmur(listener, news)
    :questioned(subject) => @follow_question(actor, subject)
    :denied(asker) => @follow_denial(asker, actor)
    :explained(listener) => {
      expect @rooms[listener] == here
      @follow_explanation(listener)
    }
    :butted(victim) => {
      expect actor == :goat and here == :kitchen and @company_of(actor).has(victim)
      for lamp in Lamp.all {
        if @holders.get(lamp) == victim { @owed.push((victim, :dropped(lamp))) }
      }

      @owed.push((victim, :landed(:scullery)))
    }
    :agreed(_)
      | :believed(_)
      | :gave_up(_)
      | :took_offence
      | :declined(_)
      | :idled(_)
      | :waited => {}
  }
}

// Takes one person's deed from the front of the events, and then all that has to follow from it.
fn Witness.watch_move(edit self, edit events: List<Event>, person: Person, duty: Deed?) {
  event = events.remove(0)
  expect event.actor == person
  if duty is some(deed) {
    expect event.deed == deed
  } else if person == :you {
    expect event.deed is :went(_, _)
      | :took(_, _)
      | :put_down(_)
      | :gave(_, _)
      | :disturbed_milk
      | :looked(_)
      | :pointed_at_pan
      | :asked(_, _)
      | :explained(_)
      | :murmured(_, _)
      | :waited
  } else {
    expect event.deed is :went(_, _)
      | :took(_, _)
      | :put_down(_)
      | :disturbed_milk
      | :looked(_)
      | :butted(_)
      | :idled(:pottering(_))
  }

  @watch(event)
  while not @owed.is_empty() {
    consequence = events.remove(0)
    expect (consequence.actor, consequence.deed) == @owed.remove(0)
    @watch(consequence)
  }
}

pub fn Witness.check_turn(edit self, after: Evening) {
  var events = copy after.events
  is_smitten = events[0].deed is :looked(:heart(some(holder))) and holder != :you
  @watch_move(edit events, :you, none)
  for person in [Person.lodger, :widow, :goat, :sweetheart] {
    @watch_move(edit events, person, @duty(person))
  }

  if is_smitten and @intended(:you) is some(partner) {
    @watch_move(edit events, :you, @announcement(:you, partner))
  }

  expect events == []
  for person in Person.all {
    mind = after.minds.of(person)
    expect after.house.room_of(person) == @rooms[person]
    expect mind.engagement == @engagements.get(person)
    for who in Person.all {
      expect mind.heard[Int(who)]?.partner == @heard.get((person, who))
      if mind.heard[Int(who)] is some(heard) { expect heard.teller == @tellers[(person, who)] }
    }
  }

  expect @is_true_heart_seen or not after.is_happy()
  expect after.house.heat == @turn
  @turn += 1
  expect after.house.sight() == @sight()
}

fn Witness.contents(self, room: Room) -> Text {
  var names = List<Text>()
  for person in Person.all.filter(person => @rooms[person] == room) {
    var notes = Lamp.all.filter(lamp => @holders.get(lamp) == person).map(lamp => "{lamp.title}")
    if person != :you and person != :goat and @excuse(person) is some(excuse) {
      notes.push(excuse.name)
    }

    names.push(if notes.is_empty() { person.title } else { "{person.title} ({notes.join(", ")})" })
  }

  for lamp in Lamp.all {
    if not @holders.has(lamp) and @shelves[lamp] == room { names.push("the {lamp.title}") }
  }

  if names.is_empty() { "-" } else { names.join(", ") }
}

// Checks the rows for the rooms, the milk and the pan, however they're wrapped.
pub fn Witness.check_status(self, rows: [Text]) {
  printed = rows.join(" ").words().list().join(" ")
  (rooms, some(stove)) = printed.cut_text(" milk ") else panic("the milk has no row")
  expect rooms == Room.all.map(room => "{room} {@contents(room)}").join(" ")

  (warmth, some(rest)) = stove.cut_text("; ") else panic("the milk has no countdown")
  expect (warmth == "simmering") == (@turn > 17)
  simmers = if @turn > 17 { "" } else { "simmers in {18 - @turn}, " }
  boils = if @turn == 20 { "boils in 1 turn" } else { "boils in {21 - @turn} turns" }
  pan = match @sight() {
    :heart(holder) => "a heart, from {holder?.title else "nobody"}"
    :moving_milk => "no heart: the milk is moving"
    :darkness => "no heart: no lamp in the kitchen"
    :glare => "no heart: two lamps in the kitchen"
  }

  expect rest == "{simmers}{boils} pan {pan}"
}

pub fn Witness.check_engagements(self, printed: [Text]) {
  expect printed.size == Person.all.size
  for at, person in Person.all {
    subject = if person == :you { "you expect" } else { "{person.title} expects" }
    ending = match @engagements.get(person) {
      some(Engagement { partner, source: :heart }) => "{partner.title}, having seen it in the milk"
      some(Engagement { partner, source: :word_of(speaker) }) =>
        "{partner.title}, having been told so by {speaker.title}"
      none => "nobody"
    }

    expect printed[at].lower_ascii() == "{subject} to marry {ending}.".lower_ascii()
  }
}

// Checks what's printed when you ask this person for news.
pub fn Witness.check_news(self, person: Person, printed: [Text]) {
  name = if person == :goat { "The goat" } else { person.title }
  expected: List<Text> = match person {
    _ if @rooms[person] != @rooms[:you] => ["{name} isn't in this room."]
    :goat => ["The goat is above gossip."]
    _ if @huffy.has(person) => ["{name} isn't speaking to you. You had better explain."]
    _ if not Person.all.any(who => @heard.has((person, who))) => ["{name} has heard nothing."]
    else => Person.all.filter_map(who => @news_line(person, who))
  }

  expect printed == expected
}

fn Witness.news_line(self, person: Person, who: Person) -> Text? {
  subject: Text = if who == :you { "you are" } else { "{who.title} is" }
  partner = match (person, try @heard.get((person, who))) {
    (:lodger, :lodger) => "him"
    (:widow, :widow) => "her"
    (_, other) => other.title
  }

  "{person.title} has it from {@tellers[(person, who)].title} that {subject} marrying {partner}."
}

pub table Curtain | words: Str {
  happy           | "You and Robin are engaged, on purpose."
  crowded         | "It will be a crowded church."
  boiled          | "So much for tonight."
  early           | "There will be other evenings."
}

// How the evening would end, if it ended now.
pub fn Witness.curtain(self) -> Curtain {
  if @intended(:you) != :sweetheart or @intended(:sweetheart) != :you {
    return if @turn > 20 { :boiled } else { :early }
  }

  has_rival = [Person.lodger, :widow].any(rival => @intended(rival) is some(:you | :sweetheart))
  if has_rival { :crowded } else { :happy }
}

pub fn Witness.is_evening_over(self) -> Bool { @turn > 20 or @curtain() == :happy }

pub fn Witness.check_closing(self, printed: [Text]) {
  [curtain, "", ..] = printed else panic("the closing lines have no curtain line")
  expect Curtain.all.filter(kind => curtain.contains(kind.words)) == [@curtain()]
  @check_engagements(printed[2..])
}
