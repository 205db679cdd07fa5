// A witness to an evening, who knows only the rules and the events of each turn.
import ./cast { Lamp, Person, Room }
import ./evening { Evening }
import ./events { Deed, Event }
import ./minds { Engagement, News }

pub type Witness {
  rooms: Map<Person, Room>,
  holders: Map<Lamp, Person> = Map.of_pairs([(Lamp.brass, Person.you)]),
  // Where each lamp was last let go of.
  shelves: Map<Lamp, Room> = Map.of_pairs([(Lamp.tin, Room.scullery)]),
  pub readonly turn: Int = 1,
  last_stirred: Int = -9,
  engagements: Map<Person, Engagement> = Map(),
  // For each pair (listener, who), whom the listener last heard that `who` was marrying.
  heard: Map<(Person, Person), Person> = Map(),
  // What the widow means to tell Robin.
  gossip: News? = none,
  // What the rules say has to happen next, in answer to the latest deed.
  owed: List<(Person, Deed)> = [],
}

pub fn Witness.new() -> Witness {
  rooms: List<(Person, Room)> = [
    (:you, :kitchen),
    (:lodger, :parlour),
    (:widow, :scullery),
    (:goat, :scullery),
    (:sweetheart, :parlour),
  ]
  Witness { rooms: Map.of_pairs(rooms) }
}

fn Witness.room_of_lamp(self, lamp: Lamp) -> Room {
  if @holders.get(lamp) is some(holder) { @rooms[holder] } else { @shelves[lamp] }
}

// Returns the lamp that is making a heart, if one is.
fn Witness.heart(self) -> Lamp? {
  is_still = @turn > @last_stirred + 1 and @turn <= 17
  beside = Lamp.all.filter(lamp => @room_of_lamp(lamp) == :kitchen)
  if is_still and beside.size == 1 { beside[0] } else { none }
}

fn Witness.intended(self, person: Person) -> Person? { @engagements.get(person)?.partner }

fn Witness.company_of(self, person: Person) -> List<Person> {
  Person.all.filter(other => other != person and @rooms[other] == @rooms[person])
}

fn Witness.is_robin_sulking(self) -> Bool {
  @intended(:sweetheart) is none
    and @heard.any(
      ((listener, who), partner) => listener == :sweetheart
        and ((who == :you and partner != :sweetheart) or partner == :you)
    )
}

// Works out who hears this, and what each of them has to make of it.
fn Witness.follow_speech(edit self, speaker: Person, news: News) {
  for listener in @company_of(speaker) {
    if listener == :goat or listener == news.who { continue }
    was_sulking = @is_robin_sulking()
    @heard[(listener, news.who)] = news.partner
    @react(speaker, listener, news)
    if @is_robin_sulking() and not was_sulking { @owed.push((:sweetheart, :took_offence)) }
    if listener == :widow and news.partner == :you and @rooms[:sweetheart] != @rooms[:widow] {
      @gossip = news
    }
  }

  // Agreeing is done aloud.
  if @owed.has((news.partner, :agreed(speaker))) {
    @follow_speech(news.partner, News { who: news.partner, partner: speaker })
  }
}

fn Witness.react(edit self, speaker: Person, listener: Person, news: News) {
  intended = @intended(listener)
  if listener == :you and intended == :sweetheart { return }
  if news == News { who: speaker, partner: listener } {
    if intended is none or (listener == :you and speaker == :sweetheart) {
      @engagements[listener] = Engagement { partner: speaker, source: :word_of(speaker) }
      @owed.push((listener, :agreed(speaker)))
    }
  } else if intended is some(partner)
      and news.partner != listener
      and (partner == news.who or partner == news.partner) {
    _ = @engagements.swap_remove(listener)
    @owed.push((listener, :gave_up(partner)))
  }
}

fn Witness.follow_explanation(edit self, listener: Person) {
  if listener != :sweetheart and @intended(:you) == listener { _ = @engagements.swap_remove(:you) }
  if listener == :goat { return }
  if listener != :sweetheart or @intended(listener) != :you {
    _ = @engagements.swap_remove(listener)
  }

  @heard.retain(((person, who), partner) => person != listener or (who != :you and partner != :you))
}

fn Witness.watch(edit self, event: Event) {
  actor = event.actor
  here = @rooms[actor]
  expect event.room == here
  is_owed = not @owed.is_empty()
  if is_owed { expect @owed.remove(0) == (actor, event.deed) }
  match event.deed {
    :went(_, to) | :landed(to) => @rooms[actor] = to
    :took(lamp, _) => {
      expect @room_of_lamp(lamp) == here
      @holders[lamp] = actor
    }
    :gave(lamp, person) => {
      expect @holders[lamp] == actor and @rooms[person] == here
      @holders[lamp] = person
    }
    :put_down(lamp) | :dropped(lamp) => {
      expect @holders.swap_remove(lamp) == actor
      @shelves[lamp] = here
    }
    :disturbed_milk => {
      expect here == :kitchen
      @last_stirred = @turn
    }
    :looked(sight) => {
      expect here == :kitchen and (sight is :heart(_)) == (@heart() is not none)
      if @heart() is some(lamp) and @holders.get(lamp) is some(holder) and holder != actor {
        @engagements[actor] = Engagement { partner: holder, source: :heart }
      }
    }
    :announced(partner, _) => {
      expect @intended(actor) == partner and actor != :goat
      @follow_speech(actor, News { who: actor, partner })
    }
    :gossiped(news) => {
      expect actor == :widow and @gossip.take() == news and @rooms[:sweetheart] == here
      @follow_speech(actor, news)
    }
    :agreed(_) | :gave_up(_) | :took_offence => expect is_owed
    :explained(listener) => {
      expect @rooms[listener] == here
      @follow_explanation(listener)
    }
    :butted(victim) => expect @rooms[victim] == here
    :pointed_at_pan | :asked(_, _) | :declined(_) | :idled(_) | :waited => {}
  }
}

pub fn Witness.check_turn(edit self, after: Evening) {
  for event in after.events { @watch(event) }
  expect @owed == []
  for person in Person.all {
    mind = after.minds.of(person)
    expect after.house.room_of(person) == @rooms[person]
    expect mind.engagement == @engagements.get(person)
    for who in Person.all { expect mind.heard[Int(who)] == @heard.get((person, who)) }
  }

  expect after.house.heat == @turn
  @turn += 1
  expect (after.house.sight() is :heart(_)) == (@heart() is not none)
}

pub fn Witness.check_engagements(self, printed: [Text]) {
  expect printed.size == Person.all.size
  for at, person in Person.all {
    subject = if person == :you { "you expect" } else { "{person.title} expects" }
    ending = match @engagements.get(person) {
      some(Engagement { partner, source: :heart }) => "{partner.title}, having seen it in the milk"
      some(Engagement { partner, source: :word_of(speaker) }) =>
        "{partner.title}, having been told so by {speaker.title}"
      none => "nobody"
    }

    expect printed[at].lower_ascii() == "{subject} to marry {ending}.".lower_ascii()
  }
}

pub table Curtain | words: Str {
  happy           | "You and Robin are engaged, on purpose."
  crowded         | "It will be a crowded church."
  boiled          | "So much for tonight."
  early           | "There will be other evenings."
}

// How the evening would end, if it ended now.
pub fn Witness.curtain(self) -> Curtain {
  if @intended(:you) != :sweetheart or @intended(:sweetheart) != :you {
    return if @turn > 20 { :boiled } else { :early }
  }

  has_rival = [Person.lodger, :widow].any(rival => @intended(rival) is some(:you | :sweetheart))
  if has_rival { :crowded } else { :happy }
}

pub fn Witness.is_evening_over(self) -> Bool { @turn > 20 or @curtain() == :happy }

pub fn Witness.check_closing(self, printed: [Text]) {
  [curtain, "", ..] = printed else panic("the closing lines have no curtain line")
  expect Curtain.all.filter(kind => curtain.contains(kind.words)) == [@curtain()]
  @check_engagements(printed[2..])
}
