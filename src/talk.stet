// How an engagement gets about, and what people do about it.
part of evening

// Whoever has just seen the heart tells everyone they meet, once.
fn Evening.has_news_to_break(self, person: Person) -> Bool {
  minds.can_follow_speech(person)
    and @company_of(person)
      .any(other => minds.can_follow_speech(other) and not @role(person).has_told[Int(other)])
}

// A couple who have had it from each other's lips want only the scullery. You have milk on.
fn Evening.is_courting(self, person: Person) -> Bool {
  partner = @minds.intended(person) else return false
  partner != :you and @minds.has_it_from(person, partner, News { who: partner, partner: person })
}

// Robin sulks from hearing that you are marrying someone else, until you explain.
pub fn Evening.is_robin_sulking(self) -> Bool {
  @minds.intended(:sweetheart) is none
    and [Person.lodger, :widow, :goat].any(
      rival => @minds.has_heard(:sweetheart, News { who: rival, partner: :you })
        or @minds.has_heard(:sweetheart, News { who: :you, partner: rival })
    )
}

// Returns what this person's conclusions drive them to do, which comes before any habit.
fn Evening.preoccupation(self, person: Person) -> Intention? {
  if @minds.intended(person) is some(partner) {
    if @is_courting(person) { return @in_room(person, :scullery, :idle(:courting)) }
    return @in_room(person, @house.room_of(partner), :idle(:doting(partner)))
  }

  if person == :sweetheart and @is_robin_sulking() {
    return @in_room(person, :parlour, :idle(:sulking))
  }

  if person == :widow and @gossip is some(news) {
    return @in_room(person, @house.room_of(:sweetheart), :pass_on(news))
  }

  none
}

fn Evening.announce(edit self, speaker: Person, partner: Person) {
  proved require @minds.intended(speaker) == partner
  claim keeps_account(old self, self)

  news = News { who: speaker, partner }
  is_old_news = speaker != :you and @role(speaker).has_told[Int(partner)]
  is_acceptance = @house.are_together(speaker, partner) and not is_old_news
  @record(speaker, :announced(partner, is_acceptance))
  if @tell_room(speaker, news) {
    _ = @tell_room(partner, News { who: partner, partner: speaker })
  }
}

fn Evening.pass_on_gossip(edit self, news: News) {
  proved require @gossip == news
  claim keeps_account(old self, self)

  @record(:widow, :gossiped(news))
  _ = @tell_room(:widow, news)
  @gossip = none
}

fn Evening.murmur(edit self, news: News, listener: Person) {
  proved require @refusal(:murmur(news, listener)) is none and @events.is_empty()
  claim keeps_account(old self, self)

  @record(:you, :murmured(news, listener))
  if @tell(:you, listener, news, assent: :believed(news.who)) {
    @role(listener).has_told = nobody_told
  }

  if listener == :widow { @gossip = news }
}

// Returns news that this person has from you, if its subject is here to be asked.
fn Evening.rumour_to_check(self, person: Person) -> News? {
  for who in [Person.lodger, :widow, :sweetheart] {
    heard = @minds.heard_of(person, who) else continue
    if heard.teller == :you and @house.are_together(person, who) {
      return News { who, partner: heard.partner }
    }
  }

  none
}

fn Evening.question(edit self, asker: Person, rumour: News) {
  proved require @house.are_together(asker, rumour.who)
  claim keeps_account(old self, self)

  @record(asker, :questioned(rumour.who))
  if @minds.intended(rumour.who) == rumour.partner { return @announce(rumour.who, rumour.partner) }
  @record(rumour.who, :denied(asker))
  if @minds.hear_denial(@house, asker, rumour.who) { @record(asker, :gave_up(rumour.who)) }
  if asker == :widow and @gossip == rumour { @gossip = none }
  @role(asker).is_huffy = true
}

// Returns true if the news was an acceptance, and its victim went along with it.
fn Evening.tell_room(edit self, speaker: Person, news: News) -> Bool {
  proved require speaker == news.who or speaker == :widow
  claim keeps_account_of_speech(old self, self, speaker, news, result)

  var has_agreed = false
  for listener in Person.all {
    invariant keeps_account_of_speech(old self, self, speaker, news, has_agreed)

    if listener == speaker or not @house.are_together(speaker, listener) { continue }
    if @tell(speaker, listener, news, assent: :agreed(speaker)) { has_agreed = true }
    if speaker == news.who and speaker != :you { @role(speaker).has_told[Int(listener)] = true }
    if listener == :widow
        and news.partner == :you
        and not @house.are_together(:widow, :sweetheart) {
      @gossip = news
    }
  }

  has_agreed
}

// Has one listener hear the news, and records what they make of it. Returns true if it engages
// them, which is recorded as `assent`.
fn Evening.tell(edit self, speaker: Person, listener: Person, news: News, assent: Deed) -> Bool {
  proved require @house.are_together(speaker, listener)

  was_sulking = @is_robin_sulking()
  reaction = @minds.hear(@house, speaker, listener, news)
  match reaction {
    :unmoved => {}
    :agrees => @record(listener, assent)
    :gives_up(partner) => @record(listener, :gave_up(partner))
  }

  if @is_robin_sulking() and not was_sulking { @record(listener, :took_offence) }
  reaction == :agrees
}
