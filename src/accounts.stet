// Terms for the claims that a turn's events account for what it does. None of this runs.
// `start` is the evening as the turn began, and `events` is what has happened in it so far.
part of evening

pub spec fn is_stirred_in(events: [Event]) -> Bool {
  event = events.last() else return false
  event.deed == :disturbed_milk or is_stirred_in(events[..events.size - 1])
}

spec fn room_after(start: Evening, events: [Event], person: Person) -> Room {
  event = events.last() else return start.house.room_of(person)
  if event.actor == person and event.deed is :went(_, to) | :landed(to) { return to }
  room_after(start, events[..events.size - 1], person)
}

spec fn place_after(start: Evening, events: [Event], lamp: Lamp) -> Place {
  event = events.last() else return start.house.place_of(lamp)
  match event.deed {
    :took(moved, _) if moved == lamp => :held(event.actor)
    :gave(moved, holder) if moved == lamp => :held(holder)
    :put_down(moved) | :dropped(moved) if moved == lamp => :standing(event.room)
    else => place_after(start, events[..events.size - 1], lamp)
  }
}

spec fn is_in_kitchen_after(start: Evening, events: [Event], lamp: Lamp) -> Bool {
  match place_after(start, events, lamp) {
    :held(holder) => room_after(start, events, holder) == :kitchen
    :standing(room) => room == :kitchen
  }
}

spec fn sight_after(start: Evening, events: [Event]) -> Sight {
  if not is_still(start.house) or is_stirred_in(events) { return :moving_milk }
  has_brass = is_in_kitchen_after(start, events, :brass)
  has_tin = is_in_kitchen_after(start, events, :tin)
  if has_brass == has_tin {
    return if has_brass { :glare } else { :darkness }
  }

  place = place_after(start, events, if has_brass { :brass } else { :tin })
  :heart(if place is :held(holder) { holder } else { none })
}

spec fn engagement_after(start: Evening, events: [Event], person: Person) -> Engagement? {
  event = events.last() else return start.minds.of(person).engagement
  earlier = engagement_after(start, events[..events.size - 1], person)
  match event.deed {
    :looked(:heart(some(holder))) if event.actor == person and holder != person => Engagement {
      partner: holder,
      source: :heart,
    }
    :agreed(suitor) if event.actor == person => Engagement {
      partner: suitor,
      source: :word_of(suitor),
    }
    :believed(suitor) if event.actor == person => Engagement {
      partner: suitor,
      source: :word_of(:you),
    }
    :gave_up(_) if event.actor == person => none
    :explained(listener)
      if earlier is some(engagement)
        and minds.is_explained_away(listener, person, engagement.partner) => none
    else => earlier
  }
}

// What the event says to a listener in its room. To agree to a marriage is to say that you're
// marrying, and a murmur says nothing to anyone else.
spec fn news_in(event: Event, listener: Person) -> News? {
  match event.deed {
    :announced(partner, _) | :agreed(partner) => News { who: event.actor, partner }
    :gossiped(news) => news
    :murmured(news, to) if to == listener => news
    else => none
  }
}

// Whether the speaker has said this while the listener was in the same room.
spec fn has_said(
  start: Evening,
  events: [Event],
  speaker: Person,
  listener: Person,
  news: News,
) -> Bool {
  event = events.last() else return false
  earlier = events[..events.size - 1]
  has_said(start, earlier, speaker, listener, news)
    or (event.actor == speaker
      and speaker != listener
      and news_in(event, listener) == news
      and room_after(start, earlier, listener) == event.room)
}

// Only you and the widow pass on other people's news.
spec fn was_told(start: Evening, events: [Event], listener: Person, news: News) -> Bool {
  has_said(start, events, news.who, listener, news)
    or has_said(start, events, :widow, listener, news)
    or has_said(start, events, :you, listener, news)
}

spec fn has_deed(events: [Event], deed: Deed) -> Bool {
  event = events.last() else return false
  event.deed == deed or has_deed(events[..events.size - 1], deed)
}

// Whether the widow had this to tell when the turn began and has had no explanation, or has since
// had it at first hand or in a murmur. An explanation opens its turn, so whatever is said in the
// turn comes later.
spec fn is_fair_gossip(start: Evening, events: [Event], news: News) -> Bool {
  (start.gossip == news and not has_deed(events, :explained(:widow)))
    or has_deed(events, :murmured(news, :widow))
    or (news.partner == :you and has_said(start, events, news.who, :widow, news))
}

// Whether this person is engaged on your word, and has just had a denial from `partner`.
spec fn is_undeceived(start: Evening, events: [Event], person: Person, partner: Person) -> Bool {
  event = events.last() else return false
  event.actor == partner
    and event.deed == :denied(person)
    and engagement_after(start, events, person)?.source == :word_of(:you)
}

// Whether the event could come next.
spec fn can_follow(start: Evening, events: [Event], event: Event) -> Bool {
  event.room == room_after(start, events, event.actor) and match event.deed {
    :disturbed_milk => event.room == :kitchen
    :looked(sight) => event.room == :kitchen and sight == sight_after(start, events)
    :announced(partner, _) => engagement_after(start, events, event.actor)?.partner == partner
    :gossiped(news) => event.actor == :widow and is_fair_gossip(start, events, news)
    :agreed(suitor) =>
      has_said(start, events, suitor, event.actor, News { who: suitor, partner: event.actor })
    :gave_up(partner) => engagement_after(start, events, event.actor)?.partner == partner
      and (is_undeceived(start, events, event.actor, partner) or any news: News {
        was_told(start, events, event.actor, news)
          and minds.is_news_of_rival(news, event.actor, partner)
      })
    :murmured(news, listener) => events.is_empty()
      and event.actor == :you
      and room_after(start, events, listener) == event.room
      and not (listener == :sweetheart and news == News { who: :you, partner: :sweetheart })
    :believed(suitor) => event.actor is :lodger | :widow
      and has_deed(events, :murmured(News { who: suitor, partner: event.actor }, event.actor))
    :denied(asker) => room_after(start, events, asker) == event.room
    :explained(listener) => events.is_empty()
      and event.actor == :you
      and room_after(start, events, listener) == event.room
    else => true
  }
}

spec fn are_possible(start: Evening, events: [Event]) -> Bool {
  event = events.last() else return true
  earlier = events[..events.size - 1]
  are_possible(start, earlier) and can_follow(start, earlier, event)
}

spec fn is_milk_accounted_for(start: Evening, now: Evening) -> Bool {
  now.house.heat == start.house.heat
    and turns_to_settle(now.house)
      == (if is_stirred_in(now.events) { 2 } else { turns_to_settle(start.house) })
}

spec fn are_places_accounted_for(start: Evening, now: Evening) -> Bool {
  (every person: Person {
    now.house.room_of(person) == room_after(start, now.events, person)
  })
    and every lamp: Lamp {
      now.house.place_of(lamp) == place_after(start, now.events, lamp)
    }
}

spec fn are_engagements_accounted_for(start: Evening, now: Evening) -> Bool {
  every person: Person {
    now.minds.of(person).engagement == engagement_after(start, now.events, person)
  }
}

spec fn is_hearsay_accounted_for(start: Evening, now: Evening) -> Bool {
  (every person: Person, who: Person {
    if now.minds.heard_of(person, who) is some(heard) {
      start.minds.heard_of(person, who) == heard
        or has_said(start, now.events, heard.teller, person, News { who, partner: heard.partner })
    }
  }) and (if now.gossip is some(news) { is_fair_gossip(start, now.events, news) })
}

// Holds all through a turn, until the milk warms at its end.
spec fn is_accounted_for(start: Evening, now: Evening) -> Bool {
  are_possible(start, now.events)
    and is_milk_accounted_for(start, now)
    and are_places_accounted_for(start, now)
    and are_engagements_accounted_for(start, now)
    and is_hearsay_accounted_for(start, now)
}

// What each part of a turn claims, however the turn began.
spec fn keeps_account(before: Evening, now: Evening) -> Bool {
  every start: Evening {
    if is_accounted_for(start, before) { is_accounted_for(start, now) }
  }
}

// Whether the events have the speaker saying this to everyone who is now in the room.
spec fn has_said_to_room(start: Evening, now: Evening, speaker: Person, news: News) -> Bool {
  every listener: Person {
    if listener != speaker and now.house.are_together(speaker, listener) {
      has_said(start, now.events, speaker, listener, news)
    }
  }
}

// Telling a room keeps the account only if the speech is in the events already. An agreement is a
// speech too, which the room has yet to hear.
spec fn keeps_account_of_speech(
  before: Evening,
  now: Evening,
  speaker: Person,
  news: News,
  has_agreed: Bool,
) -> Bool {
  every start: Evening {
    if is_accounted_for(start, before) and has_said_to_room(start, before, speaker, news) {
      is_accounted_for(start, now)
        and has_said_to_room(start, now, speaker, news)
        and (if has_agreed {
          has_said_to_room(start, now, news.partner, News { who: news.partner, partner: speaker })
        })
    }
  }
}

spec fn are_sweethearts(one: Person, other: Person) -> Bool {
  (one == :you and other == :sweetheart) or (one == :sweetheart and other == :you)
}

spec fn has_either_sweetheart_fallen(evening: Evening) -> Bool {
  evening.minds.intended(:you) == :sweetheart or evening.minds.intended(:sweetheart) == :you
}

// Whether you or Robin see the other's heart.
spec fn is_true_heart_seen_in(events: [Event]) -> Bool {
  event = events.last() else return false
  (event.deed is :looked(:heart(some(holder))) and are_sweethearts(event.actor, holder))
    or is_true_heart_seen_in(events[..events.size - 1])
}

// Whether `one` neither expects to marry `other`, nor has said so to them.
spec fn is_uncommitted(start: Evening, events: [Event], one: Person, other: Person) -> Bool {
  engagement_after(start, events, one)?.partner != other
    and not has_said(start, events, one, other, News { who: one, partner: other })
}

proof fn words_are_not_enough(start: Evening, events: [Event]) {
  claim if are_possible(start, events)
      and not has_either_sweetheart_fallen(start)
      and not is_true_heart_seen_in(events) {
    is_uncommitted(start, events, :you, :sweetheart)
      and is_uncommitted(start, events, :sweetheart, :you)
  }

  if not events.is_empty() { words_are_not_enough(start, events[..events.size - 1]) }
}
