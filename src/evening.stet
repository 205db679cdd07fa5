// An evening in progress, and what you can do in a turn of it.
part accounts, company, talk

import ./cast { Lamp, Person, Room }
import ./events { Deed, Event, Excuse, Mood }
import ./habits { Casting, Habit, Routine, Setup, Task }
import ./house { House, Place, Sight, is_still, turns_to_settle }
import ./minds { Engagement, Mind, Minds, News, Outlook }

pub type Action =
  | go(Room)
  | pick_up(Lamp)
  | put_down(Lamp)
  | give(Lamp, to: Person)
  | stir
  | peer
  | propose
  | ask(Person, to: Room)
  | explain(to: Person)
  | murmur(News, to: Person)
  | wait

pub type Refusal =
  | evening_is_over
  | already_there(Person, Room)
  | already_holding(Lamp)
  | lamp_is_elsewhere(Lamp)
  | not_holding(Lamp)
  | person_is_elsewhere(Person)
  | only_yourself
  | pan_is_elsewhere
  | no_audience
  | above_gossip
  | huffy(Person)
  | unbelievable
  | nerve_fails

pub type Evening {
  pub readonly house: House,
  pub readonly minds: Minds,
  // Everyone has one but you.
  roles: [Role; 4],
  // What the widow has heard about you or from you, and feels that Robin ought to know.
  gossip: News? = none,
  // What happened in the latest turn.
  pub readonly events: List<Event> = [],
}

pub fn Evening.new(setup: Setup) -> Evening {
  // Nobody begins with a belief, so each one comes from some turn's events.
  claim result.gossip is none and every person: Person { result.minds.of(person) == Mind {} }

  roles = [Role.new(setup[0]), Role.new(setup[1]), Role.new(setup[2]), Role.new(setup[3])]
  Evening { house: House.new(), minds: Minds.new(), roles }
}

pub fn Evening.are_sweethearts_agreed(self) -> Bool {
  @minds.intended(:you) == :sweetheart and @minds.intended(:sweetheart) == :you
}

// You and Robin are agreed, and nobody who could make a scene in church has a claim on either.
pub fn Evening.is_happy(self) -> Bool {
  @are_sweethearts_agreed()
    and [Person.lodger, :widow].all(
      bystander => @minds.intended(bystander) != :you and @minds.intended(bystander) != :sweetheart
    )
}

pub fn Evening.is_over(self) -> Bool { @house.has_boiled() or @is_happy() }

// Returns the reason that you can't do this now, if there is one.
pub fn Evening.refusal(self, action: Action) -> Refusal? {
  claim if @house.has_boiled() { result is not none }
  claim if action == :wait and not @is_over() { result is none }

  if @is_over() { return :evening_is_over }
  here = @house.room_of(:you)
  match action {
    :go(room) if room == here => :already_there(:you, room)
    :pick_up(lamp) if @house.is_holding(:you, lamp) => :already_holding(lamp)
    :pick_up(lamp) if @house.room_of_lamp(lamp) != here => :lamp_is_elsewhere(lamp)
    :put_down(lamp) | :give(lamp, _) if not @house.is_holding(:you, lamp) => :not_holding(lamp)
    :give(_, :you) | :ask(:you, _) | :explain(:you) => :only_yourself
    :give(_, person) | :explain(person) if @house.room_of(person) != here =>
      :person_is_elsewhere(person)
    :ask(person, room) if @house.room_of(person) == room => :already_there(person, room)
    :stir | :peer | :propose if here != :kitchen => :pan_is_elsewhere
    :propose if @company_of(:you).is_empty() => :no_audience
    :murmur(news, listener) => @refusal_to_talk(listener) else flaw_in(news, listener)
    else => none
  }
}

fn flaw_in(rumour: News, listener: Person) -> Refusal? {
  if rumour.who == listener or rumour.who == rumour.partner { return :unbelievable }
  is_proposal = listener == :sweetheart and rumour == News { who: :you, partner: :sweetheart }
  if is_proposal { :nerve_fails } else { none }
}

// Returns the reason that you can't exchange news with this person now, if there is one.
pub fn Evening.refusal_to_talk(self, person: Person) -> Refusal? {
  if person == :you { return :only_yourself }
  if not @house.are_together(:you, person) { return :person_is_elsewhere(person) }
  if not minds.can_follow_speech(person) { return :above_gossip }
  if @role(person).is_huffy { return :huffy(person) }
  none
}

pub fn Evening.play_turn(edit self, action: Action) {
  claim fails == (old @refusal(action) is not none)

  // Every turn the milk creeps nearer the boil, and a refused action changes nothing.
  claim if succeeds { @house.heat == old @house.heat + 1 } else { identical(self, old self) }

  // People and lamps move just as the events say.
  claim if succeeds { are_places_accounted_for(old self, self) }

  // Engagements begin and end just as the events say, on the grounds that they give.
  claim if succeeds { are_engagements_accounted_for(old self, self) }

  // Whatever anyone newly has from a teller, that teller said in their room, and not in a murmur to
  // another. The widow has likewise been told whatever she newly means to pass on, and is left with
  // nothing to pass on from before an explanation to her.
  claim if succeeds { is_hearsay_accounted_for(old self, self) }

  // Each look, speech, agreement and giving up has its grounds in the events before it.
  claim if succeeds { are_possible(old self, @events) }

  // Neither you nor Robin expects to marry the other until one has seen the other's heart. Nobody
  // begins engaged, so no evening ends happily without that.
  claim if succeeds
      and not has_either_sweetheart_fallen(old self)
      and not is_true_heart_seen_in(@events) {
    not has_either_sweetheart_fallen(self) and not @is_happy()
  }

  // The next turn begins with still milk unless this one stirred it, or it's simmering.
  claim if succeeds { turns_to_settle(@house) <= 1 }
  claim if succeeds and turns_to_settle(old @house) <= 1 {
    is_still(@house) == (not is_stirred_in(@events) and @house.heat < 17)
  }

  if @refusal(action) is some(refusal) { fail refusal }
  @events.clear()
  is_smitten = action == :peer and @house.sight().declarer_for(:you) is not none
  @perform(action)
  for person in Person.all {
    invariant is_accounted_for(old self, self)

    if person != :you { @take_turn(person) }
  }

  // You find your voice only when everyone else has had their say.
  if is_smitten and @minds.intended(:you) is some(partner) { @announce(:you, partner) }
  @house.warm_milk()
  proof words_are_not_enough(old self, @events)
}

fn Evening.perform(edit self, action: Action) {
  proved require @refusal(action) is none and @events.is_empty()
  claim keeps_account(old self, self)

  match action {
    :go(room) => @walk(:you, room)
    :pick_up(lamp) => @pick_up(:you, lamp)
    :put_down(lamp) => @put_down(:you, lamp)
    :give(lamp, person) => {
      @house.move_lamp(lamp, :held(person))
      @record(:you, :gave(lamp, person))
    }
    :stir => @disturb_milk(:you)
    // Nobody in this house can watch you look in a pan without looking too.
    :peer => {
      @look_in_pan(:you)
      @crowd_round_pan()
    }
    :propose => {
      @record(:you, :pointed_at_pan)
      @crowd_round_pan()
    }
    :ask(person, room) => {
      @record(:you, :asked(person, room))
      @answer_request(person, room)
    }
    :explain(person) => {
      @minds.explain(@house, person)
      if person == :widow { @gossip = none }
      @role(person).is_huffy = false
      @record(:you, :explained(person))
    }
    :murmur(news, listener) => @murmur(news, listener)
    :wait => @record(:you, :waited)
  }
}

// Returns the others who are in the same room.
pub fn Evening.company_of(self, person: Person) -> List<Person> {
  Person.all.filter(other => other != person and @house.are_together(person, other))
}

fn Evening.record(edit self, actor: Person, deed: Deed) {
  @events.push(Event { actor, deed, room: @house.room_of(actor) })
}

fn Evening.walk(edit self, person: Person, room: Room) {
  claim keeps_account(old self, self)

  @record(person, :went(@house.room_of(person), room))
  @house.move_person(person, room)
}

fn Evening.pick_up(edit self, person: Person, lamp: Lamp) {
  claim keeps_account(old self, self)

  @record(person, :took(lamp, @house.holder_of(lamp)))
  @house.move_lamp(lamp, :held(person))
}

fn Evening.put_down(edit self, person: Person, lamp: Lamp) {
  claim keeps_account(old self, self)

  @house.move_lamp(lamp, :standing(@house.room_of(person)))
  @record(person, :put_down(lamp))
}

fn Evening.disturb_milk(edit self, person: Person) {
  proved require @house.room_of(person) == :kitchen
  claim keeps_account(old self, self)

  @house.disturb_milk()
  @record(person, :disturbed_milk)
}

fn Evening.look_in_pan(edit self, viewer: Person) {
  proved require @house.room_of(viewer) == :kitchen
  claim keeps_account(old self, self)

  sight = @minds.look_in_pan(@house, viewer)
  @record(viewer, :looked(sight))
  if viewer != :you and sight.declarer_for(viewer) is not none {
    @role(viewer).has_told = nobody_told
  }
}

fn Evening.crowd_round_pan(edit self) {
  claim keeps_account(old self, self)

  for person in Person.all {
    if person == :you or @house.room_of(person) != :kitchen { continue }
    @look_in_pan(person)

    // A heart holds them for the rest of the turn. Plain milk doesn't, or it would hold them all
    // night.
    if @house.sight() is :heart(_) { @role(person).pause = max(@role(person).pause, 1) }
  }
}

// All that decides how an evening can go on from here. Anything more would fill the hint's search
// with positions that play alike, and so change its hints.
pub type Position { house: House, outlook: Outlook, roles: [Role; 4], gossip: News? }

pub fn Evening.position(self) -> Position {
  Position { house: @house, outlook: @minds.outlook(), roles: @roles, gossip: @gossip }
}
