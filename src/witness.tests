// A witness to an evening, who knows only the rules and the events of each turn.
import ./cast { Lamp, Person, Room }
import ./evening { Evening }
import ./events { Event }

pub type Witness {
  rooms: Map<Person, Room>,
  holders: Map<Lamp, Person> = Map.of_pairs([(Lamp.brass, Person.you)]),
  // Where each lamp was last let go of.
  shelves: Map<Lamp, Room> = Map.of_pairs([(Lamp.tin, Room.scullery)]),
  pub readonly turn: Int = 1,
  last_stirred: Int = -9,
  intended: Map<Person, Person> = Map(),
  // The pairs (listener, suitor) in which the suitor has said yes to the listener's face this turn.
  accepted: Set<(Person, Person)> = Set(),
  // Those who have been told anything this turn.
  addressed: Set<Person> = Set(),
}

pub fn Witness.new() -> Witness {
  rooms: List<(Person, Room)> = [
    (:you, :kitchen),
    (:lodger, :parlour),
    (:widow, :scullery),
    (:goat, :scullery),
    (:sweetheart, :parlour),
  ]
  Witness { rooms: Map.of_pairs(rooms) }
}

fn Witness.room_of_lamp(self, lamp: Lamp) -> Room {
  if @holders.get(lamp) is some(holder) { @rooms[holder] } else { @shelves[lamp] }
}

// Returns the lamp that is making a heart, if one is.
fn Witness.heart(self) -> Lamp? {
  is_still = @turn > @last_stirred + 1 and @turn <= 17
  beside = Lamp.all.filter(lamp => @room_of_lamp(lamp) == :kitchen)
  if is_still and beside.size == 1 { beside[0] } else { none }
}

fn Witness.address_room(edit self, room: Room) {
  @addressed.extend(Person.all.filter(person => @rooms[person] == room and person != :goat))
}

fn Witness.watch(edit self, event: Event) {
  actor = event.actor
  here = @rooms[actor]
  expect event.room == here
  match event.deed {
    :went(_, to) | :landed(to) => @rooms[actor] = to
    :took(lamp, _) => {
      expect @room_of_lamp(lamp) == here
      @holders[lamp] = actor
    }
    :gave(lamp, person) => {
      expect @holders[lamp] == actor and @rooms[person] == here
      @holders[lamp] = person
    }
    :put_down(lamp) | :dropped(lamp) => {
      expect @holders.swap_remove(lamp) == actor
      @shelves[lamp] = here
    }
    :disturbed_milk => {
      expect here == :kitchen
      @last_stirred = @turn
    }
    :looked(sight) => {
      expect here == :kitchen and (sight is :heart(_)) == (@heart() is not none)
      if @heart() is some(lamp) and @holders.get(lamp) is some(holder) and holder != actor {
        @intended[actor] = holder
      }
    }
    :announced(partner, _) => {
      expect @intended[actor] == partner and actor != :goat
      @address_room(here)
      if @rooms[partner] == here { @accepted.add((partner, actor)) }
    }
    :gossiped(_) => @address_room(here)
    :agreed(suitor) => {
      expect @accepted.has((actor, suitor))
      @intended[actor] = suitor
    }
    :gave_up(partner) => expect @addressed.has(actor) and @intended.swap_remove(actor) == partner
    :took_offence => expect @addressed.has(actor)
    :explained(listener) => {
      expect @rooms[listener] == here
      @addressed.extend([listener, :you])
      if listener != :sweetheart and @intended.get(:you) == listener {
        _ = @intended.swap_remove(:you)
      }

      is_unshaken =
        listener == :goat or (listener == :sweetheart and @intended.get(listener) == :you)
      if not is_unshaken { _ = @intended.swap_remove(listener) }
    }
    :butted(victim) => expect @rooms[victim] == here
    :pointed_at_pan | :asked(_, _) | :declined(_) | :idled(_) | :waited => {}
  }
}

pub fn Witness.check_turn(edit self, before: Evening, after: Evening) {
  for event in after.events { @watch(event) }
  for person in Person.all {
    expect after.house.room_of(person) == @rooms[person]
    expect after.minds.intended(person) == @intended.get(person)
    if not @addressed.has(person) {
      expect after.minds.of(person).heard == before.minds.of(person).heard
    }
  }

  expect after.house.heat == @turn
  @turn += 1
  @accepted.clear()
  @addressed.clear()
  expect (after.house.sight() is :heart(_)) == (@heart() is not none)
}

pub fn Witness.check_closing(self, closing: [Text]) {
  for person in Person.all {
    partner = @intended.get(person)?.title else "nobody"
    verb = if person == :you { "expect" } else { "expects" }
    opening = "{person.title} {verb} to marry {partner}".lower_ascii()
    expect closing.count(line => line.lower_ascii().starts_with(opening)) == 1
  }
}
