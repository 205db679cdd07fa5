// The physical facts: where everyone is, where the lamps are, and what the milk is doing.
import ./cast { Lamp, Person, Room }

pub const simmering_heat = 17
pub const boiling_heat = 20

// The number of turns that the milk has been on the stove.
pub type Heat = Int where 0 <= it <= boiling_heat

// Milk that is disturbed moves for the rest of that turn and all of the next.
const settling_turns = 2

type Ripples = Int where 0 <= it <= settling_turns

pub type Place = held(Person) | standing(Room)

pub type House {
  rooms: [Room; 5] = [:kitchen, :parlour, :scullery, :scullery, :parlour],
  lamps: [Place; 2] = [:held(:you), :standing(:scullery)],
  pub readonly heat: Heat = 0,
  ripples: Ripples = 0,
}

// How many more turns have to end before the milk gets over being stirred.
pub spec fn turns_to_settle(house: House) -> Int { house.ripples }

// The claims' own idea of still milk. It takes its numbers from the rules, and not from the code.
pub spec fn is_still(house: House) -> Bool { turns_to_settle(house) == 0 and house.heat < 17 }

pub fn House.new() -> House {
  claim result.heat == 0 and is_still(result)

  House {}
}

pub fn House.room_of(self, person: Person) -> Room { @rooms[Int(person)] }

pub fn House.are_together(self, one: Person, other: Person) -> Bool {
  @room_of(one) == @room_of(other)
}

pub fn House.place_of(self, lamp: Lamp) -> Place { @lamps[Int(lamp)] }

pub fn House.room_of_lamp(self, lamp: Lamp) -> Room {
  match @place_of(lamp) {
    :held(holder) => @room_of(holder)
    :standing(room) => room
  }
}

pub fn House.holder_of(self, lamp: Lamp) -> Person? {
  if @place_of(lamp) is :held(holder) { holder } else { none }
}

pub fn House.is_holding(self, person: Person, lamp: Lamp) -> Bool {
  @place_of(lamp) == :held(person)
}

pub fn House.lamp_held_by(self, person: Person) -> Lamp? {
  Lamp.all.first_where(lamp => @is_holding(person, lamp))
}

pub fn House.move_person(edit self, person: Person, room: Room) { @rooms[Int(person)] = room }

pub fn House.move_lamp(edit self, lamp: Lamp, place: Place) { @lamps[Int(lamp)] = place }

pub fn House.is_simmering(self) -> Bool { @heat >= simmering_heat }

pub fn House.has_boiled(self) -> Bool {
  claim result == (@heat >= 20)

  @heat == boiling_heat
}

pub fn House.is_milk_still(self) -> Bool { @ripples == 0 and not @is_simmering() }

pub fn House.disturb_milk(edit self) {
  claim not @is_milk_still()

  // It moves for the rest of this turn and all of the next, however it was moving before.
  claim turns_to_settle(self) == 2 and @heat == old @heat

  @ripples = settling_turns
}

pub fn House.warm_milk(edit self) {
  require not @has_boiled()
  claim @heat == old @heat + 1
  claim turns_to_settle(self) == max(turns_to_settle(old self) - 1, 0)

  @heat += 1
  if @ripples > 0 { @ripples -= 1 }
}

// What there is to see in the pan. A heart's holder is none if its lamp stands by itself.
pub type Sight = heart(holder: Person?) | moving_milk | darkness | glare

// Returns whose declaration this viewer takes the sight for, if anyone's.
pub fn Sight.declarer_for(self, viewer: Person) -> Person? {
  if self is :heart(some(holder)) and holder != viewer { holder } else { none }
}

// The kitchen is so small that any lamp in it is beside the pan.
pub spec fn is_beside_pan(house: House, lamp: Lamp) -> Bool {
  house.place_of(lamp) == :standing(:kitchen)
    or (house.place_of(lamp) is :held(holder) and house.room_of(holder) == :kitchen)
}

pub fn House.sight(self) -> Sight {
  // The heart shows exactly when the milk is still and a single lamp is beside it.
  claim (result is :heart(_))
    == (is_still(self) and is_beside_pan(self, :brass) != is_beside_pan(self, :tin))

  // When there's no heart, the reason that's given is the true one.
  claim (result == :moving_milk) == not is_still(self)
  claim if result == :glare { is_beside_pan(self, :brass) and is_beside_pan(self, :tin) }
  claim if result == :darkness {
    not is_beside_pan(self, :brass) and not is_beside_pan(self, :tin)
  }

  // It is put down to the holder of that lamp, and never to anyone else.
  claim if result is :heart(holder) {
    every person: Person, lamp: Lamp {
      if is_beside_pan(self, lamp) { (holder == person) == @is_holding(person, lamp) }
    }
  }

  if not @is_milk_still() { return :moving_milk }
  lamp: Lamp = match (@room_of_lamp(:brass), @room_of_lamp(:tin)) {
    (:kitchen, :kitchen) => return :glare
    (:kitchen, _) => :brass
    (_, :kitchen) => :tin
    else => return :darkness
  }

  :heart(@holder_of(lamp))
}
