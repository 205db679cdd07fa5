// What can happen in a turn. The rules record these, and the story puts them into words.
import ./cast { Lamp, Person, Room }
import ./habits { Habit }
import ./house { Sight }
import ./minds { News }

pub type Mood = pottering(Habit) | obliging | doting(Person) | courting | sulking

pub type Excuse = busy | is_a_goat | courting | sulking | huffy

pub type Deed =
  | went(from: Room, to: Room)
  | took(Lamp, from: Person?)
  | put_down(Lamp)
  | gave(Lamp, to: Person)
  | disturbed_milk
  | pointed_at_pan
  | looked(Sight)
  | asked(Person, to: Room)
  | declined(Excuse)
  | butted(Person)
  | dropped(Lamp)
  | landed(Room)
  | idled(Mood)
  | announced(partner: Person, is_acceptance: Bool)
  | agreed(Person)
  | gave_up(Person)
  | gossiped(News)
  | murmured(News, to: Person)
  | believed(suitor: Person)
  | questioned(Person)
  | denied(to: Person)
  | took_offence
  | explained(to: Person)
  | waited

// `room` is where the actor was when the deed was done.
pub data Event { actor: Person, deed: Deed, room: Room }
