// Checks the warnings that follow a turn against what happens if you stand by and wait.
import ./cast { Person, Room }
import ./evening { Evening }
import ./events { Deed, Event }

fn warning_of(person: Person, deed: Deed) -> Text? {
  name = person.title.lower_ascii()
  match deed {
    :looked(_) => "{name} is edging towards the pan."
    :took(lamp, _) => "{name} has an eye on the {lamp.title}."
    :butted(_) => "{name} lowers her head."
    else => none
  }
}

fn is_about_lamps(warning: Text?) -> Bool { warning is some(text) and text.contains("an eye on") }

// Whether the event could change what this person does later in the same turn.
fn interrupts(event: Event, person: Person, room: Room) -> Bool {
  match event.deed {
    :announced(_, _) | :gossiped(_) => event.room == room and person != :goat
    :butted(victim) => victim == person
    else => false
  }
}

// Whether the event brings or takes away someone whom this person would ask about your rumour.
fn moves_subject(event: Event, person: Person, evening: Evening) -> Bool {
  room = evening.house.room_of(person)
  event.actor is not :you | :goat
    and evening.minds.heard_of(person, event.actor)?.teller == :you
    and event.deed is :went(_, to) | :landed(to)
    and (event.room == room or to == room)
}

fn moves_lamp(event: Event, evening: Evening) -> Bool {
  event.deed is :took(_, _) | :dropped(_)
    or (event.deed is :went(_, _) and evening.house.lamp_held_by(event.actor) is not none)
}

// Each warning has to come true, and nobody in your room may look, take a lamp or butt without one,
// unless someone who moves earlier gets in the way.
pub fn check(printed: [Text], evening: Evening) {
  var next = copy evening, unclaimed = printed.map(line => line.lower_ascii())
  next.play_turn(:wait)
  for person in evening.company_of(:you) {
    // A denial is made in the asker's turn.
    at = next.events.find_where(event => event.actor == person and event.deed is not :denied(_))
      else panic("no turn for {person}")
    due = warning_of(person, next.events[at].deed)
    given = unclaimed
      .find_where(line => line.starts_with(person.title.lower_ascii()))
      .map(found => unclaimed.remove(found))
    earlier = next.events[..at]
    if earlier.any(event => interrupts(event, person, evening.house.room_of(:you))) { continue }
    if earlier.any(event => moves_subject(event, person, evening)) { continue }
    if earlier.any(event => moves_lamp(event, evening))
        and (is_about_lamps(given) or is_about_lamps(due)) {
      continue
    }

    expect given == due
  }

  expect unclaimed == []
}
