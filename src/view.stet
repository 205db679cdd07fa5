// Describes how things stand: the rooms, the milk, and who thinks they are marrying whom.
import ./cast { Lamp, Person, Room }
import ./evening { Evening }
import ./house { Heat, House, boiling_heat, simmering_heat }
import ./minds { Minds, News }
import ./page { labeled_row }
import ./story { capitalized, does, tell_news }

// What follows every turn: what's about to happen, and then a line for each room and the pan.
pub fn status(evening: Evening) -> List<Text> {
  warnings(evening)
    + [""]
    + Room.all.flat_map(room => labeled_row(room.name, contents(evening, room)))
    + labeled_row("milk", milk(evening.house))
    + labeled_row("pan", pan(evening.house))
}

// Pratfalls are fairer when they can be seen coming.
fn warnings(evening: Evening) -> List<Text> {
  var lines = List<Text>()
  for person in evening.company_of(:you) {
    :chore(task) = evening.intention(person) else continue
    name = capitalized(person.title)
    match task {
      :peer => lines.push("{name} is edging towards the pan.")
      :borrow_lamp => if evening.lamp_to_borrow(person) is some(lamp) {
        lines.push("{name} has an eye on the {lamp.title}.")
      }
      :butt => lines.push("{name} lowers her head.")
      :potter | :stir | :leave_lamp => {}
    }
  }

  if evening.are_sweethearts_agreed() {
    lines.push("Robin is yours, but somebody else still has the wrong idea. WHO will say who.")
  }

  lines
}

fn contents(evening: Evening, room: Room) -> Text {
  house = evening.house
  people = Person.all.filter(person => house.room_of(person) == room)
  lamps = Lamp.all.filter(lamp => house.place_of(lamp) == :standing(room))
  names =
    people.map(person => name_with_notes(evening, person)) + lamps.map(lamp => "the {lamp.title}")
  if names.is_empty() { "-" } else { names.join(", ") }
}

fn name_with_notes(evening: Evening, person: Person) -> Text {
  held = Lamp.all.filter(lamp => evening.house.is_holding(person, lamp))
  var notes = held.map(lamp => "{lamp.title}")
  if person != :you and evening.excuse(person) is some(excuse) and excuse != :is_a_goat {
    notes.push(excuse.name)
  }

  if notes.is_empty() { person.title } else { "{person.title} ({notes.join(", ")})" }
}

fn milk(house: House) -> Text {
  boils = "boils in {(boiling_heat - house.heat).with_noun("turn", "turns")}"
  if house.is_simmering() { return "simmering; {boils}" }
  "{warmth(house.heat)}; simmers in {simmering_heat - house.heat}, {boils}"
}

table warmth(heat: Heat) -> Str {
  0..=3  => "cold"
  4..=8  => "lukewarm"
  9..=13 => "steaming"
  else   => "muttering at the edges"
}

fn pan(house: House) -> Text {
  match house.sight() {
    :heart(some(holder)) => "a heart, from {holder.title}"
    :heart(none) => "a heart, from nobody"
    :moving_milk => "no heart: the milk is moving"
    :darkness => "no heart: no lamp in the kitchen"
    :glare => "no heart: two lamps in the kitchen"
  }
}

pub table describe_room(room: Room) -> Str {
  :kitchen  => "The kitchen is a stove with walls round it. Any lamp in here is beside the pan."
  :parlour  => "The parlour has two chairs, a stuffed pike and no room for anything else."
  :scullery => "The scullery is cold, and mostly mangle. It is thought to be romantic."
}

// One line for each of the cast.
pub fn engagements(minds: Minds) -> List<Text> {
  Person.all.map(person => engagement_of(minds, person))
}

fn engagement_of(minds: Minds, person: Person) -> Text {
  engagement = minds.of(person).engagement else return "{does(person, "expect")} to marry nobody."

  grounds = match engagement.source {
    :heart => "having seen it in the milk"
    :word_of(speaker) => "having been told so by {speaker.title}"
  }

  "{does(person, "expect")} to marry {engagement.partner.title}, {grounds}."
}

// One line for each of the cast that this person has news of.
pub fn hearsay(minds: Minds, person: Person) -> List<Text> {
  name = capitalized(person.title)
  var lines = List<Text>()
  for who in Person.all {
    heard = minds.heard_of(person, who) else continue
    news = News { who, partner: heard.partner }
    lines.push("{name} has it from {heard.teller.title} that {tell_news(news, person)}.")
  }

  if lines.is_empty() { ["{name} has heard nothing."] } else { lines }
}
