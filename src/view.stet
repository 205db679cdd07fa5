// Describes how things stand: the rooms, the milk, and who thinks they are marrying whom.
import ./cast { Lamp, Person, Room }
import ./house { House, boiling_heat }
import ./minds { Minds }
import ./story { does }

// The two lines that follow every turn.
pub fn status(house: House) -> List<Text> {
  [
    "[{Room.all.map(room => "{room}: {contents(house, room)}").join(" | ")}]",
    "[{(boiling_heat - house.heat).with_noun("turn", "turns")} to the boil. {pan(house)}]",
  ]
}

fn contents(house: House, room: Room) -> Text {
  var names = List<Text>()
  for person in Person.all {
    if house.room_of(person) != room { continue }
    lamps = Lamp.all.filter(lamp => house.is_holding(person, lamp))
    names.push(person.title.trim_prefix("the ") + lamps.map(lamp => "+{lamp.title}").join(""))
  }

  for lamp in Lamp.all {
    if house.place_of(lamp) == :standing(room) { names.push(lamp.title) }
  }

  if names.is_empty() { "empty" } else { names.join(", ") }
}

fn pan(house: House) -> Text {
  match house.sight() {
    :heart(some(holder)) => "The heart is showing, from {holder.title}."
    :heart(none) => "The heart is showing, from nobody."
    :moving_milk if house.is_simmering() => "No heart: the milk is simmering."
    :moving_milk => "No heart: the milk is moving."
    :darkness => "No heart: there's no lamp by the pan."
    :glare => "No heart: there are two lamps by the pan."
  }
}

pub table describe_room(room: Room) -> Str {
  :kitchen  => "The kitchen is a stove with walls round it. Any lamp in here is beside the pan."
  :parlour  => "The parlour has two chairs, a stuffed pike and no room for anything else."
  :scullery => "The scullery is cold, and mostly mangle. It is thought to be romantic."
}

// One line for each of the cast.
pub fn engagements(minds: Minds) -> List<Text> {
  Person.all.map(person => engagement_of(minds, person))
}

fn engagement_of(minds: Minds, person: Person) -> Text {
  engagement = minds.of(person).engagement else return "{does(person, "expect")} to marry nobody."

  grounds = match engagement.source {
    :heart => "having seen it in the milk"
    :word_of(speaker) => "having been told so by {speaker.title}"
  }

  "{does(person, "expect")} to marry {engagement.partner.title}, {grounds}."
}
