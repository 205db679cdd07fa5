// Lines that send someone off without saying where to.
import ../cast { Person, Room }
import ../player { after, expect_free, expect_same_turn, outcome, unsure }
import ./phrasebook { stages_of, verbs }

test "telling someone to go away shoos them" {
  matched = after("wait, call tibbs, give lamp to tibbs, propose")
  game = each(after(""), after("call pym, scullery"), matched)
  line = each("tell pym to go away", "ask pym to go away", "get pym out", "tell pym to go")
  expect_same_turn(game, line, "shoo pym")
}

test "getting someone out shoos them, once they've come" {
  game = after("ask pym to go away, tell tibbs to come here")
  expect_same_turn(game, "get tibbs out", "shoo tibbs")
}

test "nobody comes to you for being told to go away" {
  (room, line, name) = each(
    ("parlour", "shoo tibbs", "Mrs Tibbs"),
    ("parlour", "get tibbs out", "Mrs Tibbs"),
    ("parlour", "shoo tibbs from the scullery", "Mrs Tibbs"),
    ("parlour", "tell the goat to go away", "The goat"),
    ("scullery", "shoo pym", "Mr Pym"),
    ("scullery", "get pym out", "Mr Pym"),
    ("scullery", "tell pym to go away", "Mr Pym"),
    ("scullery", "shoo robin", "Robin"),
  )
  expect_free(after(room), line, ["{name} is out of your way already."])
  expect_same_turn(after("call pym, scullery"), "shoo pym", "send pym to parlour")
}

test "a line that isn't just a shoo is still unclear, though they're out of your way" {
  line = each(
    "shoo tibbs from the kitchen",
    "shoo tibbs from here",
    "shoo tibbs from the pan",
    "send for tibbs",
    "send tibbs to me",
    "send tibbs in",
    "send tibbs to",
  )
  expect_free(after("parlour"), line, unsure)
}

const dismissals: List<(Text, Text)> = [
  ("shoo", ""),
  ("send", ""),
  ("push", "away"),
  ("get", "out"),
  ("tell", "to go"),
  ("ask", "to go away"),
]

fn out_of_your_way(person: Person) -> Text {
  "{if person == :goat { "The goat" } else { person.title }} is out of your way already."
}

test "whoever is sent off goes neither to you nor to the pan, if there's anywhere else" (
  seed: Int,
) {
  for game in stages_of(seed) {
    house = game.evening.house
    for person in Person.all[1..] {
      taken = [Room.kitchen, house.room_of(:you), house.room_of(person)]
      free_rooms = Room.all.filter(room => not taken.has(room))
      for (verb, ending) in dismissals {
        (printed, next) = outcome(game, "{verb} {person.title} {ending}")
        if free_rooms.is_empty() {
          expect printed == [out_of_your_way(person)] and next == game
        } else {
          expect next.evening.events[0].deed is :asked(asked, room)
            and asked == person
            and free_rooms.has(room)
        }
      }
    }
  }
}

const afterthoughts: List<Text> = [
  "", "please", "away", "out", "in", "back", "here", "to", "to me", "for me", "from me",
  "from here", "from the pan", "from the kitchen", "from the parlour", "from the scullery",
  "to go", "to go away", "to come here", "with the lamp", "with the lantern",
]

// You go to the other back room, while everyone else stays where the evening began.
test "a line says that someone is out of your way just if it would shoo them from the kitchen" {
  (person, your_room) =
    each((Person.lodger, Room.scullery), (Person.widow, Room.parlour), (Person.goat, Room.parlour))
  in_kitchen = after("")
  apart = after(your_room.name)
  expect apart.evening.house.room_of(person) == in_kitchen.evening.house.room_of(person)

  for verb in verbs {
    for start in [
      "{verb} {person.title}",
      "{verb} for {person.title}",
      "{verb} out {person.title}",
    ] {
      for ending in afterthoughts {
        events = outcome(in_kitchen, "{start} {ending}").1.evening.events
        is_shoo = events.first()?.deed == :asked(person, your_room)
        (printed, next) = outcome(apart, "{start} {ending}")
        expect (printed == [out_of_your_way(person)] and next == apart) == is_shoo
      }
    }
  }
}
