// Reads the printed story as a player would, and checks that it tells just what happened.
import ./business
import ./cast { Lamp, Person, Room }
import ./evening { Evening }
import ./events { Deed, Event, Mood }
import ./habits { Habit }
import ./house { Sight }
import ./minds { News }

// What a line names, in order. Names that are only spoken in quotes don't count.
data Line { text: Text, people: List<Person>, lamp: Lamp?, room: Room? }

fn Line.new(text: Str) -> Line {
  var line = Line { text, people: [], lamp: none, room: none }
  for at, piece in text.replace("Mr Tibbs", "").lower_ascii().split('"').list() {
    if at % 2 == 1 { continue }
    for word in piece.words().map(word => word.trim_chars(punctuation).trim_suffix("'s")) {
      if person_called(word) is some(person) { line.people.push(person) }
      if Lamp.all.first_where(lamp => lamp.title == word) is some(lamp) { line.lamp = lamp }
      if Room.from_name(word) is some(room) { line.room = room }
    }
  }

  line
}

const punctuation = ascii_set(".,!")

table person_called(word: Str) -> Person? {
  "you"   => :you
  "pym"   => :lodger
  "tibbs" => :widow
  "goat"  => :goat
  "robin" => :sweetheart
  else    => none
}

fn Line.has(self, phrases: [Str]) -> Bool { phrases.any(phrase => @text.contains(phrase)) }

fn Line.the_lamp(self) -> Lamp { @lamp else panic("no lamp is named in: {@text}") }

fn Line.the_room(self) -> Room { @room else panic("no room is named in: {@text}") }

fn Line.sight(self) -> Sight {
  if @has(["own making"]) { return :heart(@people[0]) }
  if @has(["A heart! And from"]) { return :heart(@people[1]) }
  if @has(["only optics"]) { return :heart(none) }
  if @has(["milk is moving"]) { return :moving_milk }
  if @has(["too dark"]) { return :darkness }
  if @has(["two lights"]) { :glare } else { panic("no sight is described in: {@text}") }
}

// What a player has to keep in mind, for the lines that leave a name or a room unsaid.
type Reader {
  rooms: Map<Person, Room>,
  robins_intended: Person?,
  // Whoever was last asked something, or butted.
  target: Person = :you,
  speaker: Person = :you,
  // Whom the latest murmur was about.
  subject: Person = :you,
}

fn Reader.movement(self, line: Line) -> Deed? {
  here = @rooms[:you]
  if line.has(["You go into", " off to the", " out to the"]) { return :went(here, line.the_room()) }
  if line.has(["sidles in", "sails in", "clatters in", "comes in"]) {
    return :went(@rooms[line.people[0]], here)
  }

  if line.has(["You call"]) { return :asked(line.people[1], here) }
  if line.has(["You urge", "is wanted in"]) { return :asked(line.people[1], line.the_room()) }
  if line.has(["squarely from behind"]) { return :butted(line.people[1]) }
  if line.has(["among the buckets"]) { :landed(line.the_room()) } else { none }
}

fn handling(line: Line) -> Deed? {
  if line.has(["pick up", "picks up", "in her teeth"]) { return :took(line.the_lamp(), none) }
  if line.has(["undignified contest"]) { return :took(line.the_lamp(), :goat) }
  if line.has(["You ease", "hooks the", "relieves", "borrowed the"]) {
    return :took(line.the_lamp(), line.people[1])
  }

  if line.has([" set the", " sets the"]) { return :put_down(line.the_lamp()) }
  if line.has(["You hang", "Hold this"]) { return :gave(line.the_lamp(), line.people[1]) }
  if line.has(["You stir", "stirs the", "thrashing", "laps at"]) { return :disturbed_milk }
  if line.has(["Would you just look"]) { return :pointed_at_pan }
  if line.has([" into the pan"]) { :looked(line.sight()) } else { none }
}

fn Reader.speech(self, line: Line) -> Deed? {
  if line.has(["you cry", "but yes", "turns to"]) { return :announced(line.people[1], true) }
  if line.has(["Of course, yes"]) { return :announced(:you, true) }
  if line.has([" engagement to"]) { return :announced(line.people[1], false) }
  if line.has(["Oh, good"]) { return :agreed(:sweetheart) }
  if line.has(["I would have"]) { return :agreed(:you) }
  if line.has([" engaged to"]) { return :agreed(line.people[line.people.size - 1]) }
  if line.has(["well brought up", "waste a yes"]) { return :agreed(@speaker) }
  if line.has(["meant for someone else"]) { return :gave_up(try @robins_intended) }
  if line.has(["after all", " up, and "]) { return :gave_up(line.people[line.people.size - 1]) }
  if line.has(["not my place"]) and line.people is [_, :sweetheart, who, partner] {
    return :gossiped(News { who, partner })
  }

  if line.has(["You murmur"]) {
    listener = line.people[1]
    is_to_partner =
      (listener == :lodger and line.has([" him."])) or (listener == :widow and line.has([" her."]))
    partner = if is_to_partner { listener } else { line.people[3] }
    return :murmured(News { who: line.people[2], partner }, listener)
  }

  if line.has(["suspected as much"]) { return :believed(@subject) }
  if line.has(["if it's true"]) { return :questioned(line.people[1]) }
  if line.has(["Certainly not"]) { return :denied(line.people[1]) }
  if line.has(["icily"]) { return :took_offence }
  if line.has(["aside and explain"]) { return :explained(line.people[1]) }
  if line.has(["You stand about"]) { :waited } else { none }
}

// These lines are about whoever was just asked or butted.
fn response(line: Line) -> Deed? {
  if line.has(["In a minute"]) { return :declined(:busy) }
  if line.has(["banns"]) { return :declined(:courting) }
  if line.has(["Ask your intended"]) { return :declined(:sulking) }
  if line.has(["isn't speaking to you"]) { return :declined(:huffy) }
  if line.has(["never yet done"]) { return :declined(:is_a_goat) }
  if line.has(["turns over twice"]) { :dropped(line.the_lamp()) } else { none }
}

// Splits "(In the kitchen: …)" into the room and what happened there.
fn aside(printed: Str) -> (Room, Str)? {
  (name, text) = (try printed.strip_prefix("(In the ")).cut_text(": ")
  (try Room.from_name(name), try (try text).strip_suffix(")"))
}

fn Reader.read(self, printed: Str) -> Event {
  (room, text) = aside(printed) else (@rooms[:you], printed)
  line = Line.new(text)
  if response(line) is some(deed) {
    if deed == :declined(:huffy) { expect line.people[0] == @target }
    return Event {
      actor: @target,
      deed,
      room: if deed is :declined(_) { @rooms[@target] } else { room },
    }
  }

  deed = @movement(line) else handling(line) else @speech(line) else panic("can't read: {text}")
  if deed is :put_down(_) { expect line.has(["beside the pan"]) == (room == :kitchen) }
  actor = line.people[0]
  match deed {
    :went(from, _) => Event { actor, deed, room: from }
    :landed(to) if aside(printed) is none and to == room => Event {
      actor,
      deed,
      room: @rooms[actor],
    }
    else => Event { actor, deed, room }
  }
}

fn Reader.remember(edit self, event: Event) {
  is_robin = event.actor == :sweetheart
  match event.deed {
    :went(_, room) | :landed(room) => @rooms[event.actor] = room
    :asked(person, _) | :butted(person) => @target = person
    :announced(_, _) => @speaker = event.actor
    :murmured(news, _) => @subject = news.who
    :looked(:heart(some(partner))) | :agreed(partner) if is_robin and partner != :sweetheart =>
      @robins_intended = partner
    else => {}
  }
}

fn is_idling(printed: Str, person: Person, mood: Mood) -> Bool {
  match mood {
    :pottering(habit) => habit.owner == person and business.of(habit).has(printed)
    :doting(partner) => business.doting(person, partner).has(printed)
    :courting => printed == "{person.title} is deep in the question of linen."
    :sulking => printed.starts_with("Robin is not looking at you")
    :obliging => false
  }
}

// Whether the event begins or ends in this room.
fn is_in_sight(event: Event, here: Room) -> Bool {
  event.room == here or (event.deed is :went(_, to) | :landed(to) and to == here)
}

// The story has to read back as the turn's events, in order. It may leave out only idling, and
// walks between two rooms that you aren't in. Nothing that you can see may be told as an aside.
// Returns whatever was printed after the story.
pub fn check_story(take printed: List<Text>, before: Evening, events: [Event]) -> List<Text> {
  var reader = Reader {
    rooms: Map.of(Person.all, person => (person, before.house.room_of(person))),
    robins_intended: before.minds.intended(:sweetheart),
  }

  for event in events {
    here = reader.rooms[:you]
    match event.deed {
      :idled(mood) => if event.room == here and is_idling(printed[0], event.actor, mood) {
        _ = printed.remove(0)
      }
      :went(_, _) if not is_in_sight(event, here) => {}
      else => {
        line = printed.remove(0)
        expect reader.read(line) == event
        if is_in_sight(event, here) { expect aside(line) is none }
      }
    }

    reader.remember(event)
  }

  printed
}

test "stage business is about the person who is idling" {
  for habit in Habit.all {
    for text in business.of(habit) { expect Line.new(text).people[0] == habit.owner }
  }

  for admirer in Person.all[1..] {
    for beloved in Person.all {
      for text in business.doting(admirer, beloved) {
        people = Line.new(text).people
        expect people == [admirer, beloved] or people == [admirer]
      }
    }
  }
}
