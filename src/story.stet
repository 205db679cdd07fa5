// Puts a turn's events into words.
import ./business
import ./cast { Lamp, Person, Room, pronoun_for }
import ./events { Event, Excuse, Mood }
import ./house { Sight }
import ./minds { News }

// Returns a line for each event worth telling. You began the turn in `first_room`. The audience of
// a farce sees every room, so what matters elsewhere is told too, in brackets.
pub fn tell_turn(events: [Event], first_room: Room, turn: Size) -> List<Text> {
  var lines = List<Text>(), here = first_room
  for event in events {
    is_on_stage = event.room == here or (event.deed is :went(_, to) | :landed(to) and to == here)
    if event.actor == :you and event.deed is :went(_, to) | :landed(to) { here = to }
    line = tell(event, here, turn) else continue
    match event.deed {
      :went(_, _) => if is_on_stage { lines.push(line) }
      // Idling is told only every other turn, to keep a full room readable.
      :idled(_) => if is_on_stage and (turn + Int(event.actor)) % 2 == 0 { lines.push(line) }
      :declined(_) => lines.push(line)
      else => lines.push(if is_on_stage { line } else { "(In the {event.room}: {line})" })
    }
  }

  lines
}

fn tell(event: Event, here: Room, turn: Size) -> Text? {
  actor = event.actor
  match event.deed {
    :went(_, to) => tell_walk(actor, to == here, to)
    :took(lamp, from) => tell_taking(actor, lamp, from)
    :put_down(lamp) => {
      where_to = if event.room == :kitchen { "beside the pan" } else { "down" }
      "{does(actor, "set")} the {lamp.title} {where_to}."
    }
    :gave(lamp, :goat) => "You hang the {lamp.title} on the goat's horn. It suits her."
    :gave(lamp, person) =>
      "\"Hold this a moment,\" you say, and {person.title} has the {lamp.title}."
    :disturbed_milk => tell_stirring(actor)
    :pointed_at_pan => "You clear your throat. \"Would you just look in the pan?\""
    :looked(sight) => tell_looking(actor, sight)
    :asked(person, room) if room == here => "You call {person.title}."
    :asked(:goat, room) => "You urge the goat to consider the {room}."
    :asked(person, room) => "You tell {person.title} that something is wanted in the {room}."
    :declined(excuse) => tell_excuse(actor, excuse)
    :butted(victim) =>
      "The goat takes a short run, and catches {victim.title} squarely from behind."
    :dropped(lamp) =>
      "The {lamp.title} turns over twice in the air and lands upright beside the pan."
    :landed(room) => "{does(actor, "arrive")} in the {room}, among the buckets."
    :idled(mood) => tell_idling(actor, mood, turn)
    :announced(partner, true) => tell_acceptance(actor, partner)
    :announced(partner, false) =>
      "{does(actor, "announce")} {actor.their} engagement to {partner.title}."
    :agreed(partner) => tell_agreement(actor, partner)
    :gave_up(partner) => tell_giving_up(actor, partner)
    :gossiped(news) => "\"It's not my place to say,\" Mrs Tibbs tells Robin, "
      + "and says that {tell_news(news, :sweetheart)}."
    :murmured(news, listener) => "You murmur to {listener.title} that {tell_news(news, listener)}."
    :believed(_) => "{actor.title} had suspected as much."
    :questioned(subject) => "{actor.title} asks {subject.title} if it's true."
    :denied(asker) => "\"Certainly not,\" says {actor.title}. {asker.title} gives you a look."
    :took_offence =>
      "\"I hope you'll both be very happy,\" says Robin, icily. This will need explaining."
    :explained(person) => explanation_for(person)
    :waited => "You stand about, looking like someone with no plans."
  }
}

pub fn capitalized(text: Str) -> Text { text[..1].upper_ascii() + text[1..] }

// Starts a sentence with a person and a regular verb, as in "You take" or "The goat takes".
pub fn does(person: Person, verb: Str) -> Text {
  "{capitalized(person.title)} {conjugated(person, verb)}"
}

fn conjugated(person: Person, verb: Str) -> Text {
  if person == :you { verb } else { "{verb}s" }
}

// Words the news as this listener has it, as in "Mrs Tibbs is marrying him".
pub fn tell_news(news: News, listener: Person) -> Text {
  pronoun = if news.partner == listener { pronoun_for(listener) } else { none }
  verb = if news.who == :you { "are" } else { "is" }
  "{news.who.title} {verb} marrying {pronoun else news.partner.title}"
}

table tell_walk(actor: Person, is_arriving: Bool, to: Room) -> Text {
  :you        | _     | _ => "You go into the {to}."
  :lodger     | true  | _ => "Mr Pym sidles in."
  :lodger     | false | _ => "Mr Pym pads off to the {to}."
  :widow      | true  | _ => "Mrs Tibbs sails in."
  :widow      | false | _ => "Mrs Tibbs sweeps out to the {to}."
  :goat       | true  | _ => "The goat clatters in."
  :goat       | false | _ => "The goat clatters off to the {to}."
  :sweetheart | true  | _ => "Robin comes in. You forget what hands are for."
  :sweetheart | false | _ => "Robin slips out to the {to}."
}

fn tell_taking(actor: Person, lamp: Lamp, from: Person?) -> Text {
  holder = from else return match actor {
    :goat => "The goat takes the {lamp.title} in her teeth."
    else => "{does(actor, "pick")} up the {lamp.title}."
  }

  match actor {
    :you if holder == :goat => "After a short, undignified contest, you have the {lamp.title}."
    :you => "You ease the {lamp.title} away from {holder.title}."
    :goat => "The goat hooks the {lamp.title} off {holder.title} with one horn."
    :widow => "\"I'll have that,\" says Mrs Tibbs, and relieves {holder.title} of the {lamp.title}."
    :lodger | :sweetheart => "\"May I?\" says {actor.title}, who has already borrowed the {lamp.title} from {holder.title}."
  }
}

table tell_stirring(actor: Person) -> Str {
  :you        => "You stir the milk, and set it rocking."
  :widow      => "\"It'll catch,\" says Mrs Tibbs, and gives the milk a thrashing."
  :goat       => "The goat laps at the milk, in the spirit of one checking her own work."
  :lodger     => "Mr Pym pokes the milk with a spoon."
  :sweetheart => "Robin helpfully stirs the milk."
}

fn tell_looking(viewer: Person, sight: Sight) -> Text {
  peers = "{does(viewer, "peer")} into the pan"
  match sight {
    :heart(some(holder)) if holder == viewer => "{peers}, at a heart of {viewer.their} own making."
    :heart(some(holder)) => "{peers}. A heart! And from {holder.title}! {swoon(viewer)}"
    :heart(none) => "{peers}. A heart! But nobody is holding the light, so it's only optics."
    :moving_milk => "{peers}, but the milk is moving and shows nothing."
    :darkness => "{peers}, but it's too dark to see anything."
    :glare => "{peers}, where two lights make only a smear."
  }
}

table swoon(viewer: Person) -> Str {
  :you        => "You know exactly how it's done, and it makes no difference."
  :lodger     => "His spectacles mist over."
  :widow      => "She takes off a cardigan."
  :goat       => "She stops chewing."
  :sweetheart => "Robin goes slowly pink."
}

fn explanation_for(listener: Person) -> Text {
  reply = match listener {
    :lodger => "\"Quite,\" he says bravely. \"I never supposed otherwise.\""
    :widow => "\"Mr Tibbs tried that one,\" she says, but she takes the point."
    :goat => "You feel better for it. She eats your diagram."
    :sweetheart => "\"So you're not marrying anyone else,\" says Robin, carelessly."
    :you => panic("explaining to yourself is refused")
  }

  "You take {listener.title} aside and explain about reflected light. {reply}"
}

pub table tell_excuse(person: Person, excuse: Excuse) -> Text {
  _ | :busy      => "\"In a minute!\" says Robin, who hasn't finished."
  _ | :courting  => "There is no answer but a murmur about banns."
  _ | :sulking   => "\"Ask your intended,\" says Robin. You had better go and explain."
  _ | :huffy     => "{person.title} isn't speaking to you. You had better explain."
  _ | :is_a_goat => "The goat has never yet done anything for someone in another room."
}

fn tell_idling(actor: Person, mood: Mood, turn: Size) -> Text? {
  match mood {
    :pottering(habit) => {
      lines = business.of(habit)
      lines[turn / 2 % lines.size]
    }
    :obliging => none
    :doting(partner) => business.doting(actor, partner)[turn / 2 % 2]
    :courting => "{actor.title} is deep in the question of linen."
    :sulking => "Robin is not looking at you, very hard."
  }
}

table tell_acceptance(speaker: Person, partner: Person) -> Text {
  :you    | _     => "\"Yes!\" you cry, to {partner.title}. \"Oh, yes!\""
  _       | :goat => "{speaker.title} tells the goat that it's all very sudden, but yes."
  :lodger | _     => "Mr Pym turns to {partner.title}. \"I had no idea. I accept. I must wire Mother.\""
  :widow  | _     => "Mrs Tibbs turns to {partner.title}. \"Well, it's about time. June, I think.\""
  _       | :you  => "\"Oh, you idiot,\" says Robin. \"Yes. Of course, yes.\""
  _       | _     => "Robin turns to {partner.title}. \"Nobody ever did that for me before. Yes.\""
}

table tell_agreement(actor: Person, partner: Person) -> Text {
  :you    | :sweetheart => "You had a speech ready. What you say is \"Oh, good.\""
  :you    | _           => "\"Splendid,\" you hear yourself say. You are engaged to {partner.title}."
  :lodger | _           => "Mr Pym, who was only holding it, is too well brought up to say so."
  :widow  | _           => "Mrs Tibbs doesn't recall asking, but she isn't one to waste a yes."
  _       | :you        => "\"I was only holding it,\" says Robin. \"But I would have, if you hadn't.\""
  _       | _           => "Robin can't think of a kind way out, and is engaged to {partner.title}."
}

table tell_giving_up(actor: Person, partner: Person) -> Text {
  :you    | _ => "You gather that you aren't marrying {partner.title} after all."
  :lodger | _ => "Mr Pym gives {partner.title} up, and blows his nose."
  :widow  | _ => "Mrs Tibbs gives {partner.title} up, and puts a cardigan back on."
  _       | _ => "Robin sees that the heart was meant for someone else."
}
