import ./habits { Casting }
import ./minds { Engagement }
import ./player { evening_after }

// Plays an evening on which only the owners of these habits do anything unasked, and Robin is free.
fn after(actions: [Action], active: [Habit] = []) -> Evening {
  var setup: Setup = [
    Casting { habit: :cocoa, delay: 99 },
    Casting { habit: :stirring, delay: 99 },
    Casting { habit: :thirst, delay: 99 },
    Casting { habit: :crossword, delay: 0 },
  ]
  for habit in active { setup[Int(habit.owner) - 1] = Casting { habit, delay: 0 } }

  evening_after(actions, setup)
}

test "what can't be done is refused" {
  expect after([:go(:kitchen)]) fails :already_there(:you, :kitchen)
  expect after([:pick_up(:brass)]) fails :already_holding(:brass)
  expect after([:pick_up(:tin)]) fails :lamp_is_elsewhere(:tin)
  expect after([:put_down(:tin)]) fails :not_holding(:tin)
  expect after([:give(:brass, :lodger)]) fails :person_is_elsewhere(:lodger)
  expect after([:explain(:you)]) fails :only_yourself
  expect after([:ask(:lodger, :parlour)]) fails :already_there(:lodger, :parlour)
  expect after([:go(:parlour), :stir]) fails :pan_is_elsewhere
  expect after([:propose]) fails :no_audience
}

test "the evening ends when the milk boils" {
  var evening = after([Action.stir; 20])
  expect evening.is_over()
  expect evening.play_turn(:wait) fails :evening_is_over
}

test "a lamp can be carried, left, and handed over" {
  evening = after([:go(:scullery), :pick_up(:tin), :put_down(:brass), :give(:tin, :goat)])
  expect evening.house.place_of(:brass) == :standing(:scullery)
  expect evening.house.place_of(:tin) == :held(:goat)
}

test "a proposal is seen by whoever is in the kitchen" {
  evening = after([:ask(:lodger, :kitchen), :propose])
  expect evening.minds.intended(:lodger) == :you and evening.minds.intended(:widow) is none
}

test "a proposal in stirred milk is seen by nobody" {
  expect after([:ask(:lodger, :kitchen), :stir, :propose]).minds == Minds.new()
}

test "you aren't immune to somebody else's heart" {
  evening = after([:ask(:lodger, :kitchen), :give(:brass, :lodger), :peer])
  expect evening.minds.of(:you).engagement == Engagement { partner: :lodger, source: :heart }
}

test "the lodger comes and peers into the pan by himself" {
  expect after([Action.wait; 2], [:cocoa]).minds.intended(:lodger) is none
  expect after([Action.wait; 3], [:cocoa]).minds.intended(:lodger) == :you
}

test "the goat steals the lamp, and leaves it in the scullery" {
  expect after([Action.wait; 4], [:theft]).house.place_of(:brass) == :held(:goat)
  expect after([Action.wait; 7], [:theft]).house.place_of(:brass) == :standing(:scullery)
}

test "the widow's lantern spoils the heart" {
  expect after([Action.wait; 3], [:more_light]).house.sight() == :glare
}

test "being butted parts you from your lamp" {
  house = after([:wait, :wait, :wait, :stir, :wait], [:butting]).house
  expect house.room_of(:you) == :scullery and house.place_of(:brass) == :standing(:kitchen)
}

// What the habit's owner gets up to and where, if you put the lamp down and stand by.
fn doings(habit: Habit) -> List<Text> {
  var evening = after([], [habit]), seen = List<Text>()
  for turn in 0..12 {
    evening.play_turn(if turn == 0 { :put_down(:brass) } else { :wait })
    for event in evening.events.filter(event => event.actor == habit.owner) {
      verb = match event.deed {
        :looked(_) => "peers"
        :disturbed_milk => "stirs"
        :took(_, _) => "borrows"
        :put_down(_) => "leaves"
        :butted(_) => "butts"
        else => continue
      }

      seen.push_unique("{verb} in {event.room}")
    }
  }

  seen
}

// Each habit is what LOOK AT says it is.
test doings {
  :cocoa       => ["peers in kitchen"]
  :collar_stud => ["peers in kitchen", "borrows in kitchen", "leaves in scullery"]
  :gallantry   => ["peers in kitchen", "borrows in kitchen", "leaves in kitchen"]
  :stirring    => ["stirs in kitchen", "peers in kitchen"]
  :more_light  => ["borrows in scullery", "leaves in kitchen", "peers in kitchen"]
  :thrift      => ["peers in kitchen", "borrows in kitchen", "leaves in parlour"]
  :thirst      => ["peers in kitchen", "stirs in kitchen"]
  :theft       => ["borrows in kitchen", "leaves in scullery"]
  :butting     => ["peers in kitchen", "butts in kitchen"]
  :crossword   => []
  :helpfulness => ["stirs in kitchen"]
  :curiosity   => ["peers in kitchen"]
}

test "shooing the lodger buys one turn" {
  expect after([:wait, :ask(:lodger, :scullery)], [:cocoa]).house.room_of(:lodger) == :scullery
  expect after([:wait, :ask(:lodger, :scullery), :wait], [:cocoa]).house.room_of(:lodger)
    == :kitchen
}

test "Robin stays for two more of your turns" {
  expect after([:ask(:sweetheart, :kitchen), :wait]).house.room_of(:sweetheart) == :kitchen
  expect after([:ask(:sweetheart, :kitchen), :wait, :wait]).house.room_of(:sweetheart) == :parlour
}

test "a busy Robin and a distant goat don't come when called" {
  person = each(Person.goat, :sweetheart)
  var evening = Evening.new(habits.setup_numbered(0))
  evening.play_turn(:ask(person, :kitchen))
  expect evening.house.room_of(person) != :kitchen
}

test "stand about with the lamp, and you're engaged to the lodger, who follows you" {
  var evening = after([Action.wait; 4], [:cocoa])
  expect evening.minds.intended(:you) == :lodger

  evening.play_turn(:go(:scullery))
  expect evening.house.are_together(:you, :lodger)
}

test "pairing off the bystanders clears the kitchen for good" {
  pairing: List<Action> = [:ask(:widow, :kitchen), :give(:brass, :widow), :propose]
  evening = after(pairing + [Action.wait, :wait, :ask(:lodger, :kitchen), :wait], [:cocoa])
  expect evening.minds.intended(:lodger) == :widow and evening.minds.intended(:widow) == :lodger
  expect evening.company_of(:you).is_empty()
}

test "a proposal to Robin alone ends the evening happily" {
  evening = after([:ask(:sweetheart, :kitchen), :propose])
  expect evening.is_happy() and evening.is_over()
}

test "so does letting Robin hold the lamp" {
  expect after([:ask(:sweetheart, :kitchen), :give(:brass, :sweetheart), :peer]).is_happy()
}

test "in company the lodger accepts first, and Robin sulks until you explain" {
  var evening = after([:ask(:sweetheart, :kitchen), :propose], [:cocoa])
  expect evening.minds.intended(:you) == :lodger and evening.is_robin_sulking()

  // You take the lamp with you, or he'd see the heart again.
  for action in [Action.explain(:lodger), :go(:parlour), :ask(:sweetheart, :kitchen)] {
    evening.play_turn(action)
  }

  expect evening.house.room_of(:sweetheart) == :parlour

  evening.play_turn(:explain(:sweetheart))
  expect not evening.is_robin_sulking()
}

test "the widow carries the news to Robin, even once it's stale" {
  var evening = after([:ask(:widow, :kitchen), :wait, :wait, :wait], [:cocoa])
  expect not evening.is_robin_sulking()

  for action in [Action.explain(:lodger), :stir] { evening.play_turn(action) }
  expect evening.minds.intended(:lodger) is none and evening.is_robin_sulking()
}

test "the ending is happy despite the goat, but not despite the lodger" {
  suitor = each(Person.goat, :lodger)
  var evening = after([:ask(:sweetheart, :kitchen), :propose])
  evening.house.move_person(suitor, :kitchen)
  _ = evening.minds.look_in_pan(evening.house, suitor)
  expect evening.is_happy() == (suitor == :goat)
}
