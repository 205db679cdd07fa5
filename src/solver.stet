// Finds a way to a happy ending, by a beam search: it tries every action from each of the most
// promising positions, a turn at a time. It may miss a way that exists.
import ./cast { Lamp, Person, Room }
import ./evening { Action, Evening, Position }
import ./house { Heat }
import ./minds { News }

// A narrow beam is quick and usually enough. The wider ones are for evenings that have gone wrong.
const beam_widths = [8, 100, 2000, 20_000]

// Rumours are a last resort. Both rounds together have to stay within about five seconds and a few
// hundred megabytes, so the widest beam is narrower while there are many turns left to search.
table beam_widths_with_rumours(heat: Heat) -> List<Int> {
  0..=9 => [100, 1000, 5000]
  else  => [100, 1000, 12_000]
}

// Of two actions that look equally good, the search prefers the earlier.
const honest_actions: List<Action> = list_actions()

fn list_actions() -> List<Action> {
  var actions: List<Action> = [:wait, :stir]
  for room in Room.all { actions.push(:go(room)) }
  for lamp in Lamp.all { actions.extend([Action.pick_up(lamp), :put_down(lamp)]) }
  for person in Person.all.filter(person => person != :you) {
    for room in Room.all { actions.push(:ask(person, room)) }
    for lamp in Lamp.all { actions.push(:give(lamp, person)) }
    actions.push(:explain(person))
  }

  actions + [Action.propose, :peer]
}

const actions_with_rumours: List<Action> = honest_actions + list_rumours()

fn list_rumours() -> List<Action> {
  var rumours = List<Action>()
  for listener in [Person.lodger, :widow, :sweetheart] {
    for who in Person.all {
      for partner in Person.all { rumours.push(:murmur(News { who, partner }, listener)) }
    }
  }

  rumours
}

// Plays the plan out, by the same rules as a typed game.
pub fn ends_happily(start: Evening, plan: [Action]) -> Bool {
  var evening = copy start
  for action in plan {
    evening.play_turn(action) catch _ { return false }
  }

  evening.is_happy()
}

pub fn find_plan(start: Evening) -> List<Action>? {
  claim if result is some(plan) { ends_happily(start, plan) }

  plan = try (search_ever_wider(start, honest_actions, beam_widths)
    else search_ever_wider(start, actions_with_rumours, beam_widths_with_rumours(start.house.heat)))
  if not ends_happily(start, plan) { panic("a plan that was found doesn't replay") }
  plan
}

fn search_ever_wider(start: Evening, actions: [Action], widths: [Int]) -> List<Action>? {
  for width in widths {
    if search(start, actions, width) is some(plan) { return plan }
  }

  none
}

data Attempt { evening: Evening, plan: List<Action> }

fn search(start: Evening, actions: [Action], beam_width: Size) -> List<Action>? {
  var beam: List<Attempt> = [Attempt { evening: start, plan: [] }]
  while not beam.all(attempt => is_too_late(attempt.evening)) {
    var next = List<Attempt>(), seen = Set<Position>()
    for attempt in beam {
      for action in actions {
        if attempt.evening.refusal(action) is not none { continue }
        var evening = attempt.evening
        evening.play_turn(action) catch _ { panic("an action with no refusal was refused") }
        if evening.is_happy() { return attempt.plan + [action] }
        if seen.add(evening.position()) {
          next.push(Attempt { evening, plan: attempt.plan + [action] })
        }
      }
    }

    next.sort_by_int(attempt => -promise_of(attempt.evening))
    next.truncate(beam_width)
    beam = next
  }

  none
}

// Simmering milk shows no heart, and no amount of talk can stand in for one.
fn is_too_late(evening: Evening) -> Bool {
  evening.house.is_simmering()
    and evening.minds.intended(:you) != :sweetheart
    and evening.minds.intended(:sweetheart) != :you
}

// A rough score for how near a position is to a happy ending.
fn promise_of(evening: Evening) -> Int {
  house = evening.house
  var score = 0
  for bystander in [Person.lodger, :widow] {
    score += match evening.minds.intended(bystander) {
      some(:you) | some(:sweetheart) => -4
      some(_) => 4
      none => 0
    }

    if house.room_of(bystander) != :kitchen { score += 1 }
  }

  if evening.is_robin_sulking() { score -= 4 }
  if evening.minds.intended(:sweetheart) is some(partner) {
    score += if partner == :you { 8 } else { -4 }
  }

  if house.lamp_held_by(:you) is not none { score += 2 }
  if house.room_of(:you) == :kitchen { score += 1 }
  if house.room_of(:sweetheart) == :kitchen { score += 2 }
  score
}
