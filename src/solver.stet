// Finds a way to a happy ending, by a beam search: it tries every action from each of the most
// promising positions, a turn at a time. It may miss a way that exists.
import ./cast { Lamp, Person, Room }
import ./evening { Action, Evening, Position }

// A narrow beam is quick and usually enough. The wider ones are for evenings that have gone wrong.
// The widest sets what a hint can cost, which has to stay within about three seconds and a few
// hundred megabytes.
const beam_widths = [8, 100, 2000, 20_000]

// Of two actions that look equally good, the search prefers the earlier.
const every_action: List<Action> = list_actions()

fn list_actions() -> List<Action> {
  var actions: List<Action> = [:wait, :stir]
  for room in Room.all { actions.push(:go(room)) }
  for lamp in Lamp.all { actions.extend([Action.pick_up(lamp), :put_down(lamp)]) }
  for person in Person.all.filter(person => person != :you) {
    for room in Room.all { actions.push(:ask(person, room)) }
    for lamp in Lamp.all { actions.push(:give(lamp, person)) }
    actions.push(:explain(person))
  }

  actions + [Action.propose, :peer]
}

// Plays the plan out, by the same rules as a typed game.
pub fn ends_happily(start: Evening, plan: [Action]) -> Bool {
  var evening = copy start
  for action in plan {
    evening.play_turn(action) catch _ { return false }
  }

  evening.is_happy()
}

pub fn find_plan(start: Evening) -> List<Action>? {
  claim if result is some(plan) { ends_happily(start, plan) }

  for width in beam_widths {
    plan = search(start, width) else continue
    if not ends_happily(start, plan) { panic("a plan that was found doesn't replay") }
    return plan
  }

  none
}

data Attempt { evening: Evening, plan: List<Action> }

fn search(start: Evening, beam_width: Size) -> List<Action>? {
  var beam: List<Attempt> = [Attempt { evening: start, plan: [] }]
  while not beam.is_empty() {
    var next = List<Attempt>(), seen = Set<Position>()
    for attempt in beam {
      for action in every_action {
        if attempt.evening.refusal(action) is not none { continue }
        var evening = attempt.evening
        evening.play_turn(action) catch _ { panic("an action with no refusal was refused") }
        if evening.is_happy() { return attempt.plan + [action] }
        if seen.add(evening.position()) {
          next.push(Attempt { evening, plan: attempt.plan + [action] })
        }
      }
    }

    next.sort_by_int(attempt => -promise_of(attempt.evening))
    next.truncate(beam_width)
    beam = next
  }

  none
}

// A rough score for how near a position is to a happy ending.
fn promise_of(evening: Evening) -> Int {
  house = evening.house
  var score = 0
  for bystander in [Person.lodger, :widow] {
    score += match evening.minds.intended(bystander) {
      some(:you) | some(:sweetheart) => -4
      some(_) => 4
      none => 0
    }

    if house.room_of(bystander) != :kitchen { score += 1 }
  }

  if evening.is_robin_sulking() { score -= 4 }
  if evening.minds.intended(:sweetheart) is some(partner) {
    score += if partner == :you { 8 } else { -4 }
  }

  if house.lamp_held_by(:you) is not none { score += 2 }
  if house.room_of(:you) == :kitchen { score += 1 }
  if house.room_of(:sweetheart) == :kitchen { score += 2 }
  score
}
