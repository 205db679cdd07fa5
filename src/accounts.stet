// Terms for the claims that a turn's events account for what it does. None of this runs.
// `start` is the evening as the turn began, and `events` is what has happened in it so far.
part of evening

pub spec fn is_stirred_in(events: [Event]) -> Bool {
  event = events.last() else return false
  event.deed == :disturbed_milk or is_stirred_in(events[..events.size - 1])
}

// Whether the event could come next.
spec fn can_follow(start: Evening, events: [Event], event: Event) -> Bool {
  match event.deed {
    :looked(sight) =>
      (sight != :moving_milk) == (is_still(start.house) and not is_stirred_in(events))
    else => true
  }
}

spec fn are_possible(start: Evening, events: [Event]) -> Bool {
  event = events.last() else return true
  earlier = events[..events.size - 1]
  are_possible(start, earlier) and can_follow(start, earlier, event)
}

spec fn is_milk_accounted_for(start: Evening, now: Evening) -> Bool {
  now.house.heat == start.house.heat
    and turns_to_settle(now.house)
      == (if is_stirred_in(now.events) { 2 } else { turns_to_settle(start.house) })
}

// Holds all through a turn, until the milk warms at its end.
spec fn is_accounted_for(start: Evening, now: Evening) -> Bool {
  are_possible(start, now.events) and is_milk_accounted_for(start, now)
}

// What each part of a turn claims, however the turn began.
spec fn keeps_account(before: Evening, now: Evening) -> Bool {
  every start: Evening {
    if is_accounted_for(start, before) { is_accounted_for(start, now) }
  }
}
