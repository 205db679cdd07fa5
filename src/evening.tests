fn after(actions: [Action]) -> Evening {
  var evening = Evening.new()
  for action in actions { evening.play_turn(action) }
  evening
}

test "what can't be done is refused" {
  expect after([:go(:kitchen)]) fails :already_there(:you, :kitchen)
  expect after([:pick_up(:brass)]) fails :already_holding(:brass)
  expect after([:pick_up(:tin)]) fails :lamp_is_elsewhere(:tin)
  expect after([:put_down(:tin)]) fails :not_holding(:tin)
  expect after([:give(:brass, :lodger)]) fails :person_is_elsewhere(:lodger)
  expect after([:explain(:you)]) fails :only_yourself
  expect after([:ask(:lodger, :parlour)]) fails :already_there(:lodger, :parlour)
  expect after([:go(:parlour), :stir]) fails :pan_is_elsewhere
  expect after([:propose]) fails :no_audience
}

test "the evening ends when the milk boils" {
  var evening = after([Action.stir; 20])
  expect evening.is_over()
  expect evening.play_turn(:wait) fails :evening_is_over
}

test "a lamp can be carried, left, and handed over" {
  evening = after([:go(:scullery), :pick_up(:tin), :put_down(:brass), :give(:tin, :goat)])
  expect evening.house.place_of(:brass) == :standing(:scullery)
  expect evening.house.place_of(:tin) == :held(:goat)
}

test "a proposal is seen by whoever is in the kitchen" {
  evening = after([:ask(:lodger, :kitchen), :propose])
  expect evening.minds.intended(:lodger) == :you and evening.minds.intended(:widow) is none
}

test "a proposal in stirred milk is seen by nobody" {
  expect after([:ask(:lodger, :kitchen), :stir, :propose]).minds == Minds.new()
}

test "you aren't immune to somebody else's heart" {
  evening = after([:ask(:lodger, :kitchen), :give(:brass, :lodger), :peer])
  expect evening.minds.intended(:you) == :lodger
}
