test "one lamp makes a heart, and none or two don't" {
  var house = House.new()
  expect house.sight() == :heart(Person.you)

  house.move_lamp(:tin, :standing(:kitchen))
  expect house.sight() == :glare

  house.move_person(:you, :parlour)
  expect house.sight() == :heart(none)

  house.move_lamp(:tin, :held(:goat))
  expect house.sight() == :darkness

  house.move_person(:goat, :kitchen)
  expect house.sight() == :heart(Person.goat)
}

test "disturbed milk settles after the next turn" {
  var house = House.new()
  house.disturb_milk()
  expect house.sight() == :moving_milk

  house.warm_milk()
  expect house.sight() == :moving_milk

  house.warm_milk()
  expect house.sight() == :heart(Person.you)
}

test "the milk is never still in its last three turns" {
  var house = House.new()
  for turn in 1..=20 {
    expect house.is_milk_still() == (turn <= 17) and not house.has_boiled()
    house.warm_milk()
  }

  expect house.has_boiled()
}
