// You have the only lamp in the kitchen, and everybody is there.
fn full_kitchen() -> House {
  var house = House.new()
  for person in Person.all { house.move_person(person, :kitchen) }
  house
}

fn Minds.hear_from(edit self, speaker: Person, listener: Person, partner: Person) -> Reaction {
  @hear(full_kitchen(), speaker, listener, News { who: speaker, partner })
}

fn after_seeing_your_heart(viewers: [Person]) -> Minds {
  var minds = Minds.new()
  for viewer in viewers { _ = minds.look_in_pan(full_kitchen(), viewer) }
  minds
}

test "everyone but the holder takes the heart personally" {
  minds = after_seeing_your_heart(Person.all)
  for person in Person.all { expect (minds.intended(person) == :you) == (person != :you) }
}

test "a heart that nobody holds is from nobody" {
  var house = full_kitchen(), minds = Minds.new()
  house.move_lamp(:brass, :standing(:kitchen))
  expect minds.look_in_pan(house, :lodger) == :heart(none)
  expect minds == Minds.new()
}

test "whoever is free is too polite to refuse, but only once" {
  var minds = Minds.new()
  expect minds.hear_from(:lodger, :you, :you) == :agrees
  expect minds.hear_from(:widow, :you, :you) == :unmoved
  expect minds.intended(:you) == :lodger

  expect minds.hear_from(:sweetheart, :you, :you) == :agrees
  expect minds.hear_from(:sweetheart, :you, :goat) == :unmoved
  expect minds.intended(:you) == :sweetheart
}

test "nobody is engaged at second hand" {
  var minds = Minds.new()
  news = News { who: :lodger, partner: :sweetheart }
  expect minds.hear(full_kitchen(), :widow, :sweetheart, news) == :unmoved
  expect minds.has_heard(:sweetheart, news) and minds.intended(:sweetheart) is none
}

test "news of a rival ends an engagement, except the goat's" {
  var minds = after_seeing_your_heart([:widow, :goat, :sweetheart])
  expect minds.hear_from(:lodger, :sweetheart, :you) == :gives_up(:you)
  expect minds.hear_from(:you, :widow, :lodger) == :gives_up(:you)
  expect minds.hear_from(:lodger, :goat, :you) == :unmoved
  expect Person.all.filter(person => minds.intended(person) is not none) == [Person.goat]
}

test "an explanation frees the lodger and you, but doesn't reach Robin" {
  var minds = after_seeing_your_heart([:lodger])
  for listener in [Person.you, :sweetheart] { _ = minds.hear_from(:lodger, listener, :you) }
  rumour = News { who: :lodger, partner: :you }

  minds.explain(full_kitchen(), :lodger)
  expect minds.intended(:lodger) is none and minds.intended(:you) is none
  expect minds.has_heard(:sweetheart, rumour)

  minds.explain(full_kitchen(), :sweetheart)
  expect not minds.has_heard(:sweetheart, rumour)
}

test "the goat and Robin stay yours, whatever you explain" {
  listener = each(Person.goat, :sweetheart)
  var minds = after_seeing_your_heart([listener])
  minds.explain(full_kitchen(), listener)
  expect minds.intended(listener) == :you
}
