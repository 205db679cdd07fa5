test "every number is a different setup, with a habit of their own for each of the cast" {
  var seen = Set<Setup>()
  for number in 0..setup_count {
    setup = setup_numbered(number)
    expect setup.map(casting => casting.habit.owner) == [Person.lodger, :widow, :goat, :sweetheart]
    expect 5 <= setup[3].delay <= 7  // Robin is busy for this many turns.
    seen.add(setup)
  }

  expect seen.size == setup_count
}

test "a routine comes round again" {
  var routine = Routine.new(:collar_stud), tasks = List<Task>()
  for _ in 0..5 {
    tasks.push(routine.chore().task)
    routine.advance()
  }

  expect tasks == [Task.peer, :potter, :borrow_lamp, :leave_lamp, :peer]
}

test "a few seeds show every habit" {
  var seen = Set<Habit>()
  for seed in 1..=20 {
    seen.extend(setup_for_seed(seed).map(casting => casting.habit))
  }

  expect seen.size == Habit.all.size
}
