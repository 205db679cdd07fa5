// How everyone but you spends the evening, until something comes up.
import random
import ./cast { Person, Room }

pub type Task = potter | peer | stir | borrow_lamp | leave_lamp | butt

// Someone who is in the wrong room for a chore spends a turn walking there first.
pub data Chore { room: Room, task: Task }

pub table Habit | owner: Person | description: Str {
  cocoa         | :lodger       | "Mr Pym is waiting for his cocoa, and can't leave the pan alone."
  collar_stud   | :lodger       | "Mr Pym has lost a collar stud, and borrows lamps to look for it."
  gallantry     | :lodger       | "Mr Pym can't see anyone hold a lamp without offering to do it for them."
  stirring      | :widow        | "Mrs Tibbs has never seen milk that she didn't think wanted stirring."
  more_light    | :widow        | "Mrs Tibbs thinks your kitchen is dark, and brings in what light she finds."
  thrift        | :widow        | "Mrs Tibbs thinks lamps are wasted on kitchens, and removes them."
  thirst        | :goat         | "The goat is thirsty, and regards all milk as family property."
  theft         | :goat         | "The goat collects lamps."
  butting       | :goat         | "The goat is looking at people's backs in a measuring way."
  crossword     | :sweetheart   | "Robin is doing the crossword, and won't stir unless called."
  helpfulness   | :sweetheart   | "Robin is darning, and means to come and help with the milk."
  curiosity     | :sweetheart   | "Robin is pretending to read, and wonders what you're up to."
}

fn in_kitchen(tasks: [Task]) -> List<Chore> { tasks.map(task => Chore { room: :kitchen, task }) }

fn in_parlour(tasks: [Task]) -> List<Chore> { tasks.map(task => Chore { room: :parlour, task }) }

fn in_scullery(tasks: [Task]) -> List<Chore> { tasks.map(task => Chore { room: :scullery, task }) }

table routine_of(habit: Habit) -> List<Chore> {
  :cocoa       => in_kitchen([:potter, :peer, :potter, :peer, :peer])
  :collar_stud => in_kitchen([:peer, :potter, :borrow_lamp]) + in_scullery([:leave_lamp])
  :gallantry   => in_kitchen([:peer, :potter, :borrow_lamp, :potter, :potter, :leave_lamp])
  :stirring    => in_kitchen([:potter, :stir, :potter, :potter, :peer, :stir])
  :more_light  => in_scullery([:borrow_lamp]) + in_kitchen([:leave_lamp, :potter, :peer, :potter, :potter])
  :thrift      => in_kitchen([:potter, :peer, :potter, :borrow_lamp]) + in_parlour([:leave_lamp])
  :thirst      => in_scullery([:potter]) + in_kitchen([:peer, :stir, :potter, :stir])
  :theft       => in_scullery([:potter]) + in_kitchen([:potter, :borrow_lamp, :potter]) + in_scullery([:leave_lamp])
  :butting     => in_scullery([:potter]) + in_kitchen([:potter, :peer, :butt, :potter])
  :crossword   => in_parlour([:potter])
  :helpfulness => in_kitchen([:stir]) + in_parlour([:potter, :potter, :potter])
  :curiosity   => in_kitchen([:potter, :peer]) + in_parlour([:potter, :potter, :potter])
}

const routines: List<List<Chore>> = Habit.all.map(routine_of)

// A habit, and how far its owner has got with it. The routine repeats all evening.
pub type Routine { pub readonly habit: Habit, step: Size = 0 }

pub fn Routine.new(habit: Habit) -> Routine { Routine { habit } }

pub fn Routine.chore(self) -> Chore { routines[Int(@habit)][@step] }

pub fn Routine.advance(edit self) { @step = (@step + 1) % routines[Int(@habit)].size }

// What varies from one evening to the next, for one of the cast.
pub data Casting {
  habit: Habit,
  // The number of turns before the routine begins. Robin can't be called away until then.
  delay: Size,
}

// Lists the lodger, the widow, the goat and Robin, in that order.
pub type Setup = [Casting; 4]

const habits_each = 3
const delays_each = 3
const castings_each = habits_each * delays_each
const shortest_delay_for_robin = 5

pub const setup_count = castings_each * castings_each * castings_each * castings_each

pub type SetupNumber = Int where 0 <= it < setup_count

// Every possible setup has a number.
pub fn setup_numbered(number: SetupNumber) -> Setup {
  [
    casting_of(:lodger, number),
    casting_of(:widow, number),
    casting_of(:goat, number),
    casting_of(:sweetheart, number),
  ]
}

// Each of the cast takes one digit of the number, in base `castings_each`.
fn casting_of(person: Person, number: SetupNumber) -> Casting {
  digit = number / castings_each.pow(Int(person) - 1) % castings_each
  habits = Habit.all.filter(habit => habit.owner == person)
  shortest_delay = if person == :sweetheart { shortest_delay_for_robin } else { 0 }
  Casting { habit: habits[digit % habits_each], delay: shortest_delay + digit / habits_each }
}

// test/every_evening.stet wins every numbered setup, and so every seed's.
pub fn setup_for_seed(seed: Int) -> Setup uses nothing {
  claim any number: SetupNumber { result == setup_numbered(number) }

  var rng = random.new(seed)
  setup_numbered(rng.below(setup_count))
}
