// What the rest of the cast do with their turns.
part of evening

// Someone who is asked into a room stays for this many turns, counting the one they're asked in.
table turns_obliging(person: Person) -> Size {
  :sweetheart => 2
  else        => 1
}

// Whoever sees the heart, or takes your word for an engagement, has everyone to tell afresh.
const nobody_told = [false; 5]

type Role {
  routine: Routine,
  // The turn on which the routine begins.
  first_turn: Size,
  // The number of turns for which they'll stay where they've been put.
  pause: Size = 0,
  // Who has been told of their engagement, since they last saw the heart or took your word for one.
  has_told: [Bool; 5] = nobody_told,
  // Whether they have found you out, and had no explanation since.
  is_huffy: Bool = false,
}

fn Role.new(casting: Casting) -> Role {
  Role { routine: Routine.new(casting.habit), first_turn: casting.delay }
}

pub type Intention =
  | walk(Room)
  | chore(Task)
  | announce(Person)
  | question(News)
  | pass_on(News)
  | idle(Mood)

fn Evening.role(self, person: Person) -> edit Role {
  require person != :you

  @roles[Int(person) - 1]
}

pub fn Evening.habit_of(self, person: Person) -> Habit {
  require person != :you

  @role(person).routine.habit
}

// What this person would do if it were their turn now.
pub fn Evening.intention(self, person: Person) -> Intention {
  require person != :you

  if @rumour_to_check(person) is some(rumour) { return :question(rumour) }
  if @minds.intended(person) is some(partner) and @has_news_to_break(person) {
    return :announce(partner)
  }

  role = @role(person)
  if role.pause > 0 { return :idle(:obliging) }
  if @preoccupation(person) is some(intention) { return intention }
  if @house.heat < role.first_turn { return :idle(:pottering(role.routine.habit)) }
  chore = role.routine.chore()
  @in_room(person, chore.room, :chore(chore.task))
}

// Someone who means to do a thing in another room has to go there first.
fn Evening.in_room(self, person: Person, room: Room, intention: Intention) -> Intention {
  if @house.room_of(person) == room { intention } else { :walk(room) }
}

fn Evening.take_turn(edit self, person: Person) {
  claim keeps_account(old self, self)

  match @intention(person) {
    :walk(room) => @walk(person, room)
    :announce(partner) => @announce(person, partner)
    :question(rumour) => @question(person, rumour)
    :pass_on(news) => @pass_on_gossip(news)
    :idle(mood) => @record(person, :idled(mood))
    :chore(task) => {
      @do_chore(person, task)
      @role(person).routine.advance()
    }
  }

  edit role = @role(person)
  if role.pause > 0 { role.pause -= 1 }
}

// Someone who finds no pan to hand, no lamp to borrow or nobody to butt just potters.
fn Evening.do_chore(edit self, person: Person, task: Task) {
  claim keeps_account(old self, self)

  is_at_stove = @house.room_of(person) == :kitchen
  match task {
    :peer if is_at_stove => @look_in_pan(person)
    :stir if is_at_stove => @disturb_milk(person)
    :borrow_lamp if @lamp_to_borrow(person) is some(lamp) => @pick_up(person, lamp)
    :leave_lamp if @house.lamp_held_by(person) is some(lamp) => @put_down(person, lamp)
    :butt if @company_of(person).first() is some(victim) => @butt(person, victim)
    else => @record(person, :idled(:pottering(@habit_of(person))))
  }
}

pub fn Evening.lamp_to_borrow(self, person: Person) -> Lamp? {
  if @house.lamp_held_by(person) is not none { return none }
  Lamp.all.first_where(lamp => @house.room_of_lamp(lamp) == @house.room_of(person))
}

// The victim lands in the scullery, and any lamp of theirs stays behind.
fn Evening.butt(edit self, attacker: Person, victim: Person) {
  claim keeps_account(old self, self)

  @record(attacker, :butted(victim))
  for lamp in Lamp.all {
    invariant keeps_account(old self, self)

    if @house.is_holding(victim, lamp) {
      @house.move_lamp(lamp, :standing(@house.room_of(victim)))
      @record(victim, :dropped(lamp))
    }
  }

  @record(victim, :landed(:scullery))
  @house.move_person(victim, :scullery)
}

// Returns why this person won't go where you ask, if they won't.
pub fn Evening.excuse(self, person: Person) -> Excuse? {
  if @role(person).is_huffy { return :huffy }
  if person == :goat and not @house.are_together(:you, :goat) { return :is_a_goat }
  if @is_courting(person) { return :courting }
  if person == :sweetheart and @is_robin_sulking() { return :sulking }
  if person == :sweetheart and @house.heat < @role(person).first_turn { return :busy }
  none
}

fn Evening.answer_request(edit self, person: Person, room: Room) {
  claim keeps_account(old self, self)

  if @excuse(person) is some(excuse) { return @record(person, :declined(excuse)) }
  @walk(person, room)
  @role(person).pause = turns_obliging(person)
}
