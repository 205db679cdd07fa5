// One sitting: takes each typed line, and answers with the paragraphs to print.
import printf
import ./cast { Person }
import ./commands { Command, Confusion }
import ./evening { Action, Evening, Refusal, is_stirred_in }
import ./habits { Setup }
import ./house { is_still, turns_to_settle }
import ./solver
import ./story { capitalized }
import ./view

const prologue: List<Text> = [
  "THE HEART IN THE PAN",
  "",
  "A lamp held beside the milk pan throws a bright heart on the milk, and tonight you mean to "
    + "propose to Robin with it. It wants still milk and just one lamp. The snag is that anyone "
    + "who sees it takes it as a declaration from whoever is holding the lamp, and Mr Pym the "
    + "lodger is in, and Mrs Tibbs has come from next door with her lantern and her goat.",
  "",
  "Get Robin to the stove and PROPOSE, before the milk simmers, and "
    + "leave nobody else expecting to marry either of you. (The goat may think what "
    + "she likes.) Type HELP for the rest.",
]

const help: List<Text> = [
  "Each of these takes a turn:",
  "  kitchen, parlour, scullery    go there",
  "  take lamp, drop lamp          there's a lantern too",
  "  give lamp to pym              or to tibbs, robin or the goat",
  "  call robin                    to the room that you're in",
  "  send pym to parlour           or just: shoo pym",
  "  stir                          no heart this turn or the next",
  "  propose                       everyone else in the kitchen looks in the pan",
  "  peer                          so do you",
  "  explain to pym                that it was all a trick of the light",
  "  tell pym that tibbs is marrying him",
  "                                or any such rumour, but you may be found out",
  "  wait",
  "These are free:",
  "  look, look at pym             everybody has a habit",
  "  talk to pym                   or: ask pym for news",
  "  who                           expects to marry whom",
  "  undo                          take back your latest turn",
  "  hint, help, quit",
]

// How a game stood just before a turn. It has the plan, so that an undo can't lose a hinted way.
type Snapshot { evening: Evening, plan: List<Action> }

pub type Game {
  pub readonly evening: Evening,
  // What's left of the last hint's plan, for as long as you follow it. A fresh search might not
  // find the same way again.
  plan: List<Action> = [],
  // One for each turn that can be taken back, with the latest last.
  past: List<Snapshot> = [],
  pub readonly is_finished: Bool = false,
}
  claim is_milk_as_the_turn_left_it(@evening)
  claim every before in @past { is_milk_as_the_turn_left_it(before.evening) }

  // The past goes back one turn at a time, to the start of the evening.
  claim @past.size == @evening.house.heat
  claim every turn, before in @past { before.evening.house.heat == turn }

// Between turns, the milk is still unless the latest turn stirred it, or it's simmering.
spec fn is_milk_as_the_turn_left_it(evening: Evening) -> Bool {
  turns_to_settle(evening.house) <= 1
    and is_still(evening.house) == (not is_stirred_in(evening.events) and evening.house.heat < 17)
}

// Whether the past of `later` is that of `earlier`, and then `earlier` itself.
spec fn is_one_turn_before(earlier: Game, later: Game) -> Bool {
  identical(later.past, earlier.past + [Snapshot { evening: earlier.evening, plan: earlier.plan }])
}

spec fn reads_as_undo(line: Str, game: Game) -> Bool {
  command = commands.parse(line, game.evening.house) catch _ { return false }
  command == :undo
}

// A game uses no clock and no chance, so the same setup and lines always print the same.
pub fn Game.new(setup: Setup) -> Game uses nothing { Game { evening: Evening.new(setup) } }

pub fn Game.opening(self) -> List<Text> uses nothing { prologue + view.status(@evening) }

pub fn Game.answer(edit self, line: Str) -> List<Text> uses nothing {
  // A line that the reader refuses changes nothing, not even the hints.
  claim if commands.parse(line, old @evening.house) fails { identical(self, old self) }

  spec is_undo = reads_as_undo(line, old self)

  // Apart from an undo, no line changes the evening or its past without taking a turn.
  claim is_undo
    or (identical(@evening, old @evening) and identical(@past, old @past))
    or (@evening.house.heat == old @evening.house.heat + 1 and is_one_turn_before(old self, self))

  // An undo does just the opposite of the latest turn that stands, if there is one.
  claim if is_undo {
    if old @evening.house.heat == 0 {
      identical(self, old self)
    } else {
      is_one_turn_before(self, old self)
    }
  }

  // An ending is final.
  claim if old @is_finished { @is_finished }

  // A line ends the sitting only if it's read as quitting, or the evening is over.
  claim if @is_finished and not old @is_finished and not @evening.is_over() {
    commands.parse(line, old @evening.house) == :quit
  }

  command = commands.parse(line, @evening.house) catch confusion { return [@puzzled(confusion)] }
  match command {
    :act(action) => @play(action)
    :look => @look()
    :look_at(:you) => ["You have your good boots on."]
    :look_at(person) => [@evening.habit_of(person).description]
    :talk_to(person) => @talk_to(person)
    :who => view.engagements(@evening.minds)
    :hint => [@hint()]
    :undo => @undo()
    :help => help
    :quit => @finish()
  }
}

// Whatever turn you take, short of an ending, an undo leaves no trace of it in the game.
pub fn is_undone_turn_forgotten(start: Game, line: Str, undo_line: Str) -> ProofOnly<Bool> {
  claim result

  var game = copy start
  _ = game.answer(line)
  spec played = game
  _ = game.answer(undo_line)
  proof_only(
    if played.evening != start.evening
        and not played.is_finished
        and not reads_as_undo(line, start)
        and reads_as_undo(undo_line, played) {
      identical(game, start)
    }
  )
}

fn Game.look(self) -> List<Text> {
  [view.describe_room(@evening.house.room_of(:you))] + view.status(@evening)
}

fn Game.talk_to(self, person: Person) -> List<Text> {
  if @evening.refusal_to_talk(person) is some(refusal) { return [objection(refusal)] }
  view.hearsay(@evening.minds, person)
}

fn Game.hint(edit self) -> Text {
  if @plan.is_empty() {
    @plan = solver.find_plan(@evening)
      else return "The stuffed pike can't see a way out of this one. You might still find one."
  }

  "The stuffed pike seems to suggest: {commands.wording(@plan[0]).upper_ascii()}"
}

fn Game.play(edit self, action: Action) -> List<Text> {
  first_room = @evening.house.room_of(:you)
  before = Snapshot { evening: @evening, plan: @plan }
  @evening.play_turn(action) catch refusal { return [objection(refusal)] }
  @past.push(before)
  if @plan.first() == action { _ = @plan.remove(0) } else { @plan.clear() }
  lines = story.tell_turn(@evening.events, first_room, @evening.house.heat)
  if @evening.is_over() { lines + [""] + @finish() } else { lines + view.status(@evening) }
}

fn Game.undo(edit self) -> List<Text> {
  before = @past.pop() else return ["You haven't done anything to regret yet."]
  @evening = before.evening
  @plan = before.plan
  ["You think better of it, and so does the milk."] + view.status(@evening)
}

// Ends the sitting, whether or not the evening is over, and returns the closing lines.
pub fn Game.finish(edit self) -> List<Text> uses nothing {
  @is_finished = true
  curtain = if @evening.is_happy() {
    "You and Robin are engaged, on purpose. Behind you, in its own good time, the milk boils over, "
      + "and nobody minds but the stove."
  } else if @evening.are_sweethearts_agreed() {
    "Robin has said yes. Unfortunately, so has somebody else. It will be a crowded church."
  } else if @evening.house.has_boiled() {
    "The milk rises, hesitates, and goes over the side. So much for tonight."
  } else {
    "You take the pan off the stove. There will be other evenings."
  }

  [curtain, ""] + view.engagements(@evening.minds)
}

fn Game.puzzled(self, confusion: Confusion) -> Text {
  match confusion {
    :blank => "The milk waits for you to type something. HELP lists the commands."
    :unknown_word(word) =>
      "Nobody here knows the word \"{printf.replace_control_chars(word)}\". Try HELP."
    :no_verb => "Start with what to do, as in CALL ROBIN."
    :needs_person => "Say who: Robin, Pym, Tibbs or the goat."
    :needs_room => "Say where: the kitchen, the parlour or the scullery."
    :needs_lamp => "There's no lamp to hand for that."
    :too_many_things => "One at a time, please."
    :pan_stays_put => "The pan stays on the stove. It's the only plan you have."
    :lamps_stay_lit => "The lamps stay lit. To be rid of one, take it to another room."
    :cannot_jilt_robin => "You could no more jilt Robin than fly."
    :absent(person) => objection(:person_is_elsewhere(person))
    :already_out_of_the_way(person) => "{capitalized(person.title)} is out of your way already."
    // If the action couldn't be done anyway, that's the more useful thing to hear.
    :unclear(some(guess)) if @evening.refusal(guess) is some(refusal) => objection(refusal)
    :unclear(_) => "You aren't sure what you meant by that, so you do nothing. Try HELP."
  }
}

fn objection(refusal: Refusal) -> Text {
  match refusal {
    :evening_is_over => "The evening is over."
    :already_there(:you, room) => "You are already in the {room}."
    :already_there(person, room) => "{capitalized(person.title)} is already in the {room}."
    :already_holding(lamp) => "You already have the {lamp.title}."
    :lamp_is_elsewhere(lamp) => "The {lamp.title} isn't in this room."
    :not_holding(lamp) => "You haven't got the {lamp.title}."
    :person_is_elsewhere(person) => "{capitalized(person.title)} isn't in this room."
    :only_yourself => "You have been talking to yourself quite enough."
    :pan_is_elsewhere => "The pan is in the kitchen, and you aren't."
    :no_audience => "It goes beautifully, but there's nobody here."
    :above_gossip => "The goat is above gossip."
    :huffy(person) => story.tell_excuse(person, :huffy)
    :unbelievable => "Nobody would believe that."
    :nerve_fails => "Your nerve fails. That's what the milk is for."
  }
}
