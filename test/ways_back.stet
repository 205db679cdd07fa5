// Lets evenings go wrong, and then tries every sequence of moves other than rumours. If one wins,
// so must the hints.
import /src/cast { Lamp, Person, Room }
import /src/evening { Action, Evening, Position }
import /src/game { Game }
import /src/habits

const evening_count = 100
const turns_wasted = 10

// This is kept apart from the solver's list, so that an action that's missing there is noticed.
fn list_moves() -> List<Action> {
  var moves: List<Action> = [:wait, :stir, :peer, :propose]
  for room in Room.all { moves.push(:go(room)) }
  for lamp in Lamp.all { moves.extend([Action.pick_up(lamp), :put_down(lamp)]) }
  for person in Person.all {
    moves.push(:explain(person))
    for room in Room.all { moves.push(:ask(person, room)) }
    for lamp in Lamp.all { moves.push(:give(lamp, person)) }
  }

  moves
}

const every_move: List<Action> = list_moves()

// Simmering milk shows no heart, so by then one of you has to have seen the other's.
fn is_too_late(evening: Evening) -> Bool {
  evening.house.is_simmering()
    and evening.minds.intended(:you) != :sweetheart
    and evening.minds.intended(:sweetheart) != :you
}

fn can_be_won(evening: Evening, edit tried: Set<Position>) -> Bool {
  if evening.is_happy() { return true }
  if is_too_late(evening) or not tried.add(evening.position()) { return false }
  for move in every_move {
    if evening.refusal(move) is not none { continue }
    var next = copy evening
    next.play_turn(move) catch _ { panic("a move with no refusal was refused") }
    if can_be_won(next, edit tried) { return true }
  }

  false
}

fn do_hints_win(take game: Game) -> Bool {
  while not game.is_finished {
    (_, some(line)) = game.answer("hint")[0].cut_text("suggest: ") else return false
    heat = game.evening.house.heat
    _ = game.answer(line)
    if game.evening.house.heat == heat { return false }
  }

  game.evening.is_happy()
}

fn main() -> u8 {
  var winnable = 0, missed = List<Int>()
  for seed in 0..evening_count {
    var game = Game.new(habits.setup_for_seed(seed)), tried = Set<Position>()
    for _ in 0..turns_wasted { _ = game.answer("wait") }
    if not can_be_won(game.evening, edit tried) { continue }
    winnable += 1
    if not do_hints_win(game) { missed.push(seed) }
  }

  Console.print("{winnable} evenings can be won after {turns_wasted} waits; hints miss {missed}")
  if missed.is_empty() and winnable > 0 { 0 } else { 1 }
}
