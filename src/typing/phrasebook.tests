// The words that the tests in this folder make lines from, and the games that they type them into.
import random
import ../cast { Lamp, Person, Room }
import ../game { Game }
import ../player { after }

pub type Noun = person(Person) | room(Room) | lamp(Lamp) | pan

pub const nouns: List<(Text, Noun)> = [
  ("pym", :person(:lodger)),
  ("mrs tibbs", :person(:widow)),
  ("the goat", :person(:goat)),
  ("robin", :person(:sweetheart)),
  ("the kitchen", :room(:kitchen)),
  ("the stove", :room(:kitchen)),
  ("parlour", :room(:parlour)),
  ("the scullery", :room(:scullery)),
  ("the milk pan", :pan),
  ("the lamp", :lamp(:brass)),
  ("the tin lantern", :lamp(:tin)),
]

pub const prepositions: List<Text> = ["to", "into", "at", "on", "beside", "with", "for", "from"]

pub const headings: List<Text> = ["in", "out", "away", "up", "down", "back", "over", "around"]

pub const verbs: List<Text> = [
  "go", "run", "take", "grab", "drop", "put", "give", "pass", "stir", "blow", "peek", "look",
  "propose", "marry", "show", "point", "call", "ask", "get", "fetch", "send", "shoo", "tell",
  "apologise", "jilt", "wait", "who", "help", "quit", "exit",
]

pub const plain_lines: List<Text> = [
  "kitchen", "kitchen", "parlour", "scullery", "take lamp", "take lantern", "drop", "give pym",
  "give tibbs", "call pym", "call tibbs", "call robin", "wait",
]

pub fn draw<T: Copy>(edit rng: random.Rng, choices: [T]) -> T {
  copy choices[rng.below(choices.size)]
}

pub data Phrase { preposition: Text, words: Text, noun: Noun }

// Only the first phrase can do without a preposition, since two names in a row may be one name.
pub fn draw_phrase(edit rng: random.Rng, is_first: Bool) -> Phrase {
  (words, noun) = draw(edit rng, nouns)
  if is_first and rng.below(2) == 0 { return Phrase { preposition: "", words, noun } }
  Phrase { preposition: draw(edit rng, prepositions), words, noun }
}

// Every run of up to `size` of these words.
pub fn runs_of(words: [Text], size: Int) -> List<List<Text>> {
  if size == 0 { return [[]] }
  [[]] + runs_of(words, size - 1).flat_map(run => words.map(word => [word] + run))
}

// The game as it stands before each line of an evening that's played at random.
pub fn stages_of(seed: Int) -> List<Game> {
  var game = after("", seed), rng = random.new(seed), stages = List<Game>()
  while not game.is_finished {
    stages.push(game)
    _ = game.answer(draw(edit rng, plain_lines))
  }

  stages
}
