// Reads a rumour. Its words have a fixed order, and a line that says more or less is refused.
part of commands

fn is_rumour_word(word: Str) -> Bool {
  word is "that" | "i" | "i'm" | "i’m" | "am" | "is" | "marrying" | "him" | "her"
}

// Reads the words that follow "tell".
fn rumour_in(words: [Str]) -> Action {
  var bare_words = List<Str>()
  for at, word in words {
    meaning = meaning_of(word)
    if meaning is none and not is_rumour_word(word) { fail confusion_over(word) }
    is_introduction = words.get(at + 1) is some(name) and introduces(word, name)
    if not is_introduction and meaning != :filler { bare_words.push(word) }
  }

  murmur_in(bare_words) else fail Confusion.unclear(none)
}

// As in "Mr Pym" and "the widow Tibbs", where the first word only leads up to the name.
fn introduces(word: Str, name: Str) -> Bool {
  is_proper_name(name) and word != name and meaning_of(word) == meaning_of(name)
}

fn is_proper_name(word: Str) -> Bool { word is "pym" | "tibbs" | "robin" }

fn murmur_in(words: [Str]) -> Action? {
  if words.size < 4 or words[words.size - 2] != "marrying" { return none }
  listener = try person_called(words[0])
  who = try subject_in(words[if words[1] == "that" { 2 } else { 1 }..words.size - 2])
  last = words[words.size - 1]
  partner = if pronoun_for(listener) == last { listener } else { try person_called(last) }
  :murmur(News { who, partner }, listener)
}

fn subject_in(words: [Str]) -> Person? {
  match words {
    ["i'm" | "i’m"] | ["i" | "me", "am"] => :you
    [name, "is"] => person_called(name)
    else => none
  }
}

fn person_called(word: Str) -> Person? {
  match word {
    "me" | "myself" => :you
    // "You" could be the listener, and "Mr Tibbs" isn't two people.
    _ if word == "you" or Title.from_name(word) is not none => none
    else => if meaning_of(word) is some(:thing(:person(person))) { person } else { none }
  }
}

// This uses a pronoun and leaves out "that", so that any hint fits on one line.
fn rumour_wording(news: News, listener: Person) -> Text {
  subject: Text = if news.who == :you { "I am" } else { "{news.who.title} is" }
  pronoun = if news.partner == listener { pronoun_for(listener) } else { none }
  "tell {typed_name(listener)} {subject} marrying {pronoun else typed_name(news.partner)}"
}

fn typed_name(person: Person) -> Str {
  if person == :you { "me" } else { person.title }
}
