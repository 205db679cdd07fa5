// Splits a line into words, and says what each means unless it's a verb.
part of commands

const punctuation = ascii_set(".,!?\"'")
const stops = ascii_set(".!?")

fn words_in(line: Str) -> List<Str> {
  line.words().map(word => word.trim_chars(punctuation)).filter(word => word != "")
}

// Whether more words follow the end of a sentence. They may be a second command.
fn runs_on(line: Str) -> Bool {
  if line.find_in(stops) is none { return false }
  var plain: Text = line
  for title in Title.all {
    if plain.contains(title.with_stop) { plain = plain.replace(title.with_stop, title.name) }
  }

  stop = plain.find_in(stops) else return false
  not words_in(plain[stop + 1..]).is_empty()
}

type Thing = person(Person) | room(Room) | lamp(Lamp) | pan | me | here | pronoun

// The preposition that leads to a thing, or `bare` if there is none.
type Link = bare | to | into | inside | at | on | beside | from | along_with | intended_for

// To go `back` is to return, unlike going `rearward`, as in "to the back" or "to back up".
type Direction = come | go | inward | out | away | up | down | back | rearward | over | around

type Word =
  | thing(Thing)
  | link(Link)
  | direction(Direction)
  | filler
  // Only the forms in `meaning_in` have these two.
  | main_verb
  | helping_verb

// A title can be written with a stop, and stands for its owner with or without their name.
table Title | with_stop: Str | owner: Person {
  mr        | "mr."          | :lodger
  mrs       | "mrs."         | :widow
}

table meaning_of(word: Str) -> Word? {
  "pym" or "lodger"                => :thing(:person(:lodger))
  "tibbs" or "widow"               => :thing(:person(:widow))
  "you" or "myself"                => :thing(:person(:you))
  "goat"                           => :thing(:person(:goat))
  "robin" or "sweetheart"          => :thing(:person(:sweetheart))
  "kitchen" or "stove" or "k"      => :thing(:room(:kitchen))
  "parlour" or "parlor" or "p"     => :thing(:room(:parlour))
  "scullery" or "s"                => :thing(:room(:scullery))
  "lamp" or "brass"                => :thing(:lamp(:brass))
  "lantern" or "tin"               => :thing(:lamp(:tin))
  "pan" or "milk" or "heart"       => :thing(:pan)
  "me"                             => :thing(:me)
  "here"                           => :thing(:here)
  "it"                             => :thing(:pronoun)
  "to"                             => :link(:to)
  "into"                           => :link(:into)
  "in"                             => :link(:inside)
  "at"                             => :link(:at)
  "on"                             => :link(:on)
  "by" or "beside"                 => :link(:beside)
  "from"                           => :link(:from)
  "with"                           => :link(:along_with)
  "for"                            => :link(:intended_for)
  "the" or "a" or "my" or "please" => :filler
  "come"                           => :direction(:come)
  "go"                             => :direction(:go)
  "out"                            => :direction(:out)
  "away"                           => :direction(:away)
  "up"                             => :direction(:up)
  "down"                           => :direction(:down)
  "back"                           => :direction(:back)
  "over"                           => :direction(:over)
  "around"                         => :direction(:around)
  else                             => Title.from_name(word).map(title => Word.thing(:person(title.owner)))
}

// A verb means nothing after the start of a line, but it isn't an unknown word. The same goes for
// the words of a rumour or of a request for news, outside one.
fn confusion_over(word: Str) -> Confusion {
  is_known = forms_by_verb.has(word) or is_rumour_word(word) or word == "news"
  if is_known { :unclear(none) } else { :unknown_word(word) }
}
