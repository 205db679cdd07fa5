// The few rules that go by the order of a line's words, which `Sentence` doesn't keep.
part of commands

// What the words mean, without the verbs and fillers. "Mr Pym" and "milk pan" count once each.
fn meanings_in(words: [Str]) -> List<Word> {
  var meanings = words.filter_map(meaning_of).filter(meaning => meaning != :filler)
  meanings.dedup()
  meanings
}

// Whether some "from" leads to no name, as in "from the back" or "from out back to me". It may pass
// a direction on its way to a place, as in "from over in the parlour".
fn has_loose_from(words: [Str]) -> Bool {
  var is_leading = false, previous = Word.filler
  for meaning in meanings_in(words) {
    if is_leading {
      match meaning {
        // "From the back, Robin" isn't from Robin.
        :thing(:person(_) | :lamp(_)) if previous is :direction(_) | :link(:inside) => return true
        :thing(_) => is_leading = false
        :link(link) => if link is not :inside | :at | :on | :beside { return true }
        :direction(direction) => if direction is :come | :go { return true }
        :filler => {}
      }
    } else {
      is_leading = meaning == :link(:from)
    }

    previous = meaning
  }

  is_leading
}

// As in "give Robin the lamp".
fn is_named_before_lamp(words: [Str]) -> Bool {
  var previous = Word.filler
  for meaning in meanings_in(words) {
    if previous is :thing(:person(_)) and meaning is :thing(:lamp(_) | :pronoun) { return true }
    previous = meaning
  }

  false
}

// As in "give Robin" and "take lamp Robin". "Take the lamp, Robin" isn't curt, but an order to
// Robin.
fn is_curt(words: [Str]) -> Bool {
  match meanings_in(words)[..] {
    [:thing(:person(_))] => true
    [:thing(:lamp(_)), :thing(:person(_))] => meaning_of(words[1]) != :filler
    else => false
  }
}

// The position of the line's first "come" or "go", if that follows "to".
fn find_to_come_or_go(words: [Str]) -> Int? {
  at = try words.find_where(word => word is "come" | "go")
  if meanings_in(words[..at]).last() == :link(:to) { at } else { none }
}
