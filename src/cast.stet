// Who is in the house, and what it has in it.

// They act in this order each turn, so Robin is always the last to get a word in.
pub table Person | title: Str  | their: Str {
  you            | "you"       | "your"
  lodger         | "Mr Pym"    | "his"
  widow          | "Mrs Tibbs" | "her"
  goat           | "the goat"  | "her"
  sweetheart     | "Robin"     | "their"
}

// Robin stays Robin.
pub table pronoun_for(person: Person) -> Str? {
  :lodger             => "him"
  :widow or :goat     => "her"
  :you or :sweetheart => none
}

// Each room has a door to both of the others.
pub type Room = kitchen | parlour | scullery

pub table Lamp | title: Str {
  brass        | "lamp"
  tin          | "lantern"
}
