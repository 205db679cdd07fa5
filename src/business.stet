// Stage business: what people are seen doing when they aren't doing anything.
import ./cast { Person }
import ./habits { Habit }

pub table of(habit: Habit) -> List<Text> {
  :cocoa       => [
    "Mr Pym warms his mug under his arm.",
    "Mr Pym remarks that at his last lodgings the cocoa was at nine.",
    "Mr Pym counts out three grains of sugar.",
  ]
  :collar_stud => [
    "Mr Pym goes by on all fours.",
    "Mr Pym finds a button, and is briefly happy.",
    "One end of Mr Pym's collar rises slowly past his ear.",
  ]
  :gallantry   => [
    "Mr Pym stands by, in case anyone should need a door held.",
    "Mr Pym apologises to the coal scuttle.",
    "Mr Pym offers the room in general his seat.",
  ]
  :stirring    => [
    "Mrs Tibbs weighs your spoon in her hand, and finds it wanting.",
    "Mrs Tibbs recalls a woman in Crewe who left milk alone.",
    "Mrs Tibbs rolls up one sleeve.",
  ]
  :more_light  => [
    "Mrs Tibbs says that you'll ruin your eyes.",
    "Mrs Tibbs mentions that Mr Tibbs died in a poor light.",
    "Mrs Tibbs runs a finger along a shelf, and keeps the result.",
  ]
  :thrift      => [
    "Mrs Tibbs asks what you pay for oil, and has to sit down.",
    "Mrs Tibbs smooths out a used tea leaf.",
    "Mrs Tibbs observes that she was courted entirely in the dark.",
  ]
  :thirst      => [
    "The goat wrings out a dishcloth, internally.",
    "The goat wears a small white moustache.",
    "The goat breathes on the back of your knee.",
  ]
  :theft       => [
    "The goat looks innocent. It takes all her strength.",
    "The goat eats the month of March off the calendar.",
    "Something clinks inside the goat.",
  ]
  :butting     => [
    "The goat paces out a distance.",
    "The goat tries her forehead against the door frame.",
    "The goat scrapes one hoof, thoughtfully.",
  ]
  :crossword   => [
    "\"Eight letters, 'an offer',\" says Robin. \"Begins with P.\"",
    "\"'One who dithers',\" says Robin, and looks at you for some time.",
    "Robin chews the pencil. You envy the pencil.",
  ]
  :helpfulness => [
    "Robin darns a sock. It is one of yours.",
    "Robin asks if you're sure you can manage milk.",
    "Robin bites off a thread, beautifully.",
  ]
  :curiosity   => [
    "Robin turns a page. The book is upside down.",
    "Robin asks why you have your good boots on.",
    "Robin hums something that might be the Wedding March.",
  ]
}

pub table doting(admirer: Person, beloved: Person) -> List<Text> {
  :lodger | _ => [
    "Mr Pym gazes at {beloved.title} like a man reading a kind review.",
    "Mr Pym asks {beloved.title} for views on Bognor, as a honeymoon.",
  ]
  :widow  | _ => [
    "Mrs Tibbs measures {beloved.title} for something knitted.",
    "Mrs Tibbs tells {beloved.title} which habits will have to go.",
  ]
  :goat   | _ => [
    "The goat leans against {beloved.title} with her whole heart.",
    "The goat offers {beloved.title} something that she has already chewed.",
  ]
  _       | _ => ["Robin keeps smiling at {beloved.title}.", "Robin tries out a new signature."]
}
