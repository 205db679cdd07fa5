# Notes

## Rules that must always hold
1. The heart shows exactly when the milk is still and a single lamp is beside it.
2. Anyone who sees the heart takes it as a declaration from whoever is holding the lamp.
3. Characters believe only what they have seen or been told. Whoever "has it from" someone really
   was told it by them, and nobody overhears a murmur.
4. Every turn the milk creeps nearer the boil.
5. Every seeded evening can end happily, and the same seed is always the same evening.
6. The closing lines report truly who now thinks they are marrying whom.
7. A line takes a turn only if that turn does what the line says. One that makes no sense is
   refused, and a refused line costs no turn and changes nothing. Apart from `undo`, no line changes
   the evening without taking a turn.
8. Once you have explained to the widow, she never passes on anything that she heard before that.
9. Whenever the pike makes a suggestion, following its hints ends the evening happily.
10. No evening ends happily unless you or Robin have seen the other's heart.
11. Nobody in the house remembers a turn that you took back. Whatever moves you make next tell the
    same story as if you had never played it.
12. Short of a win or the boil, only a plain quit or the end of the input ends the evening.

## Other rules that a player would notice
### The house
- You act first in a turn, then the lodger, the widow, the goat and Robin.
- Only looking in the pan counts as seeing the heart. `propose` has everyone else in the kitchen
  look, and `peer` has you look as well. You and the goat are as smitten as anyone, and only the
  lamp's holder is immune. When nobody holds the lamp, the heart is nobody's declaration.
- You are told what matters in all three rooms, as an audience is. A walk between two rooms that you
  aren't in shows only in the status.
- You're warned when someone in your room is about to peer, take a lamp or butt, but not stir.
  What's done earlier in the next turn can still change their plans. They don't then wait
  a turn, so Mr Pym may look again straight after an explanation.
- Robin is busy for the first five to seven turns.
- A bystander who is asked into a room stays for your next turn, and Robin for your next two.
- Someone who is shooed, or told to go away, goes to the scullery, or to the parlour if either of
  you is in the scullery. With one of you in each of those rooms, you're told that they are out of
  your way already, and it costs no turn.
- The goat understands no speech, and does as she's asked only when you're in the room with her. She
  butts you if you're there, and otherwise whoever comes first in the order of a turn.
- Lamps can't be put out. Trying to blow or put one out, wherever it is, says so and costs no turn.

### Engagements and news
- A new heart replaces an old engagement.
- Whoever sees a heart says so to each person they meet, and follows their intended about. You say
  so just once, at the end of the turn. The others spread an engagement that they've agreed to as
  well, but make no new announcement for someone whom they told of an earlier one.
- Anyone who is accepted while free goes along with it, and people give up an engagement on hearing
  that their intended is marrying someone else. But you always accept Robin, and never give Robin
  up, short of seeing another's heart.
- Whoever has it from their intended's own lips that the two are marrying is courting. They retire
  to the scullery, with any lamp they hold, and won't be called away. That never includes you.
- On hearing that you're marrying someone else, a free Robin sulks in the parlour until you explain,
  or better news comes.
- An explanation is private. It ends the listener's engagement, unless that is Robin's to you, and
  yours to the listener, unless that is Robin. The listener also forgets any talk about you and
  whatever they have from you, and stops being huffy. `jilt` is an explanation, except that
  `jilt robin` is refused, wherever Robin is.
- The widow carries one piece of news to Robin, as soon as she's free, and even if it has stopped
  being true. It's the latest that she was given: a rumour of yours, or that someone is marrying
  you, if she heard that while Robin was out of the room. She tells it aloud, so the whole room has
  it from her, and even you may give someone up over it. She drops it, and goes back to her habit,
  only if it's denied or you explain to her, whether she's free or engaged. She carries it again if
  she hears it again.
- A rumour is news like any other. But it never engages Robin, and the widow's word engages nobody.
- Someone with news from you asks its subject before anything else, even while huffy, busy or just
  called in, and that turn counts towards their stay. A denial makes the asker forget just that
  news. It ends an engagement to the subject only if that rests on your word.
- Someone huffy won't be called, sent, told a rumour or asked for news. Otherwise they carry on, and
  a huffy Robin can still accept you.

### Typed lines
- Where a line names no lamp and either would do, it means the lamp and not the lantern.
- As a place to go, the pan and the stove both mean the kitchen. "The back" is no room, so
  `get pym to the back` is refused. So is `ask pym to back up`, unless it says where to.
- `look` describes your own room, whichever room or lamp it names, and so does a `talk` that names
  nobody else. Looking at the pan, the milk or the heart is `peer`, and takes a turn.
- A line that says rightly where someone is now does what it would without those words. With `go`,
  a room after "from" is where you are. A room after "in" counts only between a name and the first
  "to come" or "to go". "From" can pass a direction on its way to a place, as in
  `from over by the stove`, but not to a person, as in `take lamp from the back, robin`. A line
  takes no turn if its "from" meets "to", "into", "for", "with", "come", "go" or the end of the line
  first, or if it ends in any preposition other than "in", such as `hold on`.
- The curt forms work with any word for giving or taking, and any name for the person or the lamp,
  but with nothing else added except "please". So `take the lamp, robin` and `give it robin` are
  refused.
- Only "please" can come before a verb, and only "please", "the", "a" or "my" can follow `undo` or
  `quit`. Anything else there gets "You aren't sure", unless it has a more exact refusal. "Please"
  by itself asks for a verb, and a question mark with no word before it but "please" is HELP.
- In a rumour, "him" or "her" can only be the listener, and "you" is refused, since it could be
  either of you. A rumour that says more or less is refused as such, wherever its listener is.
- A line that doesn't fit its action, where that action couldn't be done anyway, gets the more exact
  refusal. So `take lamp to parlour`, while you hold it, says that you already have it. But these
  always get "You aren't sure":
  - words after a stop, as in `wait. please` and `... wait`, even in a line that would be free or
    has an unknown word
  - a wrong room for where someone is, and `run from pym`
  - a line that doesn't fit a shoo, such as `send for tibbs`, when she's out of your way already

### Hints and endings
- A hint tries its quick searches first, and thinks for longer only if they find nothing. Its five
  seconds are a fixed amount of searching, so the same seed and lines give the same hint, however
  fast the machine is. After an undo, the pike goes back to the plan that it had just before that
  turn, even if the turn ignored its hint.
- Quitting, or the end of the input, prints the closing lines. Every ending exits with 0.
