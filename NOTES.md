# Notes

## Open questions about the spec
- Is `give robin back the lamp` meant to be refused? It's clear English, but the name is neither
  after "to" nor just before the lamp, so for now it is.
- Should `wait, pym, come here!` and `ask pym to look for me` be refused? Commas count for nothing,
  so the first is a wait, like `wait for pym to come here`. The second is a proposal, like
  `ask pym to look`. Either could be meant otherwise, and would then go against rule 7.

## Rules that must always hold
1. The heart shows exactly when the milk is still and a single lamp is beside it.
2. Anyone who sees the heart takes it as a declaration from whoever is holding the lamp.
3. Characters believe only what they have seen or been told.
4. Every turn the milk creeps nearer the boil, and a command that makes no sense costs no turn.
5. Every seeded evening can end happily, and the same seed is always the same evening.
6. The closing lines report truly who now thinks they are marrying whom.
7. A line takes a turn only if that turn does what the line says, and a refused line changes nothing.
8. Once you have explained to the widow, she never passes on anything that she heard before that.
9. Whenever the pike makes a suggestion, following its hints ends the evening happily.
10. No evening ends happily unless you or Robin have seen the other's heart.
11. Whoever "has it from" someone really was told it by them, and nobody overhears a murmur.
12. Nobody in the house remembers a turn that you took back. Whatever moves you make next tell the
    same story as if you had never played it.
13. Apart from `undo`, no line changes the evening without taking a turn.
14. Short of a win or the boil, only a plain quit or the end of the input ends the evening.

## Other rules that a player would notice
- The ending is happy when you and Robin each think you are marrying the other, and neither the
  lodger nor the widow thinks they are marrying either of you. The goat may think what she likes.
- A lamp is beside the pan whenever it is in the kitchen, held or not. There are two lamps, so that
  "a single lamp" can fail both ways.
- When nobody holds the lamp, the heart is nobody's declaration. It shows, and is admired.
- "Anyone who sees the heart" includes you and the goat. Only the lamp's holder is immune.
- You act first in a turn, then the lodger, the widow, the goat and Robin. Only the seed is random.
- Stirred or lapped milk isn't still for the rest of that turn and all of the next.
- You are told what matters in all three rooms, as an audience is. Only looking in the pan counts as
  seeing the heart. A walk between two rooms that you aren't in shows only in the status.
- You're warned when someone in your room is about to peer, take a lamp or butt, but not stir.
  What's done earlier in the next turn can still change their plans. They don't then wait
  a turn, so Mr Pym may look again straight after an explanation.
- The goat butts you if you're there, and otherwise whoever comes first in the order of a turn.
- Where a line names no lamp and either would do, it means the lamp and not the lantern.
- The curt `give robin`, `give lamp robin` and `take lamp robin` work with any word for giving or
  taking, and any name for the person or the lamp, but with nothing else added except "please". So
  `take the lamp, robin` and `give it robin` are refused.
- A line that doesn't fit its action, where that action couldn't be done anyway, gets the more exact
  refusal. So `take lamp to parlour`, while you hold it, says that you already have it. A wrong room
  for where someone is, and `run from pym`, always get "You aren't sure".
- A line with words after a stop always gets "You aren't sure" too, even if it would be free, or has
  an unknown word. That includes `wait. please` and `... wait`.
- A question mark with no word before it but "please" is HELP. "Please" by itself asks for a verb.
- A line that ends in a preposition other than "in", such as `hold on`, takes no turn.
- "The back" is no room, so `get pym to the back` and `take the lamp to the back` are refused. So is
  `ask pym to back up`, unless it says where to.
- `look` describes your own room, whichever room or lamp it names. Looking at the pan, the milk or
  the heart is `peer`, and takes a turn.
- Lamps can't be put out. Trying to blow or put one out, wherever it is, says so and costs no turn.
- Someone who is shooed, or told to go away, goes to the scullery, or to the parlour if either of
  you is in the scullery. With one of you in each of those rooms, you're told that they are out of
  your way already, and it costs no turn. A line that doesn't fit a shoo, such as `send for tibbs`
  or `shoo tibbs from here`, still gets "You aren't sure" there.
- As a place to go, the pan and the stove both mean the kitchen.
- A room after "from" is where someone is now. If that's true, the line does what it would without
  those words, and if not it's refused. With `go`, that someone is you. The same goes for a room
  after "in", between a name and the first "to come" or "to go", which is where that person is.
- "From" can pass a direction on its way to a place, as in `from over by the stove` or
  `from out here`. A line takes no turn if its "from" meets "to", "into", "for", "with", "come",
  "go" or the end of the line first. Nor does `take lamp from the back, robin`.
- `propose` has everyone else in the kitchen look in the pan, and `peer` has you look as well.
- A new heart replaces an old engagement.
- Whoever sees a heart says so to each person they meet, and follows their intended about. You say
  so just once, at the end of the turn.
- The others spread an engagement that they've agreed to as well, but make no new announcement for
  someone whom they told of an earlier one.
- Anyone who is accepted while free goes along with it. You always accept Robin, and never give
  Robin up, short of seeing another's heart.
- People give up an engagement on hearing that their intended is marrying someone else.
- Whoever has it from their intended's own lips that the two are marrying is courting. They retire
  to the scullery, with any lamp they hold, and won't be called away. That never includes you.
- Robin is busy for the first five to seven turns. On hearing that you're marrying someone else, a
  free Robin sulks in the parlour until you explain, or better news comes.
- If Robin is out of the room when the widow hears that someone is marrying you, she carries the
  news as soon as she's free, even if it has stopped being true.
- An explanation is private. It ends the listener's engagement, unless that is Robin's to you, and
  yours to the listener, unless that is Robin. The listener also forgets any talk about you and
  whatever they have from you, and stops being huffy.
- `jilt` is an explanation, except that `jilt robin` is refused, wherever Robin is.
- An explanation to the widow, free or engaged, makes her drop the news that she's carrying and go
  back to her habit. She carries it again if she hears it again. Explaining to anyone else doesn't
  stop her, and Robin keeps whatever she has already told.
- A rumour is news like any other, but only its listener hears it. A free Mr Pym or Mrs Tibbs
  believes that someone is marrying them if you say so. Robin doesn't, and nobody does on the
  widow's word.
- The widow carries one piece of news, the latest that she was given to carry. While she's engaged,
  your rumour waits until she's free. She tells it aloud, so the whole room has it from her, and
  even you may give someone up over it.
- Someone with news from you asks its subject before anything else, even while huffy, busy or just
  called in. That turn counts towards their stay. Nobody asks you or the goat.
- A denial makes the asker forget just that news, and the widow goes on carrying any other. It ends
  an engagement to the subject only if that rests on your word.
- Someone huffy won't be called, sent, told a rumour or asked for news. Otherwise they carry on, and
  a huffy Robin can still accept you.
- In a rumour, "him" or "her" can only be the listener, and "you" is refused, since it could be
  either of you. A rumour that says more or less is refused as such, wherever its listener is.
- `talk` that names nobody else is still `look`.
- The goat understands no speech, and does as she's asked only when you're in the room with her.
- A bystander who is asked into a room stays for your next turn, and Robin for your next two.
- A hint tries its quick searches first, and thinks for longer only if they find nothing. It tries
  rumours last. Its five seconds are a fixed amount of searching, so the same seed and lines give
  the same hint, however fast the machine is.
- The pike forgets an undone turn too. It goes back to the plan that it had just before that turn,
  even if the turn ignored its hint.
- `undo` and `quit` can be followed only by "please", "the", "a" or "my". Like other verbs,
  they get "You aren't sure" unless they come first, or after an opening "please".
- Quitting, or the end of the input, prints the closing lines. Every ending exits with 0.
