# The Heart in the Pan

This is a tiny kitchen farce, which you play by typing short commands in a terminal. A lamp held
beside the milk pan throws a heart on the milk, and you mean to propose to Robin with it. But anyone
who sees the heart takes it as a declaration from whoever is holding the lamp. Mr Pym the lodger is
in, and so are Mrs Tibbs, the widow from next door, and her goat.

You win when you and Robin expect to marry each other, and neither Mr Pym nor Mrs Tibbs expects to
marry either of you. The goat may think what she likes. You have twenty turns until the milk boils.

## How to play
Build the game, and then run it.

    stet build
    tmp/main             # a random evening
    tmp/main --seed 7    # the same evening every time

Pairing off the bystanders is one way to clear the kitchen. These commands win evening 7 by having
Mrs Tibbs hold the lamp while Mr Pym looks in the pan.

    printf '%s\n' wait 'call tibbs' 'give lamp to tibbs' propose 'take lamp' \
      wait wait 'call robin' propose | tmp/main --seed 7

The story ends like this:

    > propose
    You clear your throat. "Would you just look in the pan?"
    Robin peers into the pan. A heart! And from you! Robin goes slowly pink.
    "Oh, you idiot," says Robin. "Yes. Of course, yes."
    You had a speech ready. What you say is "Oh, good."

    You and Robin are engaged, on purpose. Behind you, in its own good time, the
    milk boils over, and nobody minds but the stove.

    You expect to marry Robin, having been told so by Robin.
    Mr Pym expects to marry Mrs Tibbs, having seen it in the milk.
    Mrs Tibbs expects to marry Mr Pym, having been told so by Mr Pym.
    The goat expects to marry Mrs Tibbs, having seen it in the milk.
    Robin expects to marry you, having seen it in the milk.

    That was evening 7. To have it over again, run with --seed 7.

Type `help` for the commands, `look at pym` to learn someone's habit, and `hint` if you're stuck.

The heart needs still milk and just one lamp in the kitchen, held or not, and the house has two.
Milk that is stirred or lapped moves for the rest of that turn and all of the next. It also simmers
for the last three turns.

### Rumours
`tell pym that tibbs is marrying him` starts a rumour, which only he hears, and takes a turn. A free
Mr Pym or Mrs Tibbs will believe that someone is marrying them, and Mrs Tibbs carries whatever you
tell her to Robin. But your listener asks the rumour's subject when they meet, and after a denial is
huffy until you explain. He doesn't ask if he already had that news from someone else, or if its
subject is you or the goat. `talk to pym`, or `ask pym for news`, is free, and says what he has
heard and from whom.

### Taking a turn back
`undo` takes back your latest turn, with all that the others did in it, and isn't a turn itself.
Type it again to go further back, as far as the start of the evening. It passes over free commands
and refused lines, but a wasted turn still counts. There is no redo, and an ending is final. A line
that says more, such as `undo 2`, is refused.

## Limits
A hint usually comes at once. On an evening that has gone badly wrong, it tries rumours as a
last resort. It may then think for up to about five seconds and use about 250 MB, and it can still
miss a way that exists.

The game understands a verb followed by the people, rooms, lamps, pan and direction that it's about,
as in `tell pym to go away` or `fetch tibbs from the scullery`, and it doesn't guess. A line that
names one of those which the action would ignore or go against is refused, and costs no turn.
- Type one command to a line. More words after a full stop, "!" or "?" are refused, though "Mr." and
  "Mrs." are fine. Commas, an opening "please" and a closing "?" count for nothing.
- A room after "from", or after "in" as in `tell tibbs in the scullery to come`, has to be where
  that person is now. A mere direction, as in "from the back", won't do.
- A lamp is given only to someone who is named after "to", or just before the lamp or "it", as in
  `give robin the lamp`. To take one, name its holder only after "from", or as in
  `ask robin for the lamp`. The curt `give robin`, `give lamp robin` and `take lamp robin` work too.

A few lines may not do what you expect. `give robin back the lamp` is refused, because the name
isn't just before the lamp. `wait, pym, come here!` is a wait, like `wait for pym to come here`.
`ask pym to look for me` is a proposal, like `ask pym to look`.

## What is proved
A turn records events, such as who moved, looked or spoke, and its story is written from them. The
proofs go as far as those events, and hold for every evening.
- The heart shows exactly when the milk is still and a single lamp is in the kitchen. The milk is
  still unless it was stirred or lapped earlier in this turn or in the one before, or is in its last
  three turns.
- People and lamps move just as the events say. Only someone in the kitchen can look in the pan, and
  they see what's there at that moment.
- Whoever sees the heart while someone else holds the lamp then expects to marry the holder.
- Everyone begins with no beliefs. They come to expect a marriage only by seeing such a heart, by
  agreeing to a suitor who has just said yes in their room, or, for Mr Pym and Mrs Tibbs, by your
  murmur that someone is marrying them. The game remembers which it was.
- An engagement ends only by a new one, by news of a rival that was spoken in the same room in that
  turn, by your explanation or, if it rests on your word, by the intended's denial.
- No evening ends happily unless you or Robin have seen the other's heart.
- Whoever has news from someone was told it by them, in the same room, and nobody overhears a
  murmur. People announce only an engagement that they have, and the widow gossips only what she was
  told at first hand or by you.
- Whoever hears news, a denial or an explanation agrees, gives up or forgets just as NOTES.md says.
  Someone who hears the same news twice still has it from the first teller, unless the second is the
  person it's about.
- Once you've explained to the widow, she never passes on anything that she heard before that.
- Every turn brings the milk one step nearer the boil. Apart from an undo, no line changes the
  evening without taking a turn, so a refused line leaves it as it was.
- An undo puts the whole evening, and the way that the hints were leading you, back as they were
  just before the latest turn that you haven't undone, so nobody remembers that turn. With no turn
  left, it changes nothing.
- Until you win or the milk boils, only a line that's read as quitting ends the game, and no line
  reopens a game that has ended.
- A line is read as quitting only if it's a single word, leaving aside "please", "the", "a" and
  "my".
- Every seed picks one of 6,561 setups, and a game uses no clock and no other chance.

One rule is checked as the game runs instead. A hint's whole plan is replayed to a happy ending
before it's offered.

## What is only tested
Everything else is only tested. That includes all that's printed, and what each habit makes its
owner do. It includes how a line is split into words and read, which words quit, which actions are
refused, and that a turn does what you asked for.

No proof says that everyone does hear what's said to them or aloud in their room, or that they
forget nothing otherwise. Nor does one say who asks whom about a rumour, what answer they get, or
who sulks or is huffy. Only tests show that the widow does carry her news, drops it if it's denied,
goes back to her habit after an explanation, and isn't stopped by an explanation to anyone else.

The rest of the rule for winning is only tested too. So are that every evening can be won, that
later hints keep to the first one's plan, that winning or boiling does end the game, and that the
program then exits.

Besides examples of each rule, there are these larger tests.
- test/every_evening.stet plays all 6,561 setups, by typing what the hints say, and each ends
  happily. None can be won by standing still.
- test/ways_back.stet wastes ten turns of each of a hundred evenings, and then tries every sequence
  of moves other than rumours. Wherever one wins, so does following the hints. They also win
  evenings 7, 30 and 49 from there, which takes a rumour.
- Over a thousand evenings are played, at random, with rumours and along the hints. Four things are
  checked at each turn.
  - A witness who knows only the rules and the events works out who has to hear, agree, give up,
    sulk, gossip, ask, deny, follow or stay put, and in what order. The game has to match.
  - The printed story is read back, and has to give those same events, apart from idling and walks
    between two rooms that you aren't in.
  - The rows for the rooms, the milk and the pan have to match the witness. So do `talk`, `who` and
    the closing lines, with their grounds and the curtain line, whether the evening ends or you
    quit.
  - If you then wait, each warning has to come true, and nobody in your room may peer, take a lamp
    or butt without one. This lets off anyone whose plan an earlier mover could have upset.
- On other random evenings, the program has to print each answer whole and in order, within 79
  columns.
- Over two hundred random evenings are played with undos. Each other line has to print what it would
  in a fresh game that had only the turns that still stand, and each undo has to show that status.
- Made-up sentences are typed at each stage of over a hundred random evenings, and any turn that one
  takes is checked against every phrase in it. One that takes no turn has to change nothing. Rumours
  are checked apart from those, by examples and by reading back the hints' wording of them. So are
  stops, commas and courtesies, and the order of the words that pass a lamp or say where someone is,
  by lines made up for each.

To run the proofs and all the tests, type `stet prove` and then `stet test --scripts`.

## The code
In src/, `house` has the physical facts and `minds` the beliefs. `evening`, with its parts `company`
and `talk`, plays a turn and records `events`, which `story` tells. Its third part, `accounts`, has
the terms for the claims about a turn. `habits` has the routines that a seed chooses among, `solver`
finds the hints, and `game` answers each typed line, keeping a snapshot from before each turn for
`undo`.

`commands` reads a line, in stages that are listed at its top. Its part `words` says what each word
means, `forms` has the verbs and the forms that a line can take, `sentence` keeps what a line says,
and `fit` lists what each action can go with. A rumour has a fixed word order, and is read by
`telling`.

Each file of tests is named for its subject, and those of typed lines are in src/typing/. They share
the helpers in `player.tests`. `game.tests` plays the random evenings, and `witness.tests`,
`story_reader.tests` and `warnings.tests` check them. A new line in `story` needs a phrase in
`story_reader.tests` to know it by.
