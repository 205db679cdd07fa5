# Reviews
The nine bugs in these three reviews have since been fixed.

## 2027-01-06, at 490fe52 (after `undo`)
Two bugs, both in the reading of unusual lines. None was found in `undo`.

### What was tried
All of it was on the built program.
- 1,500 random evenings with rumours, free commands, refused lines and 14,000 undos. Each matched a
  fresh game that never had the undone turns. The 28 given cases print exactly as given.
- Hints from 696 random positions. All 396 suggestions won when followed, with undone detours on the
  way. Over those and 1,500 idle evenings, the worst hint took 2.2 s and 281 MB.
- 25,000 random evenings, searched for panics and for story lines that don't fit what happened.
- About a hundred odd sentences, lines of 70 MB, bad UTF-8, control characters, CRLF, extreme seeds,
  input that can't be read, and the game piped into itself.

### Bugs
**1. A line that says more than `quit` or `exit` can still end the evening.**

    printf '%s\n' wait 'exit from the back' undo | tmp/main --seed 7

- Right answer: "You aren't sure what you meant by that, so you do nothing. Try HELP.", as for
  `exit back` and `undo from the back`. NOTES.md says of quitting that "a line that says more, such
  as `exit kitchen`, is refused".
- What it did: printed "You take the pan off the stove." and the closing lines, and exited. The
  evening is lost, and `undo` can't bring it back. `quit from over` and `exit from in` do the same.

**2. After "from the back" or "from out back", someone is sent away from where the line sends them.**

    printf '%s\n' 'send tibbs from out back to me' | tmp/main --seed 7
    printf '%s\n' 'call pym' 'send pym from the back to the kitchen' | tmp/main --seed 7

- Right answer: a refusal that costs no turn, as `send tibbs to me` and `send pym to the kitchen`
  get there. NOTES.md's rule 7 is that "a line takes a turn only if that turn does what the line
  says", and README.md says that a line is refused if the action would go against a room it names.
- What it did: each line took a turn. You are in the kitchen, yet Mrs Tibbs went from the scullery
  to the parlour. Mr Pym, sent to the kitchen, left it for the scullery.

### For the owner to decide
- **The hint gives up on evenings that can be won,** as README.md warns. On evening 1085, after
  seven waits, the pike "can't see a way out". Type `send tibbs to parlour`, and its hints then win.
  So they do on evening 95, after ten waits and `scullery`. Both wins use rumours. Of the 40
  positions where it thought longest before giving up, 19 had a suggestion one move later. Should it
  look harder, or mention `undo` when it gives up?
- **Which lines are understood, and as what, is only tested,** and two readings could surprise. On
  evening 7, after `call pym`, `ask pym to look for me` is a proposal, and engages you to him. While
  he holds the lamp, `take pym the lamp` takes it off him. Both can be undone. Should they be
  refused?
- **Two lines of the story assume a heart where there was none.** On evening 31, type `peer`,
  `stir`, `give to tibbs`, `wait`, `peer`, `wait`, `tell tibbs that pym is marrying tibbs` and
  `explain pym`. It prints "Mr Pym, who was only holding it", though he has held no lamp. Likewise,
  "Robin sees that the heart was meant for someone else" even if Robin was only told of the
  engagement. The engagements themselves are right. Should those cases have lines of their own?

## 2027-01-06, at 6e3cc39 (a second look at the same code)
Three more bugs, each a line that takes a turn which it didn't ask for. They are small, since `undo`
takes the turn back unless it ended the evening. The two bugs above are still open.

### What was tried
- The rules for hearts, news, rumours, sulks and explanations were read against the code. No
  difference was found. All the rest was on the built program.
- Every line of one verb and up to three more words, from 25 verbs and 32 words, in three positions
  of evening 7. That is 2.5 million lines, with no panic. Only a sample of the short ones that took
  a turn was read for meaning.
- About fifty handwritten lines, such as two commands on one line, speech to a character, and a room
  that says where someone is.
- Hints from 1,235 evenings that were led to one move from a win, and then upset by rumours and
  other moves. All 848 suggestions won when followed, with free and refused lines between the moves.
  The worst hints took 2.1 s and 243 MB.
- Play a line at a time, with each mix of terminal and pipe for input and output. That included
  pasted lines, half-typed lines, an arrow key and Ctrl-D. Ten forms of the arguments were tried too.

### Bugs
Each breaks NOTES.md's rule 7, that "a line takes a turn only if that turn does what the line says".

**1. Someone who is told to come is sent elsewhere, and someone who is told to go is sent to the pan.**

    printf '%s\n' 'tell tibbs in the parlour to come' | tmp/main --seed 7
    printf '%s\n' parlour 'tell tibbs in the kitchen to go away' | tmp/main --seed 7

- Right answer: a refusal that costs no turn. She is in the scullery, so each line is wrong about
  where she is. `fetch tibbs from the parlour` is refused for that mistake.
- What it did: each line took a turn, and sent her to the room that it said she was in. Told to come
  to you in the kitchen, she went to the parlour. Told to go away, she went into the kitchen.

**2. Two commands on one line can become a third, which is neither of them.**

    printf '%s\n' parlour 'shoo pym. go to the kitchen' | tmp/main --seed 7
    printf '%s\n' 'call tibbs. go to the parlour' | tmp/main --seed 7

- Right answer: a refusal that costs no turn, as `drop lamp. go to the parlour` and
  `call tibbs. wait` get. README.md says that the game "doesn't guess".
- What it did: the first sent Mr Pym to the kitchen, where a shoo never sends anyone, and left you
  in the parlour. The second sent Mrs Tibbs to the parlour, and left you in the kitchen.

**3. Giving the goat back gives her your lamp.**

    printf '%s\n' wait wait 'give the goat back' | tmp/main --seed 7

- Right answer: a refusal that costs no turn, as `give the goat away` gets there. The goat is what's
  being given, and the line names no lamp.
- What it did: took a turn, and printed "You hang the lamp on the goat's horn. It suits her."
  `hand over the goat` does the same.

### For the owner to decide
These are all on evening 7.
- **An order that begins with "wait" is only a wait.** `wait, pym, come here!` uses up a turn and
  calls nobody. After `call pym`, `wait, pym, go away!` leaves him at the stove. They could be curt
  forms of `wait for pym to come here` and `wait for pym to go away`. Should they be refused?
- **Some clear lines are refused, in words that don't help.** After `parlour`,
  `explain to pym in the parlour` gets "Mr Pym is already in the parlour." `who?` and
  `ask pym for news?` get "Nobody here knows the word", and `please wait` gets "You aren't sure".
  None costs a turn. Should they be understood?

## 2027-01-07, at 284bf1a (a third look at the same code)
Four more bugs, again all in the reading of a line. The five above are still open. None was found in
how a turn plays out.

### What was tried
All of it was on the built program, and checked against the earlier tickets as well as the notes.
- 10,000 random evenings without `undo`, a fifth of them with a hint, print just what they did
  before `undo` was added. The half that had no rumours also print what they did before rumours,
  leaving aside any where the pike used to give up.
- 39,780 wordings of a rumour, against the ticket's rules. Each was told or refused rightly, though
  `tell the widow tibbs is marrying me` and its like get "You aren't sure" as their refusal.
- 30,000 random evenings with many rumours, searched for people who ask, announce or gossip without
  end, for sulks that the story never tells, and for wrong endings. Only 146 of them were won.
- About seventy handwritten lines: idioms, orders spoken to a character, and verbs that HELP omits.
- 300 evenings with no seed, each replayed by the seed that it printed. Twenty hints that give up,
  in one sitting, took no more memory than one.
- A full or closed output, a closed input, a byte-order mark, and a last line with no newline.

### Bugs
Each breaks NOTES.md's rule 7, that "a line takes a turn only if that turn does what the line says".

**1. Telling Mr Pym to go, and then looking round, proposes to him.**

    printf '%s\n' 'call pym' 'tell pym to go. look' | tmp/main --seed 7

- Right answer: a refusal that costs no turn, as `tell pym to go. wait` gets. By themselves, the
  first half sends him to the scullery, and the second is free.
- What it did: printed "Would you just look in the pan?" He stayed, saw the heart, and you were
  engaged to him. It's like the last review's bug 2, but needs no room on the line.

**2. `jilt robin` takes a turn and jilts nobody. It can even end the evening with you two engaged.**

    printf '%s\n' wait 'shoo pym' 'call pym' wait wait 'shoo tibbs' 'shoo pym' wait \
      'shoo tibbs' 'jilt robin' | tmp/main --seed 11

- Right answer: a refusal that costs no turn. The game knows the verb, and `jilt pym` does end an
  engagement to him. But NOTES.md says that you never give Robin up, short of seeing another's
  heart.
- What it did: took a turn to reassure Robin, who said "So you're not marrying anyone else". The
  engagement stood, and that turn ended with "You and Robin are engaged, on purpose."

**3. Someone who is told to back off is called to the stove.**

    printf '%s\n' 'ask pym to back up' | tmp/main --seed 7
    printf '%s\n' 'get pym to the back' | tmp/main --seed 7
    printf '%s\n' 'drop lamp' 'take the lamp to the back' | tmp/main --seed 7

- Right answer: a refusal that costs no turn, as `ask pym to back away`, `send pym to the back` and
  `take lamp to parlour` get there. README.md says that a line is refused if the action would ignore
  or go against a direction that it names.
- What it did: the first two printed "You call Mr Pym.", and he came from the parlour to the
  kitchen, where your heart was showing. The third picked up the lamp, and took it nowhere.

**4. Asking for a lamp gives yours away, and asking someone to hold one takes it off them.**

    printf '%s\n' scullery 'take lantern' parlour 'give lamp to robin' 'give it here, robin' |
      tmp/main --seed 7
    printf '%s\n' parlour 'give lamp to robin' 'hold the lamp for me, robin' | tmp/main --seed 7

- Right answer: a refusal that costs no turn, as `give it to me, robin` and `hold it for me, robin`
  get.
- What it did: each took a turn to do the opposite. The first handed Robin your lantern, so that
  Robin had both lamps, and `pass it over here, robin` does the same. The second printed "You ease
  the lamp away from Robin."

### For the owner to decide
These are both on evening 7.
- **A fib that was once true is never checked.** Type `wait`, `call tibbs`, `give lamp to tibbs`,
  `propose`, `scullery`, `explain tibbs`, `explain pym` and `kitchen`, so that both are free again.
  Then `tell pym that tibbs is marrying him`. He doesn't ask her, though she's in the room, and they
  are courting at once. That follows from the rule that news heard again keeps its first teller. But
  README.md says that "your listener asks the rumour's subject when they meet". Should he ask?
- **Some more clear lines are refused, in words that don't help.** `put it down beside the pan` gets
  "The pan stays on the stove", though `put it down by the stove` works. `help undo` is told to "Try
  HELP", and `send robin to me` gets "You aren't sure". None costs a turn. Should they be
  understood?
