# Reviews

## 2027-01-06, at 490fe52 (after `undo`)
Two bugs, both in the reading of unusual lines. None was found in `undo`.

### What was tried
All of it was on the built program.
- 1,500 random evenings with rumours, free commands, refused lines and 14,000 undos. Each matched a
  fresh game that never had the undone turns. The 28 given cases print exactly as given.
- Hints from 696 random positions. All 396 suggestions won when followed, with undone detours on the
  way. Over those and 1,500 idle evenings, the worst hint took 2.2 s and 281 MB.
- 25,000 random evenings, searched for panics and for story lines that don't fit what happened.
- About a hundred odd sentences, lines of 70 MB, bad UTF-8, control characters, CRLF, extreme seeds,
  input that can't be read, and the game piped into itself.

### Bugs
**1. A line that says more than `quit` or `exit` can still end the evening.**

    printf '%s\n' wait 'exit from the back' undo | tmp/main --seed 7

- Right answer: "You aren't sure what you meant by that, so you do nothing. Try HELP.", as for
  `exit back` and `undo from the back`. NOTES.md says of quitting that "a line that says more, such
  as `exit kitchen`, is refused".
- What it did: printed "You take the pan off the stove." and the closing lines, and exited. The
  evening is lost, and `undo` can't bring it back. `quit from over` and `exit from in` do the same.

**2. After "from the back" or "from out back", someone is sent away from where the line sends them.**

    printf '%s\n' 'send tibbs from out back to me' | tmp/main --seed 7
    printf '%s\n' 'call pym' 'send pym from the back to the kitchen' | tmp/main --seed 7

- Right answer: a refusal that costs no turn, as `send tibbs to me` and `send pym to the kitchen`
  get there. NOTES.md's rule 7 is that "a line takes a turn only if that turn does what the line
  says", and README.md says that a line is refused if the action would go against a room it names.
- What it did: each line took a turn. You are in the kitchen, yet Mrs Tibbs went from the scullery
  to the parlour. Mr Pym, sent to the kitchen, left it for the scullery.

### For the owner to decide
- **The hint gives up on evenings that can be won,** as README.md warns. On evening 1085, after
  seven waits, the pike "can't see a way out". Type `send tibbs to parlour`, and its hints then win.
  So they do on evening 95, after ten waits and `scullery`. Both wins use rumours. Of the 40
  positions where it thought longest before giving up, 19 had a suggestion one move later. Should it
  look harder, or mention `undo` when it gives up?
- **Which lines are understood, and as what, is only tested,** and two readings could surprise. On
  evening 7, after `call pym`, `ask pym to look for me` is a proposal, and engages you to him. While
  he holds the lamp, `take pym the lamp` takes it off him. Both can be undone. Should they be
  refused?
- **Two lines of the story assume a heart where there was none.** On evening 31, type `peer`,
  `stir`, `give to tibbs`, `wait`, `peer`, `wait`, `tell tibbs that pym is marrying tibbs` and
  `explain pym`. It prints "Mr Pym, who was only holding it", though he has held no lamp. Likewise,
  "Robin sees that the heart was meant for someone else" even if Robin was only told of the
  engagement. The engagements themselves are right. Should those cases have lines of their own?

## 2027-01-06, at 6e3cc39 (a second look at the same code)
Three more bugs, each a line that takes a turn which it didn't ask for. They are small, since `undo`
takes the turn back unless it ended the evening. The two bugs above are still open.

### What was tried
- The rules for hearts, news, rumours, sulks and explanations were read against the code. No
  difference was found. All the rest was on the built program.
- Every line of one verb and up to three more words, from 25 verbs and 32 words, in three positions
  of evening 7. That is 2.5 million lines, with no panic. Only a sample of the short ones that took
  a turn was read for meaning.
- About fifty handwritten lines, such as two commands on one line, speech to a character, and a room
  that says where someone is.
- Hints from 1,235 evenings that were led to one move from a win, and then upset by rumours and
  other moves. All 848 suggestions won when followed, with free and refused lines between the moves.
  The worst hints took 2.1 s and 243 MB.
- Play a line at a time, with each mix of terminal and pipe for input and output. That included
  pasted lines, half-typed lines, an arrow key and Ctrl-D. Ten forms of the arguments were tried too.

### Bugs
Each breaks NOTES.md's rule 7, that "a line takes a turn only if that turn does what the line says".

**1. Someone who is told to come is sent elsewhere, and someone who is told to go is sent to the pan.**

    printf '%s\n' 'tell tibbs in the parlour to come' | tmp/main --seed 7
    printf '%s\n' parlour 'tell tibbs in the kitchen to go away' | tmp/main --seed 7

- Right answer: a refusal that costs no turn. She is in the scullery, so each line is wrong about
  where she is. `fetch tibbs from the parlour` is refused for that mistake.
- What it did: each line took a turn, and sent her to the room that it said she was in. Told to come
  to you in the kitchen, she went to the parlour. Told to go away, she went into the kitchen.

**2. Two commands on one line can become a third, which is neither of them.**

    printf '%s\n' parlour 'shoo pym. go to the kitchen' | tmp/main --seed 7
    printf '%s\n' 'call tibbs. go to the parlour' | tmp/main --seed 7

- Right answer: a refusal that costs no turn, as `drop lamp. go to the parlour` and
  `call tibbs. wait` get. README.md says that the game "doesn't guess".
- What it did: the first sent Mr Pym to the kitchen, where a shoo never sends anyone, and left you
  in the parlour. The second sent Mrs Tibbs to the parlour, and left you in the kitchen.

**3. Giving the goat back gives her your lamp.**

    printf '%s\n' wait wait 'give the goat back' | tmp/main --seed 7

- Right answer: a refusal that costs no turn, as `give the goat away` gets there. The goat is what's
  being given, and the line names no lamp.
- What it did: took a turn, and printed "You hang the lamp on the goat's horn. It suits her."
  `hand over the goat` does the same.

### For the owner to decide
These are all on evening 7.
- **An order that begins with "wait" is only a wait.** `wait, pym, come here!` uses up a turn and
  calls nobody. After `call pym`, `wait, pym, go away!` leaves him at the stove. They could be curt
  forms of `wait for pym to come here` and `wait for pym to go away`. Should they be refused?
- **Some clear lines are refused, in words that don't help.** After `parlour`,
  `explain to pym in the parlour` gets "Mr Pym is already in the parlour." `who?` and
  `ask pym for news?` get "Nobody here knows the word", and `please wait` gets "You aren't sure".
  None costs a turn. Should they be understood?
