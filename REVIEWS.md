# Reviews

## 2027-01-06, at 490fe52 (after `undo`)
Two bugs, both in the reading of unusual lines. None was found in `undo`.

### What was tried
All of it was on the built program.
- 1,500 random evenings with rumours, free commands, refused lines and 14,000 undos. Each matched a
  fresh game that never had the undone turns. The 28 given cases print exactly as given.
- Hints from 696 random positions. All 396 suggestions won when followed, with undone detours on the
  way. Over those and 1,500 idle evenings, the worst hint took 2.2 s and 281 MB.
- 25,000 random evenings, searched for panics and for story lines that don't fit what happened.
- About a hundred odd sentences, lines of 70 MB, bad UTF-8, control characters, CRLF, extreme seeds,
  input that can't be read, and the game piped into itself.

### Bugs
**1. A line that says more than `quit` or `exit` can still end the evening.**

    printf '%s\n' wait 'exit from the back' undo | tmp/main --seed 7

- Right answer: "You aren't sure what you meant by that, so you do nothing. Try HELP.", as for
  `exit back` and `undo from the back`. NOTES.md says of quitting that "a line that says more, such
  as `exit kitchen`, is refused".
- What it did: printed "You take the pan off the stove." and the closing lines, and exited. The
  evening is lost, and `undo` can't bring it back. `quit from over` and `exit from in` do the same.

**2. After "from the back" or "from out back", someone is sent away from where the line sends them.**

    printf '%s\n' 'send tibbs from out back to me' | tmp/main --seed 7
    printf '%s\n' 'call pym' 'send pym from the back to the kitchen' | tmp/main --seed 7

- Right answer: a refusal that costs no turn, as `send tibbs to me` and `send pym to the kitchen`
  get there. NOTES.md's rule 7 is that "a line takes a turn only if that turn does what the line
  says", and README.md says that a line is refused if the action would go against a room it names.
- What it did: each line took a turn. You are in the kitchen, yet Mrs Tibbs went from the scullery
  to the parlour. Mr Pym, sent to the kitchen, left it for the scullery.

### For the owner to decide
- **The hint gives up on evenings that can be won,** as README.md warns. On evening 1085, after
  seven waits, the pike "can't see a way out". Type `send tibbs to parlour`, and its hints then win.
  So they do on evening 95, after ten waits and `scullery`. Both wins use rumours. Of the 40
  positions where it thought longest before giving up, 19 had a suggestion one move later. Should it
  look harder, or mention `undo` when it gives up?
- **Which lines are understood, and as what, is only tested,** and two readings could surprise. On
  evening 7, after `call pym`, `ask pym to look for me` is a proposal, and engages you to him. While
  he holds the lamp, `take pym the lamp` takes it off him. Both can be undone. Should they be
  refused?
- **Two lines of the story assume a heart where there was none.** On evening 31, type `peer`,
  `stir`, `give to tibbs`, `wait`, `peer`, `wait`, `tell tibbs that pym is marrying tibbs` and
  `explain pym`. It prints "Mr Pym, who was only holding it", though he has held no lamp. Likewise,
  "Robin sees that the heart was meant for someone else" even if Robin was only told of the
  engagement. The engagements themselves are right. Should those cases have lines of their own?
