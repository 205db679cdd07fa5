# The Heart in the Pan

A tiny kitchen farce in text. A lamp held beside the milk pan throws a heart on the milk, and you
mean to propose to Robin with it. But anyone who sees the heart takes it as a declaration from
whoever is holding the lamp, and the lodger, the widow from next door and her goat are all about.
You have twenty turns until the milk boils, and it simmers for the last three.

    stet build
    tmp/main             # a random evening
    tmp/main --seed 7    # the same evening every time

Type `help` for the commands, `look at pym` to learn someone's habit, and `hint` if you're stuck.
You win when you and Robin expect to marry each other, and neither Mr Pym nor Mrs Tibbs expects to
marry either of you. The goat may think what she likes.

The game understands a verb followed by the people, rooms, lamps, pan and direction that it's about,
as in `tell pym to go away` or `fetch tibbs from the scullery`, and it doesn't guess. A line that
names one of those which the action would ignore or go against is refused, and costs no turn.

Pairing off the bystanders is one way to clear the kitchen. This wins evening 7:

    printf '%s\n' wait 'call tibbs' 'give lamp to tibbs' propose 'take lamp' \
      wait wait 'call robin' propose | tmp/main --seed 7

## How sure it is
**Proved**
- The heart shows exactly when the milk is still and a single lamp is in the kitchen. When stirred
  or simmering milk counts as still is only tested.
- Someone who looks in the pan while another holds that lamp thinks they are marrying the holder.
  A look changes no other mind, and nobody looks from another room.
- Hearing news changes only the mind of the listener, who is in the speaker's room, and tells them
  nothing about the others but what was said. It can engage them only to a speaker who says they're
  marrying them. An explanation gives nobody a new belief.
- Every turn brings the milk one step nearer the boil, and a refused action changes nothing.
- A line that can't be understood changes nothing, and no line changes the evening without taking a
  turn. Which lines are understood, and as what, is only tested.

**Tested**
- Every seed picks one of 6,561 setups. test/every_evening.stet plays all of them, by typing what
  the hints say, and each ends happily. None can be won by standing still.
- On over a thousand random evenings, a witness who knows only each turn's events agrees about the
  heart, everyone's engagements and the closing lines. That is the check that every look and word
  which changes a mind really happened in the story.
- A line takes a turn only if that turn does what the line says. Made-up sentences are typed at each
  stage of over a hundred random evenings, and any turn that one takes is checked against every
  phrase in it.
- The habits and the wording.

**Checked as it runs:** a hint's whole plan is replayed to a happy ending before it's offered. Once
you've strayed, the search may miss a way that exists.

## The code
In src/, `house` has the physical facts and `minds` the beliefs. `evening`, with its parts `company`
and `talk`, plays a turn and records `events`, which `story` tells. `habits` has the routines that a
seed chooses among, `solver` finds the hints, and `game` answers each typed line. `commands` reads
that line: its part `mentions` gathers what's named, and `fit` lists what each action can go with.
