#!/bin/sh
# Plays the built program: the README's evening, a slow hint, and then some very large input.
set -e

printf '%s\n' wait 'call tibbs' 'give lamp to tibbs' propose 'take lamp' wait wait 'call robin' \
  propose | "$PROGRAM" --seed 7 > won.txt
grep -q 'engaged, on purpose' won.txt
grep -q '^Robin expects to marry you' won.txt
grep -q '^Mr Pym expects to marry Mrs Tibbs' won.txt
test "$(awk 'length > 79' won.txt)" = ""

# A hint takes longest when it finds nothing, with many turns to go. This one takes about four
# seconds, and the limit leaves room for a slow and busy machine.
{
  yes wait | head -n 7
  echo hint
} | timeout 40 "$PROGRAM" --seed 1085 > stuck.txt
grep -q "can't see a way" stuck.txt

# Neither a line of a million words, even ones that mean something, nor 100,000 lines of nonsense
# takes a turn.
{
  yes the | head -n 1000000 | tr '\n' ' '
  echo
  printf 'call '
  yes 'pym away from parlour with lamp in here' | head -n 125000 | tr '\n' ' '
  echo
  printf 'tell pym that '
  yes 'mrs tibbs is marrying him' | head -n 200000 | tr '\n' ' '
  echo
  printf 'ask pym '
  yes 'for news' | head -n 500000 | tr '\n' ' '
  echo
  printf 'tell tibbs '
  yes 'in the parlour' | head -n 333333 | tr '\n' ' '
  echo to come
  printf 'give it '
  yes 'here robin' | head -n 500000 | tr '\n' ' '
  echo
  yes please | head -n 1000000 | tr '\n' ' '
  echo wait from back
  yes 'mr. pym.' | head -n 500000 | tr '\n' ' '
  echo
  yes frolic | head -n 100000
  echo wait
} | "$PROGRAM" --seed 7 | tail -n 20 > nonsense.txt
grep -q 'boils in 19 turns' nonsense.txt

# 50,000 turns that are taken back leave the milk where it was.
{
  yes 'stir undo' | head -n 50000 | tr ' ' '\n'
  echo wait
} | "$PROGRAM" --seed 7 | tail -n 20 > undone.txt
grep -q 'boils in 19 turns' undone.txt
grep -q 'a heart, from you' undone.txt
