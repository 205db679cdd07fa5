# Notes

## Open questions about the spec
- **What is a happy ending?** Taken to be: you and your sweetheart each think you are marrying the
  other, and neither the lodger nor the widow thinks they are marrying either of you. The goat may
  think what she likes.
- **When is a lamp "beside" the pan?** Whenever it is in the kitchen, held or not. It is a very small
  kitchen. There are two lamps, so that "a single lamp" can fail both ways.
- **Whose declaration is a heart when nobody holds the lamp?** Nobody's. It shows, and is admired.
- **Does "anyone" include the player and the goat?** Yes. Only the lamp's holder is immune.

## Rules that must always hold
1. The heart shows exactly when the milk is still and a single lamp is beside it.
2. Anyone who sees the heart takes it as a declaration from whoever is holding the lamp.
3. Characters believe only what they have seen or been told.
4. Every turn the milk creeps nearer the boil, and a command that makes no sense costs no turn.
5. Every seeded evening can end happily, and the same seed is always the same evening.
6. The closing lines report truly who now thinks they are marrying whom.
