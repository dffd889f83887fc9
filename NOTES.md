# Notes

## Open questions
- **Is beating accurate navigation enough to name a habit?** SPEC.md makes it necessary, and no
  more. Someone who only guesses would often pass that test, so a habit also has to predict at least
  4 of the 10 answers.
- **How near a boundary is "near"?** Here home has to lie within a slope of 1 in 4 (about 14°) of a
  key's direction, which leaves over 8° to the boundary, and at least 2 strides that way.
- **How strong is each habit?** One walker stands for each. They feel two thirds of every turn,
  remember only the last two legs, or mirror every turn. The lab may have better figures.

## Rules that must always hold
1. The answer that's marked right is where home really is, from the way I'm facing at the end.
2. I'm never asked about a walk that ends at home, or where two keys would both be fair.
3. I'm only told that I have a habit if it predicts more of my answers than accurate navigation
   does.
4. Every walk helps to tell the habits apart, so if I always make one mistake, that's the one I'm
   told about.
5. I see no map of a walk before I've answered it, and only a key that I press when I'm asked
   counts as my answer.
6. The route that I "seemed to imagine" has home where I pointed.

## Other rules
- The first six walks have three legs, and the last four have four. A leg is 1 to 6 strides, and a
  turn is 45°, 90° or 135°, with at most one of 135° in a walk.
- A walk isn't used if a mistaken walker would be unsure too: within 1.5 strides of home, or over
  19° from every key.
- The last pointing key that went down during a walk doesn't count until it has been quiet for 750
  ms, and the screen asks the player to let go. Any other key counts at once. A keyboard that's set
  to wait longer than that before it repeats can still answer by itself.
- Only the practice walk is marked at once, so that feedback doesn't change a habit in mid-game.
- The habit that predicts the most answers is the one named, and habits that tie are all named.
  With none to name, 4 right answers count as navigating accurately, and fewer as no pattern.
- The summary always shows all four walkers' scores, whichever is named.
- Maps are turned so that the walker ends up facing the top, and each pair has one scale.
- The imagined route is that of a walker who gave the player's answer, preferring a named habit and
  then accuracy. If none did, the nearest of those two kinds is bent at its last turn to fit.
