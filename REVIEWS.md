# Reviews

## 2027-01-08, at 68d709e
No bug found.

### What I tried
- 150 games on the built program, 25 visitors in a row on each of six seeds, including the smallest
  and the largest. A separate model read the flashes, and checked each walk's fairness, the offer,
  the verdict, every mark and score, and every map's words. The players had one habit, mixed two or
  guessed. Some stopped early, and some went back from a prompt.
- The maps at 80 by 24, for all 47,150 walks that could be picked and all eight keys, with no habit
  named and with each of the eleven. H and ▲ were always there, and H lay the way its caption said.
- K and Y held, repeated, pasted, with Alt and at the other prompts. Held pointing keys, broken
  UTF-8, unfinished escape sequences, suspending the process in a walk, resizing the summary and the
  maps from 0 by 0 to 500 by 200, and extreme values of `--pace` and `--seed`.
- Simulated players who lean on one key, guess, or have a hunch's habit, judged at every place where
  they could stop. The rates below come from those. Each example was also run on the built program.

### For the owner to decide
These follow the rules in README.md and NOTES.md, but could mislead a visitor.

1. **Playing on and then stopping can lose a verdict.** With `--seed 1` and C C Z X A D A A C Z,
   skipping the offer gives "underestimates turns", on five matches. Accept it, answer W, and press
   K and Y: the same five matches give no pattern. The ticket says that five are enough, and rule 7
   says that they aren't. This is the open question in NOTES.md.
2. **Leaning on one key can earn a habit after stopping at 14 walks, and not only with X.** With
   `--seed 5587`, press C fourteen times, accepting the offer, and then K and Y: "underestimates
   turns", on 7 of 14. With `--seed 12146` and Z, it's "forgets early legs". In 100,000 games each,
   it happened 51 times with X, 20 with C and 10 with Z, and at no other stopping place. The other
   five keys never did in 10,000 games each.
3. **Guessing among Z, X and C can earn other habits than "feels a third".** That one is named in
   2.4% of such games, which has been accepted. But 1.5% of them give "forgets early legs" on ten
   answers, as with `--seed 97` and C C Z C X C X C Z C. Guessing among all eight keys gives some
   habit on ten answers in 1.6%.
4. **A steady habit can be taken for another.** Someone who adds half to each turn, and goes no
   further than ten walks, is told that they forget early legs in 6% of games: `--seed 5`,
   E X C X A Z Z Z D D, and K. Someone who feels half of each turn is told "a third" in 2.6% of
   games, as with `--seed 218` and C Z C Z X C E C D X X Z C A C C, where a third predicts 11
   answers and half predicts 12.
5. **A key that was pressed during the walk is ignored for as long as it's tapped.** Hold W into the
   question, and then tap it every 0.6 s: it never counts, though the screen does say to let go. A
   held key that waits a whole second before it repeats answers the walk by itself.

### What's called proved
In a scratch copy, `stet prove` still passed with all of these slips at once. The first four made a
sentence under "What's proved" false or misleading, and the last two could be read as covered by
one. The committed program has none of them.

- The view doesn't pass on a key that's pressed during a walk, so a held key would answer.
- The view leaves each walk's first turn blank.
- Space and → turn two pages, and so skip maps.
- Y isn't read at the prompt about stopping.
- The summary's verdict is from the first five answers alone.
- A map draws the true route, and puts it down to the named habit.
