# Reviews

## 2027-01-08, at 68d709e
No bug found.

### What I tried
- 150 games on the built program, 25 visitors in a row on each of six seeds, including the smallest
  and the largest. A separate model read the flashes, and checked each walk's fairness, the offer,
  the verdict, every mark and score, and every map's words. The players had one habit, mixed two or
  guessed. Some stopped early, and some went back from a prompt.
- The maps at 80 by 24, for all 47,150 walks that could be picked and all eight keys, with no habit
  named and with each of the eleven. H and ▲ were always there, and H lay the way its caption said.
- K and Y held, repeated, pasted, with Alt and at the other prompts. Held pointing keys, broken
  UTF-8, unfinished escape sequences, suspending the process in a walk, resizing the summary and the
  maps from 0 by 0 to 500 by 200, and extreme values of `--pace` and `--seed`.
- Simulated players who lean on one key, guess, or have a hunch's habit, judged at every place where
  they could stop. The rates below come from those. Each example was also run on the built program.

### For the owner to decide
These follow the rules in README.md and NOTES.md, but could mislead a visitor.

1. **Playing on and then stopping can lose a verdict.** With `--seed 1` and C C Z X A D A A C Z,
   skipping the offer gives "underestimates turns", on five matches. Accept it, answer W, and press
   K and Y: the same five matches give no pattern. The ticket says that five are enough, and rule 7
   says that they aren't. This is the open question in NOTES.md.
2. **Leaning on one key can earn a habit after stopping at 14 walks, and not only with X.** With
   `--seed 5587`, press C fourteen times, accepting the offer, and then K and Y: "underestimates
   turns", on 7 of 14. With `--seed 12146` and Z, it's "forgets early legs". In 100,000 games each,
   it happened 51 times with X, 20 with C and 10 with Z, and at no other stopping place. The other
   five keys never did in 10,000 games each.
3. **Guessing among Z, X and C can earn other habits than "feels a third".** That one is named in
   2.4% of such games, which has been accepted. But 1.5% of them give "forgets early legs" on ten
   answers, as with `--seed 97` and C C Z C X C X C Z C. Guessing among all eight keys gives some
   habit on ten answers in 1.6%.
4. **A steady habit can be taken for another.** Someone who adds half to each turn, and goes no
   further than ten walks, is told that they forget early legs in 6% of games: `--seed 5`,
   E X C X A Z Z Z D D, and K. Someone who feels half of each turn is told "a third" in 2.6% of
   games, as with `--seed 218` and C Z C Z X C E C D X X Z C A C C, where a third predicts 11
   answers and half predicts 12.
5. **A key that was pressed during the walk is ignored for as long as it's tapped.** Hold W into the
   question, and then tap it every 0.6 s: it never counts, though the screen does say to let go. A
   held key that waits a whole second before it repeats answers the walk by itself.

### What's called proved
In a scratch copy, `stet prove` still passed with all of these slips at once. The first four made a
sentence under "What's proved" false or misleading, and the last two could be read as covered by
one. The committed program has none of them.

- The view doesn't pass on a key that's pressed during a walk, so a held key would answer.
- The view leaves each walk's first turn blank.
- Space and → turn two pages, and so skip maps.
- Y isn't read at the prompt about stopping.
- The summary's verdict is from the first five answers alone.
- A map draws the true route, and puts it down to the named habit.

## 2027-01-08, at 172c9e4
No bug found. This review looked where the one above didn't.

### What I tried
- 35 stray inputs at a question, including several terminals' function keys, mouse reports, terminal
  replies and Ctrl-S. None was taken for an answer that it wasn't, or swallowed the next key. Esc
  followed by another key within about 50 ms is read as Alt, so neither does anything.
- How long flashes last in real time: after a wait, while resizing, and with a key held. Each was
  within 20 ms of 2 s.
- 200 visitors in one process. It stayed under 4 MB, and used no processor time while it was idle.
- Input or output that isn't a terminal, odd values of TERM, a terminal that closes during a walk,
  and four signals at K's prompt, each of which put the terminal back.
- The summary with two and three habits tied, and with two tied after sixteen walks. All fit.
- 377,200 maps: every walk that can be picked with every key, each with a random verdict and a
  random size from 80 by 24 to 202 by 60. H and ▲ were always there, and agreed with the caption.
- Whether the six walks can run out, by a separate count of the walks for each hunch. They can't.
- 18 kinds of simulated player, for 1,000 games each, including steady mistakes that none of the
  twelve walkers makes. The rates below come from those, and each example was run on the built
  program.

### For the owner to decide
These follow the rules in README.md and NOTES.md, but could mislead a visitor.

1. **Someone who remembers only the last three legs always "navigates accurately".** Six of the ten
   walks have just three legs, so forgetting the start of every longer one can't be named. With
   `--seed 0` and A E Q D W C A A W W, all four long walks are missed, and the summary says "No habit
   explains your answers better than the true routes do."
2. **A rule of thumb is nearly always named as a habit.** Pressing C if the last turn was to the
   right, and Z if it was to the left, gives "feels a third of each turn" in 97% of games if the
   offer is accepted: `--seed 0` and Z C Z Z C C C Z Z C Z Z Z C C C. The bar of four in six was
   kept for someone who guesses, who gets there in 2.4%. Likewise, someone who follows every turn
   exactly but takes all legs to be equally long "underestimates turns" in 10% of games: `--seed 0`
   and Z W W Z C C X D Q C.
3. **Two lines of the summary can be at odds with the hunch.** With `--seed 7` and
   Z X Z C C X C X C X Z X X W W W, "None of our walkers matched you often enough to rule out luck"
   stands above a row with 13 of 16. With `--seed 50`, Q A D W Z D Q C X X and K, it says that no
   habit explains the answers better than the true routes do, though the hunch predicts 9 against 5.
4. **A bent route can suggest a mistake that wasn't made.** Of an accurate player's possible misses
   by one key, about 6% are drawn with the last turn going the other way. With `--seed 43`,
   D Q Z W W, K and Y, map 3 draws "right 135°" as a sharp left. And W on the practice walk draws
   both legs on one straight line, with ▲ partway along it.
5. **Holding Space to go back from a prompt also moves the game on.** With `--seed 7`, Q A D E Z and
   K, its first repeat begins walk 6, which then has to be answered before K works again. Only the
   pointing keys are guarded against repeats.
