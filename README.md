# Point the Way Home
A sense-of-direction game for a lab's open day. It flashes a short walk as strides and turns, with
no map, and asks which way home is. After a practice walk and ten that count, it says what kind of
mistake you tend to make, and draws each true route beside the one that you seemed to imagine.

Your answers are compared with four imaginary walkers. One is accurate, one underestimates turns,
one forgets early legs and one confuses left and right. Each new walk is picked to separate the
walkers who still fit your answers.

## The hunch
Eight more walkers stand for other steady mistakes. They're someone who:

1. still faces the way they set off, and so points as if facing along the first leg
2. points away from home
3. feels a third of each turn
4. feels half of each turn
5. feels five sixths of each turn
6. adds a sixth to each turn
7. adds a third to each turn
8. adds half to each turn

With so many, one could fit by luck, so none is named on ten answers. The one who predicts the most
of them, or the earliest in a tie, becomes the game's hunch, if that's at least four and more than
each of the first four walkers. You're then offered six more walks to test it, without being told
what it is. Space or Enter accepts, and K skips to the usual summary and ten maps.

On each of the six, the hunch gives an answer that none of the four does. If it predicts at least
four of your six, it's borne out: it alone is named, and the sixteen maps show the routes that it
imagines. Otherwise the four are judged on all sixteen answers, and need eight matches in place of
five. Either way, the summary has a fifth row for the hunch, and says how it did.

Misjudged turns are looked for at seven strengths, from a third of each turn to one and a half times
it, and the other habits at one. A habit that's between or beyond those, or a mix of two, can be
missed or taken for another. The six walks test a hunch against the first four walkers, and not
against the strengths next to it. A small steady error can cost many right answers.

Guessing or a rule of thumb can be named as a habit. Someone who guesses among the three keys behind
them (Z, X and C) is now and then told that they feel a third of each turn, since that walker gives
no other answer on the walks that can test it. The wrong habit can also be named if the test is
skipped, and someone who remembers only the last three legs is called accurate.

## The maps
Each map shows the route of a walker who gave your answer. If none did, it bends the true route or a
named habit's to fit. Where the true route is bent for an answer that's one key from home, every
turn keeps its side and is from 10° to 170°, though any turn or leg may change size. Any other bent
route may reverse a turn or double back.

## Stopping early
Once you've answered five walks, you can press K at any rest between walks, even in the six more.
It asks first, and Y skips the remaining walks. You then get the summary of the walks that you
answered, and a map of each, with no way back into the game.

The four walkers are judged on all those answers. It takes five matches of up to ten answers, and
more than half of 11 to 15: six of 11, seven of 12 or 13, and eight of 14 or 15. So playing on can
lose a verdict that ten answers had earned. A hunch whose test isn't finished is never named or
mentioned.

## Running it
    stet build
    tmp/main
    tmp/main --pace 3s --seed 7

`--pace` is how long each flash lasts (2s by default), and `--seed` repeats a game's walks, given
the same answers. Use a terminal of 80 by 24 or more, with a font that has Braille patterns. A game
takes about four minutes, or six with a hunch to test, and nothing is saved.

Point from the way you're facing at the end of the walk, with a letter or the number pad (with
Num Lock on):

    Q W E      7 8 9      ↖ ↑ ↗
    A   D      4   6      ←   →
    Z X C      1 2 3      ↙ ↓ ↘

Space or Enter moves on, and ← and → page through the maps. Esc starts over for the next visitor,
and Ctrl-Q or Ctrl-C quits. Once a game has begun, each of those asks first: Y confirms, and N,
Space, Enter or Esc goes back. So it is with K, which stops early at a rest. Ctrl-Z does nothing.
After Space, Enter or Esc has gone back, that key does nothing until it has been quiet for 750 ms.

## What's proved
- **The right answer** is where home lies on the exact route. In every walk that's asked, home is at
  least 2 strides that way and at most a quarter as far to either side, so it's never underfoot or
  near a boundary between answers.
- **The hunch** is chosen as above, from your first ten answers alone. You get the offer if there is
  one, and not otherwise. It's named if, and only if, you answer all six more and it predicts at
  least four. It then predicts more of the sixteen than any of the four walkers does.
- **Any other verdict** comes from the four walkers. It names the habit that predicts the most of
  your answers, or all that tie, if that's enough and more than accurate navigation predicts. With
  none to name, you're "accurate" if enough of your answers are right, and otherwise there's "no
  pattern". Enough is five of up to ten answers, more than half of 11 to 15, or eight of sixteen.
- **With or without a hunch,** you're only likened to a walker who predicts at least half of your
  answers, and a perfect game never gets a habit. An answer on a map is only put down to a habit
  that the verdict named, and that gives that answer.
- **Each of the first ten walks** gets at least three different answers from the four walkers. The
  two who best fit your answers so far disagree about it, or some two of them if several tie. The
  first six have three legs and the next four have four.
- **Each of the six more** has three legs and tests that same hunch, which is sure of an answer that
  none of the four gives. The hunch gives no key more than twice in the six.
- **No walk** is asked twice in a game, or has more than one turn of 135°.
- **If you always answer as one of the four walkers does,** you get that walker's verdict, even
  after stopping early.
- **You're only asked about a walk** once the game has stepped through each of its turns and
  strides, in order. Only the timer moves it on. That each step is flashed is only tested.
- **A key counts** as an answer only when one is asked for, once, and for the walk that was asked.
  None counts at a prompt. The last pointing key that the game noticed during a walk or a prompt
  doesn't count until it has been quiet for 750 ms. That it notices those keys is only tested.
- **Once you've begun,** the game only starts over or quits at a Y for that very prompt. Until you
  answer a prompt, your walk and answers stand still behind it, and no flash is shown. That the
  terminal library doesn't act on Ctrl-C or Ctrl-Z by itself is only tested.
- **Once Space, Enter or Esc has gone back from a prompt,** the game doesn't count that key until it
  has been quiet for 750 ms. No walk begins, and nobody is asked to start over, but at a press that
  counts. Only such a press, or N, goes back. That the game is told of each repeat, and when it
  came, is only tested.
- **A game is only cut short** at a rest, from the fifth answer on, by a Y at the prompt that asks
  about stopping. Stopping leads to the summary and keeps every answer, and no walk follows until
  the game starts over.
- **No map is shown** before you've answered its walk. Unless you stop early, only the practice
  walk's comes before the tenth answer, and there's no map or summary at the offer or during the six
  more. The summary is of all your answers after the practice, and the pages that follow it are one
  map for each, in order. That the keys turn one page at a time is only tested.

The proofs stop short of the keyboard and the screen. They limit what a key can do and when a screen
can be shown. That each key works, and that each screen appears with the right words, verdict and
routes, is only tested. So are the answers that the eleven mistaken walkers give. Nor is it proved
that the game never crashes, or that the search for a walk ends.

## What's only tested
- The routes that the walkers imagine, what the eleven mistaken ones answer, and when they'd be
  unsure. These are compared with a separate model, on every walk that could be asked.
- That the imagined route has home where you pointed, for every walk that can be picked, every key
  and every verdict. That the true route keeps its turns when it's bent for a miss by one key, on
  all those walks and the practice.
- That a walk to pick is always found, and that the picks find an unsteady player's habit in most
  games, seldom one in someone who guesses, and none in someone who leans on one key, even after
  sixteen walks or an early stop. That a steady player with a hunch's habit is told so in most
  games.
- The screen, on samples: the flashes and how long they last, where each key is pictured and which
  way it points, the summary's words, marks and scores for each kind of verdict, and each remark
  beside a map. Maps are read back from their dots, to see that both routes are whole, share one
  scale and have home where their captions say, with a dotted line to it.
- That when the summary says that nobody fits, it's true of the rows shown, in 320 simulated games.
- That a key held into the question isn't its answer, at the usual repeat rates, and that the next
  key to go down is.
- That holding a key to go back does just what tapping it does, on every kind of screen, and when
  the bottom line says to let go.
- The offer: its words and keys, that it and the rests don't give the hunch away, and that the
  summary of sixteen walks fits 80 by 24.
- Stopping early: which rests name K and that it brings up the prompt there, the short summary's
  words and marks, and that the next visitor's walks are those that starting over would give.
- That no control key ends a game unasked, even with Alt.
- The prompts: their words, which keys bring them up and which go back, that a flash then gets its
  whole time again, the exit codes, and that a signal still ends the program.
- That `--seed` and `--pace` work, that a seed's first ten walks don't change from one version to
  the next, and that the terminal is put back.

The game hasn't been tried on real visitors. NOTES.md has the rest of its rules.
