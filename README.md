# Point the Way Home
A sense-of-direction game for a lab's open day. It flashes a short walk as strides and turns, with
no map, and asks which way home is. After a practice walk and ten that count, it says what kind of
mistake you tend to make, and draws each true route beside the one that you seemed to imagine.

Your answers are compared with four imaginary walkers. One is accurate, one underestimates turns,
one forgets early legs and one confuses left and right. Each new walk is picked to separate the
walkers who still fit your answers.

Each habit is looked for at one strength, so a much weaker or stronger one can be missed or taken
for another, and a small steady error can cost many right answers.

## Running it
    stet build
    tmp/main
    tmp/main --pace 3s --seed 7

`--pace` is how long each flash lasts (2s by default), and `--seed` repeats a game's walks, given
the same answers. Use a terminal of 80 by 24 or more, with a font that has Braille patterns. A game
takes about four minutes, and nothing is saved.

Point from the way you're facing at the end of the walk, with a letter or the number pad (with
Num Lock on):

    Q W E      7 8 9      ↖ ↑ ↗
    A   D      4   6      ←   →
    Z X C      1 2 3      ↙ ↓ ↘

Space or Enter moves on, and ← and → page through the maps. Esc starts over for the next visitor,
and Ctrl-Q or Ctrl-C quits. Once a game has begun, each of those asks first: Y confirms, and N,
Space, Enter or Esc goes back. Ctrl-Z does nothing.

## What's proved
- **The right answer** is where home lies on the exact route. In every walk that's asked, home is at
  least 2 strides that way and at most a quarter as far to either side, so it's never underfoot or
  near a boundary between answers.
- **The verdict** names just those habits that predict at least five answers, more than accurate
  navigation does, and no fewer than any other habit. With none to name, it's "accurate" for five or
  more right answers, and otherwise "no pattern". So you're only likened to a walker who predicts at
  least half of your answers, and a perfect game never gets a habit. An imagined route is only put
  down to a habit that the verdict named.
- **Each of a game's ten walks** is picked for that visitor's answers before it. The two walkers who
  fit those best disagree about it, and the four give at least three different answers. If several
  tie, only two of them are sure to disagree. No walk counts twice in a game. The first six have
  three legs and the rest have four, with at most one turn of 135°.
- **A visitor who always answers as one of the four walkers does** gets that walker's verdict.
- **A walk is only asked about** once the game has gone through each of its turns and strides, in
  order. The view passes the current one on to be flashed, and moves on only when its timer fires.
- **A key counts** as an answer only when one is asked for, once, and for the walk that was asked.
  None counts at a prompt. The last pointing key that went down during the walk or a prompt doesn't
  count until it has been quiet for 750 ms.
- **A game that has begun** is only given up by the view, to start over or to quit, at a Y for that
  very prompt. Until then the walk and the answers stand still behind the prompt, and no flash is
  shown. That the terminal library doesn't act on Ctrl-C or Ctrl-Z by itself is only tested.
- **No map is shown** before its walk has been answered. Only the practice walk's comes before the
  tenth answer. The summary and the other maps are given that visitor's ten answers.

The proofs stop at the code that draws and reads keys: they cover what it's given, and not what
appears. They take the three mistaken walkers' answers as they come, and don't show that the game
never panics or that the search for a walk ends.

## What's only tested
- The routes that the walkers imagine, what the three mistaken ones answer, and when they'd be
  unsure. These are compared with a separate model, on every walk that could be asked.
- That the imagined route has home where you pointed, for every walk that can be picked, every key
  and every verdict.
- That a walk to pick is always found, and that the picks find an unsteady player's habit in most
  games, seldom one in someone who guesses, and none in someone who leans on one key.
- The screen, on samples: the flashes and how long they last, where each key is pictured and which
  way it points, the summary's words, marks and scores for each kind of verdict, and each remark
  beside a map. Maps are read back from their dots, to see that both routes are whole, share one
  scale and have home where their captions say, with a dotted line to it.
- That a key held into the question isn't its answer, at the usual repeat rates, and that the next
  key to go down is.
- That no control key ends a game unasked, even with Alt.
- The prompts: their words, which keys bring them up and which go back, that a flash then gets its
  whole time again, the exit codes, and that a signal still ends the program.
- That `--seed` and `--pace` work, that a seed's walks don't change from one version to the next,
  and that the terminal is put back.

The game hasn't been tried on real visitors. NOTES.md has the rest of its rules.
