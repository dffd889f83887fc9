# Point the Way Home
This is a sense-of-direction game for a navigation lab's open day. It flashes a short walk as
strides and turns, with no map, and asks which way home is. After ten walks it says what kind of
mistake you tend to make, and draws each true route beside the one that you seemed to imagine.

## Running it
Build it with the Stet toolchain, and run it in a terminal of 80 by 24 or more, with a font that has
Braille patterns.

    stet build
    tmp/main

Add `--pace 3s` to change how long each flash lasts, which is 2s by default. Add `--seed 7`, or any
other whole number, to get the same walks again for the same answers.

## Playing a game
1. Press Space for a practice walk, and follow it in your head.
2. When you're asked, point home from the way you're facing at the end of the walk. Use a letter, or
   the number pad with Num Lock on.

       Q W E      7 8 9      ↖ ↑ ↗
       A   D      4   6      ←   →
       Z X C      1 2 3      ↙ ↓ ↘

3. The practice walk's map shows how you did. Ten walks that count follow, and Space starts each.
4. The game may then have a hunch about you, and offer six more walks to test it. Space accepts, and
   K skips them.
5. Read the summary, and page through your maps with ← and →.

Enter works wherever Space does. These keys end a game:

| Key | What it does |
|-|-|
| K | It stops early and shows your summary, at any rest between walks once you've answered five. |
| Esc | It starts over for the next visitor. |
| Ctrl-Q or Ctrl-C | It quits. |

Once a game has begun, each of those asks first. Y confirms, and N, Space, Enter or Esc goes back.

## An example
    tmp/main --seed 7

Press Space, watch the practice walk, and answer C. Then press Space for each of the ten walks, and
answer them in turn with Q, A, D, E, Z, C, Q, E, Z and D. The summary says:

                 You pointed home on 0 of 10 walks.

        You point like someone who confuses left and right.
    The walk keeps its shape, but is flipped as if in a mirror.

           Your answers matched an imaginary walker who…

          navigates accurately     · · · · · · · · · ·   0
          underestimates turns     · · · · · · · · · ·   0
          forgets early legs       · · · · · · · · · ·   0
          confuses left and right  ● ● ● ● ● ● ● ● ● ●  10

              Ten walks give a hint, not a diagnosis.

Press Space to see the first map, or Ctrl-Q and then Y to quit.

## Limits to know for the open day
- A game takes about four minutes, or six with a hunch to test. Nothing is saved, and there's no way
  back into a game that was stopped early.
- The game hasn't been tried on real visitors.
- Misjudged turns are looked for at seven strengths, from a third of each turn to one and a half
  times it, and the other habits at one. A habit that's between or beyond those, or a mix of two,
  can be missed or taken for another. Someone who remembers only the last three legs is called
  accurate.
- The six more walks test a hunch against the four main walkers, and not against the strengths next
  to it. If they're skipped, the wrong habit can be named.
- Guessing or a rule of thumb can be named as a habit. Someone who guesses among the three keys
  behind them (Z, X and C) is now and then told that they feel a third of each turn, since that
  walker gives no other answer on the walks that can test it.
- A small steady error can cost many right answers.
- Playing on can lose a verdict that ten answers had earned, since more answers take more matches.
- If no walker gave an answer, its map bends the true route or a named habit's to fit. Where the
  true route is bent for a miss by one key, every turn keeps its side and is from 10° to 170°,
  though any turn or leg may change size. Any other bent route may reverse a turn or double back.
- A key that may still be held down is ignored until it has been quiet for 750 ms. A keyboard that's
  set to wait longer than that before it repeats can still answer or move on by itself.

## How answers are judged
Your answers are compared with four main walkers. One is accurate, one underestimates turns, one
forgets early legs and one confuses left and right. Each new walk is picked to separate those who
still fit your answers.

The habit that predicts the most answers is named, or all that tie, if that's enough and more than
accurate navigation predicts. With none to name, you're called accurate if enough of your answers
are right, and otherwise there's no pattern.

| Answers | 5 to 10 | 11 | 12 or 13 | 14 to 16 |
|-|-|-|-|-|
| Matches that are enough | 5 | 6 | 7 | 8 |

Eight more walkers stand for other steady mistakes. Each is someone who:

1. still faces the way they set off, and so points as if facing along the first leg
2. points away from home
3. feels a third of each turn
4. feels half of each turn
5. feels five sixths of each turn
6. adds a sixth to each turn
7. adds a third to each turn
8. adds half to each turn

With so many, one could fit by luck, so none is named on ten answers. The one who predicts the most
of them, or the earliest in a tie, becomes the hunch, if that's at least four and more than each
main walker. If it then predicts at least four of your next six answers, it's borne out, and it
alone is named. Otherwise the main walkers are judged on all your answers.

## What's proved
- **The right answer** is where home lies on the exact route. In every walk that's asked, home is at
  least 2 strides that way and at most a quarter as far to either side.
- **The hunch and the verdict** follow the rules above, and you get the offer just if there's a
  hunch. A hunch is only named once you've answered all six more, and it then predicts more of the
  sixteen than any main walker does.
- **You're only likened to a walker** who predicts at least half of your answers, and a perfect game
  never gets a habit. If you always answer as one main walker does, you get that walker's verdict,
  even after stopping early.
- **Each of the first ten walks** gets at least three different answers from the main walkers. The
  two who best fit your answers so far disagree about it, or some two of them if several tie. The
  first six have three legs and the next four have four.
- **Each of the six more** has three legs and tests the same hunch, which is sure of an answer that
  no main walker gives. The hunch gives no key more than twice in the six.
- **No walk** is asked twice in a game, or has more than one turn of 135°.
- **You're only asked about a walk** once the timer has stepped through each of its turns and
  strides, in order.
- **A key counts as an answer** only when one is asked for, once, and for the walk that was asked.
  The last pointing key that the game noticed during a walk or a prompt doesn't count until it has
  been quiet for 750 ms.
- **Once you've begun,** the game only starts over, quits or is cut short at a Y for that very
  prompt. Until you answer a prompt, your walk and answers stand still, and no flash is shown.
- **Once Space, Enter or Esc has gone back from a prompt,** the game doesn't count that key until it
  has been quiet for 750 ms. No walk begins, and nobody is asked to start over, but at a press that
  counts. Only such a press, or N, goes back.
- **Stopping early** only happens at a rest, from the fifth answer on. It leads to the summary and
  keeps every answer, and no walk follows until the game starts over.
- **No map or summary is shown** until your last answer, except the practice walk's map once you've
  answered that. The summary is of all your answers after the practice, and it's followed by one map
  for each, in order. A map only puts an answer down to a habit that was named and gives that
  answer.

## What's only tested
The proofs stop short of the keyboard and the screen. They limit what a key can do and when a screen
can be shown, and the rest is only tested. It isn't proved that the game never crashes, or that the
search for a walk ends.

- **The walkers' routes** are compared with a separate model on every walk that could be asked. So
  are the answers of the eleven mistaken walkers, and when they'd be unsure.
- **The imagined route** has home where you pointed, for every walk that can be picked, every key
  and every verdict. The true route keeps its turns for a miss by one key, on those walks and the
  practice.
- **In simulated games,** a walk to pick is always found. An unsteady player's habit, or a steady
  player's hunch, is found in most games. A habit is seldom found in someone who guesses, and in
  none of the games of someone who leans on one key, wherever they stop. When the summary says that
  nobody fits, that's true of the rows shown.
- **The screens** are read back on samples, including the example above. The tests check that every
  step is flashed for its whole time, and the words, marks and scores of the offer, the rests, the
  prompts and the summary. Nothing gives the hunch away, and the longest summary fits 80 by 24. The
  maps' dots show both routes whole, at one scale, with home where their captions say.
- **Each key** does what this page says, and the pages turn one at a time. The game notices every
  press and repeat, and when it came. A key that's held into the question isn't its answer, and
  holding a key to go back does just what tapping it does.
- **No control key** ends a game unasked, even with Alt, so the terminal library doesn't act on
  Ctrl-C or Ctrl-Z by itself. A signal still ends the program, and the terminal is put back.
- **The options and exit codes** work. A seed's first ten walks don't change from one version to the
  next, and an early stop gives the next visitor the walks that starting over would.

Run `stet prove --thorough` and `stet test --thorough --scripts` to check all of this. NOTES.md has
the rest of the game's rules, and AGENTS.md is a guide to the code.
