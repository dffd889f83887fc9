# Notes

## Rules that must always hold
1. The answer that's marked right is where home really is, from the way I'm facing at the end.
2. I'm never asked about a walk that ends at home, or where two keys would both be fair.
3. Every walk helps to tell the habits apart, so if I always answer as one of the main walkers does,
   that's the one I'm told about.
4. I'm only told that I have a habit if it predicts more of my answers than accurate navigation
   does.
5. I'm only told that I point like a walker who predicts at least half of my answers, or more than
   half if I stop after 11 to 15.
6. I'm only told that I have a hunch's habit if it was chosen from my first ten answers alone, and
   then predicted at least four of my next six.
7. I see no map of a walk before I've answered it, and only a key that I press when I'm asked
   counts as my answer.
8. The route that I "seemed to imagine" has home where I pointed. If I miss home by one key and the
   true route is bent to fit, no turn in it changes side.
9. Once I've begun, no key loses my game, or cuts it short at a rest, unless I then confirm with Y.
10. If I go back from a prompt, my answers and my walk are as they were, and I miss no flash. The
    key that took me back does nothing more, however long I hold it.
11. If I stop early, my summary and maps cover every walk that I answered, and no other.

## Other rules
### Walks and walkers
- A leg is 1 to 6 strides, and a turn is 45°, 90° or 135°.
- The three mistaken main walkers feel two thirds of every turn, remember only the last two legs, or
  mirror every turn. Only an exact key counts toward a walker's score.
- A walker is unsure within 1.5 strides of home, or over 19° from every key. A walk isn't used if a
  main walker would be, and a hunch who is unsure predicts no answer for that walk.
- The first ten walks are those that best separate the main walkers, though they also magnify a
  small slip. The six more are drawn at random from those that can test the hunch. Where it can, the
  picker avoids having a main walker give the same answer a fourth time in the ten, or an eighth
  time in the sixteen.
- With a seed, each visitor's walks depend on the walks that earlier visitors began. Skipping the
  offer or stopping early gives the next visitor the same walks as starting over there.

### The offer and the summary
- Only the practice walk is marked at once, so that feedback doesn't change a habit in mid-game.
- The offer comes once, and nothing shows what the hunch is until all six have been answered. The
  summary then gives it a fifth row and says how it did, whether or not it's borne out. Otherwise
  the summary doesn't speak of it.
- The summary always has the four main walkers' rows, whichever is named. Each row has a mark for
  each answer, with any after the tenth set apart.
- Where the summary says that no habit or walker fits, it speaks only of the rows that it shows. If
  there's no pattern and the hunch has a row, it says that the hunch failed its test.

### Maps
- Maps are turned so that the walker ends up facing the top. Someone who still faces the way they
  set off imagines the true route with its first leg pointing up, and someone who points away from
  home imagines it turned half round.
- The imagined route is that of a walker who gave the player's answer, preferring a named habit and
  then accuracy. If none did, the nearest of those two kinds is bent at its last turn to fit.
  Where that isn't enough, its earlier legs change too, sometimes by several strides.
- If that would take a turn of the true route outside README.md's limits for a miss by one key, any
  of its turns and one leg change size instead, to stay as like the true route as they can. Home is
  then 10° from the key, or rarely 14°. A hunch's route counts as the true one where they're the
  same, as for someone who still faces the way they set off when a walk's turns cancel.
- A hunch only has a part in the maps if it's borne out. On a walk that it's unsure of, its route
  can still be the one that's bent, and counts as the key that's nearest to its home.

### Keys and prompts
- Letters work in either case. Only the screens where K works name it, and Ctrl-Z does nothing.
- A prompt hides the screen that it interrupts, and says that the game will be lost, or for K that
  the remaining walks will be skipped. A key that doesn't answer it leaves it as it is, even Ctrl-Q
  or Ctrl-C. After going back, a flash is shown for its full time.
- While a pointing key has to wait, the question asks the player to let go. Any other pointing key
  counts at once.
- Space, Enter and Esc each have their own wait after going back, which holds on every screen, even
  another prompt. Once a press has been ignored, the bottom line says to let go, until that key
  would count.
- On the welcome screen, Ctrl-Q and Ctrl-C quit at once, and Esc does nothing.
- The exit code is 0 after Ctrl-Q, and 130 after Ctrl-C. A signal or a hang-up ends the program
  without asking, even at a prompt.
