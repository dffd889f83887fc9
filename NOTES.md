# Notes

## Open questions
None.

## Rules that must always hold
1. The answer that's marked right is where home really is, from the way I'm facing at the end.
2. I'm never asked about a walk that ends at home, or where two keys would both be fair.
3. I'm only told that I have a habit if it predicts more of my answers than accurate navigation
   does.
4. Every walk helps to tell the habits apart, so if I always answer as one of the four walkers
   does, that's the one I'm told about.
5. I see no map of a walk before I've answered it, and only a key that I press when I'm asked
   counts as my answer.
6. The route that I "seemed to imagine" has home where I pointed.
7. I'm only told that I point like a walker who predicts at least half of my answers.
8. Once I've begun, no key loses my game unless I then confirm with Y.
9. If I go back from the prompt, my answers and my walk are as they were, and I miss no flash.
10. I'm only told that I have a hunch's habit if it was chosen from my first ten answers alone, and
    then predicted at least four of my next six.
11. If I stop early, my summary and maps cover every walk that I answered, and no other.
12. My game is only cut short at a rest if I confirm with Y.
13. If I miss home by one key and the true route is bent to fit, no turn in it changes side.
14. The key that takes me back from a prompt does nothing more, however long I hold it.
15. If I stop after 11 to 15 answers, I'm only likened to a walker who predicts more than half.

## Other rules
- Walks 7 to 10 have four legs, and the others have three. A leg is 1 to 6 strides, and a turn is
  45°, 90° or 135°, with at most one of 135° in a walk.
- Home has to lie within a slope of 1 in 4 (about 14°) of a key's direction, which leaves over 8° to
  the boundary between answers, and at least 2 strides that way.
- Of the four walkers, the mistaken three feel two thirds of every turn, remember only the last two
  legs, or mirror every turn. Only an exact key counts toward a walker's score.
- The first ten walks are those that best separate the four walkers, though they also magnify a
  small slip. Where it can, the picker avoids having a walker give the same answer a fourth time.
- A walk isn't used if one of the four would be unsure: within 1.5 strides of home, or over 19° from
  every key. A hunch's walker who is unsure predicts no answer for that walk.
- The hunch is whichever of README.md's eight predicts the most of the first ten answers, and the
  earliest if they tie. It has to predict at least 4, and more than each of the four walkers.
- The offer comes once. If it's skipped, or the six are cut short, nothing speaks of the hunch.
- K works in either case, at the offer and at every rest from the fifth answer on. Only those
  screens name it, and it does nothing on any other. There's no way back into a stopped game.
- From the offer until the summary, nothing shows what the hunch is, or any score or map.
- Each of the six walks is drawn at random from those that are new to the game, and where the hunch
  is sure of an answer that none of the four gives. It gives no key more than twice in the six.
  Where it can, the picker also avoids having one of the four give the same answer an eighth time.
- Accepting an offer changes the walks that a seed gives later visitors. Skipping it doesn't.
  After an early stop, they get the walks that they would have after starting over at that rest.
- The last pointing key that went down during a walk or a prompt doesn't count until it has been
  quiet for 750 ms, and the screen asks the player to let go. Any other key counts at once. A
  keyboard that's set to wait longer than that before it repeats can still answer by itself.
- A prompt hides the screen that it interrupts, and says that the game will be lost, or for K that
  the remaining walks will be skipped. Y and N work in either case. A key that doesn't answer it
  leaves it as it is, even Ctrl-Q or Ctrl-C.
- After going back from a prompt, a flash is shown for its full time.
- Space, Enter and Esc each have their own 750 ms wait after going back, which holds on every
  screen, even another prompt. Once a press has been ignored, the bottom line says to let go, until
  that key would count. A keyboard that waits longer than that before it repeats can still move on.
- On the welcome screen, Ctrl-Q and Ctrl-C quit at once, and Esc does nothing.
- The exit code is 0 after Ctrl-Q, and 130 after Ctrl-C. A signal or a hang-up ends the program
  without asking, even at a prompt.
- Only the practice walk is marked at once, so that feedback doesn't change a habit in mid-game.
- The habit that predicts the most answers is the one named, if that's at least 5, and habits that
  tie are all named. With none to name, 5 right answers count as navigating accurately, and fewer as
  no pattern. After sixteen walks, a hunch that's borne out is named alone. Otherwise the four are
  judged on all sixteen, with 8 in place of 5, whatever the hunch scored. After an early stop,
  they're judged on all the answers given, with more than half in place of 5 after 11 to 15.
- The summary always shows all four walkers' scores, whichever is named, and then the hunch's if it
  was tested on all six. Each row has a mark for each answer, with any after the tenth set apart.
- Where the summary says that no habit or walker fits, it speaks only of the rows that it shows. If
  there's no pattern and the hunch has a row, it says that the hunch failed its test.
- Maps are turned so that the walker ends up facing the top, and each pair has one scale. Someone
  who still faces the way they set off imagines the true route with its first leg pointing up, and
  someone who points away from home imagines it turned half round.
- The imagined route is that of a walker who gave the player's answer, preferring a named habit and
  then accuracy. If none did, the nearest of those two kinds is bent at its last turn to fit.
  Where that isn't enough, its earlier legs change too, sometimes by several strides.
- If that would take a turn of the true route outside README.md's limits for a miss by one key, any
  of its turns and one leg change size instead, to stay as like the true route as they can. Home is
  then 10° from the key, or rarely 14°. A hunch's route counts as the true one where they're the
  same, as for someone who still faces the way they set off when a walk's turns cancel.
- A hunch only has a part in the maps if it's borne out. On a walk that it's unsure of, its route
  can still be the one that's bent, and counts as the key that's nearest to its home.
