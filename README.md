# Point the Way Home
A sense-of-direction game for a lab's open day. It flashes a short walk as strides and turns, with
no map, and asks which way home is. After a practice walk and ten that count, it says what kind of
mistake you tend to make, and draws each true route beside the one that you seemed to imagine.

Your answers are compared with four imaginary walkers. One is accurate, one underestimates turns,
one forgets early legs and one confuses left and right. Each new walk is picked to separate the
walkers who still fit your answers.

## Running it
    stet build
    tmp/main
    tmp/main --pace 3s --seed 7

`--pace` is how long each flash lasts (2s by default), and `--seed` repeats a game's walks, given
the same answers. Use a terminal of 80 by 24 or more, with a font that has Braille patterns. A game
takes about four minutes, and nothing is saved.

Point from the way you're facing at the end of the walk, with a letter or the number pad:

    Q W E      7 8 9      ↖ ↑ ↗
    A   D      4   6      ←   →
    Z X C      1 2 3      ↙ ↓ ↘

Space or Enter moves on, and ← and → page through the maps. Esc starts over for the next visitor,
and Ctrl-Q quits.

## What's proved
- The right answer is where home lies on the exact route. In every walk that's asked, home is at
  least 2 strides that way and at most a quarter as far to either side, so it's never underfoot or
  near a boundary between answers.
- The verdict names a habit only if it predicts more answers than accurate navigation does, so it
  never names one after a perfect game. A habit that predicts at least four answers, and more than
  any other walker, is always named. A map is only put down to a habit that the verdict named.
- On each walk that's picked, the two walkers who fit best so far disagree, and the four give at
  least three different answers. It's never a walk that has already counted in that game.
- A key counts as an answer only when one is asked for, and only once. The game reaches its summary
  and the maps that follow only after ten answers.

## What's only tested
- What the three mistaken walkers answer, that a walk to pick is always found, and that the picks
  find a simulated player's habit, even an unsteady one's, and none in someone who leans on one key.
- That the imagined route has home where you pointed.
- Everything on the screen: that the flashes match the walk, that the keys point the right way, that
  the words and maps match the verdict and the answers, and that the terminal is put back.

The game hasn't been tried on real visitors. NOTES.md has the choices that the lab may want to change.
