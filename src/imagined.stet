// Works out the route that a player seemed to have in mind, from the key that they pressed.
import ./route { Route }
import ./verdict { Round, Verdict }
import ./walkers { Walker }

// `like` is the walker who explains the route. It's never a habit that the verdict didn't name.
pub data Imagined { route: Route, like: Walker? }

pub fn reconstruct(round: Round, verdict: Verdict) -> Imagined {
  claim if result.like is some(walker) {
    round.is_predicted_by(walker)
      and (walker == :accurate or verdict is :habits(named) and named.has(walker))
  }

  walk = round.question.walk
  var likely: List<Walker> = if verdict is :habits(named) { named } else { [] }
  likely.push(:accurate)
  if likely.first_where(walker => round.is_predicted_by(walker)) is some(walker) {
    return Imagined { route: walker.imagine(walk), like: walker }
  }

  // Anyone can make another walker's mistake once, without its being their habit.
  if Walker.all.first_where(walker => round.is_predicted_by(walker)) is some(walker) {
    return Imagined { route: walker.imagine(walk), like: none }
  }

  nearest = likely.min_by(walker => round.question.answer_of(walker).steps_to(round.pointed))
    else panic("the accurate walker is always in the list")
  Imagined { route: nearest.imagine(walk).bent_toward(round.pointed), like: none }
}
