// Works out the route that a player seemed to have in mind, from the key that they pressed.
import ./bending { bend_to_fit }
import ./route { Route }
import ./verdict { Round, Verdict }
import ./walkers { Walker, main_walkers }

// `like` is the walker who explains the route. It's never a habit that the verdict didn't name.
pub data Imagined { route: Route, like: Walker? }

pub fn reconstruct(round: Round, verdict: Verdict) -> Imagined {
  claim if result.like is some(walker) {
    round.is_predicted_by(walker) and (walker == :accurate or names(verdict, walker))
  }

  walk = round.question.walk
  var likely = verdict.walkers()
  _ = likely.push_unique(:accurate)
  if likely.first_where(walker => round.is_predicted_by(walker)) is some(like) {
    return Imagined { route: like.imagine(walk), like }
  }

  // Anyone can make another walker's mistake once, without its being their habit.
  if main_walkers.first_where(walker => round.is_predicted_by(walker)) is some(walker) {
    return Imagined { route: walker.imagine(walk), like: none }
  }

  // This goes by routes and not answers, since a hunch has a route even where it's unsure.
  routes = likely.map(walker => walker.imagine(walk))
  nearest = routes.min_by(route => route.nearest_way().steps_to(round.pointed))
    else panic("the accurate walker is always in the list")

  Imagined { route: bend_to_fit(nearest, round), like: none }
}

spec fn names(verdict: Verdict, walker: Walker) -> Bool {
  match verdict {
    :habits(named) => any habit in named { habit == walker }
    :hunch(hunch) => hunch == walker
    :accurate | :no_pattern => false
  }
}
