// Works out the route that a player seemed to have in mind, from the key that they pressed.
import ./hunches { Hunch }
import ./near_miss
import ./route { Route }
import ./verdict { Round, Verdict }
import ./walk { Walk }
import ./walkers { Walker }

// One of the four walkers, or of the eight.
pub type Likeness = walker(Walker) | hunch(Hunch)

fn Likeness.imagine(self, walk: Walk) -> Route {
  match self {
    :walker(walker) => walker.imagine(walk)
    :hunch(hunch) => hunch.imagine(walk)
  }
}

fn Likeness.predicts(self, round: Round) -> Bool {
  match self {
    :walker(walker) => round.is_predicted_by(walker)
    :hunch(hunch) => round.fits(hunch)
  }
}

// `like` is the walker who explains the route. It's never a habit that the verdict didn't name.
pub data Imagined { route: Route, like: Likeness? }

pub fn reconstruct(round: Round, verdict: Verdict) -> Imagined {
  claim if result.like is some(:walker(walker)) {
    round.is_predicted_by(walker)
      and (walker == :accurate or verdict is :habits(named) and named.has(walker))
  }

  claim if result.like is some(:hunch(hunch)) { round.fits(hunch) and verdict == :hunch(hunch) }

  walk = round.question.walk
  var likely: List<Likeness> = match verdict {
    :habits(named) => named.map(walker => Likeness.walker(walker))
    :hunch(hunch) => [:hunch(hunch)]
    :accurate | :no_pattern => []
  }

  likely.push(:walker(:accurate))
  if likely.first_where(each => each.predicts(round)) is some(like) {
    return Imagined { route: like.imagine(walk), like }
  }

  // Anyone can make another walker's mistake once, without its being their habit.
  if Walker.all.first_where(walker => round.is_predicted_by(walker)) is some(walker) {
    return Imagined { route: walker.imagine(walk), like: none }
  }

  // This goes by routes and not answers, since a hunch has a route even where it's unsure.
  routes = likely.map(each => each.imagine(walk))
  nearest = routes.min_by(route => route.nearest_way().steps_to(round.pointed))
    else panic("the accurate walker is always in the list")

  // Someone who still faces the way they set off imagines the true route too, if its turns cancel.
  is_near_miss = round.pointed.steps_to(round.question.right_answer) == 1
  if is_near_miss and nearest.is_same_as(Walker.accurate.imagine(walk)) {
    return Imagined { route: near_miss.bend(nearest, round.pointed), like: none }
  }

  Imagined { route: nearest.bent_toward(round.pointed), like: none }
}
