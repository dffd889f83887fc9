// Bends a route so that home lies where the player pointed, for an answer that no walker gave.
import ./direction { Direction }
import ./route { FeltLeg, Point, Route, signed_degrees }
import ./verdict { Round }
import ./walkers { Walker }

// A bent route is like a real walk in how far off its home has to be, and how short a resized leg
// can be. Both are in strides.
const min_bent_distance = 2.0
const min_leg = 1.0

// A near miss mustn't be drawn as confusing left and right, or as missing a turn. So each turn
// keeps its side, and stays within these limits, in degrees.
const min_turn = 10.0
const max_turn = 170.0

// How far a redrawn route may go. Its turns stay `turn_margin` degrees clear of 0° and 180°, and so
// inside those limits. Its home is `degrees_off` from the key, toward the true
// home, since a route with one turn can't have it exactly behind.
data Leeway { turn_margin: F64, degrees_off: F64 }

// A turn is easier to see if it's well inside the limits, but a rare answer needs a sharper one.
const usual_leeway = Leeway { turn_margin: 22.5, degrees_off: 10.0 }
const widest_leeway = Leeway { turn_margin: 12.0, degrees_off: 14.0 }

// How many sizes are tried for each turn.
const turn_sizes = 7

pub fn bend_to_fit(route: Route, round: Round) -> Route {
  bent = bend_last_turn(route, round.pointed)
  if not is_near_miss(route, round) or keeps_turns(bent.legs(), route.legs()) { return bent }
  redraw(route, round.pointed, usual_leeway)
    else redraw(route, round.pointed, widest_leeway)
    else panic("no route fits a near miss")
}

// Returns this route as if its last turn had been misjudged, so that home lies just that way. The
// earlier legs swing round the last corner and keep their shape. If home can't get there by that
// alone, each of them makes up an equal share of the gap.
pub fn bend_last_turn(route: Route, way: Direction) -> Route {
  require route.corners.size >= 3

  pivot = route.corners[1]
  arm = route.home().minus(pivot)
  new_arm = point_toward(way, pivot, arm.distance()).minus(pivot)
  swing = new_arm.degrees() - arm.degrees()
  shortfall = Point.at(new_arm.distance() - arm.distance(), new_arm.degrees())
  legs = route.corners.size - 2
  earlier = List.filled_by(legs, at => {
    offset = route.corners[at + 2].minus(pivot)
    swung = pivot.plus(Point.at(offset.distance(), offset.degrees() + swing))
    swung.plus(shortfall.times(F64(at + 1) / F64(legs)))
  })

  Route { corners: route.corners[..2] + earlier }
}

// Returns a point that's clearly that way from the origin, and `radius` from `center` if it can be.
fn point_toward(way: Direction, center: Point, radius: F64) -> Point {
  // Here `ahead` is measured along `way`, and `right` across it.
  seen = Point.at(center.distance(), center.degrees() - way.degrees())
  spare = radius * radius - seen.right * seen.right
  distance = seen.ahead + if spare > 0.0 { spare.sqrt() } else { 0.0 }
  Point.at(max(distance, min_bent_distance), way.degrees())
}

// Says whether the answer is one key from home, and this is the true route. It goes by the route's
// shape, since the walker `:faces_first_leg` imagines the true route too if the turns cancel.
fn is_near_miss(route: Route, round: Round) -> Bool {
  round.pointed.steps_to(round.question.right_answer) == 1
    and route.is_same_as(Walker.accurate.imagine(round.question.walk))
}

fn keeps_turns(bent: [FeltLeg], real: [FeltLeg]) -> Bool {
  every at in 1..real.size {
    min_turn <= bent[at].degrees * side(real[at].degrees) <= max_turn
  }
}

fn side(degrees: F64) -> F64 {
  if degrees < 0.0 { -1.0 } else { 1.0 }
}

// Tries every combination of sizes for the turns, with one leg resized, and returns the route
// that's most like the true one.
fn redraw(real: Route, pointed: Direction, leeway: Leeway) -> Route? {
  lean = side(signed_degrees(real.home().degrees() - pointed.degrees()))
  aim = Point.at(1.0, pointed.degrees() + lean * leeway.degrees_off)
  var legs = real.legs(), routes = List<Route>()
  for combination in 0..turn_sizes.pow(legs.size - 1) {
    resize_turns(edit legs[1..], combination, leeway.turn_margin)
    routes.append(with_one_leg_resized(legs, aim))
  }

  routes
    .filter(route => route.home().distance() >= min_bent_distance and route.way_home() == pointed)
    .min_by(route => route.gap_to(real))
}

// Reads `combination` as a number in base `turn_sizes`, with a digit for each turn. The digit
// chooses among evenly spaced sizes, from `margin` to that much short of 180°.
fn resize_turns(edit legs: [FeltLeg], combination: Int, margin: F64) {
  spacing = (180.0 - 2.0 * margin) / F64(turn_sizes - 1)
  var digits = combination
  for edit leg in legs {
    leg.degrees = side(leg.degrees) * (margin + spacing * F64(digits % turn_sizes))
    digits /= turn_sizes
  }
}

// Returns a route for each leg whose length alone can put home in line with `aim`.
fn with_one_leg_resized(legs: [FeltLeg], aim: Point) -> List<Route> {
  // How far each corner is to the side of that line, starting with home.
  corners = Route.of(legs).corners.reversed()
  offsets = corners.map(corner => corner.right * aim.ahead - corner.ahead * aim.right)

  var routes = List<Route>()
  for at, leg in legs {
    strides = leg.strides * (1.0 - offsets[0] / (offsets[at] - offsets[at + 1]))
    if strides >= min_leg {
      var resized = copy legs
      resized[at].strides = strides
      routes.push(Route.of(resized))
    }
  }

  routes
}
