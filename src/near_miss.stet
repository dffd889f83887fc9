// Bends the true route to fit an answer that's one key from home. Such a slip mustn't be drawn as
// confusing left and right, or as missing a turn, so each turn keeps its side and stays a turn.
import ./direction { Direction }
import ./route { FeltLeg, Point, Route, signed_degrees }

const min_turn = 10.0
const max_turn = 170.0

// How many sizes are tried for each turn.
const turn_sizes = 7

// These are as in a real walk.
const min_strides = 1.0
const min_distance = 2.0

pub fn bend(real: Route, pointed: Direction) -> Route {
  bent = real.bent_toward(pointed)
  if keeps_turns(bent.legs(), real.legs()) { return bent }

  // A turn is easier to see if it's well inside the limits, but a rare answer needs a sharper one.
  redraw(real, pointed, least_turn: 22.5, degrees_off: 10.0)
    else redraw(real, pointed, least_turn: 12.0, degrees_off: 14.0)
    else panic("no route fits a near miss")
}

fn keeps_turns(bent: [FeltLeg], real: [FeltLeg]) -> Bool {
  every at in 1..real.size {
    min_turn <= bent[at].degrees * side(real[at].degrees) <= max_turn
  }
}

fn side(degrees: F64) -> F64 {
  if degrees < 0.0 { -1.0 } else { 1.0 }
}

// Tries each turn at sizes from `least_turn` to that much short of 180°, with one leg resized, and
// returns the route that's most like the true one. Its home is `degrees_off` from the key, toward
// the true home, since a route with one turn can't have it exactly behind.
fn redraw(real: Route, pointed: Direction, least_turn: F64, degrees_off: F64) -> Route? {
  lean = side(signed_degrees(real.home().degrees() - pointed.degrees()))
  aim = Point.at(1.0, pointed.degrees() + lean * degrees_off)
  spacing = (180.0 - 2.0 * least_turn) / F64(turn_sizes - 1)
  var legs = real.legs(), routes = List<Route>()
  for number in 0..turn_sizes.pow(legs.size - 1) {
    var rest = number
    for edit leg in legs[1..] {
      leg.degrees = side(leg.degrees) * (least_turn + spacing * F64(rest % turn_sizes))
      rest /= turn_sizes
    }

    routes.append(with_one_leg_resized(legs, aim))
  }

  routes
    .filter(route => route.home().distance() >= min_distance and route.way_home() == pointed)
    .min_by(route => route.gap_to(real))
}

// Returns a route for each leg whose length alone can put home in line with `aim`.
fn with_one_leg_resized(legs: [FeltLeg], aim: Point) -> List<Route> {
  // How far each corner is to the side of that line, starting with home.
  corners = Route.of(legs).corners.reversed()
  offsets = corners.map(corner => corner.right * aim.ahead - corner.ahead * aim.right)

  var routes = List<Route>()
  for at, leg in legs {
    strides = leg.strides * (1.0 - offsets[0] / (offsets[at] - offsets[at + 1]))
    if strides >= min_strides {
      var resized = copy legs
      resized[at].strides = strides
      routes.push(Route.of(resized))
    }
  }

  routes
}
