// A walk laid out on a map, as it really went or as someone imagined it. Every route is seen from
// its end, with the walker at the origin and facing up, so the way to home is the way to point.
import ./direction { Direction }

// An imaginary walker only commits to an answer if home seems this far off, and this close to one
// of the eight directions. Otherwise a person with the same habit could go either way.
const min_sure_distance = 1.5
const max_sure_degrees_off = 19.0

// In strides.
pub data Point { right: F64 = 0.0, ahead: F64 = 0.0 }

// The point at this distance from the origin, and this many degrees clockwise from straight ahead.
pub fn Point.at(distance: F64, degrees: F64) -> Point {
  angle = degrees.to_radians()
  Point { right: distance * angle.sin(), ahead: distance * angle.cos() }
}

pub fn Point.plus(self, other: Point) -> Point {
  Point { right: @right + other.right, ahead: @ahead + other.ahead }
}

pub fn Point.minus(self, other: Point) -> Point { @plus(other.times(-1.0)) }

pub fn Point.times(self, factor: F64) -> Point {
  Point { right: @right * factor, ahead: @ahead * factor }
}

pub fn Point.larger_each_way(self, other: Point) -> Point {
  Point { right: max(@right, other.right), ahead: max(@ahead, other.ahead) }
}

pub fn Point.distance(self) -> F64 { (@right * @right + @ahead * @ahead).sqrt() }

pub fn Point.degrees(self) -> F64 { @right.atan2(@ahead).to_degrees() }

// A leg as it was felt: a turn of so many degrees to the right, and then some strides.
pub data FeltLeg { degrees: F64, strides: F64 }

// The corners run backward, from the walker to home.
pub data Route { corners: List<Point> } where corners.size >= 1

pub fn Route.of(legs: [FeltLeg]) -> Route {
  var corners: List<Point> = [Point {}], place = Point {}, heading = 0.0
  for leg in reverse legs {
    place = place.minus(Point.at(leg.strides, heading))
    corners.push(place)
    heading -= leg.degrees
  }

  Route { corners }
}

// Returns the legs that `Route.of` would lay out like this. The first has no turn.
pub fn Route.legs(self) -> List<FeltLeg> {
  places = @corners.reversed()
  steps = List.filled_by(places.size - 1, at => places[at + 1].minus(places[at]))
  List.filled_by(steps.size, at => FeltLeg {
    degrees: if at == 0 {
      0.0
    } else {
      signed_degrees(steps[at].degrees() - steps[at - 1].degrees())
    },
    strides: steps[at].distance(),
  })
}

// How unlike two routes are, as the sum of the squared distances between their matching corners.
pub fn Route.gap_to(self, other: Route) -> F64 {
  require @corners.size == other.corners.size

  var gap = 0.0
  for at, corner in @corners { gap += corner.minus(other.corners[at]).distance().powi(2) }
  gap
}

// Allows for rounding.
pub fn Route.is_same_as(self, other: Route) -> Bool {
  @corners.size == other.corners.size and @gap_to(other) < 1e-9
}

pub fn Route.home(self) -> Point { @corners[@corners.size - 1] }

// Returns this route turned clockwise about the walker, by so many eighths of a full turn.
pub fn Route.turned(self, eighths: Int) -> Route {
  swing = 45.0 * F64(eighths)
  Route { corners: @corners.map(corner => Point.at(corner.distance(), corner.degrees() + swing)) }
}

// Returns the answer of someone who believes in this route, or none if they'd be unsure.
pub fn Route.way_home(self) -> Direction? {
  home = @home()
  if home.distance() < min_sure_distance { return none }
  Direction.all.first_where(
    way => degrees_apart(way.degrees(), home.degrees()) <= max_sure_degrees_off
  )
}

// Returns the key that's nearest to home's bearing, however near a boundary that is.
pub fn Route.nearest_way(self) -> Direction {
  bearing = @home().degrees()
  Direction.all.min_by(way => degrees_apart(way.degrees(), bearing)) else panic("there are eight")
}

// Returns the same angle, from -180° to 180°.
pub fn signed_degrees(degrees: F64) -> F64 { degrees - 360.0 * (degrees / 360.0).round() }

pub fn degrees_apart(a: F64, b: F64) -> F64 { signed_degrees(a - b).abs() }

expect degrees_apart(315.0, -40.0) == 5.0 and degrees_apart(180.0, -180.0) == 0.0
