// A walk laid out on a map, as it really went or as someone imagined it. Every route is seen from
// its end, with the walker at the origin and facing up, so the way to home is the way to point.
import ./direction { Direction }

// An imaginary walker only commits to an answer if home seems this far off, and this close to one
// of the eight directions. Otherwise a person with the same habit could go either way.
const min_distance = 1.5
const max_degrees_off = 19.0

// In strides.
pub data Point { right: F64 = 0.0, ahead: F64 = 0.0 }

// The point at this distance from the origin, and this many degrees clockwise from straight ahead.
pub fn Point.at(distance: F64, degrees: F64) -> Point {
  angle = degrees.to_radians()
  Point { right: distance * angle.sin(), ahead: distance * angle.cos() }
}

pub fn Point.plus(self, other: Point) -> Point {
  Point { right: @right + other.right, ahead: @ahead + other.ahead }
}

pub fn Point.minus(self, other: Point) -> Point { @plus(other.times(-1.0)) }

pub fn Point.times(self, factor: F64) -> Point {
  Point { right: @right * factor, ahead: @ahead * factor }
}

pub fn Point.larger_each_way(self, other: Point) -> Point {
  Point { right: max(@right, other.right), ahead: max(@ahead, other.ahead) }
}

pub fn Point.distance(self) -> F64 { (@right * @right + @ahead * @ahead).sqrt() }

pub fn Point.degrees(self) -> F64 { @right.atan2(@ahead).to_degrees() }

// A leg as it was felt: a turn of so many degrees to the right, and then some strides.
pub data FeltLeg { degrees: F64, strides: F64 }

// The corners run backward, from the walker to home.
pub data Route { corners: List<Point> } where corners.size >= 1

pub fn Route.of(legs: [FeltLeg]) -> Route {
  var corners: List<Point> = [Point {}], place = Point {}, heading = 0.0
  for leg in reverse legs {
    place = place.minus(Point.at(leg.strides, heading))
    corners.push(place)
    heading -= leg.degrees
  }

  Route { corners }
}

pub fn Route.home(self) -> Point { @corners[@corners.size - 1] }

// Returns the answer of someone who believes in this route, or none if they'd be unsure.
pub fn Route.way_home(self) -> Direction? {
  home = @home()
  if home.distance() < min_distance { return none }
  Direction.all.first_where(way => degrees_apart(way.degrees(), home.degrees()) <= max_degrees_off)
}

// Returns this route, bent so that home lies just that way and as far off as before. The last leg
// stays put, since it sets the way the walker faces, and the others bend in proportion to their
// length.
pub fn Route.bent_toward(self, way: Direction) -> Route {
  require @corners.size >= 3

  shift = Point.at(@home().distance(), way.degrees()).minus(@home())
  var walked: List<F64> = [0.0, 0.0], total = 0.0
  for at in 2..@corners.size {
    total += @corners[at].minus(@corners[at - 1]).distance()
    walked.push(total)
  }

  Route {
    corners: List.filled_by(
      @corners.size,
      at => @corners[at].plus(shift.times(walked[at] / total)),
    ),
  }
}

fn degrees_apart(a: F64, b: F64) -> F64 {
  difference = a - b
  (difference - 360.0 * (difference / 360.0).round()).abs()
}

expect degrees_apart(315.0, -40.0) == 5.0 and degrees_apart(180.0, -180.0) == 0.0
