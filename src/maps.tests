import codec
import random
import sha256
import ./bending { bend_last_turn }
import ./helpers {
  answer_like, for_each_question, play, play_with, practice_question, question_of, rounds_of,
  telling_question, with_every_key,
}
import ./picker
import ./walkers { hunches, main_walkers }

// The default size is the room that an 80 by 24 terminal leaves.
fn frame_for(round: Round, verdict: Verdict, size: (Int, Int) = (78, 20)) -> Frame {
  var session = ui.Session.new(size)
  session.render((edit provider) => with ui.View = edit provider { show(round, verdict) })
}

fn screen_for(round: Round, verdict: Verdict) -> Text { frame_for(round, verdict).text() }

// Reads the picture in one panel, and returns the bearing from the ▲ to the H.
fn drawn_bearing(screen: Str, panel: Int) -> F64 {
  var marks = Map<Char, Point>()
  for row, line in screen.lines() {
    if line.contains("H is home") or line.contains("Home was") { continue }
    for column, char in line.char_list() {
      if column / 39 == panel and char is 'H' | '▲' {
        marks[char] = Point { right: F64(column), ahead: F64(-2 * row) }
      }
    }
  }

  home = marks.get('H') else panic("there's no home in {screen}")
  home.minus(marks.get('▲') else panic("there's no walker in {screen}")).degrees()
}

fn nearest_way(degrees: F64) -> Direction {
  Direction.all.max_by(way => (way.degrees() - degrees).to_radians().cos()) else panic("no ways")
}

test "the two routes are side by side, with the walk and both answers in words" {
  screen = screen_for(Round { question: telling_question(), pointed: :left }, :habits([:mirrored]))
  expect screen.contains("From home, walk 6, right 90°, walk 1, right 45°, walk 3")
  expect screen.contains("Home was → to the right") and screen.contains("You pointed ← to the left")
  expect screen.contains("Left and right seem swapped.")
  (left_title, right_title) = screen.lines()[1].cut_text("What you seemed to imagine")
  expect left_title.contains("The true route") and right_title is not none
}

test "the longest walk is given in full, on one line" {
  question = question_of([(0, 1), (3, 3), (2, 6), (1, 2)])
  expect screen_for(Round { question, pointed: :left }, :accurate).lines()[0].trim()
    == "From home, walk 1, right 135°, walk 3, right 90°, walk 6, right 45°, walk 2"
}

test "a habit that the verdict didn't name isn't named beside a map" {
  screen = screen_for(Round { question: telling_question(), pointed: :left }, :accurate)
  expect screen.contains("This route would fit your answer.") and not screen.contains("swapped")
}

fn remark_for(round: Round, verdict: Verdict) -> Text {
  screen = screen_for(round, verdict)
  line = screen.lines().first_where(each => each.contains("H is home")) else panic("no legend")
  [_, _, _, beside_legend, _] = line.split_text("│").list() else panic("there aren't two panels")
  beside_legend.trim()
}

test "a map's remark speaks of a habit just if it was named and gave that answer" {
  (habit, words) = each(
    (Walker.underturning, "✗ The turns seem to have shrunk."),
    (Walker.forgetful, "✗ The start seems to have faded."),
    (Walker.mirrored, "✗ Left and right seem swapped."),
  )
  question = telling_question()
  round = Round { question, pointed: question.answer_of(habit) }
  others = main_walkers[1..].filter(other => other != habit)
  expect remark_for(round, :habits([habit])) == words
  expect remark_for(round, :habits(others + [habit])) == words
  for verdict in [Verdict.habits(others), :accurate, :no_pattern] {
    expect remark_for(round, verdict) == "✗ This route would fit your answer."
  }

  expect remark_for(Round { question, pointed: :right }, :habits([habit])) == "✓ Right!"
  expect remark_for(Round { question, pointed: :ahead }, :habits([habit]))
    == "✗ This route would fit your answer."
}

test "a right answer that the named habit would give too may have been luck" {
  question = question_of([(0, 1), (1, 4), (-2, 4)])
  round = Round { question, pointed: :behind_left }
  expect remark_for(round, :habits([:forgetful])) == "✓ Right, though perhaps by luck."
  expect remark_for(round, each(:habits([:mirrored]), :accurate, :no_pattern)) == "✓ Right!"
  expect screen_for(round, :accurate).contains("walk 1, right 45°, walk 4, left 90°, walk 4")
}

fn check_pictures(round: Round, verdict: Verdict) {
  screen = screen_for(round, verdict)
  expect nearest_way(drawn_bearing(screen, 0)) == round.question.right_answer
  expect nearest_way(drawn_bearing(screen, 1)) == round.pointed
}

test "each picture has home the way that its caption says" (seed: Int, pointed: Direction) {
  var rng = random.new(seed)
  check_pictures(Round { question: picker.next_question([], edit rng), pointed }, :no_pattern)
}

test "the practice walk's pictures have home the way that their captions say" {
  check_pictures(Round { question: practice_question(), pointed: each(Direction.all) }, :accurate)
}

test "a whole game's pictures have home the way that their captions say, with any habit" {
  set_time_limit(120s)
  for seed in 0..100 {
    for round in with_every_key(play(seed, question => question.right_answer)) {
      check_pictures(round, :habits([main_walkers[1 + seed % 3]]))
    }
  }
}

// What's read back from one panel, in dots from the top left of the screen.
data Picture {
  dots: List<Point> = [],  // those in the route's color
  faint_dots: List<Point> = [],
  walker: Point = Point {},
  home: Point = Point {},
}

// Where Braille's dots 1 to 8 are in a cell, as a column and a row.
const braille_places = [(0, 0), (0, 1), (0, 2), (1, 0), (1, 1), (1, 2), (0, 3), (1, 3)]

// Returns the left panel's picture, and then the right one's.
fn pictures_in(frame: Frame) -> [Picture; 2] {
  var pictures = [Picture {}, Picture {}]
  for row, runs in frame.runs() {
    var column = 0, borders = 0
    for run in runs {
      for char in run.text.chars {
        if char == '│' { borders += 1 }
        if borders is 1 | 3 {
          pictures[borders / 2].read_cell(column, row, char, run.style)
        }

        column += 1
      }
    }
  }

  pictures
}

fn Picture.read_cell(edit self, column: Int, row: Int, char: Char, style: Style) {
  corner = Point { right: F64(2 * column), ahead: F64(-4 * row) }
  middle = corner.plus(Point { right: 0.5, ahead: -1.5 })
  if char == '▲' and not style.dim { @walker = middle }
  if char == 'H' and style == home_style { @home = middle }
  if char is not '⠁'..='⣿' { return }
  edit dots = if style.dim { @faint_dots } else { @dots }
  for bit, (x, y) in braille_places {
    if ((Int(char) >> bit) & 1) == 1 {
      dots.push(corner.plus(Point { right: F64(x), ahead: F64(-y) }))
    }
  }
}

// Says whether this picture has all of the route at so many dots to a stride, and no other line.
fn Picture.shows(self, route: Route, scale: F64) -> Bool {
  // The H is in one of the four cells around home.
  if not is_within(@home.minus(@walker.plus(route.home().times(scale))), 2.0, 4.0) { return false }
  path = points_along(route.corners.map(corner => @walker.plus(corner.times(scale))))

  // Rounding moves a point by up to half a dot each way, and a letter hides its cell's dots.
  is_whole = path.all(point => {
    @dots.any(dot => is_within(point.minus(dot), 1.0, 1.0))
      or [@walker, @home].any(letter => is_within(point.minus(letter), 1.5, 2.5))
  })

  // The dotted way home takes the route's color in a cell that they share.
  is_whole
    and @dots.all(dot => path.any(point => is_within(point.minus(middle_of_cell(dot)), 1.25, 2.25)))
}

// Says whether a dotted line runs all the way from the walker to home, and no faint dot is off it.
fn Picture.shows_way_home(self, route: Route, scale: F64) -> Bool {
  path = points_along([@walker, @walker.plus(route.home().times(scale))])

  // Its dots are up to three apart, and some take the route's color or are hidden by a letter.
  all_dots = @faint_dots + @dots
  is_whole = path.all(point => {
    all_dots.any(dot => is_within(point.minus(dot), 2.5, 2.5))
      or [@walker, @home].any(letter => is_within(point.minus(letter), 3.0, 4.0))
  })

  is_whole and @faint_dots.all(dot => path.any(point => is_within(point.minus(dot), 1.0, 1.0)))
}

// They're at most half a dot apart.
fn points_along(corners: [Point]) -> List<Point> {
  var points = List<Point>()
  for at in 1..corners.size {
    leg = corners[at].minus(corners[at - 1])
    steps = 1 + ((2.0 * leg.distance()).floor().to_int() else panic("a leg isn't finite"))
    for step in 0..=steps {
      points.push(corners[at - 1].plus(leg.times(F64(step) / F64(steps))))
    }
  }

  points
}

fn middle_of_cell(dot: Point) -> Point {
  Point {
    right: 2.0 * (dot.right / 2.0).floor() + 0.5,
    ahead: 4.0 * (dot.ahead / 4.0).ceil() - 1.5,
  }
}

fn is_within(gap: Point, across: F64, down: F64) -> Bool {
  gap.right.abs() <= across and gap.ahead.abs() <= down
}

// Tries scales from 2 to 40 dots to a stride, so it takes nothing from the code that chooses one.
fn has_one_scale_for(pictures: [Picture; 2], real: Route, seemed: Route) -> Bool {
  var scale = 2.0
  while scale < 40.0 {
    if pictures[0].shows(real, scale)
        and pictures[1].shows(seemed, scale)
        and pictures[0].shows_way_home(real, scale)
        and pictures[1].shows_way_home(seemed, scale) {
      return true
    }

    scale *= 1.004
  }

  false
}

test "both routes are drawn whole, at one scale, with the way home and no other line" {
  set_time_limit(120s)
  size = each((78, 20), (79, 20), (79, 46), (131, 39))
  habit = each(main_walkers[1..])
  for round in with_every_key(play(Int(habit), question => question.answer_of(habit))) {
    frame = frame_for(round, :habits([habit]), size)
    real = Walker.accurate.imagine(round.question.walk)
    seemed = reconstruct(round, :habits([habit])).route
    expect has_one_scale_for(pictures_in(frame), real, seemed)
  }
}

test "a right answer gets the same picture twice, whatever the screen's width" {
  round = Round { question: telling_question(), pointed: :right }
  [real, seemed] = pictures_in(frame_for(round, :accurate, (each(78..84), each(20, 46))))
  expect real.dots.size > 50
  expect real.dots.map(dot => dot.minus(real.walker))
    == seemed.dots.map(dot => dot.minus(seemed.walker))
}

test "each hunch has its own remark, which is only made if it was borne out" {
  (hunch, words) = each(
    (Walker.faces_first_leg, "✗ You seem to face as you set off."),
    (Walker.points_away, "✗ You seem to point away from home."),
    (Walker.feels_third, "✗ The turns seem cut to a third."),
    (Walker.feels_half, "✗ The turns seem cut by half."),
    (Walker.feels_five_sixths, "✗ The turns seem a sixth too small."),
    (Walker.adds_sixth, "✗ The turns seem a sixth too big."),
    (Walker.adds_third, "✗ The turns seem a third too big."),
    (Walker.adds_half, "✗ The turns seem half as big again."),
  )
  var rng = random.new(1)
  question = picker.next_trial_question(hunch, rounds_of(1, "WWWWWWWWWW"), edit rng)
  round = Round { question, pointed: answer_like('h', question, hunch) }
  expect remark_for(round, :hunch(hunch)) == words
  expect remark_for(round, :no_pattern) == "✗ This route would fit your answer."
}

test "with a hunch, all sixteen pairs of pictures have home the way that their captions say" {
  set_time_limit(120s)
  hunch = each(hunches)
  var rng = random.new(Int(hunch))
  for _ in 0..10 {
    played = play_with(
      edit rng,
      (question, _, edit _) => hunch.answer(question) else question.right_answer,
      walks: 16,
      hunch: hunch,
    )
    for round in with_every_key(played) { check_pictures(round, :hunch(hunch)) }
  }
}

test "every route that's redrawn for a near miss has home the way that its caption says" {
  set_time_limit(120s)
  step = each(1, 7)
  for_each_question(question => {
    pointed = Direction.all[(question.right_answer.eighths() + step) % 8]
    round = Round { question, pointed }
    if main_walkers.any(walker => round.is_predicted_by(walker)) { return }
    plain = bend_last_turn(Walker.accurate.imagine(question.walk), pointed)
    if reconstruct(round, :accurate).route != plain { check_pictures(round, :accurate) }
  })
}

test "in a game with a near miss, the other answers' maps keep their exact pictures" {
  rounds = rounds_of(43, "DQZWW")
  screens = [0, 1, 3, 4].map(at => screen_for(rounds[at], verdict.judge(rounds)))
  expect codec.hex(sha256.sha256(screens.join("")))
    == "eebee4419e6a5cd5ef8daca26de048a57edd66aa88b041f129b53b499f8db5f7"
}
