import random
import ./helpers { telling_question }
import ./picker

fn screen_for(round: Round, verdict: Verdict) -> Text {
  var session = ui.Session.new((78, 20))
  session.render((edit provider) => with ui.View = edit provider { show(round, verdict) }).text()
}

// Reads the picture in one panel, and returns the bearing from the ▲ to the H.
fn drawn_bearing(screen: Str, panel: Int) -> F64 {
  var marks = Map<Char, Point>()
  for row, line in screen.lines() {
    if line.contains("H is home") or line.contains("Home was") { continue }
    for column, char in line.char_list() {
      if column / 39 == panel and char is 'H' | '▲' {
        marks[char] = Point { right: F64(column), ahead: F64(-2 * row) }
      }
    }
  }

  home = marks.get('H') else panic("there's no home in {screen}")
  home.minus(marks.get('▲') else panic("there's no walker in {screen}")).degrees()
}

fn nearest_way(degrees: F64) -> Direction {
  Direction.all.max_by(way => (way.degrees() - degrees).to_radians().cos()) else panic("no ways")
}

test "the two routes are side by side, with the walk and both answers in words" {
  screen = screen_for(Round { question: telling_question(), pointed: :left }, :habits([:mirrored]))
  expect screen.contains("From home, walk 6, right 90°, walk 1, right 45°, walk 3")
  expect screen.contains("Home was → to the right") and screen.contains("You pointed ← to the left")
  expect screen.contains("Left and right seem swapped.")
}

test "a habit that the verdict didn't name isn't named beside a map either" {
  screen = screen_for(Round { question: telling_question(), pointed: :left }, :accurate)
  expect screen.contains("This route would fit your answer.") and not screen.contains("swapped")
}

fn check_pictures(round: Round, verdict: Verdict) {
  screen = screen_for(round, verdict)
  expect nearest_way(drawn_bearing(screen, 0)) == round.question.right_answer
  expect nearest_way(drawn_bearing(screen, 1)) == round.pointed
}

test "each picture has home the way that its caption says" (seed: Int, pointed: Direction) {
  var rng = random.new(seed)
  check_pictures(Round { question: picker.next_question([], edit rng), pointed }, :no_pattern)
}

test "that holds through whole games, whichever habit is named" {
  set_time_limit(120s)
  for seed in 0..100 {
    var rng = random.new(seed), played = List<Round>()
    for _ in 0..10 {
      question = picker.next_question(played, edit rng)
      for pointed in Direction.all {
        check_pictures(Round { question, pointed }, :habits([Walker.all[1 + seed % 3]]))
      }

      played.push(Round { question, pointed: question.right_answer })
    }
  }
}
