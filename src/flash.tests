fn frame_for(cue: Cue, rows: Int = 20) -> Frame {
  var session = ui.Session.new((60, rows))
  session.render((edit provider) => with ui.View = edit provider { show(cue) })
}

test "there's a footprint for each stride, even on a short screen" {
  count = each(1..=walk.max_strides)
  expect frame_for(:strides(count), each(8, 20)).text().count("▀▀") == count
}

// Returns the middle of the arrow, in dots from the middle of the picture.
fn arrow_middle(turn: Turn) -> Point {
  var total = Point {}, cells = 0.0
  for row, runs in frame_for(:turn(turn)).runs() {
    var column = 0
    for run in runs {
      for _ in run.text.chars {
        if run.style == turn_style {
          total = total.plus(Point { right: F64(2 * column + 1 - 60), ahead: F64(24 - 4 * row) })
          cells += 1.0
        }

        column += 1
      }
    }
  }

  total.times(1.0 / cells)
}

test "a turn's arrow points the way that its caption says" {
  turn = each(-3, -2, -1, 1, 2, 3)
  expect (arrow_middle(turn).degrees() - 45.0 * F64(turn)).abs() < 10.0
  expect caption(:turn(-3)) == "Turn left 135°" and caption(:turn(1)) == "Turn right 45°"
}
