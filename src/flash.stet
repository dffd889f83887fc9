// One flash of a walk. It's given only that cue, so it can't give away the map.
import extra/term_ui as ui
import extra/tui { Frame, Style }
import ./dots { Dots }
import ./route { Point }
import ./walk { Cue, Strides, Turn }

// The same colors stand for strides and turns on every flash, and both sides get the same one.
const stride_style = Style { color: :cyan, bold: true }
const turn_style = Style { color: :yellow, bold: true }
const home_style = Style { color: :green, bold: true }
const faint = Style { dim: true }

const house = [
  "    ▄██▄    ",
  "  ▄██████▄  ",
  "▄██████████▄",
  "  ███▀▀███  ",
  "  ███  ███  ",
]

// Enough for the footprints of the longest leg.
const picture_rows = 13

pub fn show(cue: Cue) {
  ui.canvas(height: :at_most(picture_rows), (edit frame) => match cue {
    :at_home => draw_house(edit frame)
    :strides(count) => draw_footprints(edit frame, count)
    :turn(turn) => draw_turn(edit frame, turn)
  })

  ui.label(caption(cue), style: Style { bold: true }, align: :center)
}

fn caption(cue: Cue) -> Text {
  match cue {
    :at_home => "You set off from home"
    :strides(count) => "Walk {count.with_noun("stride", "strides")}"
    :turn(turn) => "Turn {if turn < 0 { "left" } else { "right" }} {45 * turn.abs()}°"
  }
}

fn draw_house(edit frame: Frame) {
  for at, line in house {
    frame.put(frame.columns / 2 - 6, frame.rows - house.size - 1 + at, line, home_style)
  }
}

// The feet go up the screen, left and right in turn.
fn draw_footprints(edit frame: Frame, count: Strides) {
  rows_per_stride = if frame.rows >= 2 * walk.max_strides { 2 } else { 1 }
  for stride in 0..count {
    column = frame.columns / 2 + if stride % 2 == 0 { -3 } else { 1 }
    heel = frame.rows - 1 - stride * rows_per_stride
    if rows_per_stride == 2 { frame.put(column, heel - 1, "██", stride_style) }
    frame.put(column, heel, "▀▀", stride_style)
  }
}

// The walker arrives from below, and leaves along the arrow. An arc sweeps through the turn.
fn draw_turn(edit frame: Frame, turn: Turn) {
  var dots = Dots.new(frame)
  reach = 0.45 * min(dots.height(), dots.width())
  degrees = 45 * turn
  dots.line(Point { ahead: -reach }, Point {}, faint)
  dots.line(Point {}, Point { ahead: reach }, faint, spacing: 4.0)
  for swept in min(degrees, 0)..=max(degrees, 0) by 5 {
    dots.plot(Point.at(0.45 * reach, F64(swept)), faint)
  }

  // Drawing the arrow at four neighboring dots makes it bold.
  for (right, ahead) in [(0.0, 0.0), (-1.0, 0.0), (0.0, 1.0), (-1.0, 1.0)] {
    start = Point { right, ahead }
    tip = start.plus(Point.at(reach, F64(degrees)))
    dots.line(start, tip, turn_style)
    dots.arrowhead(tip, F64(degrees), 0.35 * reach, turn_style)
  }

  dots.paint(edit frame)
}
