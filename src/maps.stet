// The screen that draws a walk's true route beside the one that the player seemed to imagine.
import extra/term_ui as ui
import extra/tui { Frame, Style }
import ./direction { Direction }
import ./dots { Dots }
import ./imagined { reconstruct }
import ./route { Point, Route, degrees_apart }
import ./verdict { Round, Verdict }
import ./walk { Walk, cues }
import ./walkers { Walker }

const true_style = Style { color: :cyan }
const imagined_style = Style { color: :yellow }
const home_style = Style { color: :green, bold: true, reverse: true }
const faint = Style { dim: true }

pub fn show(round: Round, verdict: Verdict) {
  question = round.question
  real = Walker.accurate.imagine(question.walk)
  seemed = reconstruct(round, verdict)
  extent = Bounds.of(real).extent().larger_each_way(Bounds.of(seemed.route).extent())
  ui.text(in_words(question.walk), align: :center)

  // The panels have to be equally wide to get the same scale, so an odd column goes between them.
  ui.with_size((columns, _) => ui.row(height: :fill, gap: columns % 2, () => {
    ui.panel("The true route", width: :fill, height: :fill, () => {
      ui.canvas((edit frame) => draw(edit frame, real, question.right_answer, extent, true_style))
      show_way("Home was", question.right_answer)
      ui.label("H is home. You end at ▲, facing up.", style: faint, align: :center)
    })

    ui.panel("What you seemed to imagine", width: :fill, height: :fill, () => {
      ui.canvas(
        (edit frame) => draw(edit frame, seemed.route, round.pointed, extent, imagined_style)
      )
      show_way("You pointed", round.pointed)
      ui.label(remark(seemed.like, round.is_predicted_by(:accurate)), align: :center)
    })
  }))
}

fn show_way(lead: Str, way: Direction) {
  ui.label("{lead} {way.arrow} {way.words}", style: Style { bold: true }, align: :center)
}

table remark(like: Walker?, is_right: Bool) -> Str {
  some(:accurate)          | _     => "✓ Right!"
  _                        | true  => "✓ Right, though perhaps by luck."
  some(:underturning)      | false => "✗ The turns seem to have shrunk."
  some(:forgetful)         | false => "✗ The start seems to have faded."
  some(:mirrored)          | false => "✗ Left and right seem swapped."
  some(:faces_first_leg)   | false => "✗ You seem to face as you set off."
  some(:points_away)       | false => "✗ You seem to point away from home."
  some(:feels_third)       | false => "✗ The turns seem cut to a third."
  some(:feels_half)        | false => "✗ The turns seem cut by half."
  some(:feels_five_sixths) | false => "✗ The turns seem a sixth too small."
  some(:adds_sixth)        | false => "✗ The turns seem a sixth too big."
  some(:adds_third)        | false => "✗ The turns seem a third too big."
  some(:adds_half)         | false => "✗ The turns seem half as big again."
  none                     | false => "✗ This route would fit your answer."
}

fn in_words(walk: Walk) -> Text {
  cues(walk)
    .map(cue => match cue {
      :at_home => "From home"
      :strides(count) => "walk {count}"
      :turn(turn) => "{if turn < 0 { "left" } else { "right" }} {45 * turn.abs()}°"
    })
    .join(", ")
}

// The smallest box that holds a route.
data Bounds { low: Point, high: Point }

fn Bounds.of(route: Route) -> Bounds {
  var low = route.home(), high = route.home()
  for corner in route.corners {
    low = Point { right: min(low.right, corner.right), ahead: min(low.ahead, corner.ahead) }
    high = high.larger_each_way(corner)
  }

  Bounds { low, high }
}

fn Bounds.extent(self) -> Point { @high.minus(@low) }

fn Bounds.middle(self) -> Point { @low.plus(@high).times(0.5) }

// The scale fits a box of `extent` strides, so that two routes can share it.
fn draw(edit frame: Frame, route: Route, way: Direction, extent: Point, style: Style) {
  var dots = Dots.new(frame)

  // This leaves three dots spare on each side. A route may have no width, or no depth.
  across = max(dots.width() - 6.0, 0.0) / max(extent.right, 1.0)
  down = max(dots.height() - 6.0, 0.0) / max(extent.ahead, 1.0)
  scale = min(across, down)

  walker = dots.middle_of_cell(Bounds.of(route).middle().times(-scale))
  corners = route.corners.map(corner => walker.plus(corner.times(scale)))
  home = corners[corners.size - 1]
  dots.line(walker, home, faint, spacing: 3.0)
  for at in 1..corners.size { dots.line(corners[at - 1], corners[at], style) }
  dots.paint(edit frame)

  (home_column, home_row) = dots.cell_at(home_mark(dots, walker, home, way))
  frame.put(home_column, home_row, "H", home_style)
  (column, row) = dots.cell_at(walker)
  frame.put(column, row, "▲", Style { bold: true })
}

// A letter fills a whole cell, and from the walker the nearest one can look like the way of another
// key. So this chooses among the four cells around home.
fn home_mark(dots: Dots, walker: Point, home: Point, way: Direction) -> Point {
  cells = [(-1.0, -2.0), (-1.0, 2.0), (1.0, -2.0), (1.0, 2.0)].map(((right, ahead)) => {
    dots.middle_of_cell(home.plus(Point { right, ahead }))
  })

  cells.min_by(cell => {
    misleads = degrees_apart(cell.minus(walker).degrees(), way.degrees()) >= 22.5
    (misleads, cell.minus(home).distance())
  }) else panic("there are four cells")
}
