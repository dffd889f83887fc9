// The eight keys that point, and the picture of them.
import extra/term_ui as ui
import extra/tui { Run, Style }
import ./direction { Direction }

// The letters ring S, as the digits ring 5 on a number pad.
table keys_for(way: Direction) -> (Char, Char) {
  :ahead_left   => ('Q', '7')
  :ahead        => ('W', '8')
  :ahead_right  => ('E', '9')
  :left         => ('A', '4')
  :right        => ('D', '6')
  :behind_left  => ('Z', '1')
  :behind       => ('X', '2')
  :behind_right => ('C', '3')
}

const layout: [[Direction?; 3]; 3] = [
  [:ahead_left, :ahead, :ahead_right],
  [:left, none, :right],
  [:behind_left, :behind, :behind_right],
]

const key_width = 19

// Returns the direction whose key has just been pressed.
pub fn pressed() -> Direction? {
  for way in Direction.all {
    (letter, digit) = keys_for(way)
    for key in [letter, letter.lower_ascii(), digit] {
      if ui.is_pressed(:char(key)) { return way }
    }
  }

  none
}

pub fn show() {
  ui.column(gap: 1, () => {
    for places in layout {
      ui.row(() => {
        ui.spacer()
        for place in places { ui.column(width: :fixed(key_width), () => show_place(place)) }
        ui.spacer()
      })
    }
  })
}

fn show_place(place: Direction?) {
  way = place else {
    ui.label("▲", style: Style { bold: true }, align: :center)
    return ui.label("you", style: Style { dim: true }, align: :center)
  }

  key = Run { text: " {keys_for(way).0} ", style: Style { bold: true, reverse: true } }
  ui.styled_text([key, Run { text: " {way.arrow}" }], wraps: false, align: :center)
  ui.label(way.words, style: Style { dim: true }, align: :center)
}
