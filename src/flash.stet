// One flash of a walk. It's given only that cue, so it can't give away the map.
import extra/term_ui as ui
import extra/tui { Style }
import ./walk { Cue }

pub fn show(cue: Cue) {
  ui.label(caption(cue), style: Style { bold: true }, align: :center)
}

fn caption(cue: Cue) -> Text {
  match cue {
    :at_home => "You set off from home"
    :strides(count) => "Walk {count.with_noun("stride", "strides")}"
    :turn(turn) => "Turn {if turn < 0 { "left" } else { "right" }} {45 * turn.abs()}°"
  }
}
