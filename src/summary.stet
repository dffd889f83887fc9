// The screen that gives the verdict, and the scores behind it.
import extra/term_ui as ui
import extra/tui { Run, Style }
import ./verdict { Round, Verdict, judge, matches }
import ./walkers { Walker }

table description(walker: Walker) -> Str {
  :accurate     => "navigates accurately"
  :underturning => "underestimates turns"
  :forgetful    => "forgets early legs"
  :mirrored     => "confuses left and right"
}

table explanation(walker: Walker) -> Str {
  :accurate     => "No habit explains your answers better than the true routes do."
  :underturning => "Each turn feels smaller than it is, so the walk seems straighter."
  :forgetful    => "The last two legs stay in mind, and the start of the walk fades."
  :mirrored     => "The walk keeps its shape, but is flipped as if in a mirror."
}

pub fn show(rounds: [Round]) {
  result = judge(rounds)
  ui.text(
    "You pointed home on {matches(rounds, :accurate)} of {rounds.size} walks.",
    align: :center,
  )
  ui.column(() => {
    ui.text(headline(result), style: Style { color: :yellow, bold: true }, align: :center)
    for line in details(result) { ui.text(line, align: :center) }
  })

  ui.column(() => {
    ui.text("Your answers matched an imaginary walker who…", align: :center)
    ui.label("")
    for walker in Walker.all { show_score(rounds, walker) }
  })

  ui.text("Ten walks give a hint, not a diagnosis.", style: Style { dim: true }, align: :center)
}

fn headline(result: Verdict) -> Text {
  match result {
    :habits(named) => "You point like someone who {named.map(description).join(", or who ")}."
    :accurate => "You point like someone who {description(:accurate)}."
    :no_pattern => "You have a sense of direction all your own."
  }
}

fn details(result: Verdict) -> List<Str> {
  match result {
    :habits(named) => named.map(explanation)
    :accurate => [explanation(:accurate)]
    :no_pattern => ["None of our walkers matched you often enough to rule out luck."]
  }
}

// There's a mark for each walk, which is filled if the walker gave the player's answer.
fn show_score(rounds: [Round], walker: Walker) {
  var runs: List<Run> = [Run { text: description(walker).pad_end(25) }]
  for round in rounds {
    runs.push(
      if round.is_predicted_by(walker) {
        Run {
          text: "● ",
          style: Style { color: if walker == :accurate { :cyan } else { :yellow } },
        }
      } else {
        Run { text: "· ", style: Style { dim: true } }
      }
    )
  }

  runs.push(Run { text: "{matches(rounds, walker)}".pad_start(3) })
  ui.styled_text(runs, wraps: false, align: :center)
}
