// The screen that gives the verdict, and the scores behind it.
import extra/term_ui as ui
import extra/tui { Run, Style }
import ./verdict { Round, Trial, Verdict, judge, matches, usual_rounds }
import ./walkers { Hunch, Walker, main_walkers }

const muted = Style { dim: true }

table description(walker: Walker) -> Str {
  :accurate          => "navigates accurately"
  :underturning      => "underestimates turns"
  :forgetful         => "forgets early legs"
  :mirrored          => "confuses left and right"
  :faces_first_leg   => "still faces the way they set off"
  :points_away       => "points away from home"
  :feels_third       => "feels a third of each turn"
  :feels_half        => "feels half of each turn"
  :feels_five_sixths => "feels five sixths of each turn"
  :adds_sixth        => "adds a sixth to each turn"
  :adds_third        => "adds a third to each turn"
  :adds_half         => "adds half to each turn"
}

table explanation(walker: Walker) -> Str {
  :accurate          => "No habit below explains your answers better than the true routes do."
  :underturning      => "Each turn feels smaller than it is, so the walk seems straighter."
  :forgetful         => "The last two legs stay in mind, and the start of the walk fades."
  :mirrored          => "The walk keeps its shape, but is flipped as if in a mirror."
  :faces_first_leg   => "You know where home is, but point as if facing along the first leg."
  :points_away       => "You find the line to home, but point the opposite way along it."
  :feels_third       => "A turn of 90° feels like 30°, so the walk seems nearly straight."
  :feels_half        => "A turn of 90° feels like 45°, so the walk seems much straighter."
  :feels_five_sixths => "A turn of 90° feels like 75°, so the walk seems a little straighter."
  :adds_sixth        => "A turn of 90° feels like 105°, so the corners seem a little sharper."
  :adds_third        => "A turn of 90° feels like 120°, so the corners seem sharper."
  :adds_half         => "A turn of 90° feels like 135°, so the corners seem much sharper."
}

table in_words(walks: Size) -> Str {
  5    => "Five"
  6    => "Six"
  7    => "Seven"
  8    => "Eight"
  9    => "Nine"
  10   => "Ten"
  11   => "Eleven"
  12   => "Twelve"
  13   => "Thirteen"
  14   => "Fourteen"
  15   => "Fifteen"
  16   => "Sixteen"
  else => panic("a summary is of 5 to 16 walks")
}

pub fn show(rounds: [Round]) {
  result = judge(rounds)
  trial = Trial.of(rounds)
  ui.text(
    "You pointed home on {matches(rounds, :accurate)} of {rounds.size} walks.",
    align: :center,
  )
  ui.column(() => {
    ui.text(headline(result), style: Style { color: :yellow, bold: true }, align: :center)
    for line in details(result, rounds, trial) { ui.text(line, align: :center) }
  })

  ui.column(() => {
    ui.text("Your answers matched an imaginary walker who…", align: :center)
    ui.label("")
    show_scores(rounds, trial?.hunch)
  })

  if trial is some(finished) { ui.text(outcome(finished), align: :center) }
  ui.text(
    "{in_words(rounds.size)} walks give a hint, not a diagnosis.",
    style: muted,
    align: :center,
  )
}

fn headline(result: Verdict) -> Text {
  if result == :no_pattern { return "You have a sense of direction all your own." }
  "You point like someone who {result.walkers().map(description).join(", or who ")}."
}

fn details(result: Verdict, rounds: [Round], trial: Trial?) -> List<Str> {
  if result is :habits(_) | :hunch(_) { return result.walkers().map(explanation) }
  is_hunch_ahead =
    trial is some(failed) and matches(rounds, failed.hunch) > matches(rounds, :accurate)
  [why_no_habit(result == :accurate, trial is not none, is_hunch_ahead)]
}

// These speak only of the rows that are shown, since a walker who has none may fit better.
table why_no_habit(is_accurate: Bool, has_hunch_row: Bool, is_hunch_ahead: Bool) -> Str {
  true  | _     | true  => "Only our hunch explains your answers better, and it failed its test."
  true  | _     | false => explanation(:accurate)
  false | true  | _     => "Our hunch failed its test, and no other walker below fits you well enough."
  false | false | _     => "No walker below matched you often enough to rule out luck."
}

fn outcome(trial: Trial) -> Text {
  ending = if trial.is_borne_out() { "it's borne out" } else { "it isn't borne out" }
  "Our hunch (last row) predicted {trial.predicted} of 6 new answers, so {ending}."
}

fn show_scores(rounds: [Round], on_trial: Hunch?) {
  width = if on_trial is none { 25 } else { 34 }  // The longest description, and a gap.
  for walker in main_walkers { show_score(walker, rounds, width) }
  if on_trial is some(hunch) { show_score(hunch, rounds, width) }
}

// There's a mark for each walk, which is filled if the walker gave the player's answer.
fn show_score(walker: Walker, rounds: [Round], label_width: Size) {
  style = Style { color: if walker == :accurate { :cyan } else { :yellow } }
  marks = rounds.map(round => round.is_predicted_by(walker))
  var runs: List<Run> = [Run { text: description(walker).pad_end(label_width) }]
  for at, is_filled in marks {
    if at == usual_rounds { runs.push(Run { text: "│ ", style: muted }) }
    runs.push(if is_filled { Run { text: "● ", style } } else { Run { text: "· ", style: muted } })
  }

  runs.push(Run { text: "{marks.count(is_filled => is_filled)}".pad_start(3) })
  ui.styled_text(runs, wraps: false, align: :center)
}
