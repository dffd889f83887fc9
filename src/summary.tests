import random
import ./direction { Direction }
import ./helpers { answer_like, play_with, question_of, rounds_of, telling_question }
import ./walkers { hunches }

// A round for each initial, which is answered as `answer_like` says.
fn rounds_like(initials: Str) -> List<Round> {
  question = telling_question()
  initials.char_list().map(initial => Round { question, pointed: answer_like(initial, question) })
}

// The lines that aren't blank, in the room that an 80 by 24 terminal leaves.
fn lines_for(rounds: [Round]) -> List<Text> {
  var session = ui.Session.new((78, 20))
  screen = session
    .render((edit provider) => with ui.View = edit provider {
      ui.column(gap: 1, () => show(rounds))
    })
    .text()

  screen.lines().filter(line => not line.is_blank()).map(line => "{line.trim()}")
}

test "each walker's row marks the walks that they predicted, and adds them up" {
  expect lines_for(rounds_like("mafmumfmam")) == [
    "You pointed home on 2 of 10 walks.",
    "You point like someone who confuses left and right.",
    "The walk keeps its shape, but is flipped as if in a mirror.",
    "Your answers matched an imaginary walker who…",
    "navigates accurately     · ● · · · · · · ● ·   2",
    "underestimates turns     · · · · ● · · · · ·   1",
    "forgets early legs       · · ● · · · ● · · ·   2",
    "confuses left and right  ● · · ● · ● · ● · ●   5",
    "Ten walks give a hint, not a diagnosis.",
  ]
}

test "a perfect game still shows all four rows" {
  expect lines_for(rounds_like("aaaaaaaaaa")) == [
    "You pointed home on 10 of 10 walks.",
    "You point like someone who navigates accurately.",
    "No habit below explains your answers better than the true routes do.",
    "Your answers matched an imaginary walker who…",
    "navigates accurately     ● ● ● ● ● ● ● ● ● ●  10",
    "underestimates turns     · · · · · · · · · ·   0",
    "forgets early legs       · · · · · · · · · ·   0",
    "confuses left and right  · · · · · · · · · ·   0",
    "Ten walks give a hint, not a diagnosis.",
  ]
}

test "with no pattern, nobody is named, and the scores are still shown" {
  expect lines_for(rounds_like("uuu-ff-a--")) == [
    "You pointed home on 1 of 10 walks.",
    "You have a sense of direction all your own.",
    "No walker below matched you often enough to rule out luck.",
    "Your answers matched an imaginary walker who…",
    "navigates accurately     · · · · · · · ● · ·   1",
    "underestimates turns     ● ● ● · · · · · · ·   3",
    "forgets early legs       · · · · ● ● · · · ·   2",
    "confuses left and right  · · · · · · · · · ·   0",
    "Ten walks give a hint, not a diagnosis.",
  ]
}

test "two habits that tie are both named and explained" {
  expect lines_for(rounds_like("fffffuuuuu"))[1..5] == [
    "You point like someone who underestimates turns, or who forgets early legs.",
    "Each turn feels smaller than it is, so the walk seems straighter.",
    "The last two legs stay in mind, and the start of the walk fades.",
    "Your answers matched an imaginary walker who…",
  ]
}

test "a tie of three fits the screen, and an answer that two walkers gave is marked for both" {
  // The underturning and forgetful walkers both answer ↘.
  question = question_of([(0, 3), (2, 4), (2, 3)])
  rounds = List.filled(5, Round { question, pointed: :behind_right }) + rounds_like("mmmmm")
  expect lines_for(rounds) == [
    "You pointed home on 0 of 10 walks.",
    "You point like someone who underestimates turns, or who forgets early legs, or",
    "who confuses left and right.",
    "Each turn feels smaller than it is, so the walk seems straighter.",
    "The last two legs stay in mind, and the start of the walk fades.",
    "The walk keeps its shape, but is flipped as if in a mirror.",
    "Your answers matched an imaginary walker who…",
    "navigates accurately     · · · · · · · · · ·   0",
    "underestimates turns     ● ● ● ● ● · · · · ·   5",
    "forgets early legs       ● ● ● ● ● · · · · ·   5",
    "confuses left and right  · · · · · ● ● ● ● ●   5",
    "Ten walks give a hint, not a diagnosis.",
  ]
}

test "a hunch that's borne out is named and explained, and has a fifth row" {
  expect lines_for(rounds_of(7, "ZXZCCXCXCX", "hhh-hh")) == [
    "You pointed home on 0 of 16 walks.",
    "You point like someone who still faces the way they set off.",
    "You know where home is, but point as if facing along the first leg.",
    "Your answers matched an imaginary walker who…",
    "navigates accurately              · · · · · · · · · · │ · · · · · ·   0",
    "underestimates turns              · · ● ● · · · · · · │ · · · · · ·   2",
    "forgets early legs                · · · · · ● · · · · │ · · · · · ·   1",
    "confuses left and right           · · · · · · · · ● · │ · · · · · ·   1",
    "still faces the way they set off  ● ● ● ● ● ● ● ● ● ● │ ● ● ● · ● ●  15",
    "Our hunch (last row) predicted 5 of 6 new answers, so it's borne out.",
    "Sixteen walks give a hint, not a diagnosis.",
  ]
}

test "a hunch that isn't borne out still has its row" {
  lines = lines_for(rounds_of(1, "CCZXADAACZ", "hhhuuu"))
  expect lines[1] == "You point like someone who underestimates turns."
  expect lines[8..10] == [
    "feels half of each turn           ● · ● ● ● ● ● ● ● ● │ ● ● ● · · ·  12",
    "Our hunch (last row) predicted 3 of 6 new answers, so it isn't borne out.",
  ]
}

test "an accurate player isn't told that no habit fits better, above a row that does" {
  lines = lines_for(rounds_of(2, "DAQWXZEEQX", "hhhaaa"))
  expect lines[4].ends_with(" 8") and lines[8].ends_with(" 9")
  expect lines[1..3] == [
    "You point like someone who navigates accurately.",
    "Only our hunch explains your answers better, and it failed its test.",
  ]

  expect lines_for(rounds_of(2, "DAQWXZEEQX", "hh-aaa"))[2].starts_with("No habit below explains")
}

test "a tie of three fits the screen beside a hunch" {
  // All three mistaken walkers answer ↖.
  question = question_of([(0, 4), (-3, 4), (-3, 1)])
  rounds = List.filled(4, Round { question: telling_question(), pointed: :behind_left })
    + rounds_like("uuffmm")
    + List.filled(6, Round { question, pointed: :ahead_left })
  lines = lines_for(rounds)
  expect lines[2] == "who confuses left and right." and lines.size == 14
  expect lines[13] == "Sixteen walks give a hint, not a diagnosis."
}

test "a short game has a mark for each walk" {
  expect lines_for(rounds_like("mamm-mm")) == [
    "You pointed home on 1 of 7 walks.",
    "You point like someone who confuses left and right.",
    "The walk keeps its shape, but is flipped as if in a mirror.",
    "Your answers matched an imaginary walker who…",
    "navigates accurately     · ● · · · · ·   1",
    "underestimates turns     · · · · · · ·   0",
    "forgets early legs       · · · · · · ·   0",
    "confuses left and right  ● · ● ● · ● ●   5",
    "Seven walks give a hint, not a diagnosis.",
  ]
}

test "an unfinished test has its marks set apart, but no row or word for the hunch" {
  expect lines_for(rounds_of(7, "ZXZCCXCXCX", "hhhhm")) == [
    "You pointed home on 0 of 15 walks.",
    "You have a sense of direction all your own.",
    "No walker below matched you often enough to rule out luck.",
    "Your answers matched an imaginary walker who…",
    "navigates accurately     · · · · · · · · · · │ · · · · ·   0",
    "underestimates turns     · · ● ● · · · · · · │ · · · · ·   2",
    "forgets early legs       · · · · · ● · · · · │ · · · · ·   1",
    "confuses left and right  · · · · · · · · ● · │ · · · · ●   2",
    "Fifteen walks give a hint, not a diagnosis.",
  ]
}

test "the last line says how many walks were answered" {
  words = "Five Six Seven Eight Nine Ten Eleven Twelve Thirteen Fourteen Fifteen Sixteen"
  for at, word in words.words().list() {
    expect lines_for(rounds_like("a".repeat(5 + at))).last()
      == "{word} walks give a hint, not a diagnosis."
  }
}

test "no pattern doesn't deny that the hunch's row has many matches" {
  lines = lines_for(rounds_of(7, "ZXZCCXCXCX", "hhh---"))
  expect lines[8].ends_with(" 13")
  expect lines[2] == "Our hunch failed its test, and no other walker below fits you well enough."
}

test "with the offer skipped, the summary doesn't speak for the walkers that it leaves out" {
  (seed, keys, line) = each(
    (7, "ZXZCCXCXCX", "No walker below matched you often enough to rule out luck."),
    (50, "QADWZDQCXX", "No habit below explains your answers better than the true routes do."),
  )
  lines = lines_for(rounds_of(seed, keys))
  expect lines[2] == line and not lines.any(each => each.contains("hunch"))
}

// A game of sixteen walks, or ten if it has no hunch. The player answers as this hunch does, or
// accurately, or at random, and the seed decides how often.
fn mixed_game(seed: Int, habit: Hunch) -> List<Round> {
  var rng = random.new(seed)
  (steady, accurate) = (rng.float(), rng.float())
  play_with(edit rng, (question, _, edit dice) => {
    slip = if dice.float() < accurate {
      question.right_answer
    } else {
      Direction.all[dice.below(8)]
    }

    if dice.float() < steady { habit.answer(question) else slip } else { slip }
  }, walks: 16)
}

// The scores of the walkers whom this line speaks for. That's all twelve, unless it says otherwise.
fn scores_covered_by(line: Str, rows: [Int], rounds: [Round]) -> List<Int> {
  if line.contains("hunch") { return rows[..4] }
  if line.contains("below") { return rows }
  rows + hunches.map(hunch => matches(rounds, hunch))
}

test "a line that says that nobody fits is true of every walker whom it speaks for" {
  set_time_limit(120s)
  habit = each(hunches)
  for seed in 0..40 {
    game = mixed_game(seed, habit)
    for done in 5..=game.size {
      rounds = game[..done]
      if judge(rounds) is :habits(_) | :hunch(_) { continue }
      lines = lines_for(rounds)
      rows = lines[4..].filter_map(line => line.words().last()?.to_int())
      covered = scores_covered_by(lines[2], rows, rounds)
      if lines[1].contains("accurately") {
        expect covered.all(score => score <= rows[0])
      } else {
        expect covered.all(score => score < 5 or 2 * score <= done)
      }

      if lines[2].contains("hunch") {
        expect rows.size == 5 and lines[9].ends_with("so it isn't borne out.")
      }
    }
  }
}
