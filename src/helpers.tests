// Shared by the tests of several modules.
import random { Rng }
import ./direction { Direction }
import ./picker
import ./verdict { Round, hunch_from }
import ./walk { Leg, Strides, Turn, Walk }
import ./walkers { Hunch, Question, main_walkers }

pub fn walk_of(legs: [(Turn, Strides)]) -> Walk {
  legs.map(((turn, strides)) => Leg { turn, strides })
}

pub fn question_of(legs: [(Turn, Strides)]) -> Question {
  Question.of(walk_of(legs)) else panic("it has no clear answer")
}

pub fn practice_question() -> Question { question_of([(0, 4), (2, 4)]) }

// The accurate walker answers →, the underturning ↘, the forgetful ↓ and the mirrored ←.
pub fn telling_question() -> Question { question_of([(0, 6), (2, 1), (1, 3)]) }

// Plays a game of so many walks. Those after the tenth test `hunch`, or by default the player's
// own, and the game ends at ten if there's none. `answer` is given the question, the rounds before
// it and `rng`.
pub fn play_with(
  edit rng: Rng,
  answer: fn(Question, [Round], edit Rng) -> Direction,
  walks: Size = 10,
  hunch: Hunch? = none,
) -> List<Round> {
  var played = List<Round>()
  while played.size < walks {
    question = if played.size < 10 {
      picker.next_question(played, edit rng)
    } else {
      on_trial = hunch else hunch_from(played) else break
      picker.next_trial_question(on_trial, played, edit rng)
    }

    pointed = answer(question, played, edit rng)
    played.push(Round { question, pointed })
  }

  played
}

// The first visitor's game with this seed, for a player who goes by the question alone.
pub fn play(
  seed: Int,
  answer: fn(Question) -> Direction,
  walks: Size = 10,
  hunch: Hunch? = none,
) -> List<Round> {
  var rng = random.new(seed)
  play_with(edit rng, (question, _, edit _) => answer(question), walks, hunch)
}

// The first visitor's game with this seed, if they answer with these letters. Any walks that test
// the hunch follow, and are answered as `answer_like` says.
pub fn rounds_of(seed: Int, keys: Str, initials: Str = "") -> List<Round> {
  var rng = random.new(seed)
  walks = keys.size + initials.size
  rounds = play_with(
    edit rng,
    (question, before, edit _) => if before.size < keys.size {
      Direction.all["WEDCXZAQ".find(keys[before.size]) else panic("that key doesn't point")]
    } else {
      answer_like(Char(initials[before.size - keys.size]), question, hunch_from(before))
    },
    walks,
  )
  if rounds.size < walks { panic("there's no hunch") }
  rounds
}

// The answer of the walker with this initial, of the hunch for an h, or of none of them for a dash.
pub fn answer_like(initial: Char, question: Question, hunch: Hunch? = none) -> Direction {
  of_hunch = hunch?.answer(question)
  match initial {
    'a' => question.answer_of(:accurate)
    'u' => question.answer_of(:underturning)
    'f' => question.answer_of(:forgetful)
    'm' => question.answer_of(:mirrored)
    'h' => of_hunch else panic("there's no hunch that's sure")
    '-' => Direction.all.first_where(key => {
      key != of_hunch and main_walkers.all(walker => question.answer_of(walker) != key)
    }) else panic("five walkers can't use eight keys")
    else => panic("that's nobody's initial")
  }
}

// Each of these rounds' questions, with each of the eight answers.
pub fn with_every_key(rounds: [Round]) -> List<Round> {
  rounds.flat_map(round => Direction.all.map(pointed => Round { ..round, pointed }))
}

// Visits every walk of this many legs that turns between each leg and the next.
pub fn for_each_walk(leg_count: Size, visit: fn(Walk)) {
  for number in 0..6.pow(2 * leg_count - 1) {
    var legs: List<Leg> = [Leg { turn: 0, strides: 1 + number % 6 }], rest = number / 6
    for _ in 1..leg_count {
      legs.push(Leg { turn: [-3, -2, -1, 1, 2, 3][rest % 6], strides: 1 + rest / 6 % 6 })
      rest /= 36
    }

    visit(legs)
  }
}

test "for_each_walk misses no walk" {
  var seen = Set<Text>()
  for_each_walk(3, legs => { _ = seen.add("{legs}") })
  expect seen.size == 6 * 36 * 36
}

// Visits every question that some game could ask after its practice walk.
pub fn for_each_question(visit: fn(Question)) {
  for leg_count in 3..=4 {
    for_each_walk(leg_count, legs => {
      if legs.count(leg => leg.turn.abs() == 3) > 1 { return }
      question = Question.of(legs) else return

      // The four walkers needn't differ about a walk that tests a hunch, which has three legs.
      answers = Set.of(main_walkers.map(walker => question.answer_of(walker)))
      if leg_count == 3 or answers.size >= 3 { visit(question) }
    })
  }
}
