// Shared by the tests of several modules.
import random
import ./direction { Direction }
import ./hunches { Hunch }
import ./picker
import ./verdict { Round, hunch_from }
import ./walk { Leg, Strides, Turn, Walk }
import ./walkers { Question, Walker }

pub fn walk_of(legs: [(Turn, Strides)]) -> Walk {
  legs.map(((turn, strides)) => Leg { turn, strides })
}

// The accurate walker answers →, the underturning ↘, the forgetful ↓ and the mirrored ←.
pub fn telling_question() -> Question {
  Question.of(walk_of([(0, 6), (2, 1), (1, 3)])) else panic("it has no clear answer")
}

// The rounds that the first visitor plays with this seed, if they answer with these letters. Any
// that test the hunch follow, and are answered as `answer_like` says.
pub fn rounds_of(seed: Int, keys: Str, initials: Str = "") -> List<Round> {
  var rng = random.new(seed), played = List<Round>()
  for key in keys.bytes {
    pointed = Direction.all["WEDCXZAQ".find(key) else panic("that key doesn't point")]
    played.push(Round { question: picker.next_question(played, edit rng), pointed })
  }

  for initial in initials.chars {
    hunch = hunch_from(played) else panic("there's no hunch")
    question = picker.next_test(hunch, played, edit rng)
    played.push(Round { question, pointed: answer_like(initial, question, hunch) })
  }

  played
}

// The answer of the hunch for an h, of the walker with that initial, or of none of them for a dash.
pub fn answer_like(initial: Char, question: Question, hunch: Hunch) -> Direction {
  var answers = Walker.all.map(walker => question.answer_of(walker))
  answers.push(hunch.answer(question) else panic("the hunch is unsure"))
  answers.extend(Direction.all.filter(key => not answers.has(key)))
  answers["aufmh-".char_list().find(initial) else panic("that's nobody's initial")]
}

// Visits every walk of this many legs that turns between each leg and the next.
pub fn for_each_walk(leg_count: Size, visit: fn(Walk)) {
  for number in 0..6.pow(2 * leg_count - 1) {
    var legs: List<Leg> = [Leg { turn: 0, strides: 1 + number % 6 }], rest = number / 6
    for _ in 1..leg_count {
      legs.push(Leg { turn: [-3, -2, -1, 1, 2, 3][rest % 6], strides: 1 + rest / 6 % 6 })
      rest /= 36
    }

    visit(legs)
  }
}

test "for_each_walk misses no walk" {
  var seen = Set<Text>()
  for_each_walk(3, legs => { _ = seen.add("{legs}") })
  expect seen.size == 6 * 36 * 36
}

// Visits every question that some game could ask after its practice walk.
pub fn for_each_question(visit: fn(Question)) {
  for leg_count in 3..=4 {
    for_each_walk(leg_count, legs => {
      if legs.count(leg => leg.turn.abs() == 3) > 1 { return }
      question = Question.of(legs) else return

      // The four walkers needn't differ about a walk that tests a hunch, which has three legs.
      answers = Set.of(Walker.all.map(walker => question.answer_of(walker)))
      if leg_count == 3 or answers.size >= 3 { visit(question) }
    })
  }
}
