// The course of a visitor's game. This module knows nothing about the screen, and reads no clock.
import random { Rng }
import ./direction { Direction }
import ./held_keys { CommandKey, HeldKeys, Press }
import ./picker
import ./verdict { Round, hunch_from, usual_rounds, rounds_with_trial }
import ./walk { Leg }
import ./walkers { Hunch, MainWalker, Question, main_walkers }

// One right angle, which is enough to show that home is pointed to from the way you end up facing.
const practice = Question.of([Leg { turn: 0, strides: 4 }, Leg { turn: 2, strides: 4 }])
  else panic("the practice walk has no clear answer")

// With fewer answers than this, no walker could match often enough for a verdict.
const min_rounds_to_stop = 5

pub type Stage =
  | welcome
  | watching(Question, cue: Size)
  | pointing(Question)
  | practice_map(Round)
  | resting
  | offer  // of six more walks, to test a hunch
  | summary
  | reviewing(Size)

// What a visitor is asked to confirm, since it would lose their game or cut it short. To interrupt
// is to quit with Ctrl-C, which has its own exit code.
pub type Prompt = start_over | quit | interrupt | stop

pub type Game {
  pub readonly stage: Stage = :welcome,
  pub readonly rounds: List<Round> = [],
  pub readonly is_practice: Bool = true,
  pub readonly prompt: Prompt? = none,  // the stage waits behind this
  pub readonly held: HeldKeys = HeldKeys.new(),
  rng: Rng,
}
  // There's no verdict, or map of a walk that counts, until five have been answered.
  claim match @stage {
    :summary | :reviewing(_) => 5 <= @rounds.size <= 16
    :offer => @rounds.size == 10
    :resting => @rounds.size < 16 and @rounds.size != 10
    else => @rounds.size < 16
  }
  // Unless the visitor stops, there's none until all ten have been, or all sixteen once the
  // eleventh has begun.
  claim every method except [stop] {
    if @stage.is_over() and not (old @stage).is_over() { @rounds.size is 10 | 16 }
  }
  // A visitor is only asked about stopping at a rest, from the fifth answer on.
  claim if @prompt == :stop { @stage == :resting and @rounds.size >= 5 }
  // It takes a hunch to go beyond ten walks.
  claim if @stage == :offer or @rounds.size > 10 { hunch_from(@rounds) is not none }
  claim if @stage is :reviewing(round) { round < @rounds.size }
  // Every walk that counts was picked for the answers that this visitor had given before it.
  claim every at, round in @rounds { is_well_picked(round.question, @rounds[..at]) }
  claim if @stage is :watching(question, _) | :pointing(question) {
    if @is_practice { question == practice } else { is_well_picked(question, @rounds) }
  }
  // The practice walk comes first, and it's the only one whose map is shown at once.
  claim if @is_practice { @rounds.is_empty() }
  claim match @stage {
    :welcome => @is_practice
    :practice_map(round) => @is_practice and round.question == practice
    :watching(_, _) | :pointing(_) => true
    :resting | :offer | :summary | :reviewing(_) => not @is_practice
  }
  claim if @stage is :watching(question, cue) { cue < walk.cues(question.walk).size }
  // A walk is only asked about once each of its cues has been shown, in order from the first.
  claim every method { @stage == old @stage or may_follow(@stage, old @stage) }
  // Only an answer adds a round, and only a new visitor takes any away.
  claim every method except [point, start_over] { @rounds == old @rounds }
  // Nothing makes the game forget that a key may still be down.
  claim every method except [point] { @held.pointing == old @held.pointing }
  claim every method except [press_command_key, go_back] { @held.commands == old @held.commands }
  // A visitor who hasn't begun has nothing to lose.
  claim if @stage == :welcome { @prompt is none }
  claim every method except [ask, go_back, start_over, stop] { @prompt == old @prompt }
  // Nothing moves behind a prompt, and the walks to come aren't changed by it.
  claim every method except [start_over, stop] {
    if old @prompt is not none {
      identical(self, Game { ..old self, prompt: @prompt, held: @held })
    }
  }

pub spec fn Stage.is_over(self) -> Bool { self is :summary | :reviewing(_) }

spec fn is_well_picked(question: Question, played: [Round]) -> Bool {
  if played.size < 10 { return picker.is_good_pick(question, played) }
  hunch_from(played) is some(hunch) and picker.is_good_trial_pick(question, hunch, played)
}

spec fn may_follow(stage: Stage, before: Stage) -> Bool {
  match stage {
    :watching(_, 0) => before is :welcome | :practice_map(_) | :resting | :offer
    :watching(question, cue) => was_showing(before, question, cue - 1)
    :pointing(question) => was_showing(before, question, walk.cues(question.walk).size - 1)
    :practice_map(round) => before == :pointing(round.question)
    :resting | :offer => before is :pointing(_)
    :summary => before is :pointing(_) | :resting | :offer | :summary | :reviewing(_)
    :reviewing(_) => before is :summary | :reviewing(_)
    :welcome => true
  }
}

spec fn was_showing(stage: Stage, question: Question, cue: Int) -> Bool {
  stage is :watching(shown, at) and shown == question and at == cue
}

pub fn Game.new(seed: Int) -> Game { Game { rng: random.new(seed) } }

// Moves on from a screen that's waiting for the player to be ready.
pub fn Game.go_on(edit self) {
  proved require @prompt is none

  // It starts a walk if one is due, and never skips or hurries one.
  claim match old @stage {
    :welcome | :practice_map(_) | :resting | :offer =>
      @stage is :watching(_, 0) and @is_practice == (old @stage == :welcome)
    :watching(_, _) | :pointing(_) => @stage == old @stage
    :summary | :reviewing(_) => @stage != old @stage
  }

  match @stage {
    :welcome => @stage = :watching(practice, 0)
    :practice_map(_) | :resting | :offer => {
      @is_practice = false
      @stage = :watching(pick(@rounds, edit @rng), 0)
    }
    :watching(_, _) | :pointing(_) => {}
    :summary | :reviewing(_) => @turn_page(1)
  }
}

fn pick(played: [Round], edit rng: Rng) -> Question {
  claim if played.size < 10 or hunch_from(played) is not none { is_well_picked(result, played) }

  hunch = hunch_from(played) else return picker.next_question(played, edit rng)
  picker.next_trial_question(hunch, played, edit rng)
}

pub fn Game.show_next_cue(edit self) {
  proved require @prompt is none
  claim if old @stage is :watching(_, _) {
    @stage != old @stage and @stage is :watching(_, _) | :pointing(_)
  } else {
    @stage == old @stage
  }

  :watching(question, cue) = @stage else return
  is_last = cue + 1 >= walk.cues(question.walk).size
  @stage = if is_last { :pointing(question) } else { :watching(question, cue + 1) }
}

spec fn repeats(earlier: Press?, pointed: Direction, now: Duration) -> Bool {
  earlier is some(press) and press.key == :direction(pointed) and now - press.time <= 750ms
}

spec fn is_press_of(latest: Press?, pointed: Direction, now: Duration) -> Bool {
  latest is some(press) and press.key == :direction(pointed) and press.time == now
}

pub fn Game.point(edit self, pointed: Direction, now: Duration) {
  // A key that goes down during a walk or a prompt is remembered for as long as it keeps repeating.
  claim if old @stage is :watching(_, _)
      or @prompt is not none
      or repeats(old @held.pointing, pointed, now) {
    is_press_of(@held.pointing, pointed, now)
  } else {
    @held.pointing == old @held.pointing
  }

  // Any other key counts when the player is asked, once, and for the walk that they were asked
  // about. No key counts at any other time.
  claim if old @stage is :pointing(question)
      and @prompt is none
      and not repeats(old @held.pointing, pointed, now) {
    @stage is not :pointing(_)
      and @rounds
        == if @is_practice { old @rounds } else { old @rounds + [Round { question, pointed }] }
  } else {
    @rounds == old @rounds and @stage == old @stage
  }

  claim @is_practice == old @is_practice

  // The tenth answer leads to the offer just if there's a hunch.
  claim if old @rounds.size == 9 and @rounds.size == 10 {
    @stage == if hunch_from(@rounds) is none { :summary } else { :offer }
  }

  if @stage is :watching(_, _) or @prompt is not none {
    return @held.begin_wait(:direction(pointed), now)
  }

  if not @held.press(:direction(pointed), now) { return }
  :pointing(question) = @stage else return
  round = Round { question, pointed }
  if @is_practice {
    @stage = :practice_map(round)
    return
  }

  @rounds.push(round)
  @stage = stage_after(@rounds)
}

fn stage_after(played: [Round]) -> Stage {
  if played.size == rounds_with_trial { return :summary }
  if played.size != usual_rounds { return :resting }
  if hunch_from(played) is none { :summary } else { :offer }
}

// How many walks count in this game, as things stand. It's ten until an offer has been accepted.
pub fn Game.total_rounds(self) -> Size {
  begun = @rounds.size + if @stage is :watching(_, _) | :pointing(_) { 1 } else { 0 }
  if begun > usual_rounds { rounds_with_trial } else { usual_rounds }
}

pub fn Game.skip_offer(edit self) {
  proved require @prompt is none

  // It draws no walk, so later visitors get those that they would have with no offer.
  claim identical(
    self,
    if old @stage == :offer { Game { ..old self, stage: :summary } } else { old self },
  )

  if @stage == :offer { @stage = :summary }
}

// The summary and the maps after it form a ring of pages.
pub fn Game.turn_page(edit self, step: Int) {
  proved require @prompt is none

  // It neither leaves those pages, nor does anything before them.
  claim if old @stage is :summary | :reviewing(_) {
    @stage is :summary | :reviewing(_)
  } else {
    @stage == old @stage
  }

  // Paging on from the summary passes the map of each answered walk in turn, and then comes back.
  claim if step == 1 {
    match old @stage {
      :summary => @stage == :reviewing(0)
      :reviewing(at) => @stage == if at + 1 < @rounds.size { :reviewing(at + 1) } else { :summary }
      else => true
    }
  }

  page = match @stage {
    :summary => 0
    :reviewing(round) => round + 1
    else => return
  }

  next = (page + step).floor_mod(@rounds.size + 1)
  @stage = if next == 0 { :summary } else { :reviewing(next - 1) }
}

// Brings up a prompt, which `go_back`, `stop` or `start_over` takes down.
pub fn Game.ask(edit self, prompt: Prompt) {
  proved require @stage != :welcome and @prompt is none
  proved require prompt != :stop or @can_stop()
  claim identical(self, Game { ..old self, prompt })

  @prompt = prompt
}

// `key` is none for N, which has no other use, and so does no harm if it's held.
pub fn Game.go_back(edit self, key: CommandKey?, now: Duration) {
  claim identical(self, Game { ..old self, prompt: none, held: @held })
  claim every each in CommandKey.all {
    @last_seen(each) == if each == key { now } else { (old self).last_seen(each) }
  }

  @prompt = none
  if key is some(used) { @held.begin_wait(:command(used), now) }
}

// Returns whether this press counts.
pub fn Game.press_command_key(edit self, key: CommandKey, now: Duration) -> Bool {
  // A key that went back doesn't count until it has been quiet, however long it keeps repeating.
  claim result == not ((old self).last_seen(key) is some(time) and now - time <= 750ms)
  claim every each in CommandKey.all {
    @last_seen(each) == if each == key and not result { now } else { (old self).last_seen(each) }
  }

  claim identical(self, Game { ..old self, held: @held })

  @held.press(:command(key), now)
}

// When this key last went back from a prompt, or repeated after doing so.
spec fn Game.last_seen(self, key: CommandKey) -> Duration? { @held.commands[Int(key)]?.time }

pub fn Game.can_stop(self) -> Bool { @stage == :resting and @rounds.size >= min_rounds_to_stop }

// Skips the remaining walks, once the visitor has confirmed it.
pub fn Game.stop(edit self) {
  proved require @prompt == :stop

  // It keeps every answer and draws no walk, so later visitors get those that they would have if
  // this one had started over.
  claim identical(self, Game { ..old self, stage: :summary, prompt: none })

  @prompt = none
  @stage = :summary
}

// Forgets this visitor. The next one gets different walks.
pub fn Game.start_over(edit self) {
  claim @rounds.is_empty() and @stage == :welcome

  @rounds.clear()
  @is_practice = true
  @prompt = none
  @stage = :welcome
}

// A visitor who always answers as one of the four does is told so, whichever walks they were given.
pub proof fn steady_player_is_told_so(game: Game, walker: MainWalker) {
  require game.stage is :summary | :reviewing(_)
  require every round in game.rounds { round.pointed == round.question.answer_of(walker) }
  claim verdict.judge(game.rounds)
    == if walker == :accurate { :accurate } else { :habits([walker]) }

  rounds = game.rounds
  prove verdict.matches(rounds, walker) == rounds.size
  prove if rounds.size >= 10 { verdict.matches(rounds[..10], walker) == 10 }
  prove 5 <= rounds.size <= 10
  prove every rival in main_walkers {
    rival == walker or verdict.matches(rounds, rival) < rounds.size
  } by {
    if rival != walker {
      picker.two_walks_rule_out(rival, walker, rounds[0], rounds[1])
    }
  }
}

// All six walks are picked to test the same hunch, which is the one from the first ten answers.
pub proof fn trial_keeps_its_hunch(game: Game, hunch: Hunch, at: Size) {
  require 10 <= at < game.rounds.size and hunch_from(game.rounds[..10]) == hunch
  claim picker.is_good_trial_pick(game.rounds[at].question, hunch, game.rounds[..at])

  // The answers since the tenth make no difference to the hunch.
  prove hunch_from(game.rounds[..at]) == hunch
}

// A hunch that's named predicts more of all sixteen answers than any of the four walkers does, and
// so more than accurate navigation.
pub proof fn named_hunch_fits_best(game: Game, hunch: Hunch, walker: MainWalker) {
  require verdict.judge(game.rounds) == :hunch(hunch)
  claim verdict.matches(game.rounds, hunch) > verdict.matches(game.rounds, walker)

  // It was ahead after ten, and no answer that it predicted after that counts for the walker too.
  (ten, six) = (game.rounds[..10], game.rounds[10..])
  prove game.rounds.size == 16 and hunch_from(ten) == hunch
  prove verdict.matches(ten, hunch) > verdict.matches(ten, walker)
  prove every at in 0..6 {
    not (six[at].is_predicted_by(hunch) and six[at].is_predicted_by(walker))
  } by {
    trial_keeps_its_hunch(game, hunch, 10 + at)
  }

  prove verdict.matches(six, hunch) + verdict.matches(six, walker) <= 6
  prove game.rounds == ten + six
}
