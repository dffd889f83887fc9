// The course of a visitor's game. This module knows nothing about the screen or the clock.
import random { Rng }
import ./direction { Direction }
import ./picker
import ./verdict { Round, rounds_per_game }
import ./walk
import ./walkers { Question }

pub type Stage =
  | welcome
  | watching(Question, cue: Size)
  | pointing(Question)
  | resting
  | summary
  | reviewing(Size)

pub type Game {
  pub readonly stage: Stage = :welcome,
  pub readonly rounds: List<Round> = [],
  rng: Rng,
}
  // There's no verdict or map until all ten walks have been answered, and no more walks after that.
  claim if @stage is :summary | :reviewing(_) {
    @rounds.size == rounds_per_game
  } else {
    @rounds.size < rounds_per_game
  }
  claim if @stage is :reviewing(round) { round < @rounds.size }

pub fn Game.new(seed: Int) -> Game { Game { rng: random.new(seed) } }

// Moves on from a screen that's waiting for the player to be ready.
pub fn Game.go_on(edit self) {
  claim @rounds == old @rounds

  match @stage {
    :welcome | :resting => @stage = :watching(picker.next_question(@rounds, edit @rng), 0)
    :watching(_, _) | :pointing(_) => {}
    :summary | :reviewing(_) => @turn_page(1)
  }
}

// The summary and the maps after it form a ring of pages.
pub fn Game.turn_page(edit self, step: Int) {
  claim @rounds == old @rounds

  page = match @stage {
    :summary => 0
    :reviewing(round) => round + 1
    else => return
  }

  next = (page + step).floor_mod(@rounds.size + 1)
  @stage = if next == 0 { :summary } else { :reviewing(next - 1) }
}

pub fn Game.show_next_cue(edit self) {
  claim @rounds == old @rounds

  :watching(question, cue) = @stage else return
  is_last = cue + 1 >= walk.cues(question.walk).size
  @stage = if is_last { :pointing(question) } else { :watching(question, cue + 1) }
}

pub fn Game.point(edit self, pointed: Direction) {
  // A key counts only when the player is asked, once, and for the walk that they were asked about.
  claim if old @stage is :pointing(question) {
    @rounds == old @rounds + [Round { question, pointed }] and @stage is not :pointing(_)
  } else {
    @rounds == old @rounds and @stage == old @stage
  }

  :pointing(question) = @stage else return
  @rounds.push(Round { question, pointed })
  @stage = if @rounds.size == rounds_per_game { :summary } else { :resting }
}

// Forgets this visitor. The next one gets different walks.
pub fn Game.start_over(edit self) {
  claim @rounds.is_empty()

  @rounds.clear()
  @stage = :welcome
}
