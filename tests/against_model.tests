// Random sessions, in which the view has to agree with the model after every step.
import random
import treeview { ArrowKey, Folding }

import ./pair { Pair, Step, link_step }

// What a session can do on one turn.
type Move =
  | press
  | press_right
  | open
  | close
  | collapse_all
  | select
  | deliver
  | deliver_link
  | report_failure
  | answer_again
  | click_stale
  | set_filter
  | reveal_path
  // Reveals a path, or delivers if a reveal is waiting already.
  | reveal_or_deliver
  | refresh
  | refresh_roots
  // Any move of `everyday_mix`.
  | everyday

// Each move is drawn in proportion to its weight.
type Mix = List<(Move, Size)>

// This leans toward loading, so that the tree grows deep.
const everyday_mix: Mix = [
  (:press, 4),
  (:open, 3),
  (:close, 1),
  (:select, 1),
  (:deliver, 4),
  (:report_failure, 1),
  (:set_filter, 1),
  (:answer_again, 1),
  (:reveal_path, 1),
]

type Session {
  turns: Size,
  mix: Mix,
  // These come before the first turn.
  opening: List<Step> = [],
  // Requests are collected on one turn in this many, and are left in the view's queue on the rest.
  collect_every: Size = 1,
  // The view is reset on this turn, and from then on each turn also clicks on a stale id.
  reset_at: Size? = none,
  // Whether to give the view a new top level when it's nearly empty.
  refills: Bool = false,
}

fn Session.run(self, folding: Folding, seed: Int) {
  var pair = Pair(folding), rng = random.new(seed)
  for step in @opening { pair.apply(step) }
  for turn in 0..@turns {
    pair.is_collecting = turn % @collect_every == 0
    pick = u8(rng.below(256))
    if @reset_at == turn { pair.apply(:reset) }
    if @reset_at is some(reset) and turn >= reset { pair.apply(:click_stale(pick)) }
    if @refills and pair.seen.size < 2 { pair.apply(:refresh_roots(pick)) }
    pair.apply(draw_step(edit rng, @mix, pick, pair.view.is_revealing()))
  }
}

fn draw_step(edit rng: random.Rng, mix: Mix, pick: u8, is_revealing: Bool) -> Step {
  moves = mix.flat_map(((move, weight)) => List.filled(weight, move))
  match moves[rng.below(moves.size)] {
    :press => :press(ArrowKey.all[pick % ArrowKey.all.size])
    :press_right => :press(:right)
    :open => :open(pick)
    :close => :close(pick)
    :collapse_all => :collapse_all
    :select => :select(pick)
    :reveal_or_deliver if not is_revealing => :reveal_path(pick)
    :deliver | :reveal_or_deliver => :deliver(pick, u8(rng.below(256)))
    :deliver_link => link_step(pick)
    :report_failure => :report_failure(pick)
    :answer_again => :answer_again(pick)
    :click_stale => :click_stale(pick)
    :set_filter => :set_filter(pick)
    :reveal_path => :reveal_path(pick)
    :refresh => :refresh(pick)
    :refresh_roots => :refresh_roots(pick)
    :everyday => draw_step(edit rng, everyday_mix, pick, is_revealing)
  }
}

test "the view agrees with the model" (folding: Folding, steps: List<Step>) {
  var pair = Pair(folding)
  for step in steps { pair.apply(step) }
}

// Generated lists are too short to grow a deep tree.
test "the view agrees with the model over long sessions" {
  session = Session { turns: 400, mix: everyday_mix, collect_every: each(1, 5), reset_at: 300 }
  session.run(each(Folding.all), seed: each(0..20))
}

test "the view agrees with the model over long sessions in which the hierarchy changes" {
  mix: Mix = [(:refresh_roots, 1), (:click_stale, 2), (:refresh, 9), (:deliver, 4), (:everyday, 34)]
  session = Session { turns: 500, mix, collect_every: each(1, 5), refills: true }
  session.run(each(Folding.all), seed: each(0..20))
}

// These are sessions of their own, since collapsing would keep the others' trees small.
test "the view agrees with the model over long sessions in which it's collapsed" {
  mix: Mix = [(:collapse_all, 2), (:refresh, 1), (:everyday, 17)]
  session = Session { turns: 400, mix, collect_every: each(1, 5) }
  session.run(each(Folding.all), seed: each(0..10))
}

// The other sessions never make a chain that's near the limit. These begin a few links short of it.
test "the view agrees with the model over sessions with long chains" {
  mix: Mix = [(:deliver_link, 4), (:press_right, 2), (:refresh, 1), (:everyday, 3)]
  opening = [Step.press(:right)] + List.filled(28, link_step(0))
  session = Session { turns: 100, mix, opening }
  session.run(each<Folding>(:everything, :branches), seed: each(0..4))
}

// In the other sessions, a reveal is seldom left waiting for long enough to meet a refresh.
test "the view agrees with the model over sessions that reveal paths in busy folders" {
  mix: Mix = [(:refresh, 4), (:report_failure, 1), (:reveal_or_deliver, 2), (:deliver, 3)]
  session = Session { turns: 300, mix, collect_every: each(1, 2) }
  session.run(each(Folding.all), seed: each(0..10))
}
