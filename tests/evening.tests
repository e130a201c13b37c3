// Refusals at the size of a real evening, which is too large to try every schedule. Each kitchen is
// made to fit a schedule that's drawn first, so it's known how long that kitchen can keep up.

import random
import ./answers { Answer, checked_answer }
import ./model { Case }

// Some schedule covers this case's service until `lasts_to`.
type Evening { case: Case, lasts_to: Int }

const usual_limits: List<Int> = [20, 30, 40, 45, 60, 90, 120, 240]

// Returns 6 to 30 dishes, served for two to six hours. The kitchen has just the pans that the drawn
// schedule sends. With `gives_out`, it lacks one dish's pans from some minute on.
fn evening(edit rng: random.Rng, gives_out: Bool) -> Evening {
  starts = rng.below(5)
  opens = starts + 30 + rng.below(5)
  closes = opens + 120 + rng.below(241)
  has_usual_limits = rng.below(2) == 0
  most_wasted = [0, 0, 2, 5][rng.below(4)]

  var limits = List<Int>(), capacity = List.filled(closes / 5 + 1, Size(0)), lasts_to = closes
  for dish in 0..6 + rng.below(25) {
    limit = if has_usual_limits { usual_limits[rng.below(8)] } else { 15 + rng.below(106) }
    limits.push(limit)
    until = if gives_out and dish == 0 { opens + 1 + rng.below(closes - opens) } else { closes }

    var on = opens - rng.below(min(limit, 30))
    capacity[(on - starts) / 5] += 1
    while on + limit < until {
      on += limit - rng.below(most_wasted + 1)
      capacity[(on - starts) / 5] += 1
    }

    lasts_to = min(lasts_to, on + limit)
  }

  rng.shuffle(edit limits)
  Evening { case: Case { limits, opens, closes, starts, capacity }, lasts_to }
}

// Checks an evening's answer against the schedule that's known, as well as the rules.
fn Evening.answer(self, max_dead_ends: Size) -> Answer {
  answer = checked_answer(@case, max_dead_ends)
  if answer is :refused(gap) {
    expect @lasts_to < @case.closes
    expect gap.minute >= @lasts_to or not gap.is_exact
  }

  answer
}

test "a kitchen with just enough pans for an evening is never told that it can't keep up" {
  set_time_limit(120s)
  var rng = random.new(1), planned = 0
  for _ in 0..200 {
    if evening(edit rng, gives_out: false).answer(500) is :planned(_) { planned += 1 }
  }

  // A search that always stopped would never blame the kitchen either.
  expect planned >= 70
}

test "when an evening's kitchen gives out, it isn't blamed for the hours that it could serve" {
  set_time_limit(120s)
  var rng = random.new(2), late_enough = 0
  for _ in 0..200 {
    drawn = evening(edit rng, gives_out: true)
    :refused(gap) = drawn.answer(500) else continue
    if gap.minute >= drawn.lasts_to {
      late_enough += 1
    } else {
      // A stopped search may leave the gap too early, but nothing can have ruled out going further.
      for closes in [gap.minute + 1, drawn.lasts_to] {
        shorter = Evening { ..drawn, case: Case { ..drawn.case, closes } }
        expect shorter.answer(500) is not :refused(_)
      }
    }
  }

  expect late_enough >= 50
}

test "any evening is refused only if its kitchen gives out" (seed: u64) {
  var rng = random.new(seed)
  gives_out = rng.below(2) == 0
  _ = evening(edit rng, gives_out).answer(100)
}

test "an evening that's going to plan is never told halfway that it can't keep up" {
  set_time_limit(120s)
  var rng = random.new(3), workable = 0, planned = 0
  for _ in 0..200 {
    drawn = evening(edit rng, gives_out: false)
    :planned(first) = drawn.answer(500) else continue
    workable += 1

    now = (drawn.case.opens + drawn.case.closes) / 2
    answer = checked_answer(Case { ..drawn.case, now, record: first.record_at(now) }, 500)
    expect answer is not :refused(_)
    if answer is :planned(_) { planned += 1 }
  }

  expect workable >= 70 and planned * 10 >= workable * 9
}
