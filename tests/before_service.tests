// What `plan` answers, for worked cases and drawn ones.

import chafing { Buffet, Gap, Kitchen, MenuItem, Pan, Position, Undecided, at }
import random
import ./answers { checked_answer, exact_gap, plan_of }
import ./draw
import ./model { Case }

fn checked_reach(case: Case) -> Int { exact_gap(case)?.0 else case.closes }

test "every plan keeps the rules, and no schedule gets past a refusal's first gap" (seed: u64) {
  var rng = random.new(seed)
  case = draw.small_buffet(edit rng)
  expect exact_gap(case) == model.best_gap(case)
}

test "a stretched kitchen is refused only if no schedule would do" {
  set_time_limit(120s)
  var rng = random.new(1), planned = 0
  for _ in 0..300 {
    case = draw.stretched_buffet(edit rng)
    gap = exact_gap(case)
    expect gap == model.best_gap(case)
    if gap is none { planned += 1 }
  }

  // Both answers have to be common, or the comparison would show little.
  expect 60 <= planned <= 240
}

test "three days of service for 60 dishes are planned, with little to spare" {
  limits = List.filled_by(60, n => [30, 45, 60, 90, 120, 240][n % 6])
  closes = at(73)
  capacity = List.filled(closes / 5, Size(5))
  expect checked_reach(Case { limits, opens: at(1), closes, starts: 0, capacity }) == closes
}

test "the gap names the dish that can't outlast a break, and not one that could" {
  capacity = List.filled(20, Size(1)) + List.filled(6, Size(0)) + List.filled(20, Size(1))
  case = Case { limits: [50, 10, 120], opens: 14, closes: 200, starts: 0, capacity }
  expect plan_of(case) fails Gap { item: MenuItem { dish: "1", .. }, minute: 109, .. }
}

// The pan at 19 only comes free for dish 0 once dish 2 has been tidied, so this takes two passes.
test "the gap doesn't name a dish that a spare pan could still have served" {
  case = Case { limits: [15, 15, 10], opens: 10, closes: 25, starts: 0, capacity: [2, 0, 1, 1] }
  expect plan_of(case) fails Gap { item: MenuItem { dish: "1", .. }, minute: 19, .. }
}

// No pan leaves from 40 to 60. Dish 1 would outlast that, if it changed places with dish 3.
test "the gap doesn't name a dish that moving another's pan could still have served" {
  capacity = List.filled(8, Size(1)) + List.filled(4, Size(0)) + List.filled(54, Size(1))
  case = Case { limits: [240, 30, 20, 120], opens: 30, closes: 330, starts: 0, capacity }
  expect plan_of(case) fails Gap { item: MenuItem { dish: "2", .. }, minute: 59, .. }
}

// If dish 0's third pan went on at 54, it would need a fourth for the last minute.
test "a pan isn't swapped early while a later slot goes unused" {
  capacity = [1, 1, 0, 1, 1, 0] + List.filled(9, Size(1))
  case = Case { limits: [20, 30, 15], opens: 20, closes: 75, starts: 0, capacity }
  expect plan_of(case).rotations[0].pans.map(pan => pan.on) == [20, 40, 59]
}

test "a search that's stopped doesn't blame the kitchen" {
  case = Case { limits: [10, 15, 100], opens: 14, closes: 300, starts: 0, capacity: [1; 60] }
  expect plan_of(case) fails Gap { .. }
  expect plan_of(case, 1) fails Undecided { max_dead_ends: 1, .. }
}

test "a stopped search says that it stopped, and where its attempt fails" {
  case = Case { limits: [10, 15, 100], opens: 14, closes: 300, starts: 0, capacity: [1; 60] }
  _ = plan_of(case, 1) catch refusal {
    expect "{refusal}"
      == "the search stopped at max_dead_ends (1), and so far 2 at P2 has no pan at 01:44"
    return
  }

  expect false
}

test "by default, the search goes on long enough to decide a stretched evening" {
  limits: List<Int> = [20, 25, 35, 40, 40, 50]
  case = Case { limits, opens: 30, closes: 210, starts: 0, capacity: [1; 42] }
  expect plan_of(case, 2000) fails Undecided { .. }
  expect plan_of(case) fails Gap { minute: 189, .. }
}

test "a larger max_dead_ends decides an evening that the default can't" {
  set_time_limit(120s)
  limits: List<Int> = [20, 25, 40, 50, 60, 70, 70, 90]
  case = Case { limits, opens: 40, closes: 245, starts: 0, capacity: [1; 49] }
  expect plan_of(case) fails Undecided { max_dead_ends: 100_000, .. }
  expect plan_of(case, 200_000) fails Gap { minute: 239, .. }
}

test "a plan is still found if the search for part of service is stopped" {
  case = Case { limits: [10, 20, 15], opens: 5, closes: 30, starts: 0, capacity: [2, 1, 1, 1, 2] }
  plan = plan_of(case, 0)
  model.expect_safe(case, plan.rotations)
  expect model.first_gap(case, plan.rotations) is none
}

test "a stopped search doesn't hide that a later break rules out every plan" {
  capacity = List.filled(60, Size(1)) + [0, 0, 1, 1]
  case = Case { limits: [10, 15, 100], opens: 14, closes: 320, starts: 0, capacity }
  expect plan_of(case, 1) fails Gap { .. }
}

test "a gap that a longer search might put off says so" {
  case = Case { limits: [20, 30, 60, 20, 30], opens: 20, closes: 190, starts: 0, capacity: [1; 24] }
  expect plan_of(case) fails Gap { minute: 129, .. }
  _ = plan_of(case, 1) catch refusal {
    expect "{refusal}"
      == "the kitchen can't keep up, but the search for where stopped at max_dead_ends, and so far "
        + "2 at P2 has no pan at 01:04"
    return
  }

  expect false
}

test "however short the search, the kitchen is blamed only if no schedule would do" (seed: u64) {
  var rng = random.new(seed)
  case = draw.small_buffet(edit rng)
  if checked_answer(case, 0) is :refused(gap) {
    expect gap.minute <= model.best_reach(case) < case.closes
  }
}

test "however short the search, a gap is only called exact if it's the latest possible" {
  set_time_limit(120s)
  var rng = random.new(2), exact = 0, early = 0
  for _ in 0..100 {
    // The kitchen stops well before closing, so every case is refused.
    case = Case { ..draw.stretched_buffet(edit rng), closes: 80 }
    _ = plan_of(case, 0) catch Gap(gap) {
      is_latest = model.best_gap(case) == (gap.minute, gap.item.dish)
      expect is_latest or not gap.is_exact
      if gap.is_exact { exact += 1 }
      if not is_latest { early += 1 }
      continue
    }

    expect false
  }

  expect exact >= 20 and early >= 5
}

test "a lookup reads the caller's table" {
  limits = Map<Text, Int>.of_pairs([("rice in steam", 90), ("fish in burner", 45)])
  buffet = Buffet {
    menu: [MenuItem { dish: "rice", position: "B" }, MenuItem { dish: "fish", position: "A" }],
    positions: [Position { name: "A", method: "burner" }, Position { name: "B", method: "steam" }],
    opens: at(12),
    closes: at(13, 30),
    kitchen: Kitchen.steady(at(12), at(13), 2),
  }

  plan = chafing.plan(buffet, (dish, method) => limits.get("{dish} in {method}"))
  expect plan.rotations[0].pans == [Pan { on: at(12), off: at(13, 30) }]
  expect plan.rotations[1].pans
    == [Pan { on: at(12), off: at(12, 45) }, Pan { on: at(12, 45), off: at(13, 30) }]
  expect chafing.plan(buffet, (_, _) => none) fails :no_limit(_)
}

port Handbook {
  minutes(dish: Str, method: Str) readonly -> Int
}

type FakeHandbook {}

FakeHandbook is Handbook {
  fn minutes(self, _dish: Str, _method: Str) -> Int { 20 }
}

test "the lookup is asked once for each menu item" with Handbook = FakeHandbook {} {
  case = Case { limits: [20, 20, 20], opens: 10, closes: 90, starts: 0, capacity: [1; 18] }
  _ = chafing.plan(case.buffet(), (dish, method) => Handbook.minutes(dish, method))
  expect Handbook.minutes.calls.map(call => call.args.dish) == ["0", "1", "2"]
}

test "the opening pans count against the kitchen" {
  case = Case { limits: [60, 60, 60], opens: 10, closes: 40, starts: 10, capacity: [2; 6] }
  expect plan_of(case) fails Gap { item: MenuItem { dish: "2", .. }, minute: 10, .. }
  expect checked_reach(Case { ..case, starts: 5 }) == 40
}

test "a kitchen that has no slots, or starts late, fails at opening" {
  expect checked_reach(Case { limits: [9], opens: 10, closes: 40, starts: 0, capacity: [] }) == 10
  expect checked_reach(Case { limits: [9], opens: 10, closes: 40, starts: 11, capacity: [9] }) == 10
}

test "an empty menu needs no pans" {
  expect plan_of(Case { limits: [], opens: 0, closes: 9, starts: 0, capacity: [] }).rotations == []
}

expect at(0) == 0 and at(18, 7) == 1087 and at(25, 59) == 1559

test "the largest times, limits and capacities don't overflow" {
  top = 1 << 56
  case = Case {
    limits: [Int.max_value(), 4],
    opens: top - 7,
    closes: top,
    starts: top - 7,
    capacity: [top; 4],
  }

  expect checked_reach(case) == top
  expect checked_reach(Case { ..case, limits: [3, 2] }) == top
  expect checked_reach(Case { ..case, capacity: [2, 0, 9] }) == top - 3
}
