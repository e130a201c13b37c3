// Planning again from drawn records, checked against the model.

import chafing { Entry }
import random
import ./answers { checked_answer, exact_gap, plan_of }
import ./draw
import ./model { Case }

test "whatever the record, the rest of service keeps the rules, and a gap is the latest possible" {
  set_time_limit(120s)
  var rng = random.new(1), planned = 0, at_now = 0
  for _ in 0..3000 {
    case = draw.small_midway(edit rng)
    gap = exact_gap(case)
    expect gap == model.best_gap(case)
    if gap is none { planned += 1 }
    if gap?.0 == case.earliest() { at_now += 1 }
  }

  // Each kind of answer has to be common, or the comparison would show little.
  expect planned >= 300 and at_now >= 300 and planned + at_now <= 2700
}

test "dishes that share a limit are refused only if no schedule would do" {
  set_time_limit(120s)
  var rng = random.new(2), planned = 0
  for _ in 0..600 {
    case = draw.stretched_midway(edit rng)
    gap = exact_gap(case)
    expect gap == model.best_gap(case)
    if gap is none { planned += 1 }
  }

  expect 120 <= planned <= 480
}

test "any drawn record gets the model's answer" (seed: u64) {
  var rng = random.new(seed)
  case = if rng.below(4) == 0 {
    draw.stretched_midway(edit rng)
  } else {
    draw.small_midway(edit rng)
  }

  expect exact_gap(case) == model.best_gap(case)
}

test "a stopped search blames the kitchen no more than it should, and still names what's overdue" {
  set_time_limit(120s)
  var rng = random.new(3), undecided = 0, overdue = 0
  for _ in 0..400 {
    case = draw.stretched_midway(edit rng)
    match checked_answer(case, 0) {
      :planned(_) => {}
      :refused(gap) => {
        expect model.best_gap(case) is some(best)
          and (best == (gap.minute, gap.item.dish) or not gap.is_exact)
      }
      :undecided(stopped) => {
        undecided += 1
        if not case.overdue().is_empty() {
          expect "{stopped}".ends_with(" overdue")
          overdue += 1
        }
      }
    }
  }

  expect undecided >= 5 and overdue >= 1
}

test "any refusal names every pan that has to come off now, whether or not a search was stopped" {
  set_time_limit(120s)
  var rng = random.new(4), gaps = 0, undecided = 0
  for _ in 0..1000 {
    var case = draw.stretched_midway(edit rng)
    now = case.earliest()

    // Three more dishes have left the menu.
    for n in 4..7 {
      end = [none, now - 1, now, now + 1][rng.below(4)]
      entry = Entry { item: model.item(n), pans_on: [rng.below(20)], end }
      case.record.insert(rng.below(case.record.size + 1), entry)
    }

    match checked_answer(case, 0) {
      :planned(_) => {}
      :refused(gap) => gaps += gap.dropped.size
      :undecided(stopped) => undecided += stopped.gap.dropped.size
    }
  }

  expect gaps >= 100 and undecided >= 5
}

test "the rest of three days' service for 60 dishes is planned, and so is the rest of that" {
  limits = List.filled_by(60, n => [30, 45, 60, 90, 120, 240][n % 6])
  var case = Case {
    limits,
    opens: 60,
    closes: 4380,
    starts: 0,
    capacity: List.filled(876, Size(5)),
  }

  var plan = plan_of(case)
  for now in [1502, 3003, 4379] {
    case = Case { ..case, now, record: plan.record_at(now) }
    plan = plan_of(case)
    model.expect_plan(case, plan)
  }
}

test "the largest times, limits and capacities don't overflow" {
  top = 1 << 56
  record = [
    Entry { item: model.item(0), pans_on: [0], end: top, limit: Int.max_value() },
    Entry { item: model.item(1), pans_on: [0, top - 7] },
  ]
  case = Case {
    limits: [Int.max_value(), 4],
    opens: 0,
    closes: top,
    starts: top - 7,
    capacity: [top; 4],
    now: top - 6,
    record,
  }

  expect exact_gap(case) is none
  expect exact_gap(Case { ..case, starts: 0 }) == (top - 3, "1")
}
