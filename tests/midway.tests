// Planning again from drawn records, checked against the model.

import chafing { Entry }
import random
import ./answers { checked_answer, exact_gap, plan_of }
import ./model { Case }

// Adds a record in which pans may be late, empty, overdue or beyond capacity, a dish may have had
// none, an entry may give a limit, and two dishes may have left the menu.
pub fn with_messy_record(case: Case, edit rng: random.Rng) -> Case {
  now = case.opens + rng.below(case.closes - case.opens)
  var record = List<Entry>()
  for n in 0..case.limits.size + 2 {
    if rng.below(6) == 0 { continue }
    longest_wait = (case.limits.get(n) else 20) + 4
    var entry = Entry { item: model.item(n), pans_on: [] }, on = now
    for _ in 0..[0, 1, 1, 2, 2, 3][rng.below(6)] {
      on -= 1 + rng.below(longest_wait)
      if on >= 0 { entry.pans_on.insert(0, on) }
    }

    if entry.pans_on.last() is some(latest) and rng.below(3) == 0 {
      entry.end = latest + 1 + rng.below(longest_wait)
    }

    if rng.below(3) == 0 { entry.limit = 1 + rng.below(longest_wait) }
    record.push(entry)
  }

  rng.shuffle(edit record)
  Case { ..case, now, record }
}

// Up to three dishes, for up to 50 minutes. The kitchen may start after now, or stop before it.
pub fn small_case(edit rng: random.Rng) -> Case {
  var limits = List<Int>(), capacity = List<Size>()
  for _ in 0..=rng.below(3) { limits.push(1 + rng.below(24)) }
  for _ in 0..4 + rng.below(11) { capacity.push([0, 1, 1, 2, 2, 2, 3, 4][rng.below(8)]) }
  opens = rng.below(15)
  case = Case { limits, opens, closes: opens + 1 + rng.below(50), starts: rng.below(20), capacity }
  with_messy_record(case, edit rng)
}

test "whatever the record, the rest of service keeps the rules, and a gap is the latest possible" {
  set_time_limit(120s)
  var rng = random.new(1), planned = 0, at_now = 0
  for _ in 0..3000 {
    case = small_case(edit rng)
    gap = exact_gap(case)
    expect gap == model.best_gap(case)
    if gap is none { planned += 1 }
    if gap?.0 == case.earliest() { at_now += 1 }
  }

  // Each kind of answer has to be common, or the comparison would show little.
  expect planned >= 300 and at_now >= 300 and planned + at_now <= 2700
}

// Three or four dishes share two limits and about one pan a slot. Each has a pan on the line, so it
// matters which of those that share a limit gets which new pan.
pub fn stretched_case(edit rng: random.Rng) -> Case {
  shared = [10 + rng.below(11), 10 + rng.below(11)]
  now = 25 + rng.below(5)
  var limits = List<Int>(), record = List<Entry>(), capacity = List.filled(5, Size(0)) + [2]
  for n in 0..3 + rng.below(2) {
    limits.push(shared[rng.below(3) / 2])
    on = now - 1 - rng.below(limits[n] + 2)
    end = if rng.below(4) == 0 { now + rng.below(10) } else { none }
    record.push(Entry { item: model.item(n), pans_on: [on], end })
  }

  for _ in 0..8 { capacity.push([0, 1, 1, 1, 1, 2, 2, 2][rng.below(8)]) }
  Case { limits, opens: 0, closes: now + 10 + rng.below(30), starts: 0, capacity, now, record }
}

test "dishes that share a limit are refused only if no schedule would do" {
  set_time_limit(120s)
  var rng = random.new(2), planned = 0
  for _ in 0..600 {
    case = stretched_case(edit rng)
    gap = exact_gap(case)
    expect gap == model.best_gap(case)
    if gap is none { planned += 1 }
  }

  expect 120 <= planned <= 480
}

test "any drawn record gets the model's answer" (seed: u64) {
  var rng = random.new(seed)
  case = if rng.below(4) == 0 { stretched_case(edit rng) } else { small_case(edit rng) }
  expect exact_gap(case) == model.best_gap(case)
}

test "a stopped search blames the kitchen no more than it should, and still names what's overdue" {
  set_time_limit(120s)
  var rng = random.new(3), undecided = 0, overdue = 0
  for _ in 0..400 {
    case = stretched_case(edit rng)
    match checked_answer(case, 0) {
      :planned(_) => {}
      :refused(gap) => {
        expect model.best_gap(case) is some(best)
          and (best == (gap.minute, gap.item.dish) or not gap.is_exact)
      }
      :undecided(stopped) => {
        undecided += 1
        if not case.overdue().is_empty() {
          expect "{stopped}".ends_with(" overdue")
          overdue += 1
        }
      }
    }
  }

  expect undecided >= 5 and overdue >= 1
}

test "any refusal names every pan that has to come off now, whether or not a search was stopped" {
  set_time_limit(120s)
  var rng = random.new(4), gaps = 0, undecided = 0
  for _ in 0..1000 {
    var case = stretched_case(edit rng)
    now = case.earliest()

    // Three more dishes have left the menu.
    for n in 4..7 {
      end = [none, now - 1, now, now + 1][rng.below(4)]
      entry = Entry { item: model.item(n), pans_on: [rng.below(20)], end }
      case.record.insert(rng.below(case.record.size + 1), entry)
    }

    match checked_answer(case, 0) {
      :planned(_) => {}
      :refused(gap) => gaps += gap.dropped.size
      :undecided(stopped) => undecided += stopped.gap.dropped.size
    }
  }

  expect gaps >= 100 and undecided >= 5
}

test "the rest of three days' service for 60 dishes is planned, and so is the rest of that" {
  limits = List.filled_by(60, n => [30, 45, 60, 90, 120, 240][n % 6])
  var case = Case {
    limits,
    opens: 60,
    closes: 4380,
    starts: 0,
    capacity: List.filled(876, Size(5)),
  }

  var plan = plan_of(case)
  for now in [1502, 3003, 4379] {
    case = Case { ..case, now, record: plan.record_at(now) }
    plan = plan_of(case)
    model.expect_plan(case, plan)
  }
}

test "the largest times, limits and capacities don't overflow" {
  top = 1 << 56
  record = [
    Entry { item: model.item(0), pans_on: [0], end: top, limit: Int.max_value() },
    Entry { item: model.item(1), pans_on: [0, top - 7] },
  ]
  case = Case {
    limits: [Int.max_value(), 4],
    opens: 0,
    closes: top,
    starts: top - 7,
    capacity: [top; 4],
    now: top - 6,
    record,
  }

  expect exact_gap(case) is none
  expect exact_gap(Case { ..case, starts: 0 }) == (top - 3, "1")
}
