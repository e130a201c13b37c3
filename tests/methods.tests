// A pan keeps the limit that it was held to, when its position's method changes.

import chafing { Buffet, Entry, MenuItem, Minute, Pan, at }
import random
import ./answers { plan_of }
import ./dinner { dinner, dinner_limit, replan, rice_entry, salmon, salmon_entry, with_method }
import ./model { Case }

fn first_record(minute: Minute) -> List<Entry> {
  chafing.plan(dinner(), dinner_limit).record_at(minute)
}

test "a change of method doesn't clear a pan that's past its limit" {
  plan = replan(at(18, 50), first_record(at(18, 40)), with_method("A", "steam"))
  expect plan.overdue == [salmon]
  expect plan.run_sheet() == """
    Service from 18:00 to 19:30, planned again at 18:50

    Time   Position  Dish    Action                                  Comes off
    18:50  A         Salmon  Put on pan 2, take off pan 1 (overdue)  19:30
    19:30  A         Salmon  Take off pan 2
    19:30  B         Rice    Take off pan 1

    """
}

test "an entry that gives no limit is judged by the lookup alone" {
  plan = replan(at(18, 50), [salmon_entry([at(18)]), rice_entry], with_method("A", "steam"))
  expect plan.overdue == []
  expect plan.rotations[0].pans == [Pan { on: at(18), off: at(19, 30) }]
}

test "a method that's changed in time only lengthens the next pan's limit" {
  steamed = with_method("A", "steam")
  plan = replan(at(18, 20), first_record(at(18, 20)), steamed)
  expect plan.overdue == []
  expect plan.rotations[0].pans
    == [Pan { on: at(18), off: at(18, 40) }, Pan { on: at(18, 40), off: at(19, 30) }]

  record = plan.record_at(at(18, 30))
  expect record[0] == Entry { item: salmon, pans_on: [at(18)], limit: 40 }
  expect replan(at(18, 30), record, steamed).run_sheet().lines()[1..]
    == plan.run_sheet().lines()[1..]
  expect plan.record_at(at(18, 41))[0]
    == Entry { item: salmon, pans_on: [at(18), at(18, 40)], limit: 120 }
}

test "the lookup's limit wins if it's the shorter" {
  buffet = with_method("B", "burner", dinner(closes: at(18, 55)))
  plan = replan(at(18, 20), first_record(at(18, 20)), buffet)
  expect plan.rotations.map(rotation => rotation.pans.map(pan => pan.on))
    == [[at(18), at(18, 40)], [at(17, 59), at(18, 29)]]
  expect plan.record_at(at(18, 21))[1].limit == 30
}

test "a pan keeps its entry's limit in the grace period" {
  buffet = Buffet { ..with_method("A", "steam"), grace_minutes: 45 }
  expect replan(at(19, 25), first_record(at(19, 25)), buffet).run_sheet().lines()[3..]
    == ["19:59  B         Rice    Take off pan 1", "20:00  A         Salmon  Take off pan 3"]
}

// A dish's pan as the staff know it, with the shortest limit that it has stood under.
type Standing { on: Minute, limit: Int }

// The record only goes from one plan to the next, so this doesn't depend on what it holds.
test "however the limits change, a pan comes off at the shortest that it has had" (seed: u64) {
  var rng = random.new(seed)
  var case = Case {
    limits: List.filled_by(3, _ => 5 + rng.below(60)),
    opens: 10,
    closes: 200,
    starts: 0,
    capacity: [9; 40],
    grace_minutes: rng.below(40),
  }

  var plan = plan_of(case)
  var line = List.filled(3, Standing { on: 0, limit: 0 })
  loop {
    // The staff follow the plan for a while, and may then miss its swaps.
    followed = max(case.opens, case.earliest()) + 1 + rng.below(30)
    now = followed + [0, rng.below(30)][rng.below(2)]
    if now >= case.closes { break }
    for n, rotation in plan.rotations {
      for pan in rotation.pans.filter(pan => case.earliest() <= pan.on < followed) {
        line[n] = Standing { on: pan.on, limit: case.limits[n] }
      }
    }

    limits = case.limits.map(limit => [limit, 5 + rng.below(60)][rng.below(2)])
    case = Case { ..case, limits, now, record: plan.record_at(followed) }
    plan = plan_of(case)

    var overdue = List<MenuItem>()
    for n, edit standing in line {
      standing.limit = min(standing.limit, limits[n])
      off = min(standing.on + standing.limit, case.closes + case.grace_minutes)
      first = plan.rotations[n].pans[0]
      if off < now {
        overdue.push(model.item(n))
        expect first.on == now
      } else {
        expect first == Pan { on: standing.on, off }
      }
    }

    expect plan.overdue == overdue
  }
}
