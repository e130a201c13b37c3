// A pan keeps the limit that it was held to, when its position's method changes.

import chafing { Entry, MenuItem, Minute, Pan, at }
import random
import ./dinner { dinner, dinner_limit, replan, salmon, with_method }
import ./midway
import ./model { Case }

fn first_record(minute: Minute) -> List<Entry> {
  chafing.plan(dinner(), dinner_limit).record_at(minute)
}

test "a change of method doesn't clear a pan that's past its limit" {
  plan = replan(at(18, 50), first_record(at(18, 40)), with_method("A", "steam"))
  expect plan.overdue == [salmon]
  expect plan.run_sheet() == """
    Service from 18:00 to 19:30, planned again at 18:50

    Time   Position  Dish    Action                                  Comes off
    18:50  A         Salmon  Put on pan 2, take off pan 1 (overdue)  19:30
    19:30  A         Salmon  Take off pan 2
    19:30  B         Rice    Take off pan 1

    """
}

// A dish's pan as the staff know it, with the shortest limit that it has stood under.
type Standing { on: Minute, limit: Int }

// The record only goes from one plan to the next, so this doesn't depend on what it holds.
test "however the limits change, a pan comes off at the shortest that it has had" (seed: u64) {
  var rng = random.new(seed)
  var case = Case {
    limits: List.filled_by(3, _ => 5 + rng.below(60)),
    opens: 10,
    closes: 200,
    starts: 0,
    capacity: [9; 40],
    grace_minutes: rng.below(40),
  }

  var plan = chafing.plan(case.buffet(), (dish, _) => case.limit_of(dish))
  var line = List.filled(3, Standing { on: 0, limit: 0 })
  loop {
    // The staff follow the plan for a while, and may then miss its swaps.
    followed = max(case.opens, case.now) + 1 + rng.below(30)
    now = followed + [0, rng.below(30)][rng.below(2)]
    if now >= case.closes { break }
    for n, rotation in plan.rotations {
      for pan in rotation.pans.filter(pan => case.now <= pan.on < followed) {
        line[n] = Standing { on: pan.on, limit: case.limits[n] }
      }
    }

    limits = case.limits.map(limit => [limit, 5 + rng.below(60)][rng.below(2)])
    case = Case { ..case, limits, now, record: plan.record_at(followed) }
    plan = midway.replan_of(case)

    var overdue = List<MenuItem>()
    for n, edit standing in line {
      standing.limit = min(standing.limit, limits[n])
      off = min(standing.on + standing.limit, case.closes + case.grace_minutes)
      first = plan.rotations[n].pans[0]
      if off < now {
        overdue.push(model.item(n))
        expect first.on == now
      } else {
        expect first == Pan { on: standing.on, off }
      }
    }

    expect plan.overdue == overdue
  }
}
