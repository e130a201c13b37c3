// Schedules buffet dish swaps so that no pan is held past its limit, and every menu item is on the
// line for the whole of service.

pub module

must be proved
must not panic
must terminate

import ./buffet as input
import ./plans
import ./problem { Problem, Starts }
import ./record as records { Progress }
import ./rotation
import ./schedule
import ./search

pub type Minute = input.Minute
pub type Limit = input.Limit
pub type Buffet = input.Buffet
pub type MenuItem = input.MenuItem
pub type Position = input.Position
pub type Kitchen = input.Kitchen
pub type Mistake = input.Mistake
pub type Entry = records.Entry
pub type Pan = rotation.Pan
pub type Rotation = rotation.Rotation
pub type Plan = plans.Plan
pub type Gap = plans.Gap

// Returns the minute that a clock shows as hour:minute. 1:30 the next morning is at(25, 30).
pub fn at(hour: Size, minute: Size = 0) -> Minute {
  require minute < 60 and hour <= (Size.largest() - minute) / 60

  hour * 60 + minute
}

// The search reached `max_dead_ends` before it could tell whether the kitchen can keep up. `gap` is
// where its best attempt fails.
pub data Undecided { gap: Gap, max_dead_ends: Size }

Undecided is Shown {
  fn text(self) -> Text {
    "the search stopped at max_dead_ends ({@max_dead_ends}), and so far {@gap.description()}"
  }
}

// Plans every pan of a buffet, or fails with the first Gap if the kitchen can't keep up.
//
// limit_of is given a dish and a holding method. It returns the most minutes that such a pan may
// stay on the line, or none if it doesn't know. It's asked once for each menu item.
//
// A stretched kitchen takes some searches, which can be very long. Each is stopped after
// max_dead_ends. If that leaves it unknown whether a plan exists, the failure is Undecided and not
// a Gap. If it's known that none does, but not where the kitchen gives out, the Gap isn't exact.
pub fn plan(
  buffet: Buffet,
  limit_of: readonly fn(dish: Str, method: Str) -> Int?,
  max_dead_ends: Size = 100_000,
) -> Plan fails Mistake | Gap | Undecided {
  // A buffet is refused as a Mistake if it has one, and never otherwise.
  claim (fails Mistake) == not buffet.has_no_mistake(limit_of)
  claim if fails Mistake(mistake) { buffet.has(mistake, limit_of) }

  // Coverage and capacity are claims on Plan, which hold for this buffet.
  claim if succeeds { result.buffet == buffet }
  claim if succeeds { plans.within_limits(result.rotations, buffet, limit_of) }

  // Nobody is told that the kitchen can't keep up when it can. The second claim shows that
  // can_be_served isn't too strict, since every plan meets it.
  claim if fails Gap { .. } {
    not buffet.can_be_served(limit_of, buffet.closes, further: 0)
  }

  claim if succeeds { buffet.can_be_served(limit_of, buffet.closes, further: 0) }

  // Unless a search is stopped, the answer is decided, and its gap is exact.
  claim if fails Undecided { .. } { search.cover returned :stopped }
  claim if fails Gap { is_exact, .. } { is_exact or search.cover returned :stopped }

  // Nobody is told for certain that an item runs out when it needn't. No schedule gets past an
  // exact gap's minute, or reaches it and serves its item without dropping one that's before it on
  // the menu.
  claim if fails Gap { item, minute, is_exact, .. } {
    if is_exact {
      not buffet.can_be_served(limit_of, minute + 1, further: 0)
        and every index, each in buffet.menu {
          if each == item {
            not buffet.can_be_served(limit_of, minute, further: index + 1)
          }
        }
    }
  }

  // A refusal names the first gap of an attempt that keeps all the other rules.
  claim if fails Gap { item, minute, attempt, is_exact, .. } {
    Gap { item, minute, attempt, is_exact }.is_first(buffet)
      and plans.within_limits(attempt, buffet, limit_of)
      and plans.within_capacity(attempt, buffet.kitchen)
  }

  claim if fails Undecided { gap, max_dead_ends: stopped_at } {
    gap.is_first(buffet)
      and not gap.is_exact
      and plans.within_limits(gap.attempt, buffet, limit_of)
      and plans.within_capacity(gap.attempt, buffet.kitchen)
      and stopped_at == max_dead_ends
  }

  plan_from(buffet, limit_of, Progress {}, max_dead_ends)
}

// Plans the rest of a service that's under way, from the minute `now`. The buffet is as it now
// stands, and `record` has the pans so far. Plan.record_at gives one that can be corrected.
// The rest is as for `plan`, among the schedules that keep to that record.
pub fn replan(
  buffet: Buffet,
  limit_of: readonly fn(dish: Str, method: Str) -> Int?,
  now: Minute,
  record: [Entry],
  max_dead_ends: Size = 100_000,
) -> Plan fails Mistake | Gap | Undecided {
  plan_from(buffet, limit_of, Progress { now, record }, max_dead_ends)
}

fn plan_from(
  buffet: Buffet,
  limit_of: readonly fn(dish: Str, method: Str) -> Int?,
  progress: Progress,
  max_dead_ends: Size,
) -> Plan fails Mistake | Gap | Undecided {
  limits = buffet.limits(limit_of)
  progress.check(buffet)
  problem = problem_for(buffet, limits, progress)
  proposal = schedule.propose(problem, max_dead_ends)

  rotations = rotations_for(buffet.menu, progress, problem, proposal.starts)
  Plan.new(buffet, progress, rotations, proposal.is_exact) catch gap {
    // A schedule for the buffet would be one for the problem, which the search has ruled out.
    proof naming(buffet, problem, proposal.starts, gap)
    prove every further in 0..=buffet.menu.size {
      if buffet.can_be_served(limit_of, gap.minute, further) {
        problem.can_last(gap.minute, further)
      }
    }

    if proposal.is_hopeless { fail gap }
    fail Undecided { gap, max_dead_ends }
  }
}

fn problem_for(buffet: Buffet, limits: [Limit], progress: Progress) -> Problem {
  var held_until = List<Minute>()
  if progress.now is some(now) {
    for index, item in buffet.menu {
      held_until.push(progress.held_pan(item, limits[index], buffet.closes)?.off else now)
    }
  }

  Problem {
    limits,
    opens: progress.opens(buffet),
    closes: buffet.closes,
    kitchen: progress.kitchen_left(buffet.kitchen),
    earliest: progress.earliest(),
    held_until,
  }
}

// If no schedule gets past the first gap in these starts, none gets past the one that's named.
proof fn naming(buffet: Buffet, problem: Problem, starts: Starts, gap: Gap) {
  require buffet.opens == problem.opens, buffet.closes == problem.closes
  require gap.is_first(buffet), input.are_distinct(buffet.menu.map(item => item.position))
  require starts.size == buffet.menu.size,
    every index, rotation in gap.attempt {
      if problem.item_lasts(index, starts[index], gap.minute + 1) { rotation.is_served(gap.minute) }
    }

  claim if schedule.is_best(problem, starts) {
    every index, item in buffet.menu {
      if item == gap.item { not problem.can_last(gap.minute, index + 1) }
    }
  }
}

// Turns the minutes at which each item's pans go on into its rotation.
fn rotations_for(
  menu: [MenuItem],
  progress: Progress,
  problem: Problem,
  starts: Starts,
) -> List<Rotation> {
  proved require menu.size == problem.limits.size and problem.allows(starts)
  proved require problem.opens < problem.closes
  claim plans.are_for_menu(result, menu) and plans.within_capacity(result, problem.kitchen)
  claim plans.all_served(result, problem.opens, problem.reach(starts))
  claim if plans.all_served(result, problem.opens, problem.closes) {
    problem.can_last(problem.closes, 0)
  }

  claim every index, rotation in result {
    every minute in problem.opens..problem.closes {
      if problem.item_lasts(index, starts[index], minute + 1) { rotation.is_served(minute) }
    }
  }

  claim every index, rotation in result {
    rotation.limit == problem.limits[index]
      and every pan in rotation.pans { pan.off <= problem.closes }
  }

  var rotations = List<Rotation>()
  for index, item in menu {
    invariant rotations.size == index
    invariant every done, rotation in rotations {
      rotation.item == menu[done] and rotation.pans.map(pan => pan.on) == starts[done]
    }

    invariant every slot in 0..problem.kitchen.capacity.size {
      rotations.sum(rotation => plans.pans_sent(rotation, problem.kitchen.starts + 5 * slot))
        == problem.kitchen.total_load(starts[..index], slot)
    }

    limit = problem.limits[index]
    rotations.push(
      if progress.held_pan(item, limit, problem.closes) is some(held) {
        // A pan that's never replaced may be empty before its limit.
        ends = if starts[index].is_empty() { held.off } else { problem.closes }
        Rotation.new(item, limit, [held.on] + starts[index], ends)
      } else {
        Rotation.new(item, limit, starts[index], problem.closes)
      }
    )
  }

  rotations
}
