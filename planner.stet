// The work behind `plan` and `replan`. It reduces a buffet and its record to a Problem, has
// schedule.stet propose when pans go on, and turns those minutes into rotations.

part proofs/reduction, proofs/rotations, proofs/grace

import ./buffet { Buffet, Kitchen, Limit, MenuItem, Minute, Mistake, are_distinct }
import ./plans { Plan }
import ./problem { Problem, Starts, covering, fit_in_memory }
import ./record { Progress }
import ./refusal { Gap, Undecided }
import ./rotation { Rotation }
import ./rules
import ./schedule

// Plans service from where it has got to. Its guarantees are claimed on `plan` and `replan`.
internal fn plan_from(
  buffet: Buffet,
  limit_of: readonly fn(dish: Str, method: Str) -> Int?,
  progress: Progress,
  max_dead_ends: Size,
) -> Plan fails Mistake | Gap | Undecided {
  claim if fails Gap(gap) {
    not gap.is_exact or gap.is_latest(buffet, limit_of, progress)
  }

  claim if succeeds {
    ignore_grace(result.rotations, buffet, progress, max_dead_ends)
  }

  claim if fails Gap(gap) { ignore_grace(gap.attempt, buffet, progress, max_dead_ends) }
  claim if fails Undecided { gap, .. } {
    ignore_grace(gap.attempt, buffet, progress, max_dead_ends)
  }

  limits = buffet.limits(limit_of)
  progress.check(buffet)
  problem = problem_for(buffet, limits, progress)
  proposal = schedule.propose(problem, max_dead_ends)

  proof same_sends(buffet.kitchen, progress, problem.kitchen, proposal.starts)
  rotations = rotations_for(buffet, progress, problem, proposal.starts)

  // A schedule for the buffet is one for the problem, which the search may have ruled out.
  proof same_schedules(buffet, limit_of, progress, problem, buffet.closes)
  Plan.new(buffet, progress, rotations, proposal.is_exact) catch gap {
    proof naming(buffet, progress, problem, proposal.starts, gap)
    proof same_schedules(buffet, limit_of, progress, problem, gap.minute)
    proof same_schedules(buffet, limit_of, progress, problem, gap.minute + 1)
    if proposal.is_hopeless { fail gap }
    fail Undecided { gap, max_dead_ends }
  }
}

fn problem_for(buffet: Buffet, limits: [Limit], progress: Progress) -> Problem {
  proved require limits.size == buffet.menu.size
    and progress.is_well_formed()
    and progress.has_no_mistake(buffet)
  claim result.limits == limits and is_problem_for(result, buffet, progress)

  var held_until = List<Minute>()
  if progress.now is some(now) {
    for index, item in buffet.menu {
      invariant held_until.size == index and every done, until in held_until {
        now <= until <= buffet.closes
          and until < now + limits[done]
          and every minute in now..buffet.closes {
            progress.serves(buffet.menu[done], limits[done], minute) == (minute < until)
          }
      }

      held_until.push(progress.held_pan(item, limits[index], buffet.closes)?.off else now)
    }
  }

  kitchen = progress.kitchen_left(buffet.kitchen)
  Problem(limits, progress.opens(buffet), buffet.closes, kitchen, progress.earliest(), held_until)
}

// Turns the minutes at which each item's new pans go on into its rotation.
fn rotations_for(
  buffet: Buffet,
  progress: Progress,
  problem: Problem,
  starts: Starts,
) -> List<Rotation> {
  proved require is_problem_for(problem, buffet, progress) and problem.allows(starts)
  proved require problem.opens < problem.closes
    and progress.is_well_formed()
    and progress.can_send(buffet.kitchen, starts)
  claim rules.are_for_menu(result, buffet.menu)
    and rules.within_capacity(result, buffet.kitchen, progress)
  claim rules.all_keep_to_record(result, progress) and rules.all_get_grace(result, buffet, progress)
  claim rules.all_served(result, problem.opens, problem.reach(starts))
  claim if rules.all_served(result, problem.opens, problem.closes) {
    problem.can_last(problem.closes, 0)
  }

  claim every index, rotation in result {
    every minute in problem.opens..problem.closes {
      rotation.is_served(minute) == problem.item_lasts(index, starts[index], minute + 1)
    }
  }

  claim every index, rotation in result { new_pans(rotation, problem.earliest) == starts[index] }

  claim every index, rotation in result {
    rotation.limit == problem.limits[index]
      and every pan in rotation.pans { pan.on < problem.closes and pan.off <= buffet.clears() }
  }

  var rotations = List<Rotation>()
  for index, item in buffet.menu {
    invariant rotations.size == index

    // Each rotation so far keeps to the record, and has just its item's new pans.
    invariant every done, rotation in rotations {
      rotation.item == buffet.menu[done]
        and rules.follows_entry(rotation, progress)
        and follows(rotation, problem, done, starts[done], buffet.clears())
        and rules.last_pan_stays_until(rotation, buffet.clears(), progress)
        and new_pans(rotation, problem.earliest) == starts[done]
    }

    invariant every slot in 0..buffet.kitchen.capacity.size {
      rotations.sum(
        rotation => rules.pans_sent(rotation, buffet.kitchen.starts + 5 * slot, problem.earliest)
      ) == buffet.kitchen.total_load(starts[..index], slot)
    }

    rotations.push(rotation_for(item, progress, problem, index, starts[index], buffet.clears()))
  }

  proof covering(problem, starts, problem.reach(starts))
  rotations
}

// A pan that's on the line leads the rotation, so that it keeps its clock. The problem knows
// nothing of a grace period, which only keeps the last pan out until `clears`.
fn rotation_for(
  item: MenuItem,
  progress: Progress,
  problem: Problem,
  index: Size,
  starts: [Minute],
  clears: Minute,
) -> Rotation {
  proved require problem.is_unbroken(index, starts) and is_due(problem, index, item, progress)
  proved require progress.is_well_formed()
    and problem.earliest == progress.earliest()
    and problem.opens < problem.closes <= clears
  proved require progress.record.is_empty() or problem.earliest == problem.opens
  claim result.item == item
    and rules.follows_entry(result, progress)
    and follows(result, problem, index, starts, clears)
  claim rules.last_pan_stays_until(result, clears, progress)
  claim new_pans(result, problem.earliest) == starts
  claim every from: Int {
    rules.pans_sent(result, from, problem.earliest) == starts.count(on => from <= on < from + 5)
  }

  limit = problem.limits[index]
  held =
    progress.held_pan(item, limit, clears) else return Rotation.new(item, limit, starts, clears)
  prove min(held.off, problem.closes) == problem.due(index)

  // If it's never replaced, it may have to come off before the lookup's limit.
  ends = if starts.is_empty() { held.off } else { clears }
  rotation = Rotation.new(item, limit, [held.on] + starts, ends)
  proof after_held(rotation, held.on, starts, problem.earliest)
  rotation
}
