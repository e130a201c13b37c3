// Why a buffet and its record have just the schedules that their Problem has.

part of planner

spec fn is_problem_for(problem: Problem, buffet: Buffet, progress: Progress) -> Bool {
  problem.opens == progress.opens(buffet)
    and problem.closes == buffet.closes
    and problem.earliest == progress.earliest()
    and (progress.record.is_empty() or problem.earliest == problem.opens)
    and progress.leaves(buffet.kitchen, problem.kitchen)
    and problem.limits.size == buffet.menu.size
    and every index, item in buffet.menu { is_due(problem, index, item, progress) }
}

// The item is due when its recorded pan stops serving.
spec fn is_due(problem: Problem, index: Int, item: MenuItem, progress: Progress) -> Bool {
  0 <= index < problem.limits.size and every minute in problem.opens..problem.closes {
    progress.serves(item, problem.limits[index], minute) == (minute < problem.due(index))
  }
}

// What's left of the kitchen can send the same new pans as the whole of it.
proof fn same_sends(kitchen: Kitchen, progress: Progress, left: Kitchen, starts: Starts) {
  require progress.leaves(kitchen, left)

  are_new = every minutes in starts {
    every minute in minutes { minute >= progress.earliest() }
  }

  claim progress.can_send(kitchen, starts) == (are_new and left.can_send(starts))

  past = max(progress.earliest() - kitchen.starts, 0) / 5
  prove every slot in 0..left.capacity.size {
    left.total_load(starts, slot) == kitchen.total_load(starts, past + slot)
  }
}

proof fn same_schedules(
  buffet: Buffet,
  limit_of: readonly fn(Str, Str) -> Int?,
  progress: Progress,
  problem: Problem,
  until: Int,
) {
  require is_problem_for(problem, buffet, progress), until <= buffet.closes
  require every index, item in buffet.menu {
    buffet.method_at(item.position) is some(method)
      and limit_of(item.dish, method) == problem.limits[index]
  }

  claim progress.can_serve(buffet, limit_of, until, 0) == problem.can_last(until, 0)
  claim if until < buffet.closes {
    every further in 1..=buffet.menu.size {
      progress.can_serve(buffet, limit_of, until, further) == problem.can_last(until, further)
    }
  }

  prove every starts: Starts {
    progress.can_send(buffet.kitchen, starts)
      == (problem.kitchen.can_send(starts) and every minutes in starts {
        every minute in minutes { minute >= progress.earliest() }
      })
  } by {
    same_sends(buffet.kitchen, progress, problem.kitchen, starts)
  }
}

// If no schedule gets past the first gap in these starts, none gets past the one that's named.
proof fn naming(buffet: Buffet, progress: Progress, problem: Problem, starts: Starts, gap: Gap) {
  require progress.opens(buffet) == problem.opens, buffet.closes == problem.closes
  require gap.is_first_since(buffet, progress), are_distinct(buffet.menu.map(item => item.position))
  require fit_in_memory(starts),
    starts.size == buffet.menu.size,
    every index, rotation in gap.attempt {
      if problem.item_lasts(index, starts[index], gap.minute + 1) { rotation.is_served(gap.minute) }
    }

  claim if schedule.is_best(problem, starts) {
    every index, item in buffet.menu {
      if item == gap.item { not problem.can_last(gap.minute, index + 1) }
    }
  }
}
