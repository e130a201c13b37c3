// Chooses the minutes at which pans leave the kitchen. It only proposes them: no rule of a plan
// depends on this module being right.

import ./buffet { Minute }
import ./problem { Problem, Starts }
import ./search

// `is_best` says that no other starts keep the whole menu on the line for longer.
pub data Proposal { starts: Starts, is_best: Bool }

// Returns starts that keep the whole menu on the line for as much of service as it can.
pub fn propose(problem: Problem, max_dead_ends: Size) -> Proposal {
  var starts = first_try(problem), reached = problem.reach(starts)

  // Ask for a little more each time, since a search is quickest when it starts near the trouble.
  // Once one has failed, bisect below it.
  var step = 1, out_of_reach = problem.closes + 1, is_best = true
  while reached + 1 < out_of_reach {
    decreases out_of_reach - reached

    until = reached + min(step, (out_of_reach - reached) / 2)
    answer = search.cover(problem, until, max_dead_ends)
    if answer is :found(better) {
      starts = better
      step = 2 * (until - reached)
      reached = until
    } else {
      out_of_reach = until
      is_best = answer is :impossible
    }
  }

  Proposal { starts, is_best }
}

// Books the items one after another. That's quick, and is enough unless the kitchen is stretched.
fn first_try(problem: Problem) -> Starts {
  var starts: Starts = List.filled(problem.limits.size, []), spare = copy problem.kitchen.capacity

  // The items with the shortest limits have the fewest slots to choose from, so they go first.
  items = List.filled_by(problem.limits.size, item => item)
  for item in items.sorted_by(item => problem.limits[item]) {
    starts[item] = book_late(problem, item, problem.closes, edit spare)
  }

  starts
}

// Books each of an item's pans as late as the spare capacity allows, which wastes the least food.
// It stops once the item lasts to `until`, or when no slot can help.
fn book_late(problem: Problem, item: Size, until: Minute, edit spare: List<Size>) -> List<Minute> {
  kitchen = problem.kitchen
  var starts = List<Minute>(), due = problem.opens
  while due < until {
    decreases until - due

    slot = spare[..kitchen.slots_before(due + 1)].find_last_where(pans => pans > 0) else break
    on = min(due, kitchen.last_minute(slot))
    lasts_to = problem.expiry(item, on)
    if lasts_to <= due { break }

    spare[slot] -= 1
    starts.push(on)
    due = lasts_to
  }

  starts
}
