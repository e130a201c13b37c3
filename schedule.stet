// Chooses the minutes at which pans leave the kitchen. It only proposes them: no rule of a plan
// depends on this module being right.

import ./buffet { Minute }
import ./problem { Problem, Starts }

// `spare` is what's left of each slot's capacity.
type Schedule { starts: Starts, spare: List<Size> }

// Returns starts that keep the whole menu on the line, for all of service if it can.
pub fn propose(problem: Problem) -> Starts {
  var schedule = Schedule {
    starts: List.filled(problem.limits.size, []),
    spare: problem.kitchen.capacity,
  }

  // The items with the shortest limits have the fewest slots to choose from, so they go first.
  items = List.filled_by(problem.limits.size, item => item)
  for item in items.sorted_by(item => problem.limits[item]) {
    schedule.starts[item] = book_late(problem, item, problem.closes, edit schedule.spare)
  }

  schedule.starts
}

// Books each of an item's pans as late as the spare capacity allows, which wastes the least food.
// It stops once the item lasts to `until`, or when no slot can help.
fn book_late(problem: Problem, item: Size, until: Minute, edit spare: List<Size>) -> List<Minute> {
  kitchen = problem.kitchen
  var starts = List<Minute>(), due = problem.opens
  while due < until {
    decreases until - due

    slot = spare[..kitchen.slots_before(due + 1)].find_last_where(pans => pans > 0) else break
    on = min(due, kitchen.last_minute(slot))
    lasts_to = problem.expiry(item, on)
    if lasts_to <= due { break }

    spare[slot] -= 1
    starts.push(on)
    due = lasts_to
  }

  starts
}
