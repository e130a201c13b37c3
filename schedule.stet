// Chooses the minutes at which pans leave the kitchen. It only proposes them: no rule of a plan
// depends on this module being right.

import ./buffet { Minute }
import ./problem { Problem, Starts }
import ./search

// `is_hopeless` says that a search has ruled out every way of lasting until closing.
pub data Proposal { starts: Starts, is_hopeless: Bool }

// Returns starts that keep the whole menu on the line for as much of service as it can.
pub fn propose(problem: Problem, max_dead_ends: Size) -> Proposal {
  var starts = first_try(problem), reached = problem.reach(starts)

  // Ask for a little more each time, since a search is quickest when it starts near the trouble.
  // Once one has failed, bisect below it.
  var step = 1, out_of_reach = problem.closes + 1, is_hopeless = false
  while reached + 1 < out_of_reach {
    decreases out_of_reach - reached

    until = reached + min(step, (out_of_reach - reached) / 2)
    answer = search.cover(problem, until, max_dead_ends)
    if answer is :found(better) {
      starts = better
      step = 2 * (until - reached)
      reached = until
    } else {
      out_of_reach = until
      if answer is :impossible { is_hopeless = true }
    }
  }

  // If the searches were stopped, the whole of service may still be easy to decide, as when the
  // kitchen takes a long break later on.
  if out_of_reach < problem.closes and not is_hopeless {
    match search.cover(problem, problem.closes, max_dead_ends) {
      :found(whole) => starts = whole
      :impossible => is_hopeless = true
      :stopped => {}
    }
  }

  Proposal { starts: tidied(problem, starts), is_hopeless }
}

// Books the items one after another. That's quick, and is enough unless the kitchen is stretched.
fn first_try(problem: Problem) -> Starts {
  var starts: Starts = List.filled(problem.limits.size, []), spare = copy problem.kitchen.capacity

  // The items with the shortest limits have the fewest slots to choose from, so they go first.
  items = List.filled_by(problem.limits.size, item => item)
  for item in items.sorted_by(item => problem.limits[item]) {
    starts[item] = book_late(problem, item, problem.closes, edit spare)
  }

  starts
}

// The search spends all of the kitchen's capacity, and lets every item run out in the same minute.
// This books each item again around the others, until none gains. That saves food, and leaves a gap
// only for an item that it can't get any further.
fn tidied(problem: Problem, take starts: Starts) -> Starts {
  var spare = copy problem.kitchen.capacity
  for item_starts in starts { reserve(problem, item_starts, edit spare) }

  var has_gained = true
  while has_gained {
    has_gained = false
    until = min(problem.reach(starts) + 1, problem.closes)
    for item, edit current in starts {
      release(problem, current, edit spare)
      var best = book_late(problem, item, until, edit spare)

      // Booking late can miss a way over a break that the search found.
      thinned = without_extras(problem, item, until, current)
      if score(problem, item, until, thinned) > score(problem, item, until, best) {
        release(problem, best, edit spare)
        reserve(problem, thinned, edit spare)
        best = thinned
      }

      if score(problem, item, until, best) > score(problem, item, until, current) {
        has_gained = true
      }

      current = best
    }
  }

  starts
}

// It's better to get closer to `until`, and after that to use fewer pans.
fn score(problem: Problem, item: Size, until: Minute, starts: [Minute]) -> (Int, Int) {
  (min(problem.item_reach(item, starts), until), -starts.size)
}

// Leaves out each pan that the item can do without, and still last to `until`.
fn without_extras(problem: Problem, item: Size, until: Minute, starts: [Minute]) -> List<Minute> {
  var kept = List<Minute>(), due = problem.opens
  for index, on in starts {
    if due >= until { break }
    if starts.get(index + 1) is some(next) and next <= due { continue }
    kept.push(on)
    due = problem.expiry(item, on)
  }

  kept
}

fn reserve(problem: Problem, starts: [Minute], edit spare: List<Size>) {
  for on in starts { spare[problem.kitchen.slot_of(on)] -= 1 }
}

fn release(problem: Problem, starts: [Minute], edit spare: List<Size>) {
  for on in starts { spare[problem.kitchen.slot_of(on)] += 1 }
}

// Books each of an item's pans as late as the spare capacity allows, which wastes the least food.
// It stops once the item lasts to `until`, or when no slot can help.
fn book_late(problem: Problem, item: Size, until: Minute, edit spare: List<Size>) -> List<Minute> {
  kitchen = problem.kitchen
  var starts = List<Minute>(), due = problem.opens
  while due < until {
    decreases until - due

    slot = spare[..kitchen.slots_before(due + 1)].find_last_where(pans => pans > 0) else break
    on = min(due, kitchen.last_minute(slot))
    lasts_to = problem.expiry(item, on)
    if lasts_to <= due { break }

    spare[slot] -= 1
    starts.push(on)
    due = lasts_to
  }

  starts
}
