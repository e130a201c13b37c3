// Chooses the minutes at which pans leave the kitchen.

import ./buffet { Minute }
import ./problem { Goal, Problem, Starts, covering }
import ./search

// Bisecting the menu only saves time, so it gives up long before the default `max_dead_ends`.
const shortcut_dead_ends = 10_000

// `is_hopeless` says that a search has ruled out every way of lasting until closing, and
// `is_exact` that one has ruled out every way past the first gap in these starts.
pub data Proposal { starts: Starts, is_hopeless: Bool, is_exact: Bool = false }

// Returns starts that keep the whole menu on the line for as much of service as it can.
pub fn propose(problem: Problem, max_dead_ends: Size) -> Proposal {
  proved require problem.opens < problem.closes
  claim problem.allows(result.starts)
  claim if result.is_hopeless { not problem.can_last(problem.closes, 0) }
  claim if result.is_exact { result.is_hopeless and is_best(problem, result.starts) }
  claim if not search.cover returned :stopped {
    problem.reach(result.starts) == problem.closes or result.is_exact
  }

  var starts = first_try(problem), reached = problem.reach(starts)

  // Ask for a little more each time, since a search is quickest when it starts near the trouble.
  // Once one has failed, bisect below it.
  var step = 1, out_of_reach = problem.closes + 1, is_hopeless = false
  while reached + 1 < out_of_reach {
    invariant problem.allows(starts) and problem.lasts(starts, reached)
    invariant problem.opens <= reached < out_of_reach <= problem.closes + 1 and step >= 1
    invariant if is_hopeless { not problem.can_last(problem.closes, 0) }
    invariant if not search.cover returned :stopped and out_of_reach <= problem.closes {
      is_hopeless and not problem.can_last(out_of_reach, 0)
    }

    decreases out_of_reach - reached

    until = reached + min(step, (out_of_reach - reached) / 2)
    answer = search.cover(problem, Goal { until }, max_dead_ends)
    if answer is :found(better) {
      starts = better
      step = 2 * (until - reached)
      reached = until
    } else {
      out_of_reach = until
      if answer is :impossible { is_hopeless = true }
    }
  }

  // If the searches were stopped, the whole of service may still be easy to decide, as when the
  // kitchen takes a long break later on.
  if out_of_reach < problem.closes and not is_hopeless {
    match search.cover(problem, Goal { until: problem.closes }, max_dead_ends) {
      :found(whole) => starts = whole
      :impossible => is_hopeless = true
      :stopped => {}
    }
  }

  starts = tidied(problem, starts)
  if not is_hopeless { return Proposal { starts, is_hopeless } }
  is_exact = put_gap_off(problem, edit starts, max_dead_ends)
  Proposal { starts, is_hopeless, is_exact }
}

// No schedule has a later first gap than these starts, by minute and then by the menu's order.
pub spec fn is_best(problem: Problem, starts: Starts) -> Bool {
  if starts.size != problem.limits.size or problem.opens >= problem.closes { return false }
  reach = problem.reach(starts)
  not problem.can_last(reach + 1, 0) and every item, item_starts in starts {
    problem.item_lasts(item, item_starts, reach + 1) or not problem.can_last(reach, item + 1)
  }
}

// Several items may run out in a gap's minute, and the first on the menu is named. This looks for
// the first that the kitchen can't take past that minute, and returns whether it found one.
//
// It's often the one that's named already, so that's tried first. Otherwise bisecting the menu
// saves a search for each item. If that gives up, the items are taken in turn, since those searches
// may be easier and still make the gap exact.
fn put_gap_off(problem: Problem, edit starts: Starts, max_dead_ends: Size) -> Bool {
  proved require problem.opens < problem.closes and problem.allows(starts)
  proved require problem.lasts(starts, problem.opens) and not problem.can_last(problem.closes, 0)
  claim problem.allows(starts)
  claim if result { is_best(problem, starts) }
  claim result
    or search.cover returned :stopped
    or problem.can_last(problem.reach(old starts) + 1, 0)

  until = problem.reach(starts)
  proof covering(problem, starts, until)
  size = problem.limits.size
  var named = 0
  while named + 1 < size and problem.item_reach(named, starts[named]) > until { named += 1 }

  first = serve_in_turn(problem, until, named + 1, edit starts, max_dead_ends)
  if first is not :served { return first is :impossible }
  if bisect_menu(problem, until, edit starts, max_dead_ends) { return true }
  serve_in_turn(problem, until, size, edit starts, max_dead_ends) is :impossible
}

type Turns = served | impossible | stopped

// Takes the menu's first `count` items past `until`, with a search for each that runs out then. If
// one can't be served or its search is stopped, the starts still serve those before it.
fn serve_in_turn(
  problem: Problem,
  until: Minute,
  count: Size,
  edit starts: Starts,
  max_dead_ends: Size,
) -> Turns {
  proved require problem.opens <= until < problem.closes and count <= problem.limits.size
  proved require problem.allows(starts) and problem.lasts(starts, until)
  claim problem.allows(starts) and problem.lasts(starts, until)
  claim match result {
    :served => count < problem.limits.size or problem.can_last(until + 1, 0)
    :impossible => is_best(problem, starts)
    :stopped => search.cover returned :stopped
  }

  for item in 0..count {
    invariant problem.allows(starts) and problem.meets(starts, Goal { until, further: item })

    if problem.item_reach(item, starts[item]) > until { continue }
    match search.cover(problem, Goal { until, further: item + 1 }, max_dead_ends) {
      :found(better) => starts = tidied(problem, better)
      :impossible => return :impossible
      :stopped => return :stopped
    }
  }

  proof covering(problem, starts, problem.reach(starts))
  :served
}

// Finds the first item that the kitchen can't take past `until`, and starts that serve all those
// before it. Returns false, and changes nothing, if there's none or a search is stopped.
fn bisect_menu(problem: Problem, until: Minute, edit starts: Starts, max_dead_ends: Size) -> Bool {
  proved require problem.opens <= until < problem.closes
  proved require problem.allows(starts) and problem.lasts(starts, until)
  claim problem.allows(starts)
  claim if result { is_best(problem, starts) } else { starts == old starts }

  size = problem.limits.size
  var best = copy starts, served = 0, out_of_reach = size + 1
  while served + 1 < out_of_reach {
    invariant problem.allows(best) and problem.meets(best, Goal { until, further: served })
    invariant out_of_reach > size or not problem.can_last(until, out_of_reach)
    decreases out_of_reach - served

    if problem.item_reach(served, best[served]) > until {
      served += 1
      continue
    }

    further = (served + out_of_reach) / 2
    match search.cover(problem, Goal { until, further }, min(max_dead_ends, shortcut_dead_ends)) {
      :found(better) => {
        best = tidied(problem, better)
        served = further
      }
      :impossible => out_of_reach = further
      :stopped => return false
    }
  }

  if served == size { return false }
  starts = best
  true
}

// Books the items one after another. That's quick, and is enough unless the kitchen is stretched.
fn first_try(problem: Problem) -> Starts {
  claim problem.allows(result) and problem.lasts(result, problem.opens)

  var starts: Starts = List.filled(problem.limits.size, []), spare = copy problem.kitchen.capacity

  // The items with the shortest limits have the fewest slots to choose from, so they go first.
  items = List.filled_by(problem.limits.size, item => item)
  for item in items.sorted_by(item => problem.limits[item]) {
    invariant problem.allows(starts) and problem.lasts(starts, problem.opens)
    invariant spare.size == problem.kitchen.capacity.size
    invariant every slot, capacity in problem.kitchen.capacity {
      problem.kitchen.total_load(starts, slot) + spare[slot] <= capacity
    }

    starts[item] = book_late(problem, item, problem.closes, [], edit spare)
  }

  starts
}

// The search spends all of the kitchen's capacity, and lets every item run out in the same minute.
// This moves each item's pans later, and books more for one that runs out first, until nothing
// changes. That saves food, and often puts the gap off without a search.
fn tidied(problem: Problem, take starts: Starts) -> Starts {
  proved require problem.opens < problem.closes and problem.allows(starts)
  proved require problem.lasts(starts, problem.opens)
  spec gap = problem.reach(old starts)
  claim problem.allows(result)
  claim problem.reach(result) >= gap and keeps_past(problem, old starts, result, gap)

  var spare = copy problem.kitchen.capacity
  for item, item_starts in starts {
    invariant is_left_over(problem, spare, starts[..item])

    reserve(problem, item_starts, edit spare)
  }

  var shortfall = shortfall_of(problem, starts)
  loop {
    invariant problem.allows(starts) and is_left_over(problem, spare, starts)
    invariant problem.lasts(starts, gap) and keeps_past(problem, old starts, starts, gap)
    decreases (shortfall.0, shortfall.1, shortfall.2)

    spec reached = problem.reach(starts)
    until = min(problem.reach(starts) + 1, problem.closes)
    for item, edit current in starts {
      // Moving an item's pans keeps the kitchen's capacity, and never brings the gap forward.
      invariant problem.allows(starts)
        and is_left_over(problem, spare, starts)
        and problem.lasts(starts, reached)

      later = delayed(problem, item, until, current, edit spare)
      current = book_late(problem, item, until, later, edit spare)
    }

    left = shortfall_of(problem, starts)
    if left >= shortfall { return starts }
    shortfall = left
  }
}

// Each item that had a pan in this minute of service still has one.
spec fn keeps_past(problem: Problem, before: Starts, after: Starts, minute: Int) -> Bool {
  after.size == before.size and every item, item_starts in before {
    if minute < problem.closes and problem.item_lasts(item, item_starts, minute + 1) {
      problem.item_lasts(item, after[item], minute + 1)
    }
  }
}

// What tidying tries to reduce, in order: the minutes from the first gap to closing, the items that
// run out in that minute, and how early the pans go on. The last falls whenever a pan
// is put off or left out.
fn shortfall_of(problem: Problem, starts: Starts) -> (Size, Size, i128) {
  proved require problem.opens < problem.closes and starts.size == problem.limits.size
  claim result.2 >= 0

  reach = problem.reach(starts)
  var stuck = 0, earliness: i128 = 0
  for item, item_starts in starts {
    if problem.item_reach(item, item_starts) == reach { stuck += 1 }

    // No schedule that fits in memory reaches this cap, but the proof doesn't know that.
    for on in item_starts { earliness = min(earliness, 1 << 126) + (Size.largest() - on) }
  }

  (problem.closes - reach, stuck, earliness)
}

// `spare` is what these starts leave of each slot's capacity.
spec fn is_left_over(problem: Problem, spare: [Size], starts: [List<Minute>]) -> Bool {
  spare.size == problem.kitchen.capacity.size and every slot, capacity in problem.kitchen.capacity {
    problem.kitchen.total_load(starts, slot) + spare[slot] == capacity
  }
}

// Puts each of an item's pans off for as long as the spare capacity allows, and leaves out those
// that it can do without and still last to `until`. A pan keeps its place in the kitchen until its
// turn, since it may be the only way over a break.
fn delayed(
  problem: Problem,
  item: Size,
  until: Minute,
  starts: [Minute],
  edit spare: List<Size>,
) -> List<Minute> {
  spec kitchen = problem.kitchen
  proved require problem.is_unbroken(item, starts)
    and problem.item_lasts(item, starts, problem.opens)
  proved require problem.opens < until <= problem.closes and spare.size == kitchen.capacity.size
  proved require every slot, pans in spare {
    pans + kitchen.load(starts, slot) <= kitchen.capacity[slot]
  }

  claim problem.is_unbroken(item, result) and spare.size == old spare.size
  claim problem.item_reach(item, result) >= min(problem.item_reach(item, starts), until)
  claim every slot, pans in spare {
    pans + kitchen.load(result, slot) == (old spare)[slot] + kitchen.load(starts, slot)
  }

  var kept = List<Minute>(), due = problem.due(item)
  for index, on in starts {
    invariant problem.is_unbroken(item, kept) and due == problem.item_reach(item, kept)
    invariant due >= until
      or if index < starts.size {
        starts[index] <= due and (kept.last() is none or kept[kept.size - 1] < starts[index])
      } else {
        due >= problem.item_reach(item, starts)
      }

    // The pans that haven't had their turn are still counted against their old slots.
    invariant spare.size == kitchen.capacity.size and every slot, pans in spare {
      pans + kitchen.load(kept, slot) == (old spare)[slot] + kitchen.load(starts[..index], slot)
    }

    // `stet add` takes `+= 1` for a counter that could overflow, and warns of it despite the proof.
    own = problem.kitchen.slot_of(on)
    spare[own] = spare[own] + 1
    if due >= until or (starts.get(index + 1) is some(next) and next <= due) { continue }

    var slot = problem.kitchen.slots_before(due + 1) - 1
    while slot > own and spare[slot] == 0 { slot -= 1 }
    later = min(due, problem.kitchen.last_minute(slot))
    spare[slot] -= 1
    kept.push(later)
    due = problem.expiry(item, later)
  }

  kept
}

fn reserve(problem: Problem, starts: [Minute], edit spare: List<Size>) {
  spec kitchen = problem.kitchen
  proved require spare.size == kitchen.capacity.size
    and every on in starts { kitchen.is_working(on) }
  proved require every slot, pans in spare { kitchen.load(starts, slot) <= pans }
  claim spare.size == old spare.size
  claim every slot, pans in spare { pans == (old spare)[slot] - kitchen.load(starts, slot) }

  for on in starts { spare[problem.kitchen.slot_of(on)] -= 1 }
}

// Adds to an item's pans, booking each as late as the spare capacity allows, which wastes the least
// food. It stops once the item lasts to `until`, or when no slot can help.
fn book_late(
  problem: Problem,
  item: Size,
  until: Minute,
  take starts: List<Minute>,
  edit spare: List<Size>,
) -> List<Minute> {
  proved require problem.is_unbroken(item, starts)
    and problem.item_lasts(item, starts, problem.opens)
  proved require until <= problem.closes and spare.size == problem.kitchen.capacity.size
  claim problem.is_unbroken(item, result) and spare.size == old spare.size
  claim problem.item_reach(item, result) >= problem.item_reach(item, old starts)
  claim problem.item_lasts(item, result, problem.opens)
  claim every slot, pans in spare {
    pans + problem.kitchen.load(result, slot)
      == (old spare)[slot] + problem.kitchen.load(old starts, slot)
  }

  kitchen = problem.kitchen
  var due = problem.item_reach(item, starts)
  while due < until {
    invariant problem.is_unbroken(item, starts) and due == problem.item_reach(item, starts)
    decreases until - due

    slot = spare[..kitchen.slots_before(due + 1)].find_last_where(pans => pans > 0) else break
    on = min(due, kitchen.last_minute(slot))
    lasts_to = problem.expiry(item, on)
    if lasts_to <= due { break }

    spare[slot] -= 1
    starts.push(on)
    due = lasts_to
  }

  starts
}
