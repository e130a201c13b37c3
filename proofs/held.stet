// Why pooling the pans that are already on the line loses no schedule, and makes none up.

part of search

// Each list has the held items of its own item's kind, with the soonest due first.
spec fn are_alike(problem: Problem, goal: Goal, alike: [List<Size>]) -> Bool {
  opaque

  alike.size == problem.limits.size
    and every item, others in alike { is_kind(problem, goal, item, others) }
}

spec fn is_kind(problem: Problem, goal: Goal, item: Int, others: [Size]) -> Bool {
  0 <= item < problem.limits.size
    and (every other in others {
      other < problem.held_until.size
        and kind_of(problem, goal, other) == kind_of(problem, goal, item)
    })
    and (every other in 0..problem.held_until.size {
      if kind_of(problem, goal, other) == kind_of(problem, goal, item) { others.has(other) }
    })
    and are_by_due(problem, others)
}

spec fn are_by_due(problem: Problem, items: [Size]) -> Bool {
  every later in 0..items.size {
    every earlier in 0..later { problem.due(items[earlier]) <= problem.due(items[later]) }
  }
}

// These are the problem's held pans, except that those which have been used serve no minute.
spec fn are_unused(problem: Problem, held: [Minute]) -> Bool {
  held.size == problem.held_until.size
    and every item, until in held { until == problem.held_until[item] or until == problem.opens }
}

// Of the held pans of the item's kind that last until `minute`, the other's comes off first.
spec fn is_shortest(
  problem: Problem,
  goal: Goal,
  held: [Minute],
  item: Int,
  minute: Int,
  other: Int,
) -> Bool {
  0 <= item < problem.limits.size
    and 0 <= other < held.size
    and held.size == problem.limits.size
    and kind_of(problem, goal, other) == kind_of(problem, goal, item)
    and held[other] >= minute
    and every each, until in held {
      if kind_of(problem, goal, each) == kind_of(problem, goal, item) and until >= minute {
        until >= held[other]
      }
    }
}

// A held pan went on before now, so it's off before any new one of its kind has to be.
proof fn outlasting_held(problem: Problem, goal: Goal, held: [Minute], item: Int, minute: Int) {
  require are_unused(problem, held), 0 <= item < problem.limits.size
  claim if minute > problem.opens and minute - problem.limits[item] >= problem.earliest {
    unserved(problem, goal, held, kind_of(problem, goal, item), minute - 1) == 0
  }
}

// The shortest held pan that reaches an item's run can go to that item. Any later minute that it
// served has a pan to spare, since all the others last at least as long.
proof fn taking_held(
  problem: Problem,
  goal: Goal,
  pans: [Booking],
  served_from: [Minute],
  held: [Minute],
  item: Int,
  other: Int,
) {
  require served_from.size == problem.limits.size, 0 <= item < served_from.size
  require problem.opens < served_from[item], are_unused(problem, held)
  require is_shortest(problem, goal, held, item, served_from[item], other)
  require serve_the_rest(problem, goal, pans, served_from, held),
    every pan in pans { pan.on >= problem.earliest }

  served = served_from.with_item_at(item, problem.opens)
  left = held.with_item_at(other, problem.opens)
  claim serve_the_rest(problem, goal, pans, served, left)

  last = served_from[item] - 1
  prove every kind: Kind {
    every minute in problem.opens..problem.closes {
      unserved(problem, goal, served, kind, minute)
        <= on_line(pans, kind, minute) + unserved(problem, goal, left, kind, minute)
    }
  } by {
    serving_one(problem, goal, served_from, item, problem.opens, kind, minute)
    serving_one(problem, goal, held, other, problem.opens, kind, minute)
    if kind == kind_of(problem, goal, item) and last < minute < held[other] {
      prove on_line(pans, kind, last) <= on_line(pans, kind, minute)
      prove unserved(problem, goal, held, kind, last) <= unserved(problem, goal, held, kind, minute)
      prove unserved(problem, goal, served, kind, minute)
        <= unserved(problem, goal, served, kind, last)
      serving_one(problem, goal, served_from, item, problem.opens, kind, last)
    }
  }
}

proof fn room_after_held(
  problem: Problem,
  goal: Goal,
  node: Node,
  served_from: [Minute],
  held: [Minute],
  needed: [Int],
  item: Int,
  other: Int,
) {
  require served_from.size == problem.limits.size, 0 <= item < served_from.size
  require problem.opens < served_from[item], are_unused(problem, held)
  require is_shortest(problem, goal, held, item, served_from[item], other)

  served = served_from.with_item_at(item, problem.opens)
  left = held.with_item_at(other, problem.opens)
  claim if leaves_room(problem, goal, node, served_from, held, needed) {
    leaves_room(problem, goal, node, served, left, needed)
  }

  prove every supply: Supply {
    if leave_room(problem, goal, supply.pans, node, served_from, held, needed) {
      leaves_room(problem, goal, node, served, left, needed)
    }
  } by {
    taking_held(problem, goal, supply.pans, served_from, held, item, other)
  }
}

// The held pans would serve all that's left, with no new ones.
spec fn are_enough(problem: Problem, goal: Goal, served_from: [Minute], held: [Minute]) -> Bool {
  opaque

  serve_the_rest(problem, goal, [], served_from, held)
}

// Once no slot is left, only the held pans can finish a node.
proof fn running_out_of_slots(problem: Problem, goal: Goal, served_from: [Minute]) {
  claim if can_finish(problem, goal, served_from, 0, 0, []) {
    are_enough(problem, goal, served_from, problem.held_until)
  }
}

// If the held pans are enough, one of them reaches the item's run.
proof fn finding_held(
  problem: Problem,
  goal: Goal,
  served_from: [Minute],
  held: [Minute],
  item: Int,
) {
  require is_in_service(problem, served_from),
    0 <= item < served_from.size,
    problem.opens < served_from[item]
  claim if are_enough(problem, goal, served_from, held) {
    unserved(problem, goal, held, kind_of(problem, goal, item), served_from[item] - 1) > 0
  }

  prove unserved(problem, goal, served_from, kind_of(problem, goal, item), served_from[item] - 1)
    > 0
}

// They're still enough once the item has changed runs with the one that has the shortest.
proof fn changing_runs(
  problem: Problem,
  goal: Goal,
  served_from: [Minute],
  held: [Minute],
  item: Int,
  other: Int,
) {
  require served_from.size == problem.limits.size, 0 <= item < served_from.size
  require problem.opens < served_from[item], are_unused(problem, held)
  require is_shortest(problem, goal, held, item, served_from[item], other)

  changed = served_from.with_item_at(item, served_from[other]).with_item_at(other, problem.opens)
  left = held.with_item_at(other, problem.opens)
  claim if are_enough(problem, goal, served_from, held) { are_enough(problem, goal, changed, left) }

  if are_enough(problem, goal, served_from, held) {
    taking_held(problem, goal, [], served_from, held, item, other)
    served = served_from.with_item_at(item, problem.opens)
    prove every kind: Kind {
      every minute in problem.opens..problem.closes {
        unserved(problem, goal, changed, kind, minute)
          == unserved(problem, goal, served, kind, minute)
      }
    } by {
      serving_one(problem, goal, served_from, item, problem.opens, kind, minute)
      serving_one(problem, goal, served_from, item, served_from[other], kind, minute)
      serving_one(
        problem,
        goal,
        served_from.with_item_at(item, served_from[other]),
        other,
        problem.opens,
        kind,
        minute,
      )
    }
  }
}

// These starts keep the item on the line from some minute up to `latest` until its goal.
spec fn is_run(problem: Problem, goal: Goal, item: Int, starts: [Minute], latest: Int) -> Bool {
  from = starts.first() else goal.until_for(item)
  0 <= item < problem.limits.size
    and from <= latest
    and is_chain(problem, problem.limits[item], starts, from, goal.until_for(item))
}

// An item that has used its held pan has a run that begins by the time that it's due. Any other's
// begins when `served_from` says.
spec fn latest_start(problem: Problem, served_from: [Minute], held: [Minute], item: Int) -> Int {
  from = max(served_from.get(item) else 0, problem.opens)
  if from > problem.opens or (held.get(item) else 0) > problem.opens {
    from
  } else {
    problem.due(item)
  }
}
