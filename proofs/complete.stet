// Why the search only says :impossible when it is: if there's a schedule, some node that's still to
// be tried is promising.

part of search

// The node's slot if it's promising, and otherwise a number above every slot.
spec fn rank(problem: Problem, goal: Goal, node: Node) -> Int {
  if is_promising(problem, goal, node) { node.slot } else { problem.kitchen.capacity.size + 1 }
}

spec fn lowest_rank(problem: Problem, goal: Goal, nodes: [Node]) -> Int {
  last = nodes.last() else return problem.kitchen.capacity.size + 1
  min(lowest_rank(problem, goal, nodes[..nodes.size - 1]), rank(problem, goal, last))
}

spec fn unserved_of(items: [(Kind, Minute)], kind: Int, minute: Int) -> Int {
  items.count(item => item.0 == kind and minute < item.1)
}

// These items need the same pans as the ones that are served from `served_from`.
spec fn summarize(
  problem: Problem,
  goal: Goal,
  items: [(Kind, Minute)],
  served_from: [Minute],
) -> Bool {
  every kind: Kind {
    every minute in problem.opens..problem.closes {
      unserved_of(items, kind, minute) == unserved(problem, goal, served_from, kind, minute)
    }
  }
}

// The slots before `slot` could finish a node that has this summary.
spec fn can_finish_summary(
  problem: Problem,
  goal: Goal,
  slot: Int,
  items: [(Kind, Minute)],
) -> Bool {
  opaque

  any supply: Supply { finish_summary(problem, goal, supply.pans, slot, items) }
}

spec fn finish_summary(
  problem: Problem,
  goal: Goal,
  pans: [Booking],
  slot: Int,
  items: [(Kind, Minute)],
) -> Bool {
  fit(problem, pans, slot, 0) and every kind: Kind {
    every minute in problem.opens..problem.closes {
      unserved_of(items, kind, minute)
        <= on_line(pans, kind, minute) + unserved(problem, goal, problem.held_until, kind, minute)
    }
  }
}

proof fn summarizing(
  problem: Problem,
  goal: Goal,
  items: [(Kind, Minute)],
  served_from: [Minute],
  slot: Int,
) {
  require summarize(problem, goal, items, served_from)
  claim can_finish_summary(problem, goal, slot, items)
    == can_finish(problem, goal, served_from, slot, 0, [])
}

// A summary that was seen either can't be finished, or led to a promising node in an earlier slot.
// So nothing is lost by dropping a node that has the same one.
spec fn Search.has_seen_only_above(self, lowest: Int) -> Bool {
  every summary in @seen {
    if can_finish_summary(@problem, @goal, summary.0, summary.1) { lowest < summary.0 }
  }
}

// The pans of the first `count` items that go on before `until`.
spec fn bookings(
  problem: Problem,
  goal: Goal,
  starts: [List<Minute>],
  until: Int,
  count: Int,
) -> [Booking] {
  if count <= 0 or count > min(starts.size, problem.limits.size) { return [] }
  bookings(problem, goal, starts, until, count - 1)
    + starts[count - 1]
      .filter(on => on < until)
      .map(on => Booking { kind: kind_of(problem, goal, count - 1), on })
}

// How many of the first `count` items are of this kind, and need a new pan in this minute. A
// caller's release needs both bounds on `item`, to see that it can be passed to `kind_of`.
spec fn wanting(problem: Problem, goal: Goal, count: Int, kind: Int, minute: Int) -> Int {
  range_list(0, count).count(
    item => 0 <= item < problem.limits.size
      and kind_of(problem, goal, item) == kind
      and problem.due(item) <= minute < goal.until_for(item)
  )
}

proof fn booking_items(problem: Problem, starts: Starts, goal: Goal, count: Int) {
  require problem.is_covered_by(starts, goal.until, goal.further), 0 <= count <= starts.size

  until = goal.end()
  pans = bookings(problem, goal, starts, until, count)
  claim every pan in pans { problem.can_put_on(pan.on) and pan.on < until }
  claim every slot in 0..problem.kitchen.capacity.size {
    booked_in(problem.kitchen, pans, slot) <= problem.kitchen.total_load(starts[..count], slot)
  }

  claim every kind: Kind {
    every minute in problem.opens..problem.closes {
      wanting(problem, goal, count, kind, minute) <= on_line(pans, kind, minute)
    }
  }

  if count > 0 {
    booking_items(problem, starts, goal, count - 1)
    own = starts[count - 1]
      .filter(on => on < until)
      .map(on => Booking { kind: kind_of(problem, goal, count - 1), on })
    prove every minute in problem.due(count - 1)..goal.until_for(count - 1) {
      on_line(own, kind_of(problem, goal, count - 1), minute) > 0
    }
  }
}

// Any schedule that meets the goal would finish the search's first node.
proof fn starting(problem: Problem, goal: Goal, node: Node) {
  kitchen = problem.kitchen
  until = goal.end()

  require node.served_from.size == problem.limits.size,
    every item, minute in node.served_from { minute == goal.until_for(item) }
  require node.slot <= kitchen.capacity.size,
    node.slot == kitchen.capacity.size or until <= kitchen.starts + 5 * node.slot

  claim if problem.can_last(goal.until, goal.further) {
    can_finish(problem, goal, node.served_from, node.slot, 0, [])
  }

  prove every starts: Starts {
    if problem.is_covered_by(starts, goal.until, goal.further) {
      can_finish(problem, goal, node.served_from, node.slot, 0, [])
    }
  } by {
    pans = bookings(problem, goal, starts, until, starts.size)
    booking_items(problem, starts, goal, starts.size)
    prove every kind: Kind {
      every minute in problem.opens..problem.closes {
        unserved(problem, goal, node.served_from, kind, minute)
          <= wanting(problem, goal, starts.size, kind, minute)
            + unserved(problem, goal, problem.held_until, kind, minute)
      }
    }

    prove fit(problem, pans, node.slot, 0)
  }
}
