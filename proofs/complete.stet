// Why the search only says :impossible when it is: if there's a schedule, some node that's still to
// be tried is promising.

part of search

// The node's slot if it's promising, and otherwise a number above every slot.
spec fn rank(problem: Problem, node: Node) -> Int {
  if is_promising(problem, node) { node.slot } else { problem.kitchen.capacity.size + 1 }
}

spec fn lowest_rank(problem: Problem, nodes: [Node]) -> Int {
  last = nodes.last() else return problem.kitchen.capacity.size + 1
  min(lowest_rank(problem, nodes[..nodes.size - 1]), rank(problem, last))
}

spec fn unserved_of(items: [(Limit, Minute)], limit: Int, minute: Int) -> Int {
  items.count(item => item.0 == limit and minute < item.1)
}

// These items need the same pans as the ones that are served from `served_from`.
spec fn summarize(problem: Problem, items: [(Limit, Minute)], served_from: [Minute]) -> Bool {
  every limit in problem.limits {
    every minute in problem.opens..problem.closes {
      unserved_of(items, limit, minute) == unserved(problem, served_from, limit, minute)
    }
  }
}

// The slots before `slot` could finish a node that has this summary.
spec fn can_finish_summary(problem: Problem, slot: Int, items: [(Limit, Minute)]) -> Bool {
  opaque

  any supply: Supply { finish_summary(problem, supply.pans, slot, items) }
}

spec fn finish_summary(
  problem: Problem,
  pans: [Booking],
  slot: Int,
  items: [(Limit, Minute)],
) -> Bool {
  fit(problem.kitchen, pans, slot, 0) and every limit in problem.limits {
    every minute in problem.opens..problem.closes {
      unserved_of(items, limit, minute) <= on_line(pans, limit, minute)
    }
  }
}

proof fn summarizing(problem: Problem, items: [(Limit, Minute)], served_from: [Minute], slot: Int) {
  require summarize(problem, items, served_from)
  claim can_finish_summary(problem, slot, items) == can_finish(problem, served_from, slot, 0, [])
}

// A summary that was seen either can't be finished, or led to a promising node in an earlier slot.
// So nothing is lost by dropping a node that has the same one.
spec fn Search.has_seen_only_above(self, lowest: Int) -> Bool {
  every summary in @seen {
    if can_finish_summary(@problem, summary.0, summary.1) { lowest < summary.0 }
  }
}

// The pans of the first `count` items that go on before `until`.
spec fn bookings(problem: Problem, starts: [List<Minute>], until: Int, count: Int) -> [Booking] {
  if count <= 0 or count > min(starts.size, problem.limits.size) { return [] }
  bookings(problem, starts, until, count - 1)
    + starts[count - 1]
      .filter(on => on < until)
      .map(on => Booking { limit: problem.limits[count - 1], on })
}

// How many of the first `count` items have this limit, and need a pan in this minute.
spec fn wanting(problem: Problem, goal: Goal, count: Int, limit: Int, minute: Int) -> Int {
  range_list(0, count)
    .count(item => problem.limits.get(item) == limit and minute < goal.until_for(item))
}

proof fn booking_items(problem: Problem, starts: Starts, goal: Goal, count: Int) {
  require problem.is_covered_by(starts, goal.until, goal.further), 0 <= count <= starts.size

  until = goal.end()
  pans = bookings(problem, starts, until, count)
  claim every pan in pans { problem.kitchen.is_working(pan.on) and pan.on < until }
  claim every slot in 0..problem.kitchen.capacity.size {
    booked_in(problem.kitchen, pans, slot) <= problem.kitchen.total_load(starts[..count], slot)
  }

  claim every limit in problem.limits {
    every minute in problem.opens..problem.closes {
      wanting(problem, goal, count, limit, minute) <= on_line(pans, limit, minute)
    }
  }

  if count > 0 {
    booking_items(problem, starts, goal, count - 1)
    own = starts[count - 1]
      .filter(on => on < until)
      .map(on => Booking { limit: problem.limits[count - 1], on })
    prove every minute in problem.opens..goal.until_for(count - 1) {
      on_line(own, problem.limits[count - 1], minute) > 0
    }
  }
}

// Any schedule that meets the goal would finish the search's first node.
proof fn starting(problem: Problem, goal: Goal, node: Node) {
  kitchen = problem.kitchen
  until = goal.end()

  require node.served_from.size == problem.limits.size,
    every item, minute in node.served_from { minute == goal.until_for(item) }
  require node.slot <= kitchen.capacity.size,
    node.slot == kitchen.capacity.size or until <= kitchen.starts + 5 * node.slot

  claim if problem.can_last(goal.until, goal.further) {
    can_finish(problem, node.served_from, node.slot, 0, [])
  }

  prove every starts: Starts {
    if problem.is_covered_by(starts, goal.until, goal.further) {
      can_finish(problem, node.served_from, node.slot, 0, [])
    }
  } by {
    pans = bookings(problem, starts, until, starts.size)
    booking_items(problem, starts, goal, starts.size)
    prove every limit in problem.limits {
      every minute in problem.opens..problem.closes {
        unserved(problem, node.served_from, limit, minute)
          <= wanting(problem, goal, starts.size, limit, minute)
      }
    }

    prove fit(kitchen, pans, node.slot, 0)
  }
}
