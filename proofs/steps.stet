// Why each of the search's steps keeps a schedule, if there was one to find.

part of search

proof fn finished_by(
  problem: Problem,
  goal: Goal,
  supply: Supply,
  served_from: [Minute],
  slot: Int,
  spare: Int,
  passed_over: [Kind],
) {
  require finish(problem, goal, supply.pans, served_from, slot, spare, passed_over)
  claim can_finish(problem, goal, served_from, slot, spare, passed_over)
}

// A node is promising if it can be finished. One that passed over a kind is only needed if every
// way of finishing it uses up its slot, since otherwise that kind could have had the pan after
// all.
spec fn is_promising(problem: Problem, goal: Goal, node: Node) -> Bool {
  can_finish(problem, goal, node.served_from, node.slot, node.spare, node.passed_over)
    and (node.passed_over.is_empty()
      or not can_finish(problem, goal, node.served_from, node.slot, node.spare - 1, []))
}

spec fn is_in_service(problem: Problem, served_from: [Minute]) -> Bool {
  served_from.size == problem.limits.size
    and every minute in served_from { minute <= problem.closes }
}

// A pan that can't wait for an earlier slot has to leave in this one, and the earlier the better.
proof fn sending_forced(problem: Problem, goal: Goal, node: Node, item: Int, on: Minute) {
  require is_in_service(problem, node.served_from), 0 <= item < problem.limits.size
  require node.served_from[item] > problem.opens,
    on == node.served_from[item] - problem.limits[item]
  require on >= start_of(problem, node.slot)

  after = node.served_from.with_item_at(item, on)
  claim if can_finish(problem, goal, node.served_from, node.slot, node.spare, []) {
    node.spare > 0
      and problem.kitchen.is_in_slot(on, node.slot)
      and can_finish(problem, goal, after, node.slot, node.spare - 1, [])
  }

  prove every supply: Supply {
    if finish(problem, goal, supply.pans, node.served_from, node.slot, node.spare, []) {
      node.spare > 0
        and problem.kitchen.is_in_slot(on, node.slot)
        and can_finish(problem, goal, after, node.slot, node.spare - 1, [])
    }
  } by {
    // No pan that's already on the line lasts this long, so it has to be a new one.
    outlasting_held(problem, goal, problem.held_until, item, node.served_from[item])
    needs_a_pan(problem, goal, supply.pans, node.served_from, problem.held_until, item)
    at = oldest(supply.pans, kind_of(problem, goal, item), node.served_from[item] - 1)
    taking_oldest(problem, goal, supply.pans, node.served_from, problem.held_until, item, at, on)
    finished_by(
      problem,
      goal,
      Supply { pans: supply.pans.without(at) },
      after,
      node.slot,
      node.spare - 1,
      [],
    )
  }
}

// The item could use an extra pan in the node's slot.
spec fn wants_extra(problem: Problem, goal: Goal, node: Node, item: Int) -> Bool {
  0 <= item < min(node.served_from.size, problem.limits.size)
    and node.served_from[item] > max(problem.opens, start_of(problem, node.slot))
    and not node.passed_over.has(kind_of(problem, goal, item))
}

// It could, and no other item of its kind has more to gain.
spec fn is_most_urgent(problem: Problem, goal: Goal, node: Node, item: Int) -> Bool {
  wants_extra(problem, goal, node, item) and every other, minute in node.served_from {
    if other < problem.limits.size
        and kind_of(problem, goal, other) == kind_of(problem, goal, item) {
      minute <= node.served_from[item]
    }
  }
}

// If no item could use an extra pan, the rest of the slot isn't needed.
proof fn leaving_spare(problem: Problem, goal: Goal, node: Node) {
  require is_in_service(problem, node.served_from)
  require every item in 0..problem.limits.size { not wants_extra(problem, goal, node, item) }
  claim if can_finish(problem, goal, node.served_from, node.slot, node.spare, node.passed_over) {
    can_finish(problem, goal, node.served_from, node.slot, 0, [])
      and can_finish(problem, goal, node.served_from, node.slot, max(node.spare - 1, 0), [])
  }

  kitchen = problem.kitchen
  prove every supply: Supply {
    if finish(
      problem, goal, supply.pans, node.served_from, node.slot, node.spare, node.passed_over,
    ) {
      can_finish(problem, goal, node.served_from, node.slot, 0, [])
        and can_finish(problem, goal, node.served_from, node.slot, max(node.spare - 1, 0), [])
    }
  } by {
    pans = supply.pans.filter(pan => not kitchen.is_in_slot(pan.on, node.slot))
    prove every kind: Kind {
      every minute in problem.opens..problem.closes {
        unserved(problem, goal, node.served_from, kind, minute)
          <= on_line(pans, kind, minute) + unserved(problem, goal, problem.held_until, kind, minute)
      }
    }

    prove fit(problem, pans, node.slot, 0)
  }
}

// A node that sends no more in its slot is only promising if the earlier slots can finish it. It
// never is if it leaves capacity unused after passing over a kind.
proof fn settling(problem: Problem, goal: Goal, node: Node) {
  require is_in_service(problem, node.served_from)
  require node.spare == 0
    or every item in 0..problem.limits.size { not wants_extra(problem, goal, node, item) }
  claim if is_promising(problem, goal, node) {
    can_finish(problem, goal, node.served_from, node.slot, 0, [])
      and (node.spare == 0 or node.passed_over.is_empty())
  }

  if node.spare > 0 { leaving_spare(problem, goal, node) }
}

// Either this slot's pans include one of the item's kind, which may as well go to that item in
// the slot's first minute, or that kind can be passed over.
proof fn sending_or_not(problem: Problem, goal: Goal, node: Node, item: Int, now: Minute) {
  require is_in_service(problem, node.served_from), is_most_urgent(problem, goal, node, item)
  require now == start_of(problem, node.slot)

  after = node.served_from.with_item_at(item, now)
  passed_over = node.passed_over + [kind_of(problem, goal, item)]
  claim if can_finish(problem, goal, node.served_from, node.slot, node.spare, node.passed_over) {
    can_finish(problem, goal, after, node.slot, node.spare - 1, node.passed_over)
      or can_finish(problem, goal, node.served_from, node.slot, node.spare, passed_over)
  }

  prove every supply: Supply {
    if finish(
      problem, goal, supply.pans, node.served_from, node.slot, node.spare, node.passed_over,
    ) {
      can_finish(problem, goal, after, node.slot, node.spare - 1, node.passed_over)
        or can_finish(problem, goal, node.served_from, node.slot, node.spare, passed_over)
    }
  } by {
    pans = supply.pans
    if pans.find_where(
      pan => pan.kind == kind_of(problem, goal, item)
        and problem.kitchen.is_in_slot(pan.on, node.slot)
    ) is some(at) {
      prove every kind: Kind {
        every minute in problem.opens..problem.closes {
          unserved(problem, goal, after, kind, minute)
            <= on_line(pans.without(at), kind, minute)
              + unserved(problem, goal, problem.held_until, kind, minute)
        }
      } by {
        serving_one(problem, goal, node.served_from, item, now, kind, minute)
      }

      finished_by(
        problem,
        goal,
        Supply { pans: pans.without(at) },
        after,
        node.slot,
        node.spare - 1,
        node.passed_over,
      )
    }
  }
}

// An extra pan never hurts, and saves at most one pan in its slot.
proof fn worth_of_extra(problem: Problem, goal: Goal, node: Node, item: Int, now: Minute) {
  require is_in_service(problem, node.served_from),
    wants_extra(problem, goal, node, item),
    can_wait(problem, node, item)
  require now == start_of(problem, node.slot)

  after = node.served_from.with_item_at(item, now)
  claim if can_finish(problem, goal, node.served_from, node.slot, node.spare - 1, []) {
    can_finish(problem, goal, after, node.slot, node.spare - 1, [])
  }

  claim if can_finish(problem, goal, after, node.slot, node.spare - 2, []) {
    can_finish(problem, goal, node.served_from, node.slot, node.spare - 1, [])
  }

  prove every supply: Supply {
    if finish(problem, goal, supply.pans, after, node.slot, node.spare - 2, []) {
      can_finish(problem, goal, node.served_from, node.slot, node.spare - 1, [])
    }
  } by {
    pans = supply.pans + [Booking { kind: kind_of(problem, goal, item), on: now }]
    prove every kind: Kind {
      every minute in problem.opens..problem.closes {
        unserved(problem, goal, node.served_from, kind, minute)
          <= on_line(pans, kind, minute) + unserved(problem, goal, problem.held_until, kind, minute)
      }
    } by {
      serving_one(problem, goal, node.served_from, item, now, kind, minute)
    }

    finished_by(problem, goal, Supply { pans }, node.served_from, node.slot, node.spare - 1, [])
  }
}
