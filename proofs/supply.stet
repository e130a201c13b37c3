// What it takes for the earlier slots to finish a node's schedule, and why has_enough_pans never
// rejects a node that they could finish.
//
// Items that share a limit are alike, so a pan here belongs to a limit and not to an item. Any real
// schedule has, in each minute, as many pans of each limit as there are items that need one.

part of search

spec data Booking { limit: Int, on: Int }
spec data Supply { pans: List<Booking> }

spec fn Booking.serves(self, limit: Int, minute: Int) -> Bool {
  @limit == limit and @on <= minute < @on + limit
}

spec fn on_line(pans: [Booking], limit: Int, minute: Int) -> Int {
  pans.count(pan => pan.serves(limit, minute))
}

// How many items with this limit have no pan yet for this minute.
spec fn unserved(problem: Problem, served_from: [Minute], limit: Int, minute: Int) -> Int {
  range_list(0, problem.limits.size).count(item => {
    problem.limits[item] == limit and minute < (served_from.get(item) else 0)
  })
}

spec fn serve_the_rest(problem: Problem, pans: [Booking], served_from: [Minute]) -> Bool {
  every limit in problem.limits {
    every minute in problem.opens..problem.closes {
      unserved(problem, served_from, limit, minute) <= on_line(pans, limit, minute)
    }
  }
}

spec fn booked_in(kitchen: Kitchen, pans: [Booking], slot: Int) -> Int {
  pans.count(pan => kitchen.is_in_slot(pan.on, slot))
}

// The kitchen can send these from the slots before `slot`, and `spare` pans in that one.
spec fn fit(kitchen: Kitchen, pans: [Booking], slot: Int, spare: Int) -> Bool {
  0 <= slot <= kitchen.capacity.size
    and (every pan in pans { kitchen.starts <= pan.on < kitchen.starts + 5 * slot + 5 })
    and booked_in(kitchen, pans, slot) <= spare
    and every earlier in 0..slot {
      booked_in(kitchen, pans, earlier) <= kitchen.capacity[earlier]
    }
}

// Some pans would serve all that's left, with none of the `passed_over` limits in this slot.
spec fn can_finish(
  problem: Problem,
  served_from: [Minute],
  slot: Int,
  spare: Int,
  passed_over: [Limit],
) -> Bool {
  opaque

  any supply: Supply {
    finish(problem, supply.pans, served_from, slot, spare, passed_over)
  }
}

spec fn finish(
  problem: Problem,
  pans: [Booking],
  served_from: [Minute],
  slot: Int,
  spare: Int,
  passed_over: [Limit],
) -> Bool {
  serve_the_rest(problem, pans, served_from)
    and fit(problem.kitchen, pans, slot, spare)
    and every pan in pans {
      if problem.kitchen.is_in_slot(pan.on, slot) {
        every limit in passed_over { limit != pan.limit }
      }
    }
}

// Of the pans that serve this limit in this minute, the index of the one that goes on first.
spec fn oldest(pans: [Booking], limit: Int, minute: Int) -> Int {
  claim -1 <= result < pans.size
  claim (result >= 0) == (on_line(pans, limit, minute) > 0)
  claim if result >= 0 { pans[result].serves(limit, minute) }
  claim every pan in pans {
    if pan.serves(limit, minute) { result >= 0 and pans[result].on <= pan.on }
  }

  last = pans.last() else return -1
  best = oldest(pans[..pans.size - 1], limit, minute)
  if last.serves(limit, minute) and (best < 0 or last.on < pans[best].on) {
    pans.size - 1
  } else {
    best
  }
}

proof fn serving_one(
  problem: Problem,
  served_from: [Minute],
  item: Int,
  from: Minute,
  limit: Int,
  minute: Int,
) {
  require served_from.size == problem.limits.size,
    0 <= item < served_from.size,
    from <= served_from[item]
  claim unserved(problem, served_from.with_item_at(item, from), limit, minute)
    == unserved(problem, served_from, limit, minute)
      - Int(problem.limits[item] == limit and from <= minute < served_from[item])
}

// An item that isn't served from opening needs a pan for the minute before it is.
proof fn needs_a_pan(problem: Problem, pans: [Booking], served_from: [Minute], item: Int) {
  require served_from.size == problem.limits.size, 0 <= item < served_from.size
  require problem.opens < served_from[item] <= problem.closes,
    serve_the_rest(problem, pans, served_from)
  claim oldest(pans, problem.limits[item], served_from[item] - 1) >= 0

  prove unserved(problem, served_from, problem.limits[item], served_from[item] - 1) > 0
}

// The oldest such pan can go to that item. Any later minute that it served has a pan to spare,
// since all the others last at least as long.
proof fn taking_oldest(
  problem: Problem,
  pans: [Booking],
  served_from: [Minute],
  item: Int,
  at: Int,
  from: Minute,
) {
  require served_from.size == problem.limits.size, 0 <= item < served_from.size
  require problem.opens < served_from[item] <= problem.closes,
    serve_the_rest(problem, pans, served_from)
  require at == oldest(pans, problem.limits[item], served_from[item] - 1),
    at >= 0,
    from <= pans[at].on
  claim serve_the_rest(problem, pans.without(at), served_from.with_item_at(item, from))

  last = served_from[item] - 1
  prove every limit in problem.limits {
    every minute in problem.opens..problem.closes {
      unserved(problem, served_from.with_item_at(item, from), limit, minute)
        <= on_line(pans.without(at), limit, minute)
    }
  } by {
    serving_one(problem, served_from, item, from, limit, minute)
    if minute > last and pans[at].serves(limit, minute) {
      prove on_line(pans, limit, last) <= on_line(pans, limit, minute)
      serving_one(problem, served_from, item, from, limit, last)
    }
  }
}

spec fn booked_from(kitchen: Kitchen, pans: [Booking], slot: Int) -> Int {
  pans.count(pan => pan.on >= kitchen.starts + 5 * slot)
}

// How many more pans the slots from `slot` to the node's can send.
spec fn room_from(kitchen: Kitchen, node: Node, slot: Int) -> Int {
  decreases node.slot - slot

  if slot > node.slot { return 0 }
  if slot == node.slot { return node.spare }
  (kitchen.capacity.get(slot) else 0) + room_from(kitchen, node, slot + 1)
}

// Some pans would serve all that's left, and leave each run of slots room for the `needed` ones.
spec fn leaves_room(problem: Problem, node: Node, served_from: [Minute], needed: [Int]) -> Bool {
  opaque

  any supply: Supply { leave_room(problem, supply.pans, node, served_from, needed) }
}

spec fn leave_room(
  problem: Problem,
  pans: [Booking],
  node: Node,
  served_from: [Minute],
  needed: [Int],
) -> Bool {
  serve_the_rest(problem, pans, served_from)
    and fit(problem.kitchen, pans, node.slot, node.spare)
    and every slot in 0..needed.size {
      booked_from(problem.kitchen, pans, slot) + needed[slot..].sum()
        <= room_from(problem.kitchen, node, slot)
    }
}

proof fn room_left_by(
  problem: Problem,
  supply: Supply,
  node: Node,
  served_from: [Minute],
  needed: [Int],
) {
  require leave_room(problem, supply.pans, node, served_from, needed)
  claim leaves_room(problem, node, served_from, needed)
}

proof fn fitting_run(kitchen: Kitchen, pans: [Booking], node: Node, slot: Int) {
  require fit(kitchen, pans, node.slot, node.spare), 0 <= slot <= node.slot
  claim booked_from(kitchen, pans, slot) <= room_from(kitchen, node, slot)
  decreases node.slot - slot

  if slot < node.slot { fitting_run(kitchen, pans, node, slot + 1) }
}

proof fn room_at_first(problem: Problem, node: Node, needed: [Int]) {
  require needed.size == node.slot + 1, every pans in needed { pans == 0 }
  claim if can_finish(problem, node.served_from, node.slot, node.spare, node.passed_over) {
    leaves_room(problem, node, node.served_from, needed)
  }

  prove every supply: Supply {
    if finish(problem, supply.pans, node.served_from, node.slot, node.spare, node.passed_over) {
      leaves_room(problem, node, node.served_from, needed)
    }
  } by {
    prove every slot in 0..needed.size {
      booked_from(problem.kitchen, supply.pans, slot) + needed[slot..].sum()
        <= room_from(problem.kitchen, node, slot)
    } by {
      fitting_run(problem.kitchen, supply.pans, node, slot)
    }
  }
}

// An item's next pan goes on at `on` or later, if no slot before `slot` could send it.
proof fn room_after_one(
  problem: Problem,
  node: Node,
  served_from: [Minute],
  needed: [Int],
  item: Int,
  slot: Int,
  on: Int,
) {
  kitchen = problem.kitchen

  require served_from.size == problem.limits.size, 0 <= item < served_from.size
  require problem.opens < served_from[item] <= problem.closes
  require needed.size == node.slot + 1, 0 <= slot <= node.slot < kitchen.capacity.size

  earliest = max(served_from[item] - problem.limits[item], kitchen.starts)

  require on == max(earliest, kitchen.starts + 5 * slot)
  require every closed in (earliest - kitchen.starts) / 5..slot { kitchen.capacity[closed] == 0 }

  claim if leaves_room(problem, node, served_from, needed) {
    on < served_from[item]
      and leaves_room(
        problem,
        node,
        served_from.with_item_at(item, on),
        needed.with_item_at(slot, needed[slot] + 1),
      )
  }

  more = needed.with_item_at(slot, needed[slot] + 1)
  prove every supply: Supply {
    if leave_room(problem, supply.pans, node, served_from, needed) {
      on < served_from[item]
        and leaves_room(problem, node, served_from.with_item_at(item, on), more)
    }
  } by {
    pans = supply.pans
    needs_a_pan(problem, pans, served_from, item)
    at = oldest(pans, problem.limits[item], served_from[item] - 1)
    prove booked_in(kitchen, pans, (pans[at].on - kitchen.starts) / 5) > 0
    taking_oldest(problem, pans, served_from, item, at, on)

    room_left_by(
      problem,
      Supply { pans: pans.without(at) },
      node,
      served_from.with_item_at(item, on),
      more,
    )
  }
}

proof fn room_at_last(problem: Problem, node: Node, served_from: [Minute], needed: [Int]) {
  claim if leaves_room(problem, node, served_from, needed) {
    every slot in 0..needed.size {
      needed[slot..].sum() <= room_from(problem.kitchen, node, slot)
    }
  }
}
