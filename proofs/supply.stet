// What it takes for the earlier slots to finish a node's schedule, and why has_enough_pans never
// rejects a node that they could finish.
//
// Items of one kind are alike, so a pan here belongs to a kind and not to an item. Any real
// schedule has, in each minute, as many pans of each kind as there are items that need one. Those
// are new pans, or ones that are `held` on the line already.

part of search

spec data Booking { kind: Int, on: Int }
spec data Supply { pans: List<Booking> }

spec fn Booking.serves(self, kind: Int, minute: Int) -> Bool {
  @kind == kind and @on <= minute < @on + max(kind, -kind)
}

spec fn on_line(pans: [Booking], kind: Int, minute: Int) -> Int {
  pans.count(pan => pan.serves(kind, minute))
}

// How many items of this kind have no pan yet for this minute. Given the minutes until which their
// pans are held, it counts those that are still on the line.
spec fn unserved(
  problem: Problem,
  goal: Goal,
  served_from: [Minute],
  kind: Int,
  minute: Int,
) -> Int {
  range_list(0, problem.limits.size).count(item => {
    kind_of(problem, goal, item) == kind and minute < (served_from.get(item) else 0)
  })
}

spec fn serve_the_rest(
  problem: Problem,
  goal: Goal,
  pans: [Booking],
  served_from: [Minute],
  held: [Minute],
) -> Bool {
  every kind: Kind {
    every minute in problem.opens..problem.closes {
      unserved(problem, goal, served_from, kind, minute)
        <= on_line(pans, kind, minute) + unserved(problem, goal, held, kind, minute)
    }
  }
}

spec fn booked_in(kitchen: Kitchen, pans: [Booking], slot: Int) -> Int {
  pans.count(pan => kitchen.is_in_slot(pan.on, slot))
}

// The kitchen can send these from the slots before `slot`, and `spare` pans in that one.
spec fn fit(problem: Problem, pans: [Booking], slot: Int, spare: Int) -> Bool {
  kitchen = problem.kitchen
  0 <= slot <= kitchen.capacity.size
    and (every pan in pans {
      max(kitchen.starts, problem.earliest) <= pan.on < kitchen.starts + 5 * slot + 5
    })
    and booked_in(kitchen, pans, slot) <= spare
    and every earlier in 0..slot {
      booked_in(kitchen, pans, earlier) <= kitchen.capacity[earlier]
    }
}

// Some pans would serve all that's left, with none of the `passed_over` kinds in this slot.
spec fn can_finish(
  problem: Problem,
  goal: Goal,
  served_from: [Minute],
  slot: Int,
  spare: Int,
  passed_over: [Kind],
) -> Bool {
  opaque

  any supply: Supply {
    finish(problem, goal, supply.pans, served_from, slot, spare, passed_over)
  }
}

spec fn finish(
  problem: Problem,
  goal: Goal,
  pans: [Booking],
  served_from: [Minute],
  slot: Int,
  spare: Int,
  passed_over: [Kind],
) -> Bool {
  serve_the_rest(problem, goal, pans, served_from, problem.held_until)
    and fit(problem, pans, slot, spare)
    and every pan in pans {
      if problem.kitchen.is_in_slot(pan.on, slot) {
        every kind in passed_over { kind != pan.kind }
      }
    }
}

// Of the pans that serve this kind in this minute, the index of the one that goes on first.
spec fn oldest(pans: [Booking], kind: Int, minute: Int) -> Int {
  claim -1 <= result < pans.size
  claim (result >= 0) == (on_line(pans, kind, minute) > 0)
  claim if result >= 0 { pans[result].serves(kind, minute) }
  claim every pan in pans {
    if pan.serves(kind, minute) { result >= 0 and pans[result].on <= pan.on }
  }

  last = pans.last() else return -1
  best = oldest(pans[..pans.size - 1], kind, minute)
  if last.serves(kind, minute) and (best < 0 or last.on < pans[best].on) {
    pans.size - 1
  } else {
    best
  }
}

proof fn serving_one(
  problem: Problem,
  goal: Goal,
  served_from: [Minute],
  item: Int,
  from: Minute,
  kind: Int,
  minute: Int,
) {
  require served_from.size == problem.limits.size, 0 <= item < served_from.size
  claim unserved(problem, goal, served_from.with_item_at(item, from), kind, minute)
    == unserved(problem, goal, served_from, kind, minute)
      + if kind_of(problem, goal, item) == kind {
        Int(minute < from) - Int(minute < served_from[item])
      } else {
        0
      }
}

// An item that isn't served from opening needs a new pan for the minute before it is, unless one is
// held.
proof fn needs_a_pan(
  problem: Problem,
  goal: Goal,
  pans: [Booking],
  served_from: [Minute],
  held: [Minute],
  item: Int,
) {
  require served_from.size == problem.limits.size, 0 <= item < served_from.size
  require problem.opens < served_from[item] <= problem.closes,
    serve_the_rest(problem, goal, pans, served_from, held)
  require unserved(problem, goal, held, kind_of(problem, goal, item), served_from[item] - 1) == 0
  claim oldest(pans, kind_of(problem, goal, item), served_from[item] - 1) >= 0

  prove unserved(problem, goal, served_from, kind_of(problem, goal, item), served_from[item] - 1)
    > 0
}

// The oldest such pan can go to that item. Any later minute that it served has a pan to spare,
// since all the others last at least as long.
proof fn taking_oldest(
  problem: Problem,
  goal: Goal,
  pans: [Booking],
  served_from: [Minute],
  held: [Minute],
  item: Int,
  at: Int,
  from: Minute,
) {
  require served_from.size == problem.limits.size, 0 <= item < served_from.size
  require problem.opens < served_from[item] <= problem.closes,
    serve_the_rest(problem, goal, pans, served_from, held)
  require unserved(problem, goal, held, kind_of(problem, goal, item), served_from[item] - 1) == 0
  require at == oldest(pans, kind_of(problem, goal, item), served_from[item] - 1),
    at >= 0,
    from <= pans[at].on
  claim serve_the_rest(problem, goal, pans.without(at), served_from.with_item_at(item, from), held)

  last = served_from[item] - 1
  prove every kind: Kind {
    every minute in problem.opens..problem.closes {
      unserved(problem, goal, served_from.with_item_at(item, from), kind, minute)
        <= on_line(pans.without(at), kind, minute) + unserved(problem, goal, held, kind, minute)
    }
  } by {
    serving_one(problem, goal, served_from, item, from, kind, minute)
    if minute > last and pans[at].serves(kind, minute) {
      prove on_line(pans, kind, last) <= on_line(pans, kind, minute)
      serving_one(problem, goal, served_from, item, from, kind, last)
    }
  }
}

spec fn booked_from(kitchen: Kitchen, pans: [Booking], slot: Int) -> Int {
  pans.count(pan => pan.on >= kitchen.starts + 5 * slot)
}

// How many more pans the slots from `slot` to the node's can send.
spec fn room_from(kitchen: Kitchen, node: Node, slot: Int) -> Int {
  decreases node.slot - slot

  if slot > node.slot { return 0 }
  if slot == node.slot { return node.spare }
  (kitchen.capacity.get(slot) else 0) + room_from(kitchen, node, slot + 1)
}

// Some pans would serve all that's left, and leave each run of slots room for the `needed` ones.
spec fn leaves_room(
  problem: Problem,
  goal: Goal,
  node: Node,
  served_from: [Minute],
  held: [Minute],
  needed: [Int],
) -> Bool {
  opaque

  any supply: Supply {
    leave_room(problem, goal, supply.pans, node, served_from, held, needed)
  }
}

spec fn leave_room(
  problem: Problem,
  goal: Goal,
  pans: [Booking],
  node: Node,
  served_from: [Minute],
  held: [Minute],
  needed: [Int],
) -> Bool {
  serve_the_rest(problem, goal, pans, served_from, held)
    and fit(problem, pans, node.slot, node.spare)
    and every slot in 0..needed.size {
      booked_from(problem.kitchen, pans, slot) + needed[slot..].sum()
        <= room_from(problem.kitchen, node, slot)
    }
}

proof fn room_left_by(
  problem: Problem,
  goal: Goal,
  supply: Supply,
  node: Node,
  served_from: [Minute],
  held: [Minute],
  needed: [Int],
) {
  require leave_room(problem, goal, supply.pans, node, served_from, held, needed)
  claim leaves_room(problem, goal, node, served_from, held, needed)
}

proof fn fitting_run(problem: Problem, pans: [Booking], node: Node, slot: Int) {
  require fit(problem, pans, node.slot, node.spare), 0 <= slot <= node.slot
  claim booked_from(problem.kitchen, pans, slot) <= room_from(problem.kitchen, node, slot)
  decreases node.slot - slot

  if slot < node.slot { fitting_run(problem, pans, node, slot + 1) }
}

proof fn room_at_first(problem: Problem, goal: Goal, node: Node, needed: [Int]) {
  require needed.size == node.slot + 1, every pans in needed { pans == 0 }
  claim if can_finish(problem, goal, node.served_from, node.slot, node.spare, node.passed_over) {
    leaves_room(problem, goal, node, node.served_from, problem.held_until, needed)
  }

  prove every supply: Supply {
    if finish(
      problem, goal, supply.pans, node.served_from, node.slot, node.spare, node.passed_over,
    ) {
      leaves_room(problem, goal, node, node.served_from, problem.held_until, needed)
    }
  } by {
    prove every slot in 0..needed.size {
      booked_from(problem.kitchen, supply.pans, slot) + needed[slot..].sum()
        <= room_from(problem.kitchen, node, slot)
    } by {
      fitting_run(problem, supply.pans, node, slot)
    }
  }
}

// An item's next pan goes on at `on` or later, if no slot before `slot` could send it.
proof fn room_after_one(
  problem: Problem,
  goal: Goal,
  node: Node,
  served_from: [Minute],
  held: [Minute],
  needed: [Int],
  item: Int,
  slot: Int,
  on: Int,
) {
  kitchen = problem.kitchen

  require served_from.size == problem.limits.size, 0 <= item < served_from.size
  require problem.opens < served_from[item] <= problem.closes
  require needed.size == node.slot + 1, 0 <= slot <= node.slot < kitchen.capacity.size
  require unserved(problem, goal, held, kind_of(problem, goal, item), served_from[item] - 1) == 0

  earliest = max(served_from[item] - problem.limits[item], start_of(problem, 0))

  require on == max(earliest, kitchen.starts + 5 * slot)
  require every closed in (earliest - kitchen.starts) / 5..slot { kitchen.capacity[closed] == 0 }

  claim if leaves_room(problem, goal, node, served_from, held, needed) {
    on < served_from[item]
      and leaves_room(
        problem,
        goal,
        node,
        served_from.with_item_at(item, on),
        held,
        needed.with_item_at(slot, needed[slot] + 1),
      )
  }

  more = needed.with_item_at(slot, needed[slot] + 1)
  prove every supply: Supply {
    if leave_room(problem, goal, supply.pans, node, served_from, held, needed) {
      on < served_from[item]
        and leaves_room(problem, goal, node, served_from.with_item_at(item, on), held, more)
    }
  } by {
    pans = supply.pans
    needs_a_pan(problem, goal, pans, served_from, held, item)
    at = oldest(pans, kind_of(problem, goal, item), served_from[item] - 1)
    prove booked_in(kitchen, pans, (pans[at].on - kitchen.starts) / 5) > 0
    taking_oldest(problem, goal, pans, served_from, held, item, at, on)

    room_left_by(
      problem,
      goal,
      Supply { pans: pans.without(at) },
      node,
      served_from.with_item_at(item, on),
      held,
      more,
    )
  }
}

proof fn room_at_last(
  problem: Problem,
  goal: Goal,
  node: Node,
  served_from: [Minute],
  held: [Minute],
  needed: [Int],
) {
  claim if leaves_room(problem, goal, node, served_from, held, needed) {
    every slot in 0..needed.size {
      needed[slot..].sum() <= room_from(problem.kitchen, node, slot)
    }
  }
}
