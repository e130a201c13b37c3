// Why the pans that the search finds are a schedule: every node stands for the end of one.

part of search

// The minutes at which an item's pans go on, earliest first.
spec fn starts_of(sent: [(Size, Minute)], item: Int) -> [Minute] {
  (last_item, on) = sent.last() else return []
  later = starts_of(sent[..sent.size - 1], item)
  if last_item == item { [on] + later } else { later }
}

spec fn sent_in(problem: Problem, sent: [(Size, Minute)], slot: Int) -> Int {
  sent.count(pan => problem.kitchen.is_in_slot(pan.1, slot))
}

// The first minute of a slot in which a pan may go on.
spec fn start_of(problem: Problem, slot: Int) -> Int {
  max(problem.kitchen.starts + 5 * slot, problem.earliest)
}

// These starts keep an item on the line for from..until.
spec fn is_chain(problem: Problem, limit: Int, starts: [Minute], from: Int, until: Int) -> Bool {
  from <= until
    and are_spaced(starts, limit)
    and (every on in starts { problem.can_put_on(on) and on < until })
    and if starts.last() is some(on) {
      starts[0] == from and on + limit >= until
    } else {
      from == until
    }
}

// The pans that were sent serve each item from when the node says, and fit the kitchen.
spec fn is_path(problem: Problem, goal: Goal, node: Node, sent: [(Size, Minute)]) -> Bool {
  kitchen = problem.kitchen
  problem.opens < goal.end() <= problem.closes
    and node.sent_count == sent.size
    and node.served_from.size == problem.limits.size
    and node.slot <= kitchen.capacity.size
    and (node.slot == 0 or kitchen.starts + 5 * (node.slot - 1) < goal.end())
    and (node.spare == 0
      or (node.slot < kitchen.capacity.size and kitchen.starts + 5 * node.slot < goal.end()))
    and (every pan in sent { pan.0 < problem.limits.size })
    and (every item, limit in problem.limits {
      is_chain(problem, limit, starts_of(sent, item), node.served_from[item], goal.until_for(item))
    })
    and every slot, capacity in kitchen.capacity {
      sent_in(problem, sent, slot)
        <= if slot < node.slot {
          0
        } else if slot == node.slot {
          capacity - node.spare
        } else {
          capacity
        }
    }
}

// The item needs no more pans, or its next could leave in an earlier slot.
spec fn can_wait(problem: Problem, node: Node, item: Int) -> Bool {
  0 <= item < min(node.served_from.size, problem.limits.size)
    and (node.served_from[item] <= problem.opens
      or node.served_from[item] - problem.limits[item] < start_of(problem, node.slot))
}

// The node's slot is one of the kitchen's, and has sent each pan that couldn't be any earlier.
spec fn is_entered(problem: Problem, goal: Goal, node: Node) -> Bool {
  node.slot < problem.kitchen.capacity.size
    and problem.kitchen.starts + 5 * node.slot < goal.end()
    and every item in 0..problem.limits.size { can_wait(problem, node, item) }
}

// A descent can start from this node.
spec fn is_resumable(problem: Problem, goal: Goal, node: Node, sent: [(Size, Minute)]) -> Bool {
  is_path(problem, goal, node, sent) and (node.spare == 0 or is_entered(problem, goal, node))
}

// Each untried node's pans are at the start of `sent`, and so are within the next node's.
spec fn Search.has_resumable_branches(self, sent_count: Int) -> Bool {
  every index, node in @untried {
    node.sent_count <= min(sent_count, @sent.size)
      and is_resumable(@problem, @goal, node, @sent[..node.sent_count])
      and every earlier in 0..index { @untried[earlier].sent_count <= node.sent_count }
  }
}
