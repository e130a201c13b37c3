// Decides whether any schedule keeps the menu on the line up to a given minute.
//
// No fast method is known for every case (it's a form of pinwheel scheduling), so this is a
// depth-first search. It goes backward in time, because it's asked about minutes where an earlier
// attempt failed. Starting there finds a hopeless case before making any choices in the easy hours.
//
// A pan that goes on earlier covers more of what's left, and an extra pan never hurts. So each slot
// sends the pans that can't be any earlier, and then spends all its spare capacity in its first
// minute. The only choice is which items get those extra pans.
//
// During service, items that are otherwise alike differ in the pans that they have on the line.
// Telling them apart would multiply the choices, so those pans are pooled: the search builds each
// item's run of new pans, and `hand_over` then moves each run to an item that can wait for it.

part counting
part proofs/search_path, proofs/supply, proofs/steps, proofs/held, proofs/complete

import ./buffet { Kitchen, Limit, Minute }
import ./problem { Goal, Problem, Starts, are_spaced }

pub type Answer = found(Starts) | impossible | stopped

// Items of one kind can change places. A kind is their limit, or its negative for those that are
// set apart, which keeps a summary as small as it can be.
type Kind = Int

// During service, an item that has to last a minute more can't take another's run of pans.
fn kind_of(problem: Problem, goal: Goal, item: Size) -> Kind {
  proved require item < problem.limits.size

  is_set_apart = item < goal.further and not problem.held_until.is_empty()
  if is_set_apart { -problem.limits[item] } else { problem.limits[item] }
}

// A partial schedule, in which all the slots after `slot` are settled.
type Node {
  slot: Size,
  spare: Size,
  // For each item, when its earliest pan so far goes on. It's covered from then on.
  served_from: List<Minute>,
  // Items of these kinds get no more extra pans in this slot.
  passed_over: List<Kind>,
  // How many of the search's `sent` belong to this node.
  sent_count: Size,
  pace: Pace = Pace {},
}

type Search {
  problem: read Problem,
  goal: Goal,
  // For each item during service, all those of its kind, in the order that their pans are due.
  alike: List<List<Size>>,
  // The pans on the path to the current node, latest first.
  sent: List<(Size, Minute)> = [],
  untried: List<Node> = [],
  seen: Set<(Size, List<(Kind, Minute)>)> = Set(),
}
  claim are_alike(@problem, @goal, @alike)

// Looks for starts that meet the goal. It stops after more than `max_dead_ends`.
pub fn cover(problem: Problem, goal: Goal, max_dead_ends: Size) -> Answer {
  require problem.opens < goal.end() <= problem.closes
  claim if result is :found(starts) { problem.allows(starts) and problem.meets(starts, goal) }
  claim if result is :impossible { not problem.can_last(goal.until, goal.further) }

  var search = Search { problem, goal, alike: alike_items(problem, goal) }, dead_ends = 0
  search.untried.push(Node {
    slot: problem.kitchen.slots_before(goal.end()),
    spare: 0,
    served_from: List.filled_by(problem.limits.size, item => goal.until_for(item)),
    passed_over: [],
    sent_count: 0,
  })

  proof starting(problem, goal, search.untried[0])
  while search.untried.pop() is some(node) {
    spec lowest = lowest_rank(problem, goal, search.untried)

    // If there's a schedule, a node that leads to one is still untried.
    invariant if problem.can_last(goal.until, goal.further) {
      lowest <= problem.kitchen.capacity.size
    }

    // Dropping a node that's been seen can't lose the last such node.
    invariant search.has_seen_only_above(lowest)

    // Each untried node is the end of a real schedule.
    invariant search.has_resumable_branches(search.sent.size)
    invariant search.problem == problem and search.goal == goal

    if not search.passes_skipped_count(node) { continue }
    if dead_ends > max_dead_ends { return :stopped }
    if search.descend(node) is some(starts) { return :found(starts) }
    dead_ends += 1
  }

  :impossible
}

// Takes the likeliest choice each time, and saves the other. Returns the starts that this leads to.
fn Search.descend(edit self, take node: Node) -> Starts? {
  spec lowest =
    min(lowest_rank(old @problem, old @goal, old @untried), rank(old @problem, old @goal, old node))

  proved require @has_seen_only_above(
    min(lowest_rank(@problem, @goal, @untried), rank(@problem, @goal, node))
  )
  proved require node.sent_count <= @sent.size and @has_resumable_branches(node.sent_count)
  proved require is_resumable(@problem, @goal, node, @sent[..node.sent_count])
  claim @problem == old @problem and @goal == old @goal
  claim @has_resumable_branches(@sent.size)
  claim if result is some(starts) { @problem.allows(starts) and @problem.meets(starts, @goal) }
  claim if result is none {
    lowest_rank(@problem, @goal, @untried) <= lowest
      and @has_seen_only_above(lowest_rank(@problem, @goal, @untried))
  }

  @sent.truncate(node.sent_count)
  node.pace = Pace.starting_at(@sent.size)
  while node.served_from.any(minute => minute > @problem.opens) {
    invariant is_resumable(@problem, @goal, node, @sent)
    invariant @has_resumable_branches(@sent.size)
    invariant min(lowest_rank(@problem, @goal, @untried), rank(@problem, @goal, node)) <= lowest
    invariant @has_seen_only_above(
      min(lowest_rank(@problem, @goal, @untried), rank(@problem, @goal, node))
    )
    decreases (node.slot, node.spare)

    if node.spare > 0 and @most_urgent(node) is some(item) {
      proof sending_or_not(@problem, @goal, node, item, @problem.first_minute(node.slot))
      proof worth_of_extra(@problem, @goal, node, item, @problem.first_minute(node.slot))

      // Of the items of one kind, it's always best to serve the most urgent. So the other choice is
      // to pass over them all.
      kind = kind_of(@problem, @goal, item)
      @untried.push(Node { ..node, passed_over: node.passed_over + [kind] })
      @send(edit node, item, @problem.first_minute(node.slot))
    } else {
      proof settling(@problem, @goal, node)

      // A branch that left no capacity unused has already been tried, and was at least as good.
      if node.spare > 0 and not node.passed_over.is_empty() { return none }
      if node.slot == 0 { break }
      if not @seen.add(@summary(node)) or not @enter_earlier_slot(edit node) { return none }
    }

    if not @passes_paced_count(edit node) { return none }
  }

  proof running_out_of_slots(@problem, @goal, node.served_from)
  @hand_over(node)
}

// Moves each run of pans that begins after opening to an item of its kind whose pan on the line
// lasts until then. Returns none if there aren't enough of those.
fn Search.hand_over(self, node: Node) -> Starts? {
  spec is_possible = are_enough(@problem, @goal, node.served_from, @problem.held_until)
    or every minute in node.served_from { minute <= @problem.opens }

  proved require is_path(@problem, @goal, node, @sent)
  claim if result is some(starts) { @problem.allows(starts) and @problem.meets(starts, @goal) }
  claim if is_possible { result is not none }

  var starts = @starts(node), served_from = copy node.served_from, unused = copy @problem.held_until
  for moved in 0..@problem.limits.size {
    invariant served_from.count(minute => minute > @problem.opens) <= @problem.limits.size - moved
    invariant every each, run in starts {
      is_run(@problem, @goal, each, run, latest_start(@problem, served_from, unused, each))
    }

    invariant every slot, capacity in @problem.kitchen.capacity {
      @problem.kitchen.total_load(starts, slot) <= capacity
    }

    invariant if is_possible { are_enough(@problem, @goal, served_from, unused) }

    item = served_from.find_where(minute => minute > @problem.opens) else break
    proof finding_held(@problem, @goal, served_from, unused, item)
    other = try @shortest_held(unused, item, served_from[item])
    proof changing_runs(@problem, @goal, served_from, unused, item, other)
    starts.swap(item, other)
    served_from[item] = served_from[other]
    served_from[other] = @problem.opens
    unused[other] = @problem.opens
  }

  starts
}

// Of the items of this one's kind whose pan is unused and lasts until `minute`, returns the one
// whose pan comes off first. That leaves the others for runs that begin later.
fn Search.shortest_held(self, unused: [Minute], item: Size, minute: Minute) -> Size? {
  proved require item < @problem.limits.size
    and minute > @problem.opens
    and are_unused(@problem, unused)
  claim if result is some(other) { is_shortest(@problem, @goal, unused, item, minute, other) }
  claim if result is none {
    unserved(@problem, @goal, unused, kind_of(@problem, @goal, item), minute - 1) == 0
  }

  prove is_kind(@problem, @goal, item, @alike[item])
  @alike[item].first_where(other => unused[other] >= minute)
}

fn alike_items(problem: Problem, goal: Goal) -> List<List<Size>> {
  claim are_alike(problem, goal, result)

  items = List.filled_by(problem.held_until.size, item => Size(item))
  by_due = items.sorted_by(item => problem.held_until[item])
  prove every other in 0..problem.held_until.size { by_due.has(other) }

  // Each filter below keeps this order.
  prove are_by_due(problem, by_due)

  // With `kind_of` in the filter, the proof of its order is too long for a caller's release.
  kinds = List.filled_by(problem.limits.size, item => kind_of(problem, goal, item))
  var alike = List<List<Size>>()
  for item in 0..problem.limits.size {
    invariant alike.size == item
      and every done, others in alike { is_kind(problem, goal, done, others) }

    kind = kinds[item]
    others = by_due.filter(other => kinds.get(other) == kind)
    prove every other in by_due {
      if kind_of(problem, goal, other) == kind { others.has(other) }
    }

    alike.push(others)
  }

  alike
}

// Returns the item to give an extra pan in this slot, if any could use one. That's the one whose
// pan would be used for the largest share of its limit.
fn Search.most_urgent(self, node: Node) -> Size? {
  proved require node.served_from.size == @problem.limits.size
  proved require @problem.kitchen.starts + 5 * node.slot < @goal.end()
  claim if result is some(item) { is_most_urgent(@problem, @goal, node, item) }
  claim if result is none {
    every item in 0..@problem.limits.size { not wants_extra(@problem, @goal, node, item) }
  }

  now = @problem.first_minute(node.slot)
  var best: Size? = none, best_used: i128 = 0, best_limit: i128 = 1
  for item, limit in @problem.limits {
    invariant if best is some(chosen) {
      chosen < item
        and wants_extra(@problem, @goal, node, chosen)
        and best_used == node.served_from[chosen] - now
        and best_limit == @problem.limits[chosen]
    } else {
      best_used == 0 and best_limit == 1
    }

    invariant every other in 0..item {
      if wants_extra(@problem, @goal, node, other) {
        (node.served_from[other] - now) * best_limit <= best_used * @problem.limits[other]
      }
    }

    if node.served_from[item] <= @problem.opens { continue }
    used = i128(node.served_from[item] - now)
    if used * best_limit > best_used * limit
        and not node.passed_over.has(kind_of(@problem, @goal, item)) {
      best = item
      best_used = used
      best_limit = limit
    }
  }

  best
}

// Moves back a slot, and sends the pans that can't go any earlier. Returns false if they don't fit.
fn Search.enter_earlier_slot(edit self, edit node: Node) -> Bool {
  spec is_possible = can_finish(old @problem, old @goal, old node.served_from, old node.slot, 0, [])

  proved require is_resumable(@problem, @goal, node, @sent)
  proved require node.slot > 0
  claim @problem == old @problem and @goal == old @goal and @untried == old @untried
  claim identical(@seen, old @seen)
  claim (old @sent).is_prefix_of(@sent)
  claim if result {
    is_path(@problem, @goal, node, @sent) and is_entered(@problem, @goal, node)
  }

  claim if result {
    node.slot == old node.slot - 1 and node.passed_over.is_empty()
  }

  claim if is_possible {
    result and can_finish(@problem, @goal, node.served_from, node.slot, node.spare, [])
  }

  node.slot -= 1
  node.spare = @problem.kitchen.capacity[node.slot]
  node.passed_over.clear()

  for item, limit in @problem.limits {
    invariant if is_possible {
      can_finish(@problem, @goal, node.served_from, node.slot, node.spare, [])
    }

    while node.served_from[item] > @problem.opens {
      // The items before this one have sent all that they must in this slot.
      invariant every earlier in 0..item { can_wait(@problem, node, earlier) }
      decreases node.spare

      on = node.served_from[item] - limit
      if on < @problem.first_minute(node.slot) { break }
      proof sending_forced(@problem, @goal, node, item, on)
      if on > @problem.kitchen.last_minute(node.slot) or node.spare == 0 { return false }
      @send(edit node, item, on)
    }
  }

  true
}

fn Search.send(edit self, edit node: Node, item: Size, on: Minute) {
  proved require is_path(@problem, @goal, node, @sent) and node.spare > 0
  proved require item < @problem.limits.size and @problem.kitchen.is_in_slot(on, node.slot)
  proved require 0 < node.served_from[item] - on <= @problem.limits[item]
  proved require on >= @problem.earliest
  claim is_path(@problem, @goal, node, @sent)
  claim @problem == old @problem and @goal == old @goal and @untried == old @untried
  claim @sent == old @sent + [(item, on)]
  claim node.slot == old node.slot and node.spare == old node.spare - 1
  claim node.passed_over == old node.passed_over
  claim node.served_from == (old node.served_from).with_item_at(item, on)

  node.spare -= 1
  node.served_from[item] = on
  @sent.push((item, on))
  node.sent_count = @sent.size
}

// All that matters about a node whose slot is settled. Items of one kind are alike.
fn Search.summary(self, node: Node) -> (Size, List<(Kind, Minute)>) {
  proved require node.served_from.size == @problem.limits.size
  claim result.0 == node.slot
  claim can_finish_summary(@problem, @goal, node.slot, result.1)
    == can_finish(@problem, @goal, node.served_from, node.slot, 0, [])

  var items = List<(Kind, Minute)>()
  for item in 0..@problem.limits.size {
    invariant every each: Kind {
      every minute in @problem.opens..@problem.closes {
        unserved_of(items, each, minute) == range_list(0, item).count(
          done => kind_of(@problem, @goal, done) == each
            and minute < (node.served_from.get(done) else 0)
        )
      }
    }

    if node.served_from[item] > @problem.opens {
      items.push((kind_of(@problem, @goal, item), node.served_from[item]))
    }
  }

  items.sort()
  proof summarizing(@problem, @goal, items, node.served_from, node.slot)
  (node.slot, items)
}

// Returns each item's run of pans on the path to a node, which only the claims read.
fn Search.starts(self, _node: Node) -> Starts {
  proved require is_path(@problem, @goal, _node, @sent)
  claim result.size == @problem.limits.size
  claim every item, run in result { is_run(@problem, @goal, item, run, _node.served_from[item]) }
  claim every slot, capacity in @problem.kitchen.capacity {
    @problem.kitchen.total_load(result, slot) <= capacity
  }

  var starts: Starts = List.filled(@problem.limits.size, [])
  for at, (item, on) in reverse @sent {
    invariant every each, found in starts {
      found + starts_of(@sent[..at], each) == starts_of(@sent, each)
    }

    invariant every slot in 0..@problem.kitchen.capacity.size {
      @problem.kitchen.total_load(starts, slot) == sent_in(@problem, @sent[at..], slot)
    }

    starts[item].push(on)
  }

  starts
}
