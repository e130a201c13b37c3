import random

fn problem_of(limits: [Limit], opens: Minute, capacity: [Size]) -> Problem {
  Problem(limits, opens, 1000, Kitchen { starts: 0, capacity })
}

test "pans stay for their whole limit where the kitchen has nothing to spare" {
  expect cover(problem_of([10], 2, [1, 0, 1, 0]), Goal { until: 22 }, 0) == :found([[2, 12]])
}

test "a pan is sent early to get over a break, even in a slot that's just sent one" {
  expect cover(problem_of([7], 2, [1, 0, 1]), Goal { until: 16 }, 9) is :impossible
  expect cover(problem_of([7], 2, [2, 0, 1]), Goal { until: 18 }, 9) == :found([[0, 4, 11]])
}

test "nothing is covered after the kitchen's last pan runs out, or before its first" {
  expect cover(problem_of([10], 0, [9]), Goal { until: 14 }, 9) is :found(_)
  expect cover(problem_of([10], 0, [9]), Goal { until: 15 }, 9) is :impossible
  late = Problem([10], 0, 1000, Kitchen { starts: 1, capacity: [9] })
  expect cover(late, Goal { until: each(1, 5) }, 9) is :impossible
}

test "the first items on the menu can be asked to last a minute more than the rest" {
  problem = problem_of([10, 20, 10], 0, [3, 0, 1])
  expect cover(problem, Goal { until: 10, further: 2 }, 9) == :found([[0, 10], [0], [0]])
  expect cover(problem, Goal { until: 10, further: 3 }, 9) is :impossible
}

test "limits of 10, 20 and 20 minutes share one pan a slot, with none left over" {
  expect cover(problem_of([10, 20, 20], 14, [1; 200]), Goal { until: 1000 }, 1000) is :found(_)
}

// These need only 0.88 of a pan in each slot, but the first two leave no slot free.
test "limits of 10, 15 and 100 minutes can't share one pan a slot" {
  problem = problem_of([10, 15, 100], 14, [1; 200])
  expect cover(problem, Goal { until: 300 }, 10_000) is :impossible
  expect cover(problem, Goal { until: 300 }, 1) is :stopped
}

test "items that share a limit can change places, and the search still knows that it's been there" {
  problem = problem_of([20, 30, 20], 10, [1; 20])
  search = Search { problem, goal: Goal { until: 100 }, alike: [[], [], []] }
  node = Node { slot: 7, spare: 0, served_from: [40, 45, 50], passed_over: [], sent_count: 0 }
  expect search.summary(node) == search.summary(Node { ..node, served_from: [50, 45, 40] })
  expect search.summary(node) != search.summary(Node { ..node, served_from: [45, 40, 50] })
}

test "a break that's longer than a limit is seen from hours away, with no choices to try" {
  capacity = List.filled(20, Size(2)) + [0, 0, 0, 0] + List.filled(100, Size(2))
  expect cover(problem_of([20, 30, 45, 60, 90], 14, capacity), Goal { until: 600 }, 0)
    is :impossible
}

// It's minute 2, and each item has a pan on the line.
fn under_way(limits: [Limit], held_until: [Minute], capacity: [Size]) -> Problem {
  require held_until.size == limits.size
  require every item, until in held_until { 2 <= until <= 1000 and until - 2 < limits[item] }

  Problem(limits, 2, 1000, Kitchen { starts: 0, capacity }, earliest: 2, held_until: held_until)
}

test "a pan on the line serves until it's due, and no new one goes on before now" {
  expect cover(under_way([10], [7], []), Goal { until: 7 }, 9) == :found([[]])
  expect cover(under_way([10], [7], []), Goal { until: 8 }, 9) is :impossible
  expect cover(under_way([10], [7], [1]), Goal { until: 8 }, 9) == :found([[2]])
}

test "a run of new pans goes to the item that can wait for it" {
  expect cover(under_way([20, 20], [4, 12], [1, 0, 1]), Goal { until: 22 }, 0)
    == :found([[2], [10]])
  expect cover(under_way([20, 20], [12, 4], [1, 0, 1]), Goal { until: 22 }, 0)
    == :found([[10], [2]])
}

test "an item that has to last a minute more can't borrow another's pan" {
  expect cover(under_way([20, 20], [10, 20], []), Goal { until: 10, further: 1 }, 9) is :impossible
  expect cover(under_way([20, 20], [20, 10], []), Goal { until: 10, further: 1 }, 9) is :found(_)
}

// Three pans are due by minute 9, and two can leave by then.
test "items that share a limit are still alike when their pans are due at different times" {
  held_until = [7, 8, 9] + List.filled_by(20, n => Size(30 + n))
  problem = under_way(List.filled(23, Limit(60)), held_until, [1, 1] + List.filled(60, Size(3)))
  expect cover(problem, Goal { until: 300 }, 1000) is :impossible
}

// The same search, but counting the pans after every step.
fn cover_counting_always(problem: Problem, goal: Goal, max_dead_ends: Size) -> Answer {
  var search = Search { problem, goal, alike: alike_items(problem, goal) }, dead_ends = 0
  served_from = List.filled_by(problem.limits.size, item => Size(goal.until_for(item)))
  slot = problem.kitchen.slots_before(goal.end())
  search.untried.push(Node { slot, spare: 0, served_from, passed_over: [], sent_count: 0 })
  while search.untried.pop() is some(node) {
    if dead_ends > max_dead_ends { return :stopped }
    if search.descend_counting_always(node) is some(starts) { return :found(starts) }
    dead_ends += 1
  }

  :impossible
}

fn Search.descend_counting_always(edit self, take node: Node) -> Starts? {
  @sent.truncate(node.sent_count)
  while node.served_from.any(minute => minute > @problem.opens) {
    if node.spare > 0 and @most_urgent(node) is some(item) {
      kind = kind_of(@problem, @goal, item)
      @untried.push(Node { ..node, passed_over: node.passed_over + [kind] })
      @send(edit node, item, @problem.first_minute(node.slot))
    } else {
      if node.spare > 0 and not node.passed_over.is_empty() { return none }
      if node.slot == 0 { break }
      if not @seen.add(@summary(node)) or not @enter_earlier_slot(edit node) { return none }
    }

    if not @has_enough_pans(node) { return none }
  }

  @hand_over(node)
}

test "skipping counts changes no answer, however soon the search is stopped" {
  set_time_limit(120s)
  var rng = random.new(1), found = 0, stopped = 0
  for _ in 0..500 {
    shared = List.filled_by(3, _ => Limit(15 + rng.below(45)))
    limits = List.filled_by(4 + rng.below(10), _ => shared[rng.below(3)])
    needed = limits.sum(limit => 500 / limit) / 100
    capacity = List.filled_by(40, _ => Size(needed + rng.below(3)))
    problem = if rng.below(2) == 0 {
      problem_of(limits, 30, capacity)
    } else {
      under_way(limits, limits.map(limit => Size(2 + rng.below(limit))), capacity)
    }

    goal = Goal { until: 60 + rng.below(150), further: rng.below(limits.size) }
    for max_dead_ends in [0, 1, 3, 30] {
      answer = cover(problem, goal, max_dead_ends)
      expect answer == cover_counting_always(problem, goal, max_dead_ends)
      if answer is :found(_) { found += 1 }
      if answer is :stopped { stopped += 1 }
    }
  }

  // Each kind of answer has to be common, or the comparison would show little.
  expect found >= 200 and stopped >= 200 and found + stopped <= 1800
}
