// What tidying keeps true, and the two counts that show that it ends.

part of schedule

// `spare` is what these starts leave of each slot's capacity.
spec fn is_left_over(problem: Problem, spare: [Size], starts: [List<Minute>]) -> Bool {
  spare.size == problem.kitchen.capacity.size and every slot, capacity in problem.kitchen.capacity {
    problem.kitchen.total_load(starts, slot) + spare[slot] == capacity
  }
}

// How many items run out before `until`.
spec fn count_short(problem: Problem, starts: [List<Minute>], until: Int) -> Int {
  opaque

  claim result >= 0

  range_list(0, starts.size).count(item => not problem.item_lasts(item, starts[item], until))
}

spec fn count_pans(starts: [List<Minute>]) -> Int {
  opaque

  claim result >= 0

  starts.sum(item_starts => item_starts.size)
}

proof fn replacing_one(
  problem: Problem,
  starts: Starts,
  item: Int,
  best: List<Minute>,
  until: Int,
) {
  require 0 <= item < starts.size
  claim count_pans(starts.with_item_at(item, best))
    == count_pans(starts) - starts[item].size + best.size
  claim count_short(problem, starts.with_item_at(item, best), until)
    == count_short(problem, starts, until)
      + Int(problem.item_lasts(item, starts[item], until))
      - Int(problem.item_lasts(item, best, until))
}
