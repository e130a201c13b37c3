// Counts the pans that a node still needs, so that the search can give up early on one that's
// short.
//
// A count takes a pass over the whole of service, so a descent only makes one each time that it has
// grown by a quarter. Every node after one that's short is short too, so a skipped count only makes
// a dead end show later. The answers are those of a search that counts after every step.

part of search

// How a descent is spacing its counts, by how many pans have been sent.
type Pace { began_at: Size = 0, next_count_at: Int = 0, has_skipped: Bool = false }

fn Pace.starting_at(sent: Size) -> Pace { Pace { began_at: sent, next_count_at: sent } }

// After a step of a descent, counts the pans if it's time to. Returns false if they're short.
fn Search.passes_paced_count(self, edit node: Node) -> Bool {
  proved require is_entered(@problem, @goal, node) and node.served_from.size == @problem.limits.size
  proved require every minute in node.served_from { minute <= @problem.closes }
  claim node == Node { ..old node, pace: node.pace }
  claim if can_finish(@problem, @goal, node.served_from, node.slot, node.spare, node.passed_over) {
    result
  }

  node.pace.has_skipped = @sent.size < node.pace.next_count_at
  if node.pace.has_skipped { return true }
  node.pace.next_count_at = @sent.size + (@sent.size - node.pace.began_at) / 4
  @has_enough_pans(node)
}

// Before a saved choice is tried, makes the count that it skipped. If that's short, the choice
// wouldn't otherwise have been saved, so it mustn't use up one of the search's dead ends.
fn Search.passes_skipped_count(self, node: Node) -> Bool {
  proved require node.spare == 0 or is_entered(@problem, @goal, node)
  proved require node.served_from.size == @problem.limits.size
  proved require every minute in node.served_from { minute <= @problem.closes }

  // Every untried node but the search's first is a choice of what to do with a spare pan.
  is_choice = node.spare > 0
  if is_choice and node.pace.has_skipped { @has_enough_pans(node) } else { true }
}

// Returns false if some run of slots, back from this one, would have to send more pans than it can
// even if every pan stayed for as long as its limit and the kitchen's breaks allow.
fn Search.has_enough_pans(self, node: Node) -> Bool {
  spec is_possible =
    can_finish(@problem, @goal, node.served_from, node.slot, node.spare, node.passed_over)

  proved require is_entered(@problem, @goal, node) and node.served_from.size == @problem.limits.size
  proved require every minute in node.served_from { minute <= @problem.closes }
  claim if is_possible { result }

  kitchen = @problem.kitchen
  first = @problem.first_minute(0)
  var needed = List.filled(node.slot + 1, 0), unused = copy @problem.held_until

  // This is what `served_from` would be, if the pans that have been counted were sent.
  spec var counted_from = node.served_from
  proof room_at_first(@problem, @goal, node, needed)
  for item, limit in @problem.limits {
    invariant needed.size == node.slot + 1 and every pans in needed { 0 <= pans <= 5 * item }
    invariant every later in item..counted_from.size {
      counted_from[later] == node.served_from[later]
    }

    invariant if is_possible {
      leaves_room(@problem, @goal, node, counted_from, unused, needed)
    }

    var minute = node.served_from[item]
    while minute > max(@problem.opens, kitchen.starts) {
      invariant needed.size == node.slot + 1 and minute <= node.served_from[item]
      invariant counted_from.size == node.served_from.size and counted_from[item] == minute

      // An item's pans all go on in different minutes.
      invariant every slot, pans in needed {
        0 <= pans <= 5 * item + (kitchen.starts + 5 * slot + 5 - minute).clamp(0, 5)
      }

      decreases minute

      if not unused.is_empty()
          and minute - limit < @problem.earliest
          and @shortest_held(unused, item, minute) is some(other) {
        proof room_after_held(@problem, @goal, node, counted_from, unused, needed, item, other)
        spec counted_from = counted_from.with_item_at(item, @problem.opens)
        unused[other] = @problem.opens
        break
      }

      proof outlasting_held(@problem, @goal, unused, item, minute)
      earliest = max(minute - limit, first)
      var slot = kitchen.slot_of(earliest)
      while slot < node.slot and kitchen.capacity[slot] == 0 { slot += 1 }
      on = max(earliest, kitchen.first_minute(slot))
      proof room_after_one(@problem, @goal, node, counted_from, unused, needed, item, slot, on)
      if on >= minute { return false }
      needed[slot] += 1
      spec counted_from = counted_from.with_item_at(item, on)
      minute = on
    }
  }

  proof room_at_last(@problem, @goal, node, counted_from, unused, needed)
  var surplus: i128 = 0
  for slot, pans in reverse needed {
    invariant surplus == room_from(kitchen, node, slot) - needed[slot..].sum()

    surplus += (if slot == node.slot { node.spare } else { kitchen.capacity[slot] }) - pans
    if surplus < 0 { return false }
  }

  true
}
