// Why the rotations have just the new pans that were proposed.

part of planner

// The minutes at which a rotation's new pans go on.
spec fn new_pans(rotation: Rotation, now: Int) -> [Minute] {
  rotation.pans.map(pan => pan.on).filter(on => on >= now)
}

// The rotation's new pans are these starts, and it's served for just as much of service as they
// last. No pan stays after `clears`.
spec fn follows(
  rotation: Rotation,
  problem: Problem,
  index: Int,
  starts: [Minute],
  clears: Int,
) -> Bool {
  0 <= index < problem.limits.size
    and rotation.limit == problem.limits[index]
    and (every pan in rotation.pans {
      pan.off <= clears and (pan.on < problem.earliest or starts.has(pan.on))
    })
    and every minute in problem.opens..problem.closes {
      rotation.is_served(minute) == problem.item_lasts(index, starts, minute + 1)
    }
}

// A pan that was on the line isn't one of the new ones, and doesn't count as sent.
proof fn after_held(rotation: Rotation, held_on: Minute, starts: [Minute], now: Int) {
  require rotation.pans.map(pan => pan.on) == [held_on] + starts
  require held_on < now, every on in starts { on >= now }
  claim new_pans(rotation, now) == starts
  claim every from: Int {
    rules.pans_sent(rotation, from, now) == starts.count(on => from <= on < from + 5)
  }
}
