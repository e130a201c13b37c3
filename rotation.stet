// The pans of one menu item. The holding and handover rules are claims on its type, so they hold
// for every rotation that exists.

import ./buffet { Limit, MenuItem, Minute }

// A pan leaves the kitchen and goes on the line at `on`. It's no longer there in the minute `off`.
pub data Pan { on: Minute, off: Minute }

pub type Rotation {
  pub readonly item: MenuItem,
  pub readonly limit: Limit,
  pub readonly pans: List<Pan>,
}
  // No pan is held past the limit.
  claim every pan in @pans { 0 < pan.off - pan.on <= @limit }

  // A replacement goes on in the very minute that its predecessor comes off.
  claim every index in 1..@pans.size { @pans[index].on == @pans[index - 1].off }

// Puts a pan on at each of the `starts`. It stays until it's replaced, reaches its limit, or
// the line is cleared.
internal fn Rotation.new(
  item: MenuItem,
  limit: Limit,
  starts: [Minute],
  clears: Minute,
) -> Rotation {
  proved require every index in 1..starts.size { 0 < starts[index] - starts[index - 1] <= limit }
  proved require every start in starts { start < clears }
  claim result.item == item and result.limit == limit
  claim result.pans.map(pan => pan.on) == starts
  claim every pan in result.pans { pan.off <= clears }
  claim if result.pans.last() is some(pan) { pan.off == min(pan.on + limit, clears) }
  claim if starts.last() is some(last) {
    every minute in starts[0]..min(last + limit, clears) { result.is_served(minute) }
  }

  var pans = List<Pan>()
  for index, on in starts {
    off = starts.get(index + 1) else (on + min(limit, clears - on))
    pans.push(Pan { on, off })
  }

  Rotation { item, limit, pans }
}

pub spec fn Rotation.is_served(self, minute: Int) -> Bool {
  any pan in @pans { pan.on <= minute < pan.off }
}

// Returns the first minute, from `opens` on, in which no pan is on the line.
internal fn Rotation.runs_out(self, opens: Minute) -> Minute {
  claim result >= opens and not @is_served(result)
  claim every minute in opens..result { @is_served(minute) }

  var until = opens
  for pan in @pans {
    if pan.on <= until < pan.off { until = pan.off }
  }

  until
}
