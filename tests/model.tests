// SPEC.md's rules, checked slowly and one minute at a time. Nothing here calls the package.

import chafing { Buffet, Gap, Kitchen, MenuItem, Position, Rotation }

// A buffet as its numbers. The dish "0" has limits[0], and so on.
pub data Case { limits: List<Int>, opens: Size, closes: Size, starts: Size, capacity: List<Size> }

pub fn Case.buffet(self) -> Buffet {
  Buffet {
    menu: List.filled_by(@limits.size, n => MenuItem { dish: "{n}", position: "P{n}" }),
    positions: List.filled_by(@limits.size, n => Position { name: "P{n}", method: "burner" }),
    opens: @opens,
    closes: @closes,
    kitchen: Kitchen { starts: @starts, capacity: @capacity },
  }
}

pub fn Case.limit_of(self, dish: Str) -> Int? { @limits[try dish.to_int()] }

// Checks all the rules but coverage.
pub fn expect_safe(case: Case, rotations: [Rotation]) {
  expect rotations.size == case.limits.size
  var left = copy case.capacity
  for n, rotation in rotations {
    expect rotation.item.dish == "{n}"
    for index, pan in rotation.pans {
      expect 0 < pan.off - pan.on <= case.limits[n]
      expect pan.off <= case.closes
      if index > 0 { expect pan.on == rotation.pans[index - 1].off }
      expect pan.on >= case.starts
      slot = (pan.on - case.starts) / 5
      expect left[slot] > 0
      left[slot] -= 1
    }
  }
}

// Returns the first minute of service in which a dish has no pan, and the first such dish.
pub fn first_gap(case: Case, rotations: [Rotation]) -> (Int, Text)? {
  for minute in case.opens..case.closes {
    for rotation in rotations {
      if not rotation.pans.any(pan => pan.on <= minute < pan.off) {
        return (minute, rotation.item.dish)
      }
    }
  }

  none
}

// Checks that a refusal's attempt keeps the other rules, and first fails where the refusal says.
pub fn expect_first_gap(case: Case, gap: Gap) {
  expect_safe(case, gap.attempt)
  expect first_gap(case, gap.attempt) == (gap.minute, gap.item.dish)
}

// Whether some pan could be left out, by keeping the one before it on the line for longer.
pub fn has_needless_pan(case: Case, rotations: [Rotation]) -> Bool {
  for n, rotation in rotations {
    for index, pan in rotation.pans {
      if pan.off <= case.opens { return true }
      if index > 0 and pan.off - rotation.pans[index - 1].on <= case.limits[n] { return true }
    }
  }

  false
}

// Whether some pan could go on in a later minute, with all the others left as they are.
pub fn has_early_pan(case: Case, rotations: [Rotation]) -> Bool {
  var sent = Map<Int, Int>()
  for rotation in rotations {
    for pan in rotation.pans { sent.increment((pan.on - case.starts) / 5) }
  }

  for n, rotation in rotations {
    var due = case.opens
    for pan in rotation.pans {
      for minute in pan.on + 1..=due {
        slot = (minute - case.starts) / 5
        is_own_slot = slot == (pan.on - case.starts) / 5
        if is_own_slot or (sent.get(slot) else 0) < (case.capacity.get(slot) else 0) { return true }
      }

      due = pan.on + min(case.limits[n], case.closes - pan.on)
    }
  }

  false
}

// How things stand in one possible schedule: when each dish's pan has to come off, and how many
// pans have left in this slot.
type State { off: List<Int>, sent: Int }

// Returns the latest that any schedule's first gap can be, by its minute and then by the menu's
// order, or none if there needn't be one. It tries replacing each dish, and not replacing it, in
// every minute.
pub fn best_gap(case: Case) -> (Int, Text)? {
  var states = Set.of([State { off: List.filled(case.limits.size, 0), sent: 0 }])
  for minute in 0..case.closes {
    since = minute - case.starts
    if since % 5 == 0 {
      states = Set.of(states.map(state => State { ..state, sent: 0 }))
    }

    capacity = if since < 0 { 0 } else { case.capacity.get(since / 5) else 0 }
    for n, limit in case.limits {
      for state in states.keys() {
        if state.sent < capacity {
          var next = State { ..state, sent: state.sent + 1 }
          next.off[n] = minute + limit
          states.add(next)
        }
      }
    }

    if minute < case.opens { continue }
    unserved = states.filter_map(state => state.off.find_where(off => off <= minute))
    states.retain(state => state.off.all(off => off > minute))
    if states.is_empty() and unserved.max() is some(dish) { return (minute, "{dish}") }
  }

  none
}

pub fn best_reach(case: Case) -> Int { best_gap(case)?.0 else case.closes }
