// SPEC.md's rules, checked slowly and one minute at a time. Nothing here calls the package.

import chafing { Buffet, Kitchen, MenuItem, Position, Rotation }

// A buffet as its numbers. The dish "0" has limits[0], and so on.
pub data Case { limits: List<Int>, opens: Size, closes: Size, starts: Size, capacity: List<Size> }

pub fn Case.buffet(self) -> Buffet {
  Buffet {
    menu: List.filled_by(@limits.size, n => MenuItem { dish: "{n}", position: "P{n}" }),
    positions: List.filled_by(@limits.size, n => Position { name: "P{n}", method: "burner" }),
    opens: @opens,
    closes: @closes,
    kitchen: Kitchen { starts: @starts, capacity: @capacity },
  }
}

pub fn Case.limit_of(self, dish: Str) -> Int? { @limits[try dish.to_int()] }

// Checks all the rules but coverage.
pub fn expect_safe(case: Case, rotations: [Rotation]) {
  expect rotations.size == case.limits.size
  var left = copy case.capacity
  for n, rotation in rotations {
    expect rotation.item.dish == "{n}"
    for index, pan in rotation.pans {
      expect 0 < pan.off - pan.on <= case.limits[n]
      expect pan.off <= case.closes
      if index > 0 { expect pan.on == rotation.pans[index - 1].off }
      expect pan.on >= case.starts
      slot = (pan.on - case.starts) / 5
      expect left[slot] > 0
      left[slot] -= 1
    }
  }
}

// Returns the first minute of service in which a dish has no pan, and the first such dish.
pub fn first_gap(case: Case, rotations: [Rotation]) -> (Int, Text)? {
  for minute in case.opens..case.closes {
    for rotation in rotations {
      if not rotation.pans.any(pan => pan.on <= minute < pan.off) {
        return (minute, rotation.item.dish)
      }
    }
  }

  none
}
