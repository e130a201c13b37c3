// The rules in SPEC.md and NOTES.md, checked slowly and one minute at a time. Nothing here calls
// the package.

import chafing { Buffet, Entry, Gap, Kitchen, MenuItem, Plan, Position, Rotation }

// A buffet as its numbers. The dish "0" has limits[0], and so on. Before service, there's no `now`
// and the record is empty.
pub data Case {
  limits: List<Int>,
  opens: Size,
  closes: Size,
  starts: Size,
  capacity: List<Size>,
  grace_minutes: Size = 0,
  now: Size? = none,
  record: List<Entry> = [],
} where now is not none or record.is_empty()

pub fn item(n: Int) -> MenuItem { MenuItem { dish: "{n}", position: "P{n}" } }

pub fn Case.buffet(self) -> Buffet {
  Buffet {
    menu: List.filled_by(@limits.size, item),
    positions: List.filled_by(@limits.size, n => Position { name: "P{n}", method: "burner" }),
    opens: @opens,
    closes: @closes,
    kitchen: Kitchen { starts: @starts, capacity: @capacity },
    grace_minutes: @grace_minutes,
  }
}

pub fn Case.limit_of(self, dish: Str) -> Int? { @limits[try dish.to_int()] }

// Returns the first minute in which a pan may go on.
pub fn Case.earliest(self) -> Size { @now else 0 }

// Returns the limit of a dish's latest recorded pan.
fn Case.recorded_limit(self, n: Int) -> Int {
  given = @record.first_where(entry => entry.item == item(n))?.limit
  if given is some(limit) and limit < @limits[n] { limit } else { @limits[n] }
}

// Returns when a dish's pan that's still on the line went on, and when it can serve no longer.
fn Case.on_line(self, n: Int) -> (Int, Int)? {
  entry = try @record.first_where(entry => entry.item == item(n))
  on = try entry.pans_on.last()
  end = entry.end else return (on, on + @recorded_limit(n))
  if end < @earliest() { none } else { (on, min(on + @recorded_limit(n), end)) }
}

pub fn Case.overdue(self) -> List<MenuItem> {
  dishes = List.filled_by(@limits.size, n => n)
  dishes
    .filter(n => @on_line(n) is some((on, _)) and on + @recorded_limit(n) < @earliest())
    .map(item)
}

// Returns the items that aren't on the menu, and have a pan on the line.
fn Case.dropped(self) -> List<MenuItem> {
  var dropped = List<MenuItem>()
  for entry in @record {
    has_left = entry.item.dish.to_int() is some(n) and n >= @limits.size
    is_off = entry.end is some(end) and end < @earliest()
    if has_left and not is_off and not entry.pans_on.is_empty() { dropped.push(entry.item) }
  }

  dropped
}

// Returns the first minute in which a dish needs a new pan.
fn Case.due(self, n: Int) -> Int { max(max(@opens, @earliest()), @on_line(n)?.1 else 0) }

// Returns how many more pans each slot can send, after the recorded ones.
fn Case.capacity_left(self) -> List<Size> {
  var left = copy @capacity
  for entry in @record {
    for on in entry.pans_on {
      slot = (on - @starts).floor_div(5)
      if left.get(slot) is some(pans) and pans > 0 { left[slot] -= 1 }
    }
  }

  left
}

// Checks all the rules but coverage.
pub fn expect_safe(case: Case, rotations: [Rotation]) {
  expect rotations.size == case.limits.size
  var left = case.capacity_left()
  for n, rotation in rotations {
    expect rotation.item.dish == "{n}"
    if case.on_line(n) is some((on, off)) and off >= case.earliest() {
      expect rotation.pans[0].on == on
    }

    for index, pan in rotation.pans {
      expect 0 < pan.off - pan.on <= case.limits[n]
      expect pan.off <= case.closes + case.grace_minutes
      if index > 0 { expect pan.on == rotation.pans[index - 1].off }
      if pan.on < case.earliest() {
        expect case.on_line(n) is some((on, off))
          and pan.on == on
          and case.earliest() <= pan.off <= off
        continue
      }

      expect pan.on >= case.starts
      slot = (pan.on - case.starts) / 5
      expect left[slot] > 0
      left[slot] -= 1
    }
  }
}

// Returns the first minute of service in which a dish has no pan, and the first such dish.
pub fn first_gap(case: Case, rotations: [Rotation]) -> (Int, Text)? {
  for minute in max(case.opens, case.earliest())..case.closes {
    for rotation in rotations {
      if not rotation.pans.any(pan => pan.on <= minute < pan.off) {
        return (minute, rotation.item.dish)
      }
    }
  }

  none
}

// Checks that a refusal's attempt keeps the other rules, and first fails where the refusal says.
pub fn expect_first_gap(case: Case, gap: Gap) {
  expect_safe(case, gap.attempt)
  expect_grace(case, gap.attempt)
  expect first_gap(case, gap.attempt) == (gap.minute, gap.item.dish)
  expect gap.overdue == case.overdue()
  expect gap.dropped == case.dropped()
}

// Checks that a refusal's sentence, after its gap, names just the pans that have to come off now.
pub fn expect_named(case: Case, sentence: Str) {
  to_pull = case.overdue() + case.dropped()
  after_gap = sentence.cut(';').1 else ""
  for entry in case.record {
    name = " {entry.item.dish} at {entry.item.position}"
    expect after_gap.contains(name) == to_pull.has(entry.item)
  }
}

// Checks that a dish's last pan stays until the grace period ends, or it can serve no longer.
fn expect_grace(case: Case, rotations: [Rotation]) {
  for n, rotation in rotations {
    last = rotation.pans.last() else continue
    minutes_left = case.closes + case.grace_minutes - last.on
    can_serve = if last.on < case.earliest() { case.due(n) - last.on } else { case.limits[n] }
    expect last.off - last.on == min(minutes_left, can_serve)
  }
}

// Checks all the rules for a plan.
pub fn expect_plan(case: Case, plan: Plan) {
  expect_safe(case, plan.rotations)
  expect_grace(case, plan.rotations)
  expect first_gap(case, plan.rotations) is none
  expect not has_needless_pan(case, plan.rotations)
  expect not has_early_pan(case, plan.rotations)
  expect plan.overdue == case.overdue()
}

// Whether some pan could be left out, by keeping the one before it on the line for longer.
pub fn has_needless_pan(case: Case, rotations: [Rotation]) -> Bool {
  for n, rotation in rotations {
    pans = rotation.pans.filter(pan => pan.on >= case.earliest())
    for index, pan in pans {
      needed_until = min(pan.off, case.closes)
      if needed_until <= case.due(n) { return true }
      if index > 0 and needed_until - pans[index - 1].on <= case.limits[n] { return true }
    }
  }

  false
}

// Whether some pan could go on in a later minute, with all the others left as they are.
pub fn has_early_pan(case: Case, rotations: [Rotation]) -> Bool {
  left = case.capacity_left()
  new_pans = rotations.map(rotation => rotation.pans.filter(pan => pan.on >= case.earliest()))
  var sent = Map<Int, Int>()
  for pans in new_pans {
    for pan in pans { sent.increment((pan.on - case.starts) / 5) }
  }

  for n, pans in new_pans {
    var due = case.due(n)
    for pan in pans {
      for minute in pan.on + 1..=due {
        slot = (minute - case.starts) / 5
        is_own_slot = slot == (pan.on - case.starts) / 5
        if is_own_slot or (sent.get(slot) else 0) < (left.get(slot) else 0) { return true }
      }

      due = pan.on + min(case.limits[n], case.closes - pan.on)
    }
  }

  false
}

// How things stand in one possible schedule: when each dish's pan has to come off, and how many
// pans have left in this slot.
type State { off: List<Int>, sent: Int }

// Returns the latest that any schedule's first gap can be, by its minute and then by the menu's
// order, or none if there needn't be one. It tries replacing each dish, and not replacing it, in
// every minute.
pub fn best_gap(case: Case) -> (Int, Text)? {
  left = case.capacity_left()
  var states = Set.of([
    State { off: List.filled_by(case.limits.size, n => case.on_line(n)?.1 else 0), sent: 0 },
  ])
  for minute in case.earliest()..case.closes {
    since = minute - case.starts
    if since % 5 == 0 {
      states = Set.of(states.map(state => State { ..state, sent: 0 }))
    }

    capacity = if since < 0 { 0 } else { left.get(since / 5) else 0 }
    for n, limit in case.limits {
      for state in states.keys() {
        if state.sent < capacity {
          var next = State { ..state, sent: state.sent + 1 }
          next.off[n] = minute + limit
          states.add(next)
        }
      }
    }

    if minute < case.opens { continue }
    unserved = states.filter_map(state => state.off.find_where(off => off <= minute))
    states.retain(state => state.off.all(off => off > minute))
    if states.is_empty() and unserved.max() is some(dish) { return (minute, "{dish}") }
  }

  none
}

pub fn best_reach(case: Case) -> Int { best_gap(case)?.0 else case.closes }
