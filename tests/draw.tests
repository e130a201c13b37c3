// Helpers that draw random cases. A "buffet" is before service, and a "midway" has a record.

import chafing { Entry }
import random
import ./model { Case }

// Up to three dishes, for up to 50 minutes. The kitchen may start late, stop early or take breaks.
pub fn small_buffet(edit rng: random.Rng) -> Case {
  var limits = List<Int>(), capacity = List<Size>()
  for _ in 0..=rng.below(3) { limits.push(1 + rng.below(24)) }
  for _ in 0..6 + rng.below(9) { capacity.push([0, 1, 1, 1, 1, 2, 2, 4][rng.below(8)]) }
  opens = 3 + rng.below(15)
  Case { limits, opens, closes: opens + 1 + rng.below(50), starts: rng.below(5), capacity }
}

// Three or four dishes share about one pan a slot, so most choices matter.
pub fn stretched_buffet(edit rng: random.Rng) -> Case {
  var limits = List<Int>(), capacity: List<Size> = [2, 2]
  for _ in 0..3 + rng.below(2) { limits.push([8, 10, 12, 13, 15, 15, 17, 20][rng.below(8)]) }
  for _ in 0..9 { capacity.push([0, 1, 1, 1, 1, 1, 2, 2][rng.below(8)]) }
  Case { limits, opens: 5 + rng.below(5), closes: 35 + rng.below(20), starts: 0, capacity }
}

// Adds a record in which pans may be late, empty, overdue or beyond capacity, a dish may have had
// none, an entry may give a limit, and two dishes may have left the menu.
pub fn with_messy_record(case: Case, edit rng: random.Rng) -> Case {
  now = case.opens + rng.below(case.closes - case.opens)
  var record = List<Entry>()
  for n in 0..case.limits.size + 2 {
    if rng.below(6) == 0 { continue }
    longest_wait = (case.limits.get(n) else 20) + 4
    var entry = Entry { item: model.item(n), pans_on: [] }, on = now
    for _ in 0..[0, 1, 1, 2, 2, 3][rng.below(6)] {
      on -= 1 + rng.below(longest_wait)
      if on >= 0 { entry.pans_on.insert(0, on) }
    }

    if entry.pans_on.last() is some(latest) and rng.below(3) == 0 {
      entry.end = latest + 1 + rng.below(longest_wait)
    }

    if rng.below(3) == 0 { entry.limit = 1 + rng.below(longest_wait) }
    record.push(entry)
  }

  rng.shuffle(edit record)
  Case { ..case, now, record }
}

// Up to three dishes, for up to 50 minutes. The kitchen may start after now, or stop before it.
pub fn small_midway(edit rng: random.Rng) -> Case {
  var limits = List<Int>(), capacity = List<Size>()
  for _ in 0..=rng.below(3) { limits.push(1 + rng.below(24)) }
  for _ in 0..4 + rng.below(11) { capacity.push([0, 1, 1, 2, 2, 2, 3, 4][rng.below(8)]) }
  opens = rng.below(15)
  case = Case { limits, opens, closes: opens + 1 + rng.below(50), starts: rng.below(20), capacity }
  with_messy_record(case, edit rng)
}

// Three or four dishes share two limits and about one pan a slot. Each has a pan on the line, so it
// matters which of those that share a limit gets which new pan.
pub fn stretched_midway(edit rng: random.Rng) -> Case {
  shared = [10 + rng.below(11), 10 + rng.below(11)]
  now = 25 + rng.below(5)
  var limits = List<Int>(), record = List<Entry>(), capacity = List.filled(5, Size(0)) + [2]
  for n in 0..3 + rng.below(2) {
    limits.push(shared[rng.below(3) / 2])
    on = now - 1 - rng.below(limits[n] + 2)
    end = if rng.below(4) == 0 { now + rng.below(10) } else { none }
    record.push(Entry { item: model.item(n), pans_on: [on], end })
  }

  for _ in 0..8 { capacity.push([0, 1, 1, 1, 1, 2, 2, 2][rng.below(8)]) }
  Case { limits, opens: 0, closes: now + 10 + rng.below(30), starts: 0, capacity, now, record }
}
