// Helpers that give README.md's buffet, for the worked cases.

import chafing { Buffet, Entry, Kitchen, MenuItem, Minute, Plan, Position, at }

pub const salmon = MenuItem { dish: "Salmon", position: "A" }
pub const rice = MenuItem { dish: "Rice", position: "B" }
pub const chicken = MenuItem { dish: "Chicken", position: "A" }
pub const rice_entry = Entry { item: rice, pans_on: [at(17, 59)] }

pub fn dinner(closes: Minute = at(19, 30)) -> Buffet {
  Buffet {
    menu: [salmon, rice],
    positions: [Position { name: "A", method: "burner" }, Position { name: "B", method: "steam" }],
    opens: at(18),
    closes,
    kitchen: Kitchen.steady(at(17, 45), closes, pans_per_slot: 1),
  }
}

pub fn dinner_limit(dish: Str, method: Str) -> Int? {
  match dish {
    "Salmon" => if method == "burner" { 40 } else { 120 }
    "Rice" => if method == "burner" { 30 } else { 120 }
    "Chicken" => 60
    else => none
  }
}

// Returns a buffet with another holding method at one of its positions.
pub fn with_method(name: Str, method: Str, take buffet: Buffet = dinner()) -> Buffet {
  for edit position in buffet.positions {
    if position.name == name { position.method = method }
  }

  buffet
}

pub fn salmon_entry(pans_on: [Minute], end: Minute? = none) -> Entry {
  Entry { item: salmon, pans_on, end }
}

// Returns a record of salmon and rice as a plan for the dinner gives it, with their limits.
pub fn with_limits(take record: List<Entry>) -> List<Entry> {
  for edit entry in record {
    entry.limit = if entry.item == rice { 120 } else { 40 }
  }

  record
}

pub fn replan(now: Minute, record: [Entry], buffet: Buffet = dinner()) -> Plan {
  chafing.replan(buffet, dinner_limit, now, record)
}

// Returns the dinner with no capacity in the slots from one time up to another.
pub fn without_slots(from: Minute, until: Minute) -> Buffet {
  var buffet = dinner()
  for minute in from..until by 5 { buffet.kitchen.capacity[(minute - at(17, 45)) / 5] = 0 }
  buffet
}

// Chicken has taken the salmon's place.
pub fn changed_dinner() -> Buffet { Buffet { ..dinner(), menu: [chicken, rice] } }
