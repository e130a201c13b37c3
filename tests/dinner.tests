// README.md's buffet, for the tests of planning again.

import chafing { Buffet, Entry, Kitchen, MenuItem, Minute, Position, at }

pub const salmon = MenuItem { dish: "Salmon", position: "A" }
pub const rice = MenuItem { dish: "Rice", position: "B" }
pub const rice_entry = Entry { item: rice, pans_on: [at(17, 59)] }

pub fn dinner(closes: Minute = at(19, 30)) -> Buffet {
  Buffet {
    menu: [salmon, rice],
    positions: [Position { name: "A", method: "burner" }, Position { name: "B", method: "steam" }],
    opens: at(18),
    closes,
    kitchen: Kitchen.steady(at(17, 45), closes, pans_per_slot: 1),
  }
}

pub fn dinner_limit(dish: Str, _method: Str) -> Int? {
  match dish {
    "Salmon" => 40
    "Rice" => 120
    else => none
  }
}

pub fn salmon_entry(pans_on: [Minute], end: Minute? = none) -> Entry {
  Entry { item: salmon, pans_on, end }
}
