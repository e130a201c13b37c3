// Plans a wedding dinner and prints its run sheet. Then it tries a kitchen that stops for the
// speeches.
import chafing { Buffet, Kitchen, MenuItem, Position, at }

data HoldingRule { dish: Text, method: Text, minutes: Int }

// These are made up. Take real limits from your own food code.
const house_rules: List<HoldingRule> = [
  HoldingRule { dish: "Salmon", method: "burner", minutes: 40 },
  HoldingRule { dish: "Green beans", method: "burner", minutes: 60 },
  HoldingRule { dish: "Rice", method: "burner", minutes: 60 },
  HoldingRule { dish: "Rice", method: "steam table", minutes: 120 },
]

fn house_limit(dish: Str, method: Str) -> Int? {
  house_rules.first_where(rule => rule.dish == dish and rule.method == method)?.minutes
}

fn print_plan(buffet: Buffet) {
  plan = chafing.plan(buffet, house_limit) catch refusal {
    Console.print("Refused: {refusal}")
    return
  }

  Console.print(plan.run_sheet())
}

fn main() {
  var dinner = Buffet {
    menu: [
      MenuItem { dish: "Salmon", position: "Left" },
      MenuItem { dish: "Green beans", position: "Middle" },
      MenuItem { dish: "Rice", position: "Right" },
    ],
    positions: [
      Position { name: "Left", method: "burner" },
      Position { name: "Middle", method: "burner" },
      Position { name: "Right", method: "steam table" },
    ],
    opens: at(18),
    closes: at(20, 30),
    kitchen: Kitchen.steady(at(17, 45), at(20, 30), pans_per_slot: 1),
  }

  print_plan(dinner)

  // No pans leave from 19:00 to 19:45. Slots count from 17:45.
  for slot in 15..24 { dinner.kitchen.capacity[slot] = 0 }
  print_plan(dinner)
}
