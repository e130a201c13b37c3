// A refusal has no sheet, so it has to name the pans of dishes that have left the menu.

import chafing { Buffet, Entry, Kitchen, at }
import ./dinner { dinner, replan, rice, rice_entry, salmon_entry }

const empty_rice = Entry { ..rice_entry, end: at(18, 50) }

// Rice is the whole menu, and the kitchen's last slot is the one at 18:40.
fn rice_only() -> Buffet {
  Buffet { ..dinner(), menu: [rice], kitchen: Kitchen.steady(at(17, 45), at(18, 45), 1) }
}

test "a refusal says to take off a dish that has left the menu" {
  _ = replan(at(18, 50), [salmon_entry([at(18)]), empty_rice], rice_only()) catch e {
    expect "{e}"
      == "the kitchen can't keep up: Rice at B has no pan at 18:50; "
        + "take off Salmon at A, which has left the menu"
    return
  }

  expect false
}
