// Schedules buffet dish swaps so that no pan is held past its limit, and every menu item is on the
// line for the whole of service.

pub module

must be proved

import ./buffet as input
import ./plans
import ./rotation

pub type Limit = input.Limit

pub type Minute = input.Minute
pub type Buffet = input.Buffet
pub type MenuItem = input.MenuItem
pub type Position = input.Position
pub type Kitchen = input.Kitchen
pub type Mistake = input.Mistake
pub type Pan = rotation.Pan
pub type Rotation = rotation.Rotation
pub type Plan = plans.Plan
pub type Gap = plans.Gap

// Returns the minute that a clock shows as hour:minute. 1:30 the next morning is at(25, 30).
pub fn at(hour: Size, minute: Size = 0) -> Minute {
  require minute < 60

  hour * 60 + minute
}
