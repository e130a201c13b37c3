// A buffet, reduced to the numbers that scheduling needs.

import ./buffet { Kitchen, Limit, Minute }

// An item is an index into `limits`.
pub data Problem { limits: List<Limit>, opens: Minute, closes: Minute, kitchen: Kitchen }

// For each item, the minutes at which its pans go on, in order.
pub type Starts = List<List<Minute>>

// Returns when a pan has to come off, which is at closing if its limit goes beyond that.
pub fn Problem.expiry(self, item: Size, on: Minute) -> Minute {
  on + min(@limits[item], @closes - on)
}

// Returns the minute in which an item runs out, given starts that leave no hole before their last.
pub fn Problem.item_reach(self, item: Size, starts: [Minute]) -> Minute {
  if starts.last() is some(on) { @expiry(item, on) } else { @opens }
}

// Returns the first minute in which any item runs out, or closing.
pub fn Problem.reach(self, starts: Starts) -> Minute {
  var reach = @closes
  for item, item_starts in starts { reach = min(reach, @item_reach(item, item_starts)) }
  reach
}
