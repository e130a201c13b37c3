// A buffet, reduced to the numbers that scheduling needs.

import ./buffet { Kitchen, Limit, Minute }

// An item is an index into `limits`.
pub data Problem { limits: List<Limit>, opens: Minute, closes: Minute, kitchen: Kitchen }

// For each item, the minutes at which its pans go on, in order.
pub type Starts = List<List<Minute>>

// Returns when a pan has to come off, which is at closing if its limit goes beyond that.
pub fn Problem.expiry(self, item: Size, on: Minute) -> Minute {
  on + min(@limits[item], @closes - on)
}
