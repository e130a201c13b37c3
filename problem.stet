// A buffet, reduced to the numbers that scheduling needs.

import ./buffet { Kitchen, Limit, Minute }

// An item is an index into `limits`. For the rest of a service, `opens` is now, and the kitchen has
// only what's left of its slots.
pub type Problem {
  pub readonly limits: List<Limit>,
  pub readonly opens: Minute,
  pub readonly closes: Minute,
  pub readonly kitchen: Kitchen,
  // No pan goes on before this minute, which may be partway through the kitchen's first slot.
  pub readonly earliest: Minute,
  // For each item, the minute up to which a pan that's already on the line can serve, or `opens` if
  // there's none. It's empty before service.
  pub readonly held_until: List<Minute>,
}
  claim @earliest <= @opens and @earliest < @kitchen.starts + 5
  claim @held_until.is_empty() or @held_until.size == @limits.size

  // A pan that's on the line went on before any new one can.
  claim every item, until in @held_until {
    @opens <= until <= @closes and until < @earliest + @limits[item]
  }

pub fn Problem.new(
  limits: [Limit],
  opens: Minute,
  closes: Minute,
  take kitchen: Kitchen,
  earliest: Minute = 0,
  held_until: [Minute] = [],
) -> Problem {
  proved require earliest <= opens and earliest < kitchen.starts + 5
  proved require held_until.is_empty() or held_until.size == limits.size
  proved require every item, until in held_until {
    opens <= until <= closes and until < earliest + limits[item]
  }

  Problem { limits, opens, closes, kitchen, earliest, held_until }
}

// Returns the minute in which an item runs out if it gets no new pan.
pub fn Problem.due(self, item: Int) -> Minute { @held_until.get(item) else @opens }

// Returns the first minute of a slot in which a pan may go on.
pub fn Problem.first_minute(self, slot: Size) -> Minute {
  proved require @kitchen.starts + 5 * slot <= Size.largest()

  max(@kitchen.first_minute(slot), @earliest)
}

pub spec fn Problem.can_put_on(self, minute: Int) -> Bool {
  @kitchen.is_working(minute) and minute >= @earliest
}

// For each item, the minutes at which its pans go on, in order.
pub type Starts = List<List<Minute>>

// How far a schedule has to get. The whole menu lasts to `until`, and its first `further` items
// last a minute more.
pub data Goal { until: Minute, further: Size = 0 }

pub fn Goal.until_for(self, item: Int) -> Int { @until + Int(item < @further) }

// No item has to last longer than this.
pub fn Goal.end(self) -> Int { @until_for(0) }

// The kitchen could send these pans, and each item's are in order and leave no hole from opening
// until the last of them.
pub spec fn Problem.allows(self, starts: Starts) -> Bool {
  starts.size == @limits.size
    and (every item, item_starts in starts { @is_unbroken(item, item_starts) })
    and every slot, capacity in @kitchen.capacity { @kitchen.total_load(starts, slot) <= capacity }
}

pub spec fn Problem.is_unbroken(self, item: Int, starts: [Minute]) -> Bool {
  0 <= item < @limits.size
    and (starts.is_empty() or starts[0] <= @due(item))
    and (every on in starts { @can_put_on(on) and on < @closes })
    and are_spaced(starts, @limits[item])
}

// Each pan goes on after the one before it, and by the time that one reaches the limit.
pub spec fn are_spaced(starts: [Minute], limit: Int) -> Bool {
  every index in 1..starts.size { 0 < starts[index] - starts[index - 1] <= limit }
}

// An item's last pan can stay on the line up to `until`.
pub spec fn Problem.item_lasts(self, item: Int, starts: [Minute], until: Int) -> Bool {
  0 <= item < @limits.size
    and if starts.last() is some(on) { on + @limits[item] >= until } else { @due(item) >= until }
}

pub spec fn Problem.lasts(self, starts: Starts, until: Int) -> Bool {
  every item, item_starts in starts { @item_lasts(item, item_starts, until) }
}

pub spec fn Problem.meets(self, starts: Starts, goal: Goal) -> Bool {
  every item, item_starts in starts { @item_lasts(item, item_starts, goal.until_for(item)) }
}

// Some schedule keeps the whole menu on the line from opening to `until`, and its first `further`
// items for a minute more.
pub spec fn Problem.can_last(self, until: Int, further: Int) -> Bool {
  any starts: Starts { @is_covered_by(starts, until, further) }
}

// Unlike `allows`, this takes any pans that the kitchen can send, in any order.
pub spec fn Problem.is_covered_by(self, starts: Starts, until: Int, further: Int) -> Bool {
  starts.size == @limits.size and @kitchen.can_send(starts) and every item, limit in @limits {
    (every on in starts[item] { on >= @earliest })
      and every minute in @due(item)..until + Int(item < further) {
        any on in starts[item] { on <= minute < on + limit }
      }
  }
}

// Code could hold these starts. A lemma has to ask for that, since its lists may be any length.
pub spec fn fit_in_memory(starts: Starts) -> Bool {
  starts.size <= Size.max_items()
    and every item_starts in starts { item_starts.size <= Size.max_items() }
}

// Starts that leave no hole cover every minute that they last to.
pub proof fn covering(problem: Problem, starts: Starts, until: Int) {
  require fit_in_memory(starts), problem.allows(starts), problem.lasts(starts, until)
  claim problem.can_last(until, 0)

  prove every item, limit in problem.limits {
    every minute in problem.due(item)..until {
      any on in starts[item] { on <= minute < on + limit }
    }
  } by {
    covering_minute(starts[item], limit, minute)
  }
}

proof fn covering_minute(starts: [Minute], limit: Int, minute: Int) {
  require are_spaced(starts, limit), starts.size > 0
  require starts[0] <= minute < starts[starts.size - 1] + limit
  claim any on in starts { on <= minute < on + limit }

  if minute < starts[starts.size - 1] { covering_minute(starts[..starts.size - 1], limit, minute) }
}

// Returns when a pan has to come off, which is at closing if its limit goes beyond that.
pub fn Problem.expiry(self, item: Size, on: Minute) -> Minute {
  proved require item < @limits.size
  claim result == min(on + @limits[item], @closes)

  on + min(@limits[item], @closes - on)
}

// Returns the minute in which an item runs out, given starts that leave no hole before their last.
pub fn Problem.item_reach(self, item: Size, starts: [Minute]) -> Minute {
  proved require item < @limits.size

  if starts.last() is some(on) { @expiry(item, on) } else { @due(item) }
}

// Returns the first minute in which any item runs out, or closing.
pub fn Problem.reach(self, starts: Starts) -> Minute {
  proved require starts.size == @limits.size and @opens < @closes
  claim result <= @closes and @lasts(starts, result)
  claim result == @closes or not @lasts(starts, result + 1)

  var reach = @closes
  for item, item_starts in starts { reach = min(reach, @item_reach(item, item_starts)) }
  reach
}
