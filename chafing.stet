// Schedules buffet dish swaps so that no pan is held past its limit, and every menu item is on the
// line for the whole of service.

pub module

must be proved
must not panic
must terminate

import ./buffet as input
import ./planner
import ./plans
import ./record as records { Progress }
import ./refusal
import ./rotation
import ./rules
import ./search

pub type Minute = input.Minute
pub type Limit = input.Limit
pub type Buffet = input.Buffet
pub type MenuItem = input.MenuItem
pub type Position = input.Position
pub type Kitchen = input.Kitchen
pub type Mistake = input.Mistake
pub type Entry = records.Entry
pub type Pan = rotation.Pan
pub type Rotation = rotation.Rotation
pub type Plan = plans.Plan
pub type Gap = refusal.Gap
pub type Undecided = refusal.Undecided

// Returns the minute that a clock shows as hour:minute. 1:30 the next morning is at(25, 30).
pub fn at(hour: Size, minute: Size = 0) -> Minute {
  require minute < 60 and hour <= (Size.largest() - minute) / 60

  hour * 60 + minute
}

// Plans every pan of a buffet, or fails with the first Gap if the kitchen can't keep up.
//
// limit_of is given a dish and a holding method. It returns the most minutes that such a pan may
// stay on the line, or none if it doesn't know. It's asked once for each menu item.
//
// A stretched kitchen takes some searches, which can be very long. Each is stopped after
// max_dead_ends. If that leaves it unknown whether a plan exists, the failure is Undecided and not
// a Gap. If it's known that none does, but not where the kitchen gives out, the Gap isn't exact.
pub fn plan(
  buffet: Buffet,
  limit_of: readonly fn(dish: Str, method: Str) -> Int?,
  max_dead_ends: Size = 100_000,
) -> Plan fails Mistake | Gap | Undecided {
  // Before service, there's no now and the record is empty.
  spec progress = Progress {}

  // A buffet is refused as a Mistake if it has one, and never otherwise.
  claim (fails Mistake) == not buffet.has_no_mistake(limit_of)
  claim if fails Mistake(mistake) { buffet.has(mistake, limit_of) }

  // Coverage, capacity, keeping to the record and listing what's overdue are claims on Plan.
  claim if succeeds { result.buffet == buffet and result.progress == progress }
  claim if succeeds { rules.within_limits(result.rotations, buffet, limit_of) }

  // The guests in line get all of the grace period that the last pans can safely give.
  claim if succeeds { rules.all_reach_closing(result.rotations, buffet) }
  claim if succeeds { rules.all_get_grace(result.rotations, buffet, progress) }

  // Nobody is told that the kitchen can't keep up when it can. The second claim shows that
  // can_serve isn't too strict, since every plan meets it.
  claim if fails Gap { .. } {
    not progress.can_serve(buffet, limit_of, buffet.closes, further: 0)
  }

  claim if succeeds {
    progress.can_serve(buffet, limit_of, buffet.closes, further: 0)
  }

  // Unless a search is stopped, the answer is decided, and its gap is exact.
  claim if fails Undecided { .. } { search.cover returned :stopped }
  claim if fails Gap { is_exact, .. } { is_exact or search.cover returned :stopped }

  // Nobody is told for certain that an item runs out when it needn't.
  claim if fails Gap(gap) {
    not gap.is_exact or gap.is_latest(buffet, limit_of, progress)
  }

  // A refusal names the first gap of an attempt that keeps all the other rules.
  claim if fails Gap(gap) { gap.matches_safe_attempt(buffet, limit_of, progress) }
  claim if fails Undecided { gap, max_dead_ends: stopped_at } {
    gap.matches_safe_attempt(buffet, limit_of, progress)
      and not gap.is_exact
      and stopped_at == max_dead_ends
  }

  planner.plan_from(buffet, limit_of, Progress {}, max_dead_ends)
}

// Plans the rest of a service that's under way, from the minute `now`. The buffet is as it now
// stands, and `record` has the pans so far. Plan.record_at gives one that can be corrected.
// The rest is as for `plan`, among the schedules that keep to that record.
pub fn replan(
  buffet: Buffet,
  limit_of: readonly fn(dish: Str, method: Str) -> Int?,
  now: Minute,
  record: [Entry],
  max_dead_ends: Size = 100_000,
) -> Plan fails Mistake | Gap | Undecided {
  spec progress = Progress { now, record }

  // Unlike `plan`, it finds mistakes in the record and in now, after the buffet's.
  claim (fails Mistake) == not (buffet.has_no_mistake(limit_of) and progress.has_no_mistake(buffet))
  claim if fails Mistake(mistake) {
    if buffet.has_no_mistake(limit_of) {
      progress.has(mistake, buffet)
    } else {
      buffet.has(mistake, limit_of)
    }
  }

  // These are `plan`'s other claims, word for word.
  claim if succeeds { result.buffet == buffet and result.progress == progress }
  claim if succeeds { rules.within_limits(result.rotations, buffet, limit_of) }
  claim if succeeds { rules.all_reach_closing(result.rotations, buffet) }
  claim if succeeds { rules.all_get_grace(result.rotations, buffet, progress) }
  claim if fails Gap { .. } {
    not progress.can_serve(buffet, limit_of, buffet.closes, further: 0)
  }

  claim if succeeds {
    progress.can_serve(buffet, limit_of, buffet.closes, further: 0)
  }

  claim if fails Undecided { .. } { search.cover returned :stopped }
  claim if fails Gap { is_exact, .. } { is_exact or search.cover returned :stopped }
  claim if fails Gap(gap) {
    not gap.is_exact or gap.is_latest(buffet, limit_of, progress)
  }

  claim if fails Gap(gap) { gap.matches_safe_attempt(buffet, limit_of, progress) }
  claim if fails Undecided { gap, max_dead_ends: stopped_at } {
    gap.matches_safe_attempt(buffet, limit_of, progress)
      and not gap.is_exact
      and stopped_at == max_dead_ends
  }

  // The last two are only for planning again. No guest meets an empty place from now on, and no
  // pan is dated before now unless the record says that it went on then.
  claim if succeeds {
    rules.all_served(result.rotations, now, buffet.closes) and every rotation in result.rotations {
      every pan in rotation.pans {
        pan.on >= now or any entry in record {
          entry.item == rotation.item and entry.pans_on.last() == pan.on
        }
      }
    }
  }

  // Whatever the lookup says now, no guest is served from a pan that's past its entry's limit.
  claim if succeeds {
    every entry in record {
      every rotation in result.rotations {
        if rotation.item == entry.item and entry.limit is some(limit) {
          every pan in rotation.pans { pan.on >= now or pan.off - pan.on <= limit }
        }
      }
    }
  }

  planner.plan_from(buffet, limit_of, Progress { now, record }, max_dead_ends)
}
