// A function that takes a lookup is only proved for the lookups that it's given. This file gives
// `plan` and `replan` one that reads any table at all, and states a rule that compares two of their
// calls. The package's users can't import it.

import ./chafing { Buffet, Entry, Gap, MenuItem, Minute, Mistake, Plan, Rotation, Undecided }
import ./planner
import ./record { Progress }
import ./rules

pub data Row { dish: Text, method: Text, minutes: Int }

fn limit_in(rows: [Row], dish: Str, method: Str) -> Int? {
  rows.first_where(row => row.dish == dish and row.method == method)?.minutes
}

spec fn can_be_served(buffet: Buffet, rows: [Row], until: Int, further: Int) -> Bool {
  buffet.can_be_served((dish, method) => limit_in(rows, dish, method), until, further)
}

pub fn plan_from_table(buffet: Buffet, rows: [Row]) -> Plan {
  // This is the default that README.md gives.
  claim if fails Undecided { max_dead_ends, .. } { max_dead_ends == 100_000 }

  // A caller may state `plan`'s guarantees in these words, so they have to follow from its claims.
  claim if succeeds { can_be_served(buffet, rows, buffet.closes, further: 0) }
  claim if fails Undecided { gap, .. } { gap.is_first(buffet) }
  claim if fails Gap(gap) {
    gap.is_first(buffet) and not can_be_served(buffet, rows, buffet.closes, further: 0)
  }

  claim if fails Gap { item, minute, is_exact: true, .. } {
    not can_be_served(buffet, rows, minute + 1, further: 0) and every index, each in buffet.menu {
      if each == item { not can_be_served(buffet, rows, minute, further: index + 1) }
    }
  }

  chafing.plan(buffet, (dish, method) => limit_in(rows, dish, method))
}

pub fn replan_from_table(buffet: Buffet, rows: [Row], now: Minute, record: [Entry]) -> Plan {
  claim if fails Undecided { max_dead_ends, .. } { max_dead_ends == 100_000 }

  chafing.replan(buffet, (dish, method) => limit_in(rows, dish, method), now, record)
}

// Returns true if a buffet gets the same answer with its grace period as without: both are
// mistakes, or they put the same pans on in the same minutes, and have the same gap or none.
pub fn is_unchanged_by_grace(
  buffet: Buffet,
  rows: [Row],
  progress: Progress,
  max_dead_ends: Size,
) -> ProofOnly<Bool> fails nothing {
  claim result

  graced = answer(buffet, rows, progress, max_dead_ends)
  plain = answer(Buffet { ..buffet, grace_minutes: 0 }, rows, progress, max_dead_ends)
  (some(a), some(b)) = (graced, plain) else return proof_only(graced is none and plain is none)
  proof planner.same_pans(a.rotations, b.rotations, buffet, progress, max_dead_ends)
  proof_only(a.gap == b.gap and planner.put_on_alike(a.rotations, b.rotations, progress.earliest()))
}

// A plan's rotations, or a refusal's attempt with its item and minute.
type Answer { rotations: List<Rotation>, gap: (MenuItem, Minute)? }

// Calls `plan` before service, and `replan` during it. Returns none for a Mistake.
fn answer(buffet: Buffet, rows: [Row], progress: Progress, max_dead_ends: Size) -> Answer? {
  claim (result is not none)
    == (buffet.has_no_mistake((dish, method) => limit_in(rows, dish, method))
      and progress.has_no_mistake(buffet))
  claim if result is some(found) {
    planner.ignore_grace(found.rotations, buffet, progress, max_dead_ends)
      and rules.are_for_menu(found.rotations, buffet.menu)
      and rules.within_limits(
        found.rotations,
        buffet,
        (dish, method) => limit_in(rows, dish, method),
      )
      and if found.gap is some((item, minute)) {
        Gap { item, minute, attempt: found.rotations, is_exact: false }.is_first_since(
          buffet, progress,
        )
      } else {
        rules.all_served(found.rotations, progress.opens(buffet), buffet.closes)
      }
  }

  plan = (if progress.now is some(now) {
    chafing.replan(
      buffet,
      (dish, method) => limit_in(rows, dish, method),
      now,
      progress.record,
      max_dead_ends,
    )
  } else {
    chafing.plan(buffet, (dish, method) => limit_in(rows, dish, method), max_dead_ends)
  }) catch e {
    gap = match e {
      Gap(refused) => refused
      Undecided(stopped) => stopped.gap
      Mistake(_) => return none
    }

    return Answer { rotations: gap.attempt, gap: (gap.item, gap.minute) }
  }

  Answer { rotations: plan.rotations, gap: none }
}
