// Decides whether some rotations make a plan. A Plan can only be made here, and the coverage and
// capacity rules are claims on its type.

import ./buffet { Buffet, MenuItem, Minute }
import ./record { Entry, Progress }
import ./refusal { Gap }
import ./replay
import ./rotation { Rotation }
import ./rules
import ./sheet

// It has one rotation for each menu item, in the menu's order. If it was made during service, a
// rotation begins with the pan that was on the line, unless that item is `overdue`.
pub type Plan {
  pub readonly buffet: Buffet,
  internal readonly progress: Progress,
  pub readonly rotations: List<Rotation>,
  pub readonly overdue: List<MenuItem>,
}
  claim rules.are_for_menu(@rotations, @buffet.menu)
  claim rules.all_served(@rotations, @progress.opens(@buffet), @buffet.closes)
  claim rules.within_capacity(@rotations, @buffet.kitchen, @progress)
  claim rules.all_keep_to_record(@rotations, @progress)
  claim rules.are_overdue(@overdue, @rotations, @progress)

// Returns a table of what the line staff do and when, ready to print.
pub fn Plan.run_sheet(self) -> Text { sheet.text(@buffet, @progress, @rotations) }

// Returns the record of having followed the plan up to, but not including, this minute.
pub fn Plan.record_at(self, minute: Minute) -> List<Entry> {
  replay.record_at(@buffet.menu, @progress, @rotations, minute)
}

// `is_exact` is for the gap, if the rotations have one.
internal fn Plan.new(
  buffet: Buffet,
  progress: Progress,
  take rotations: List<Rotation>,
  is_exact: Bool,
) -> Plan fails Gap {
  proved require rules.are_for_menu(rotations, buffet.menu)
  proved require rules.within_capacity(rotations, buffet.kitchen, progress)
  proved require progress.is_well_formed() and rules.all_keep_to_record(rotations, progress)
  claim succeeds == rules.all_served(old rotations, progress.opens(buffet), buffet.closes)
  claim if succeeds {
    result.buffet == buffet and result.progress == progress and result.rotations == old rotations
  }

  claim if fails gap {
    gap.attempt == old rotations
      and gap.is_first_since(buffet, progress)
      and gap.is_exact == is_exact
      and rules.are_overdue(gap.overdue, gap.attempt, progress)
      and rules.are_dropped(gap.dropped, buffet.menu, progress)
  }

  overdue = rotations
    .filter(rotation => progress.is_overdue(rotation.item, rotation.limit))
    .map(rotation => rotation.item)
  opens = progress.opens(buffet)
  if rotations.find_min_by(rotation => rotation.runs_out(opens)) is some(index) {
    minute = rotations[index].runs_out(opens)
    if minute < buffet.closes {
      item = rotations[index].item
      dropped = progress.off_menu_on_line(buffet.menu).map(entry => entry.item)
      fail Gap { item, minute, attempt: rotations, is_exact, overdue, dropped }
    }
  }

  Plan { buffet, progress, rotations, overdue }
}
