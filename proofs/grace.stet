// Why a grace period changes neither the pans that go on, nor a refusal.

part of planner

// The problem that the rotations were made for, as it would be with no grace period.
fn problem_without_grace(buffet: Buffet, progress: Progress, rotations: [Rotation]) -> Problem {
  proved require rotations.size == buffet.menu.size
    and progress.is_well_formed()
    and progress.has_no_mistake(buffet)

  limits = rotations.map(rotation => rotation.limit)
  problem_for(Buffet { ..buffet, grace_minutes: 0 }, limits, progress)
}

// The rotations have just the pans that would be proposed with no grace period, and are served for
// just as much of service as those last.
internal spec fn ignore_grace(
  rotations: [Rotation],
  buffet: Buffet,
  progress: Progress,
  max_dead_ends: Size,
) -> Bool {
  rotations.size == buffet.menu.size
    and buffet.opens < buffet.closes
    and progress.is_well_formed()
    and progress.has_no_mistake(buffet)
    and {
      problem = problem_without_grace(buffet, progress, rotations)
      schedule.propose(problem, max_dead_ends) returns _ and {
        starts = schedule.propose(problem, max_dead_ends).starts
        every index, rotation in rotations {
          new_pans(rotation, problem.earliest) == starts[index]
            and every minute in problem.opens..problem.closes {
              rotation.is_served(minute) == problem.item_lasts(index, starts[index], minute + 1)
            }
        }
      }
    }
}

// Each item's new pans go on in the same minutes in both.
internal spec fn put_on_alike(a: [Rotation], b: [Rotation], now: Int) -> Bool {
  a.size == b.size and every index, rotation in a {
    rotation.item == b[index].item and new_pans(rotation, now) == new_pans(b[index], now)
  }
}

// Two sets of rotations that follow one proposal have the same new pans, and the same gaps.
internal proof fn same_pans(
  graced: [Rotation],
  plain: [Rotation],
  buffet: Buffet,
  progress: Progress,
  max_dead_ends: Size,
) {
  require ignore_grace(graced, buffet, progress, max_dead_ends)
  require ignore_grace(plain, Buffet { ..buffet, grace_minutes: 0 }, progress, max_dead_ends)
  require every index, rotation in graced {
    rotation.item == plain[index].item and rotation.limit == plain[index].limit
  }

  claim put_on_alike(graced, plain, progress.earliest())
  claim every index, rotation in graced {
    every minute in progress.opens(buffet)..buffet.closes {
      rotation.is_served(minute) == plain[index].is_served(minute)
    }
  }

  prove graced.map(rotation => rotation.limit) == plain.map(rotation => rotation.limit)
}
