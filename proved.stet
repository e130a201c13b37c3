// A function that takes a lookup is only proved for the lookups that it's given. This file gives
// `plan` and `replan` one that reads any table at all. The package's users can't import it.

import ./chafing { Buffet, Entry, Minute, Plan, Undecided }

pub data Row { dish: Text, method: Text, minutes: Int }

pub fn plan_from_table(buffet: Buffet, rows: [Row]) -> Plan {
  // This is the default that README.md gives.
  claim if fails Undecided { max_dead_ends, .. } { max_dead_ends == 100_000 }

  chafing.plan(buffet, (dish, method) => {
    rows.first_where(row => row.dish == dish and row.method == method)?.minutes
  })
}

pub fn replan_from_table(buffet: Buffet, rows: [Row], now: Minute, record: [Entry]) -> Plan {
  claim if fails Undecided { max_dead_ends, .. } { max_dead_ends == 100_000 }

  chafing.replan(buffet, (dish, method) => {
    rows.first_where(row => row.dish == dish and row.method == method)?.minutes
  }, now, record)
}
