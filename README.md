# chafing
Schedules buffet dish swaps so that no pan is held past its limit, and every menu item is always on the line. SPEC.md has the brief, and NOTES.md the rules.
