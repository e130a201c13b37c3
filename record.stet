// What has already happened in a service that's under way.

import ./buffet { MenuItem, Minute }

// `pans_on` has the minutes at which an item's pans went on. `end` is when the latest of them came
// off, or will be empty.
pub data Entry { item: MenuItem, pans_on: List<Minute>, end: Minute? = none }
