# Notes

## Open questions about the spec

1. **Is a quota for each file server, or for all of them together?** Here a user has one quota, and
   their usage is the sum of every server's latest figure.
2. **Should someone who was blocked get a new grace period once they're back under soft?** The
   spec's introduction lifts the block at soft, and its rules keep the deadline until usage is below
   the rearm level. Both are followed. So a user who cleans up only a little may write again, but is
   blocked at once, with no new mail, when they next pass soft. The warning says so.
3. **Should someone who confirms an address during their grace period be warned then?** They aren't,
   since a warning is mailed only on a crossing. The reply to their confirmation shows the deadline.
4. **Is a rearm level of 0 meant to be allowed?** It's accepted, since it's below soft. But usage
   can't fall below 0, so that user gets one grace period and one warning until their limits change.
5. **How long is the grace period?** Seven days, unless the admin sets another for that user.

## Rules that must always hold

1. My rearm level is below my soft limit, and my soft limit is at most my hard limit.
2. My grace deadline is set when I first go above soft. Nothing moves or clears it until I'm below
   my rearm level.
3. I'm warned when I go above soft, and not again until I've been below my rearm level.
4. I can't write at or above my hard limit, or above soft once my grace has expired. At any other
   time I can.
5. My warnings go only to an address that I've confirmed.
6. Only a file server's key can report my usage, and only an admin can change my limits.
7. A report that arrives late never replaces a newer one.
