# Notes

## Open questions about the spec

There are none.

## Rules that must always hold

1. My rearm level is below my soft limit, and my soft limit is at most my hard limit.
2. My grace deadline is set when I first go above soft. Nothing moves or clears it until I'm below
   my rearm level.
3. I'm warned when I go above soft, and not again until I've been below my rearm level.
4. I can't write at or above my hard limit, or above soft once my grace has expired. At any other
   time I can.
5. My warnings go only to an address that I've confirmed.
6. Only a file server's own key can report what I have on it, and only an admin can change my limits.
7. A report that arrives late never replaces a newer one.
8. My usage is the sum of my own figures, and of nobody else's.
9. No other user learns my usage, limits or address, and no file server learns my address.
10. Once an admin has been removed, no password or session of theirs works again.
11. There is always at least one admin, even if two try to remove each other at the same moment.
12. Removing an admin changes no user's account, limits, usage, deadline or address, and stops no file
    server's key.

## Other rules

- A user has one quota, and their usage is the sum of every file server's latest figure. So moving
  files between servers can look like cleaning up, if the old server reports first, and earns a new
  warning and a new grace period.
- A deadline that has passed stays until usage is below the rearm level. So a user who cleans up only
  a little may write again, but is blocked at once, with no new mail, when they next pass soft. The
  warning says so.
- Confirming an address during a grace period sends no late warning. The reply shows the deadline.
- A rearm level of 0 is accepted. Usage can't fall below 0, so that user gets one grace period and one
  warning until their limits change.
- Grace is seven days, unless an admin sets another period for that user.
- A new user starts at 0 bytes with no deadline, so their first figure above soft is a crossing.
- New limits apply at once, as a report would. Lowering soft below a user's usage starts their grace
  and warns them, and raising the rearm level above it clears their deadline. Changing the grace
  period doesn't move a deadline that's already set.
- Reaching the hard limit sends no mail of its own. If soft equals hard, a user who is exactly there
  is blocked without a warning, since they aren't above soft.
- Quotas apply whether or not the user has joined or confirmed an address.
- A report's figures for names that have no quota aren't kept. Asking about such a name gets 404, and
  the file server decides what to do.
- A report is refused whole if a figure is out of range, a name comes twice, or `measured_at` is more
  than five minutes ahead of the service's clock. Of two figures with the same time, the later to
  arrive counts. Grace is counted from when the report arrives.
- A file server that goes silent keeps its figures until an admin removes it.
- A warning that the relay can't or won't take is tried again, about every ten minutes, until the user
  falls below their rearm level, removes their address or is removed. It goes to the address that
  they have when it's sent. A confirmation code that the relay rejects is dropped.
- If the service or its connection dies just as the relay takes a warning, it may be sent again. The
  copy has the same Message-ID, which lets a mailbox hide it.
- A user's address stays until they confirm another or remove it, even through a new invitation. It's
  kept in lower case.
- A user may ask for ten codes an hour, and then gets 429. One spelling of an address is mailed at most
  five an hour. A restart resets both counts.
- Whoever holds an invitation's code can use it, including the admin who made it.
- A user's or a file server's name is 1 to 64 letters, digits or `. _ - @`. Case matters for quotas but
  not for logging in, so of `ann` and `Ann` only one can be invited. A user who has an admin's name
  can't be until that admin is removed, and then joins as an ordinary user.
- Admins are added only through the settings, and each name only once, so a restart doesn't bring a
  removed admin back. They're listed in order of name, ignoring case.
- Any admin may remove any other, whose name is matched as it is for logging in. The caller's password
  is checked first, and a wrong one gets 403. Then a name that isn't an admin's gets 404, even if it's
  a user's, and the caller's own gets 409. A refused request removes nobody.
- What a removed admin did stays: limits, file servers, keys and open invitations.
- When SMTP_LOGIN is set, the service logs in to the relay with it, over TLS.
- There can be 10,000 users and 100 file servers. A limit or a figure is under 2^53 bytes, and a grace
  period is from 0 seconds to ten years.
