# Notes

## Open questions about the spec

There are none.

## Rules that must always hold

1. My rearm level is below my soft limit, and my soft limit is at most my hard limit.
2. My grace deadline is set when I first go above soft. Nothing moves or clears it until I'm below
   my rearm level.
3. I'm warned when I go above soft, and not again until I've been below my rearm level.
4. I can't write at or above my hard limit, or above soft once my grace has expired. At any other
   time I can.
5. My warnings go only to an address that I've confirmed.
6. Only a file server's own key can report what I have on it, and only an admin can change my limits.
7. A late report never replaces a newer one, unless the newer one's time is more than five minutes ahead
   of the service's clock.
8. My usage is the sum of my own figures, and of nobody else's.
9. No other user learns my usage, limits or address, and no file server learns my address.
10. Once an admin has been removed, no password or session of theirs works again.
11. There is always at least one admin, even if two try to remove each other at the same moment.
12. Removing an admin changes no user's account, limits, usage, deadline or address, and stops no file
    server's key.
13. A user on a plan always has exactly that plan's limits. A change to a plan reaches all of its users
    or none, even through a crash, and nobody else.
14. A file server can add a user only on the default plan, and can never change a plan, the default, or
    an existing user's plan or limits.
15. No change of plan moves my deadline or warns me again, unless I've been below my rearm level.
16. A report never changes my figure on another server.
17. A report that isn't complete, or is refused, clears nobody.
18. The relay's refusal of someone else's address never delays my mail.
19. A warning is true when it's sent.

## Other rules

- A user has one quota, and their usage is the sum of every file server's latest figure. So moving
  files between servers can look like cleaning up, if the old server reports first, and earns a new
  warning and a new grace period.
- A complete report removes that server's figure for each user whom it leaves out, and their deadline
  and standing follow. They stay a user, with their plan, limits and address. A figure of 0 is removed
  too, but its user isn't in `cleared` or `decisions`. The decisions for `cleared` come last.
- Rule 7 holds for what a complete report leaves out. So a late complete report doesn't clear a figure
  that was measured after it. And once a server has sent a complete report, each figure from it that
  was measured earlier is `outdated`, even for a user who had none there. Such a late report still adds
  new names on the default plan, but with no figure.
- A saved time that's more than five minutes ahead when a report arrives doesn't make that report late,
  or stop it from clearing a figure. Such a figure counts until it's replaced or cleared, and such a
  complete report's time stays until the next complete report. If either is still there when the clock
  comes within five minutes of it, it makes reports late for those minutes. Only the latest times are
  saved, so a report from before the clock ran fast can replace a figure from the fast clock. Correcting
  a clock moves no deadline.
- A complete report with no names gets 400. Any name will do, even one that has no quota. A `complete`
  of null gets 400.
- A deadline that has passed stays until usage is below the rearm level. So a user who cleans up only
  a little may write again, but is blocked at once, with no new mail, when they next pass soft. The
  warning says so.
- Confirming an address during a grace period sends no late warning. The reply shows the deadline.
- A rearm level of 0 is accepted. Usage can't fall below 0, so that user gets one grace period and one
  warning until their limits change.
- Grace is seven days, unless an admin sets another period for that user or their plan.
- A new user starts at 0 bytes with no deadline, so their first figure above soft is a crossing.
- New limits apply at once, as a report would. Lowering soft below a user's usage starts their grace
  and warns them, and raising the rearm level above it clears their deadline. Changing the grace
  period doesn't move a deadline that's already set. A change to a user's plan, or a move to another,
  acts in the same way.
- A user is on one plan, or has limits of their own. Giving them limits takes them off their plan, even
  if the limits are the same. A body that has `plan`, even as null, may have nothing else.
- Naming a plan that doesn't exist gets 404, except to create it. That includes an empty `?plan=`. A
  plan that has users, or is the default, can't be deleted, and gets 409.
- A preview counts a plan's users, those who'd get a new deadline, and those who may write now but then
  couldn't. One user can count in both.
- While there's a default plan, a report adds each name that has no quota as a user on that plan, even
  one who was removed. Their figure counts at once, and those on other servers count from each one's
  next report. A name is left out if it's in `except`, where case matters, if a user may not have it,
  or if its figure is 0. If only some fit, those first in byte order are added, and the rest are in
  `no_room` at each report that names them.
- `except` takes any text, such as `host$`, so a report's `unknown` can be copied into it. Changing or
  clearing the default affects no existing user, and clearing it gets 204 even if there's none.
- Reaching the hard limit sends no mail of its own. If soft equals hard, a user who is exactly there
  is blocked without a warning, since they aren't above soft.
- Quotas apply whether or not the user has joined or confirmed an address.
- A report's figures for names that it leaves without a quota aren't kept, so a late report can add a
  user whom a newer one gave as 0. Asking about such a name gets 404 and adds nobody, and the file
  server decides what to do.
- A report is refused whole if a figure is out of range, a name comes twice, or `measured_at` is more
  than five minutes ahead of the service's clock. It then adds nobody. Of two reports with the same
  time, the later to arrive counts, whether or not either is complete. Grace is counted from when the
  report arrives.
- A file server that goes silent keeps its figures until an admin removes it.
- A warning that the relay can't or won't take is tried again, about every ten minutes, until the user
  falls below their rearm level, removes their address or is removed. It goes to the address that
  they have when it's sent. A confirmation code that the relay rejects is dropped.
- Any 5xx that comes once the relay knows the recipient rejects just that mail, even a 530. A 4xx there
  puts it off for five minutes, and a code is tried for an hour. A 530 that comes earlier is a refused
  login, which pauses the mail for a minute and drops none. A relay that hangs, or hangs up before it has
  answered every command that it was sent, may be taken for one that's down, which slows the mail.
- A warning gives its user's usage and limits, and whether they can write, as they are when it's sent. It
  says so if they're no longer above soft, or their deadline has passed. With a rearm level of 0, it says
  to ask an admin. If any of that changes while the relay is taking the mail, it's withdrawn before its
  last line, and written again at once. So it waits for a try during which nothing changes.
- If the service or its connection dies just as the relay takes a warning, it may be sent again. The
  copy has the same Message-ID, even if its words have changed, which lets a mailbox hide it.
- A user's address stays until they confirm another or remove it, even through a new invitation. It's
  kept in lower case.
- A user may ask for ten codes an hour, and then gets 429. One spelling of an address is mailed at most
  five an hour. A restart resets both counts.
- Whoever holds an invitation's code can use it, including the admin who made it.
- A user's, a plan's or a file server's name is 1 to 64 letters, digits or `. _ - @`, other than `.` and
  `..`, which no path can name. Case matters for quotas and plans but not for logging in, so of `ann`
  and `Ann` only one can be invited. A user who has an admin's name can't be until that admin is
  removed, and then joins as an ordinary user.
- A new file server's name that differs from an existing one's only in case gets 409, once the password
  has been checked. Servers that already differ only in case go on working, and can get new keys.
- Admins are added only through the settings, and each name only once, so a restart doesn't bring a
  removed admin back. They're listed in order of name, ignoring case.
- Any admin may remove any other, whose name is matched as it is for logging in. The caller's password
  is checked first, and a wrong one gets 403. Then a name that isn't an admin's gets 404, even if it's
  a user's, and the caller's own gets 409. A refused request removes nobody.
- What a removed admin did stays: limits, plans, the default plan, file servers, keys and open
  invitations.
- When SMTP_LOGIN is set, the service logs in to the relay with it, over TLS.
- There can be 10,000 users, 100 plans, 100 file servers and 1,000 names in `except`. A limit or a
  figure is under 2^53 bytes, and a grace period is from 0 seconds to ten years.
