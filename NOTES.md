# Notes

## Rules that must always hold

1. My rearm level is below my soft limit, and my soft limit is at most my hard limit.
2. When I first go above soft, my grace deadline is set and I'm warned. Until I've been below my rearm
   level, nothing moves or clears that deadline or warns me again, not even a change of plan.
3. I can't write at or above my hard limit, or above soft once my grace has expired. At any other
   time I can.
4. My warnings go only to an address that I've confirmed, and each is true when it's sent.
5. The relay's refusal of someone else's address never delays my mail.
6. My usage is the sum of my own figures, and of nobody else's.
7. Only a file server's own key can report what I have on it, so a report never changes my figure on
   another server.
8. A late report never replaces or clears a newer figure, or undoes a newer complete report, unless the
   newer one's time is more than five minutes ahead of the service's clock.
9. A report that isn't complete, or is refused, clears nobody.
10. Only an admin can change my limits or my plan, a plan or the default. A file server can add a user
    only on the default plan.
11. A user on a plan always has exactly that plan's limits. A change to a plan reaches all of its users
    or none, even through a crash, and nobody else.
12. No other user learns my usage, limits or address, and no file server learns my address.
13. There is always at least one admin, even if two try to remove each other at the same moment.
14. Once an admin has been removed, no password or session of theirs works again. Their removal changes
    no user's account, limits, usage, deadline or address, and stops no file server's key.

## Other rules

### Quotas

- A user has one quota across all file servers. So moving files between servers can look like cleaning
  up, if the old server reports first, and earns a new warning and a new grace period.
- Quotas apply whether or not the user has joined or confirmed an address.
- A new user starts at 0 bytes with no deadline, so their first figure above soft is a crossing. Grace
  is counted from when the report arrives.
- A deadline stays even after it has passed. So a user who cleans up only a little may write again, but
  is blocked at once, with no new mail, when they next pass soft.
- A rearm level of 0 is accepted. Usage can't fall below 0, so that user gets one grace period and one
  warning until their limits change.
- New limits apply at once, as a report would, whether they're a user's own or come from a plan.
  Lowering soft below a user's usage starts their grace and warns them, and raising the rearm level
  above it clears their deadline.
- Reaching the hard limit sends no mail of its own. If soft equals hard, a user who is exactly there
  is blocked without a warning, since they aren't above soft.

### Reports

- A report is refused whole, and adds nobody, if a figure is out of range, a name comes twice, `complete`
  is null, or `measured_at` is more than five minutes ahead of the service's clock.
- Of two reports with the same time, the later to arrive counts, whether or not either is complete.
- A complete report removes a figure of 0 too, but its user isn't in `cleared` or `decisions`. The
  decisions for `cleared` come last.
- Once a server has sent a complete report, each figure from it that was measured earlier is `outdated`,
  even for a user who had none there. Such a late report still adds new names on the default plan, but
  with no figure.
- A figure from a fast clock counts until it's replaced or cleared, and a fast complete report's time
  stays until the next complete report. If either is still there when the clock comes within five
  minutes of it, it makes reports late for those minutes. Only the latest times are saved, so a report
  from before the clock ran fast can replace a figure from the fast clock.
- A report's figures for names that it leaves without a quota aren't kept, so a late report can add a
  user whom a newer one gave as 0. Asking about such a name gets 404 and adds nobody, and the file
  server decides what to do.
- A file server that goes silent keeps its figures until an admin removes it.

### Plans

- In `PUT /users/:user`, a body that has `plan`, even as null, may have nothing else.
- Naming a plan that doesn't exist gets 404, except to create it. That includes an empty `?plan=`.
  Deleting a plan that's in use gets 409.
- A preview counts a plan's users, those who'd get a new deadline, and those who may write now but then
  couldn't. One user can count in both.
- When a report adds a user, their figure counts at once, and those on other servers count from each
  one's next report. It adds no name that a user may not have. If only some fit, those first in byte
  order are added.
- `except` takes any text, such as `host$`, so a report's `unknown` can be copied into it. Case matters
  there. Changing or clearing the default affects no existing user, and clearing it gets 204 even if
  there's none.

### Mail

- A user's address is kept in lower case, and stays until they confirm another or remove it. Confirming
  one during a grace period sends no late warning, but the reply shows the deadline.
- A user may ask for ten codes an hour, and then gets 429. One spelling of an address is mailed at most
  five an hour. A restart resets both counts.
- A warning that the relay can't or won't take is tried again, about every ten minutes, until the user
  falls below their rearm level, removes their address or is removed. It goes to the address that
  they have when it's sent. A confirmation code that the relay rejects is dropped.
- Any 5xx that comes once the relay knows the recipient rejects just that mail, even a 530. A 4xx there
  puts it off for five minutes, and a code is tried for an hour. A 530 that comes earlier is a refused
  login, which pauses the mail for a minute and drops none. A relay that hangs, or hangs up before it has
  answered every command that it was sent, may be taken for one that's down, which slows the mail.
- A warning gives its user's usage, limits and deadline, whether they can write, and what clears the
  deadline. It says so if they're no longer above soft, or their deadline has passed. With a rearm level
  of 0, it says to ask an admin. If any of that changes while the relay is taking the mail, it's withdrawn
  before its last line, and written again at once. So it waits for a try during which nothing changes.
- If the service or its connection dies just as the relay takes a warning, it may be sent again. The
  copy has the same Message-ID, even if its words have changed, which lets a mailbox hide it.

### Names, admins and sizes

- A user's, a plan's or a file server's name is 1 to 64 letters, digits or `. _ - @`, other than `.` and
  `..`, which no path can name. Case matters for quotas and plans but not for logging in, so of `ann`
  and `Ann` only one can be invited.
- Whoever holds an invitation's code can use it, including the admin who made it.
- A new file server's name is compared with the others once the password has been checked. Servers that
  already differ only in case go on working, and can get new keys.
- Admins are listed without regard to case, and one who is to be removed is matched as for logging in.
  The caller's password is checked first, and a wrong one gets 403. Then a name that isn't an admin's
  gets 404, even if it's a user's, and the caller's own gets 409. A refused request removes nobody.
- There can be 100 plans, 100 file servers and 1,000 names in `except`. A limit or a figure is under
  2^53 bytes, and a grace period is from 0 seconds to ten years.
