# Reviews

## 2027-01-07, at 508b898

**No bug found.**

### What was tried

Against the built server, with a real SMTP relay, unless it says otherwise:

- 6,000 random steps against a model written for this review: ordinary, complete, late and tied reports
  from three servers, limits, plans, the default, removals and kills. Every receipt and page of users
  agreed, and 201 crossings sent 201 mails.
- Odd user, admin and server names, addresses, times (year 0, a leap second, either side of five minutes
  ahead) and bodies (repeated fields, escapes, fractions, 2^53).
- A stranger, a user, a key and an admin on 14 routes. Stale invitations, a code for another address,
  repeats with an idempotency key, and 20 servers taking one user over soft at once, which sent one mail.
- A relay that refuses 1 or 40 recipients in each of seven ways. Other warnings and codes weren't held up.
- 100 servers sending complete reports of 10,000 users at once, five times over. Each round took 16 to
  19 s, with the client on the same machine, and the server used under 360 MB.
- Data that's linked, in use, damaged or partly missing. A damaged or missing journal stops the start.
  One that's cut in half is taken for a torn write, so the server logs that and starts from older data.
- In scenes: an invitation and a key left unused for two years, and new limits during a relay's outage.

### For the owner to decide

Each of these was seen. README.md or NOTES.md allows it, but it could hurt a user. Limits are 80, 100 and
200 unless it says otherwise.

1. **Raising someone's quota can leave them with no grace and no warning.** Ann has 150, and her grace has
   expired. An admin raises soft to 1,000 and hard to 2,000, and leaves rearm at 80. At 1,001 she's
   blocked at once, with no mail. Tightening a plan by mistake and changing it back does the same to its
   users between rearm and soft. Should new limits that put a user under soft clear their deadline?
2. **A user can be blocked without ever being mailed.** One who confirms an address during their grace
   gets no warning for it. Nor does one at exactly 100 when soft and hard are both 100. Of `ann` and
   `Ann`, only one can be invited, and so warned. Should confirming send the warning that was missed?
3. **An unmounted disk, or a move, lifts a block.** Ann has 150 on `fs1`, and her grace has expired. `fs1`
   sends a complete report of `{"root":0}`, and `fs2` then reports her 150. She gets a whole new grace
   period and a second mail. Should a complete report that names no user be refused?
4. **A delayed warning can say what's no longer true.** Ann reaches 250 while the relay is down, and an
   admin raises soft to 1,000 and hard to 2,000. Two hours later she's `within_quota`, and is mailed "You
   can't write now", with the old limits. Should it be dropped, or say when it was measured?
5. **A late report can block a new user.** With a default plan, `fs1`, which has sent no complete report,
   reports `{"eve":0}`. Then a report from a minute earlier arrives with `{"eve":250}`. She's added, and
   is `at_hard_limit` until the next report.
6. **A rearm level of 0 gives one grace period for good.** The mail says "Clean up to below 0 B". A user
   who deletes everything is still blocked at once, with no mail, when they next pass soft. Refuse 0?
7. **Ending someone's access leaves what they set up.** A removed admin's key can still clear a whole
   server, and their invitation still opens a user's account. After `DELETE /users/:user/password`, an
   address that a thief confirmed is still that user's address.

README.md and NOTES.md don't mention these two:

8. **A report may be at most 1 MiB.** That fits 10,000 users, but names without a quota count too. A
   complete report of 50,000 eight-character names, each with 1 GB, gets 413, and can't be sent in batches.
9. **An admin can't be added under the name of a user who has been invited.** The server starts, with only
   a warning in its log, and that name still adds no admin once the user has been removed.

### What's called proved

In a scratch copy, `stet prove` passed with all of these slips at once. The committed program has none of
them, but README.md read as if the proofs ruled them out.

- A report's decisions, and the view in the reply to `PUT /users/:user`, came from before the change.
- Every report that was measured in the last day was refused.
- Removing a user left their password and sessions working.
- A view left out the user's file servers.

## 2027-01-07, at c7ac026

This review looked where the one above didn't. **It found one bug,** which delays mail, and needs a relay
that refuses in one particular way. It found no wrong decision, lost data or panic.

### Bug: a recipient who is refused with 530 holds up everyone else's mail

**Input.** There's no `SMTP_LOGIN`. The relay takes mail for `lab.example`, and answers `RCPT TO` for any
other domain with `530 5.7.0 Authentication required`. 100 users each ask for one code at an outside
address, such as `x1@outside.example`. Five seconds later, Ann asks for one at `ann@lab.example`.

**The right answer.** Ann's code arrives within seconds, since the relay will take it. It took 7 s when
the relay refused the same 100 with `554 5.7.1 Relay access denied`. The other codes are dropped, since
NOTES.md says "A confirmation code that the relay rejects is dropped."

**What it did.** Ann got 202, and her code came 25 minutes later. The refused codes weren't dropped, and
were tried up to six times each in that time. With 20 such users she waited 5 minutes, and with one, 55 s.

Warnings are held up too, if the relay starts to refuse addresses that were confirmed earlier. One report
took 1,000 users over soft, of whom the relay refused 50. After 500 s, only 113 of the other 950 had been
mailed, at about six a minute, while their grace ran. When it refused 3,000 of 10,000 with 550, the other
7,000 had their mail in 109 s.

### What else was tried

Against the built server and an SMTP relay written for this review, unless it says otherwise:

- Upgrades from data that 7d84a45, 9c09930 and 0afcd61 had saved, and through all three in turn. Views,
  sessions, keys, an open invitation, a mailed code and a waiting warning all survived. Each older build
  then refused to start on the newer data.
- 10,000 users joining and confirming an address from one IP address. One report warned them all, through
  three kills and three SIGTERMs. Each got their own mail, and two got a copy with the same Message-ID.
  After 21 crossings each during an outage, each got just the last warning.
- Ten other refusals, which held up nobody, and a relay that hangs on some recipients, greylists, or takes
  100 s to confirm a mail. Hanging on 50 of 1,000 delayed the rest by up to 208 s.
- Port 465, with PLAIN and LOGIN, and passwords that have `@`, `:` or `ä`. A relay whose certificate isn't
  trusted got no login.
- 4,000 complete reports of 9,000 or 10,000 users from 100 servers, without a pause, and six kills. The
  sums that were sampled stayed right, and memory was about 160 MB. But the data folder reached 3.5 GB
  before it shrank, and a restart took up to 12 s, where README.md measured 4 s.
- 3,000 reports of 10,000 users, each with its own idempotency key, under `STET_MEMORY=1G`. All were
  taken. Memory rose by 0.65 MB a report, and stopped at 500 MB. A restart then took 19 s.
- Joining under 171 odd names, paging while users are removed, very long codes, names and cursors, another
  server's key id, and times with nanoseconds.
- In scenes: a warning that's refused for 100 days, one that's sent while the disk is full, and one that's
  waiting as the clock is set back ten days. Each was mailed once.

### For the owner to decide

These follow the nine above. Each was seen, with limits of 80, 100 and 200.

10. **Putting a fast clock right freezes a server's figures.** The service and `fs1` are both a day fast,
    and `fs1` sends a complete report of `{"ann":250}`. Once the clocks are corrected, its reports get 200
    for a day, with every figure `outdated`. Ann deletes everything and stays blocked, and Bo may write
    at 500. Should a saved time that's now in the future still shut reports out?
11. **A slip in a server's name, when replacing its key, counts its users twice.** `POST /servers/FS1/keys`
    gets the same 201 as for `fs1`, but adds a second server. At its next report, Ann's 90 counts as 180
    and Bo's 100 as 200, so both are mailed and Bo is blocked. Removing `FS1` leaves Ann's deadline running.
    Should adding a server be a step of its own?
12. **Accounts that have gone still count toward the 10,000.** The default plan adds users, and only an
    admin removes them, one at a time. With 10,000 who have all been cleared, a report of `{"eve":999}`
    lists her as `unknown`, just as it would `root`, and she has no quota. Should the reply or the log
    say that there was no room?
13. **Two accounts can't confirm one mailbox at the same time.** Both ask for a code at `pi@lab.example`.
    Once one has confirmed, the other's unused code gets 403, though its mail says that it's good for an
    hour. They have to ask again.
