# Reviews

## 2027-01-07, at 508b898

**No bug found.**

### What was tried

Against the built server, with a real SMTP relay, unless it says otherwise:

- 6,000 random steps against a model written for this review: ordinary, complete, late and tied reports
  from three servers, limits, plans, the default, removals and kills. Every receipt and page of users
  agreed, and 201 crossings sent 201 mails.
- Odd user, admin and server names, addresses, times (year 0, a leap second, either side of five minutes
  ahead) and bodies (repeated fields, escapes, fractions, 2^53).
- A stranger, a user, a key and an admin on 14 routes. Stale invitations, a code for another address,
  repeats with an idempotency key, and 20 servers taking one user over soft at once, which sent one mail.
- A relay that refuses 1 or 40 recipients in each of seven ways. Other warnings and codes weren't held up.
- 100 servers sending complete reports of 10,000 users at once, five times over. Each round took 16 to
  19 s, with the client on the same machine, and the server used under 360 MB.
- Data that's linked, in use, damaged or partly missing. A damaged or missing journal stops the start.
  One that's cut in half is taken for a torn write, so the server logs that and starts from older data.
- In scenes: an invitation and a key left unused for two years, and new limits during a relay's outage.

### For the owner to decide

Each of these was seen. README.md or NOTES.md allows it, but it could hurt a user. Limits are 80, 100 and
200 unless it says otherwise.

1. **Raising someone's quota can leave them with no grace and no warning.** Ann has 150, and her grace has
   expired. An admin raises soft to 1,000 and hard to 2,000, and leaves rearm at 80. At 1,001 she's
   blocked at once, with no mail. Tightening a plan by mistake and changing it back does the same to its
   users between rearm and soft. Should new limits that put a user under soft clear their deadline?
2. **A user can be blocked without ever being mailed.** One who confirms an address during their grace
   gets no warning for it. Nor does one at exactly 100 when soft and hard are both 100. Of `ann` and
   `Ann`, only one can be invited, and so warned. Should confirming send the warning that was missed?
3. **An unmounted disk, or a move, lifts a block.** Ann has 150 on `fs1`, and her grace has expired. `fs1`
   sends a complete report of `{"root":0}`, and `fs2` then reports her 150. She gets a whole new grace
   period and a second mail. Should a complete report that names no user be refused?
4. **A delayed warning can say what's no longer true.** Ann reaches 250 while the relay is down, and an
   admin raises soft to 1,000 and hard to 2,000. Two hours later she's `within_quota`, and is mailed "You
   can't write now", with the old limits. Should it be dropped, or say when it was measured?
5. **A late report can block a new user.** With a default plan, `fs1`, which has sent no complete report,
   reports `{"eve":0}`. Then a report from a minute earlier arrives with `{"eve":250}`. She's added, and
   is `at_hard_limit` until the next report.
6. **A rearm level of 0 gives one grace period for good.** The mail says "Clean up to below 0 B". A user
   who deletes everything is still blocked at once, with no mail, when they next pass soft. Refuse 0?
7. **Ending someone's access leaves what they set up.** A removed admin's key can still clear a whole
   server, and their invitation still opens a user's account. After `DELETE /users/:user/password`, an
   address that a thief confirmed is still that user's address.

README.md and NOTES.md don't mention these two:

8. **A report may be at most 1 MiB.** That fits 10,000 users, but names without a quota count too. A
   complete report of 50,000 eight-character names, each with 1 GB, gets 413, and can't be sent in batches.
9. **An admin can't be added under the name of a user who has been invited.** The server starts, with only
   a warning in its log, and that name still adds no admin once the user has been removed.

### What's called proved

In a scratch copy, `stet prove` passed with all of these slips at once. The committed program has none of
them, but README.md read as if the proofs ruled them out.

- A report's decisions, and the view in the reply to `PUT /users/:user`, came from before the change.
- Every report that was measured in the last day was refused.
- Removing a user left their password and sessions working.
- A view left out the user's file servers.
