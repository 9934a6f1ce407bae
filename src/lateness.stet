// When a report is late, which is when something newer has already been saved for its server.
//
// There's one exception. A saved time that's more than five minutes ahead of the service's clock
// would be refused now, so it came from a clock that was fast and has since been put right. It
// makes nothing late. Of two with the same time, neither is late, so the later to arrive counts,
// since a server may only count whole seconds.

// A time from further ahead than this would shut out the true figures that follow it.
pub const max_clock_lead = 5m

// Returns whether a saved time makes a report late.
pub fn is_newer(saved: Moment, measured_at: Moment, now: Moment) -> Bool {
  measured_at < saved <= now + max_clock_lead
}

// This is the same rule, for claims. It avoids `is_newer` and `max_clock_lead` on purpose, so that
// a slip in either fails a proof. So does the store's rule, which has its own `gives_way`.
pub spec fn is_late(measured_at: Moment, saved: Moment?, now: Moment) -> Bool {
  saved is some(time) and measured_at < time <= now + 5m
}
