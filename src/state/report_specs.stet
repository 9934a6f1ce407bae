// What a report should do, in the terms that the claims use. Nothing here runs, and it stays apart
// from the code that it checks.
part of state

// The figure that a report should leave under this user and server.
spec fn State.figure_after(self, key: (Text, Text), report: Report, now: Moment) -> Figure? {
  known = @figures.row(key)
  bytes = report.used_bytes.get(key.0) else return known
  is_outdated = is_late(report.measured_at, known?.measured_at, now)
    or is_late(report.measured_at, @servers.row(report.server)?.complete_at, now)
  if key.1 == report.server and @has_user(key.0) and not is_outdated {
    Figure { bytes, measured_at: report.measured_at }
  } else {
    known
  }
}

// Whether a complete report should remove the figure under this user and server.
spec fn State.is_left_out(self, key: (Text, Text), report: Report, now: Moment) -> Bool {
  key.1 == report.server
    and @quotas.row(key.0) is not none
    and not report.used_bytes.has(key.0)
    and @figures.row(key) is some(figure)
    and not is_late(report.measured_at, figure.measured_at, now)
}

// Losing a figure acts on a user's quota as any other fall in their usage would.
spec fn State.quota_after_clearing(self, user: Str, report: Report, now: Moment) -> Quota? {
  quota = try @quotas.row(user)
  if not @is_left_out((user, report.server), report, now) { return quota }
  figure = try @figures.row((user, report.server))
  quota.updated(quota.limits, try Usage.of(quota.used_bytes - figure.bytes), now)
}
