// What a report should do, in the terms that the claims use. Nothing here runs, and it stays apart
// from the code that it checks.
part of state

spec fn spares_other_servers(before: State, after: State, report: Report) -> Bool {
  every key: (Text, Text) {
    if key.1 != report.server { after.figures.row(key) == before.figures.row(key) }
  }
}

spec fn clears_only_if_complete(before: State, after: State, report: Report) -> Bool {
  every key: (Text, Text) {
    if not report.is_complete and not report.used_bytes.has(key.0) {
      after.figures.row(key) == before.figures.row(key)
    }
  }
}

// Whatever a clock once said, a user's new figure is saved unless it's late.
spec fn ignores_only_late_figures(
  before: State,
  after: State,
  report: Report,
  now: Moment,
) -> Bool {
  every user: Text {
    if after.has_user(user) and report.used_bytes.get(user) is some(bytes) {
      after.figures.row((user, report.server))?.bytes == some(bytes)
        or is_late(report.measured_at, before.figures.row((user, report.server))?.measured_at, now)
        or is_late(report.measured_at, before.servers.row(report.server)?.complete_at, now)
    }
  }
}

// Only a complete report shuts out others, and only those that are older than it.
spec fn shuts_out_only_older_reports(before: State, after: State, report: Report) -> Bool {
  every server: Text {
    after.servers.row(server)?.complete_at == before.servers.row(server)?.complete_at
      or (report.is_complete and after.servers.row(server)?.complete_at == some(report.measured_at))
  }
}

spec fn adds_only(before: State, after: State, added: [Text]) -> Bool {
  every user: Text {
    if after.quotas.row(user) is not none and not added.has(user) {
      before.quotas.row(user) is not none
    }
  }
}

// The figure that a report should leave under this user and server.
spec fn State.figure_after(self, key: (Text, Text), report: Report, now: Moment) -> Figure? {
  known = @figures.row(key)
  bytes = report.used_bytes.get(key.0) else return known
  is_outdated = is_late(report.measured_at, known?.measured_at, now)
    or is_late(report.measured_at, @servers.row(report.server)?.complete_at, now)
  if key.1 == report.server and @has_user(key.0) and not is_outdated {
    Figure { bytes, measured_at: report.measured_at }
  } else {
    known
  }
}

// Whether a complete report should remove the figure under this user and server.
spec fn State.is_left_out(self, key: (Text, Text), report: Report, now: Moment) -> Bool {
  key.1 == report.server
    and @quotas.row(key.0) is not none
    and not report.used_bytes.has(key.0)
    and @figures.row(key) is some(figure)
    and not is_late(report.measured_at, figure.measured_at, now)
}

// Losing a figure acts on a user's quota as any other fall in their usage would.
spec fn State.quota_after_clearing(self, user: Str, report: Report, now: Moment) -> Quota? {
  quota = try @quotas.row(user)
  if not @is_left_out((user, report.server), report, now) { return quota }
  figure = try @figures.row((user, report.server))
  quota.updated(quota.limits, try Usage.of(quota.used_bytes - figure.bytes), now)
}
