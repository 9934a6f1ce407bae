// What a file server's report does to the figures.
part of state

// A file server's report. A complete one also says that nobody else has anything on that server.
pub data Report {
  server: Str,
  measured_at: Moment,
  used_bytes: read Map<Text, ByteCount>,
  is_complete: Bool,
}

// What a report did, other than to save figures.
pub data ReportOutcome { new_users: NewUsers, outdated: List<Text>, cleared: List<Text> }

pub fn State.apply_report(edit self, edit tx: Tx, report: Report) -> ReportOutcome {
  // It takes each of these steps, whose own claims say just what they do.
  claim State.add_new_users(_, _, report.used_bytes) returned result.new_users
  claim State.record_listed(_, _, report) returned result.outdated
  claim if report.is_complete {
    State.clear_unlisted(_, _, report) returned result.cleared
  } else {
    result.cleared.is_empty()
  }

  // Together, they do no harm.
  claim spares_other_servers(old self, self, report)
  claim clears_only_if_complete(old self, self, report)
  claim ignores_only_late_figures(old self, self, report, tx.now)
  claim shuts_out_only_older_reports(old self, self, report)
  claim adds_only(old self, self, result.new_users.added)

  new_users = @add_new_users(edit tx, report.used_bytes)
  outdated = @record_listed(edit tx, report)
  cleared: List<Text> = if report.is_complete { @clear_unlisted(edit tx, report) } else { [] }
  ReportOutcome { new_users, outdated, cleared }
}

// Records the figures of the users who have quotas, and returns those whose figures were outdated.
fn State.record_listed(edit self, edit tx: Tx, report: Report) -> List<Text> {
  // Each figure for a user is kept, unless it's late, and no other changes.
  claim every key: (Text, Text) {
    @figures.row(key) == (old self).figure_after(key, report, tx.now)
  }

  claim every user: Text {
    (@quotas.row(user) is none) == ((old @quotas).row(user) is none)
  }

  claim every user: Text {
    if not report.used_bytes.has(user) { @quotas.row(user) == (old @quotas).row(user) }
  }

  claim every name: Text {
    @servers.row(name)?.complete_at == (old @servers).row(name)?.complete_at
  }

  claim are_fair_deadlines(old self, self, tx.now)
  claim if (old self).adds_up() { @adds_up() }

  complete_at = @complete_at(report.server)
  @servers.put(report.server, FileServer { last_report_at: tx.now, complete_at })
  is_superseded = complete_at is some(saved) and is_newer(saved, report.measured_at, tx.now)
  var outdated = List<Text>()
  for user, bytes in report.used_bytes {
    // A report names each user once, so no quota takes two steps in one change.
    invariant every other: Text {
      if _rest.has(other) or not report.used_bytes.has(other) {
        @quotas.row(other) == (old @quotas).row(other)
      }
    }

    invariant every other: Text {
      (@quotas.row(other) is none) == ((old @quotas).row(other) is none)
    }

    invariant every key: (Text, Text) {
      @figures.row(key)
        == if _rest.has(key.0) {
          (old @figures).row(key)
        } else {
          (old self).figure_after(key, report, tx.now)
        }
    }

    invariant if (old self).adds_up() { @adds_up() }

    if not @has_user(user) { continue }
    figure = Figure { bytes, measured_at: report.measured_at }
    if is_superseded or not @record_figure(edit tx, user, report.server, figure) {
      outdated.push(user)
    }
  }

  outdated
}

fn State.complete_at(self, server: Str) -> Moment? { @servers.get(server)?.complete_at }

// Removes that server's figures for the users whom its complete report leaves out, and returns
// those who lost more than 0, in order.
fn State.clear_unlisted(edit self, edit tx: Tx, report: Report) -> List<Text> {
  spec was = old self

  // Just the figures that are left out are removed, and each user's quota follows.
  claim every key: (Text, Text) {
    @figures.row(key)
      == if was.is_left_out(key, report, tx.now) { none } else { was.figures.row(key) }
  }

  claim every user: Text {
    @quotas.row(user) == was.quota_after_clearing(user, report, tx.now)
  }

  claim result.is_sorted()
  claim every user: Text {
    result.has(user)
      == ((was.figures.row((user, report.server))?.bytes else 0) > 0
        and @figures.row((user, report.server)) is none)
  }

  claim @servers.differs_only_at(was.servers, report.server)
  spec saved = was.servers.row(report.server)?.complete_at
  claim @servers.row(report.server)?.complete_at
    == if is_late(report.measured_at, saved, tx.now) { saved } else { some(report.measured_at) }

  claim if was.adds_up() { @adds_up() }

  previous = @complete_at(report.server) else report.measured_at
  newest = if is_newer(previous, report.measured_at, tx.now) {
    previous
  } else {
    report.measured_at
  }

  if not @servers.update(report.server, row => { row.complete_at = newest }) {
    panic("the server has reported")
  }

  var cleared = List<Text>()
  users = @quotas.all().keys()
  for done, user in users {
    invariant every key: (Text, Text) {
      @figures.row(key)
        == if users[..done].has(key.0) and was.is_left_out(key, report, tx.now) {
          none
        } else {
          was.figures.row(key)
        }
    }

    invariant every other: Text {
      @quotas.row(other)
        == if users[..done].has(other) {
          was.quota_after_clearing(other, report, tx.now)
        } else {
          was.quotas.row(other)
        }
    }

    invariant every other: Text {
      cleared.has(other)
        == ((was.figures.row((other, report.server))?.bytes else 0) > 0
          and @figures.row((other, report.server)) is none)
    }

    invariant cleared.is_sorted()
    invariant every earlier in cleared {
      every i in done..users.size { earlier <= users[i] }
    }

    invariant if was.adds_up() { @adds_up() }

    if report.used_bytes.has(user) { continue }
    figure = @figures.get((user, report.server)) else continue
    if is_newer(figure.measured_at, report.measured_at, tx.now) { continue }
    @drop_figure(edit tx, user, report.server, figure)
    if figure.bytes > 0 { cleared.push(user) }
  }

  cleared
}
