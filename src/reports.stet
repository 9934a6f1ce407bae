// The routes that file servers call, to report usage and to ask who may write.
import error
import json { Json }
import server/api_keys
import server/http { Request, Response, SignedIn }
import server/saved_state
import server/verbs { Verbs }
import ./lateness { max_clock_lead }
import ./naming { Name }
import ./quota { ByteCount, Quota, Standing }
import ./state { database, Report, ReportOutcome, State }

pub fn add_routes(edit router: http.Router<Text>) {
  // The body has room for every user, each with the longest name and figure.
  options = http.Options { caller_kinds: ["team_key"], max_body: 1 << 20, cpu: 2s }
  router.with(options, group => {
    group.write("POST /reports", take_report)
    group.read("GET /decisions", list_decisions)
    group.read("GET /decisions/:user", show_decision)
  })
}

pub data Decision is Json { user: Text, may_write: Bool, standing: Standing }

// Whether this is the right decision for the user whom it names.
spec fn Decision.is_right(self, state: State, now: Moment) -> Bool {
  state.quotas.row(@user) is some(quota)
    and @may_write == quota.may_write(now)
    and @standing == quota.standing(now)
}

fn decision(user: Str, quota: Quota, now: Moment) -> Decision {
  claim result.user == user and result.may_write == quota.may_write(now)
  claim result.standing == quota.standing(now)

  Decision { user, may_write: quota.may_write(now), standing: quota.standing(now) }
}

// The keys are any text, so that one odd account on a file server doesn't spoil its whole report.
data ReportBody is Json {
  measured_at: Moment,
  used_bytes: Map<Text, ByteCount>,
  complete: Bool = false,
}

fn ReportBody.report_by(self, server: Str) -> Report {
  claim result.server == server and result.measured_at == @measured_at
  claim identical(result.used_bytes, @used_bytes) and result.is_complete == @complete

  Report { server, measured_at: @measured_at, used_bytes: @used_bytes, is_complete: @complete }
}

data Receipt is Json {
  decisions: List<Decision> = [],
  added: List<Text> = [],    // whom this report put on the default plan
  unknown: List<Text> = [],  // who has no quota

  // whose figure was ignored, because this server has sent a newer one or a newer complete report,
  // other than from a fast clock
  outdated: List<Text> = [],
  cleared: List<Text> = [],  // who lost a figure above 0, because a complete report left them out
  no_room: List<Text> = [],  // who is in `unknown` only because there are too many users
}

fn take_report(caller: SignedIn<Text>, request: Request, sent: ReportBody) -> Response {
  database.write(request, caller, (state, tx) => {
    // The only change is to apply the report as it was sent, for the server whose key it came with.
    claim before State.apply_report(start, _, report) {
      identical(start, old state)
        and last api_keys.team_of(_, caller) returned some(team)
        and report == sent.report_by(team)
    }

    claim if fails {
      identical(state, old state)
    } else {
      any State.apply_report(end, _, _) returned _ { identical(end, state) }
    }

    claim if sent.complete and sent.used_bytes.is_empty() { fails }

    // The reply says what that did, and decides for the time when the report arrived.
    claim before receipt_for(_, report, outcome, now) {
      State.apply_report(_, _, report) returned outcome and now == (old tx).now
    }

    server = api_keys.team_of(tx.members, caller) else fail error.forbidden()
    report = sent.report_by(server)
    check_acceptable(report, tx.now)
    outcome = state.apply_report(edit tx, report)
    if not outcome.new_users.no_room.is_empty() {
      count = outcome.new_users.no_room.size
      tx.log_after_commit("warn: there was no room for {count} new users in a report from {server}")
    }

    http.json_of(200, receipt_for(state, report, outcome, tx.now))
  })
}

// Fails with 400 at a report that can't be trusted.
fn check_acceptable(report: Report, now: Moment) {
  if report.measured_at > now + max_clock_lead {
    fail error.bad_request("measured_at is in the future.", code: "clock_ahead")
  }

  // That's how a disk looks when it isn't mounted.
  if report.is_complete and report.used_bytes.is_empty() {
    fail error.bad_request("A complete report has to name someone.", code: "empty_report")
  }
}

fn receipt_for(state: State, report: Report, outcome: ReportOutcome, now: Moment) -> Receipt {
  claim result.added == outcome.new_users.added and result.no_room == outcome.new_users.no_room
  claim result.cleared == outcome.cleared
  claim every made in result.decisions { made.is_right(state, now) }
  claim every user, _ in report.used_bytes {
    if state.has_user(user) {
      any made in result.decisions { made.user == user }
    } else {
      result.unknown.has(user)
    }
  }

  claim every user in outcome.cleared {
    any made in result.decisions { made.user == user }
  }

  var receipt = Receipt {
    added: outcome.new_users.added,
    outdated: outcome.outdated,
    cleared: outcome.cleared,
    no_room: outcome.new_users.no_room,
  }

  for user, _ in report.used_bytes {
    if state.has_user(user) {
      receipt.decisions.push(decision(user, state.quota_of(user), now))
    } else {
      receipt.unknown.push(user)
    }
  }

  for user in outcome.cleared {
    receipt.decisions.push(decision(user, state.quota_of(user), now))
  }

  receipt
}

data Decisions is Json { decisions: List<Decision> }

fn list_decisions(_: SignedIn<Text>, request: Request) -> Decisions {
  claim before all_decisions(_, at) { last Clock.now returned at }

  now = Clock.now()
  database.read(request, state => Decisions { decisions: all_decisions(state, now) })
}

pub fn all_decisions(state: State, now: Moment) -> List<Decision> {
  claim every made in result { made.is_right(state, now) }
  claim result.map(made => made.user) == state.quotas.entries().map(((user, _)) => user)

  state.quotas.all().to_list().map(((user, quota)) => decision(user, quota, now))
}

fn show_decision(_: SignedIn<Text>, user: Name) -> Decision {
  claim if succeeds {
    result.user == user
      and last saved_state.Database<State>.state returned state
      and last Clock.now returned now
      and result.is_right(state, now)
  }

  decision(user, error.found(database.state().quotas.get(user)), Clock.now())
}
