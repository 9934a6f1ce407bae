// The routes that file servers call, to report usage and to ask who may write.
import error
import json { Json }
import server/api_keys
import server/http { Request, Response, SignedIn }
import server/saved_state
import server/verbs { Verbs }
import ./lateness { is_late, max_clock_lead }
import ./naming { Name }
import ./quota { ByteCount, Quota, Standing }
import ./state { database, Newcomers, Report, State }

pub fn add_routes(edit router: http.Router<Text>) {
  // The body has room for every user, each with the longest name and figure.
  options = http.Options { caller_kinds: ["team_key"], max_body: 1 << 20, cpu: 2s }
  router.with(options, group => {
    group.write("POST /reports", take_report)
    group.read("GET /decisions", list_decisions)
    group.read("GET /decisions/:user", show_decision)
  })
}

pub data Decision is Json { user: Text, may_write: Bool, standing: Standing }

// Whether this is the right decision for the user whom it names.
spec fn Decision.is_right(self, state: State, now: Moment) -> Bool {
  state.quotas.row(@user) is some(quota)
    and @may_write == quota.may_write(now)
    and @standing == quota.standing(now)
}

fn decision(user: Str, quota: Quota, now: Moment) -> Decision {
  claim result.user == user and result.may_write == quota.may_write(now)
  claim result.standing == quota.standing(now)

  Decision { user, may_write: quota.may_write(now), standing: quota.standing(now) }
}

// The keys are any text, so that one odd account on a file server doesn't spoil its whole report.
data ReportBody is Json {
  measured_at: Moment,
  used_bytes: Map<Text, ByteCount>,
  complete: Bool = false,
}

fn ReportBody.report_by(self, server: Str) -> Report {
  claim result.server == server and result.measured_at == @measured_at
  claim identical(result.used_bytes, @used_bytes) and result.is_complete == @complete

  Report { server, measured_at: @measured_at, used_bytes: @used_bytes, is_complete: @complete }
}

data Receipt is Json {
  decisions: List<Decision> = [],
  added: List<Text> = [],    // whom this report put on the default plan
  unknown: List<Text> = [],  // who has no quota

  // whose figure was ignored, because this server has sent a newer one or a newer complete report,
  // other than from a fast clock
  outdated: List<Text> = [],
  cleared: List<Text> = [],  // who lost a figure above 0, because a complete report left them out
  no_room: List<Text> = [],  // who is in `unknown` only because there are too many users
}

fn take_report(caller: SignedIn<Text>, request: Request, sent: ReportBody) -> Response {
  database.write(request, caller, (state, tx) => {
    // The report is saved as it was sent, and the decisions are for the time when it arrived.
    claim if succeeds {
      last api_keys.team_of(_, caller) returned some(team)
        and State.record_listed(_, _, sent.report_by(team)) returned _
    }

    claim if succeeds and sent.complete {
      last api_keys.team_of(_, caller) returned some(team)
        and State.clear_unlisted(_, _, sent.report_by(team)) returned _
    }

    // No report changes a figure on another server.
    claim every api_keys.team_of(_, _) returned team {
      every key: (Text, Text) {
        if team != some(key.1) { state.figures.row(key) == (old state).figures.row(key) }
      }
    }

    // One that isn't complete, or is refused, clears nobody.
    claim every key: (Text, Text) {
      if fails or not (sent.complete or sent.used_bytes.has(key.0)) {
        state.figures.row(key) == (old state).figures.row(key)
      }
    }

    claim if sent.complete and sent.used_bytes.is_empty() { fails }

    // Whatever a clock once said, a user's new figure is shut out only by a time that's at most
    // five minutes ahead.
    claim every api_keys.team_of(_, _) returned team {
      every key: (Text, Text) {
        if succeeds
            and team == some(key.1)
            and state.has_user(key.0)
            and sent.used_bytes.get(key.0) is some(bytes) {
          state.figures.row(key)?.bytes == some(bytes)
            or is_late(sent.measured_at, (old state).figures.row(key)?.measured_at, tx.now)
            or is_late(sent.measured_at, (old state).servers.row(key.1)?.complete_at, tx.now)
        }
      }
    }

    // Only a complete report shuts out older ones, and only those that are older than it.
    claim every name: Text {
      state.servers.row(name)?.complete_at == (old state).servers.row(name)?.complete_at
        or (sent.complete and state.servers.row(name)?.complete_at == some(sent.measured_at))
    }

    claim every State.add_newcomers(_, _, _) returned listed {
      every user: Text {
        if succeeds and state.quotas.row(user) is not none and not listed.added.has(user) {
          (old state).quotas.row(user) is not none
        }
      }
    }

    claim every receipt_for(_, _, _, _, _, at) returned _ { at == tx.now }
    claim before receipt_for(_, _, listed, _, _, _) {
      State.add_newcomers(_, _, sent.used_bytes) returned listed
    }

    claim before receipt_for(_, _, _, _, listed, _) {
      if sent.complete { State.clear_unlisted(_, _, _) returned listed } else { listed.is_empty() }
    }

    server = api_keys.team_of(tx.members, caller) else fail error.forbidden()
    if sent.measured_at > tx.now + max_clock_lead {
      fail error.bad_request("measured_at is in the future.", code: "clock_ahead")
    }

    // That's how a disk looks when it isn't mounted.
    if sent.complete and sent.used_bytes.is_empty() {
      fail error.bad_request("A complete report has to name someone.", code: "empty_report")
    }

    newcomers = state.add_newcomers(edit tx, sent.used_bytes)
    if not newcomers.no_room.is_empty() {
      count = newcomers.no_room.size
      tx.log_after_commit("warn: there was no room for {count} new users in a report from {server}")
    }

    report = sent.report_by(server)
    outdated = state.record_listed(edit tx, report)
    cleared: List<Text> = if sent.complete { state.clear_unlisted(edit tx, report) } else { [] }

    http.json_of(200, receipt_for(state, sent, newcomers, outdated, cleared, tx.now))
  })
}

fn receipt_for(
  state: State,
  sent: ReportBody,
  newcomers: Newcomers,
  outdated: List<Text>,
  cleared: List<Text>,
  now: Moment,
) -> Receipt {
  claim result.added == newcomers.added and result.no_room == newcomers.no_room
  claim result.cleared == cleared
  claim every made in result.decisions { made.is_right(state, now) }
  claim every user, _ in sent.used_bytes {
    if state.has_user(user) {
      any made in result.decisions { made.user == user }
    } else {
      result.unknown.has(user)
    }
  }

  claim every user in cleared {
    any made in result.decisions { made.user == user }
  }

  var receipt = Receipt { added: newcomers.added, outdated, cleared, no_room: newcomers.no_room }
  for user, _ in sent.used_bytes {
    if state.has_user(user) {
      receipt.decisions.push(decision(user, state.quota_of(user), now))
    } else {
      receipt.unknown.push(user)
    }
  }

  for user in cleared {
    receipt.decisions.push(decision(user, state.quota_of(user), now))
  }

  receipt
}

data Decisions is Json { decisions: List<Decision> }

fn list_decisions(_: SignedIn<Text>, request: Request) -> Decisions {
  claim before all_decisions(_, at) { last Clock.now returned at }

  now = Clock.now()
  database.read(request, state => Decisions { decisions: all_decisions(state, now) })
}

pub fn all_decisions(state: State, now: Moment) -> List<Decision> {
  claim every made in result { made.is_right(state, now) }
  claim result.map(made => made.user) == state.quotas.entries().map(((user, _)) => user)

  state.quotas.all().to_list().map(((user, quota)) => decision(user, quota, now))
}

fn show_decision(_: SignedIn<Text>, user: Name) -> Decision {
  claim if succeeds {
    result.user == user
      and last saved_state.Database<State>.state returned state
      and last Clock.now returned now
      and result.is_right(state, now)
  }

  decision(user, error.found(database.state().quotas.get(user)), Clock.now())
}
