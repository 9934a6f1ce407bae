// The warning mails. Each is saved as a job in the change that earned it, so a crash or a relay
// that's down can't lose it.
import json { Json }
import printf
import smtp
import server/http
import server/jobs
import server/saved_state { Tx }
import ./mailer { Mailer, put_off }
import ./quota { Limits, Quota }
import ./state { database, State }

// The facts at the crossing, so that every try sends the same text.
data Warning { user: Text, used_bytes: Int, limits: Limits, deadline: Moment }
Warning is Json { is_saved = true }

data Warnings {}

Warnings is jobs.Queue {
  name = "warnings"
  Value = Warning
}

fn Warning.new(user: Str, quota: Quota) -> Warning {
  claim result.user == user and result.used_bytes == quota.used_bytes
  claim result.limits == quota.limits and some(result.deadline) == quota.grace_deadline

  deadline = quota.grace_deadline else panic("a crossing sets a deadline")
  Warning { user, used_bytes: quota.used_bytes, limits: quota.limits, deadline }
}

pub fn queue(edit tx: Tx, user: Str, quota: Quota) {
  claim jobs.Queue.add.calls.size == 1

  // A claim can't read the value that's added, so this one asks how it was made.
  claim before jobs.Queue.add(_, _, _, _) { Warning.new(user, quota) returned _ }

  Warnings {}.add(edit tx, user, Warning(user, quota))
}

pub fn add_sender(edit router: http.Router<Text>, mailer: Mailer) {
  from mailer

  // There won't be another warning, so this one is tried for as long as it applies.
  router.background(() => {
    Warnings {}.run_calls(database, :one_peer, job => send(mailer, job), jobs.Options {
      give_up: :not_ever,
    })
  })
}

fn send(mailer: Mailer, job: jobs.Job<Warning>) {
  // A try mails this warning, at most once, to the address that its user has now.
  claim Mailer.send.calls.size <= 1
  claim before Mailer.send(_, mailed_to, _, body, key) {
    last saved_state.Database<State>.state returned state
      and is_wanted(state, job.value)
      and state.accounts.row(job.value.user)?.address is some(confirmed)
      and smtp.Address.parse_international(confirmed) == some(mailed_to)
      and body == text(job.value)
      and key == job.idempotency_key
  }

  // The job ends only once the relay has the mail, or it's no longer wanted.
  claim if succeeds {
    Mailer.send returned :done(_)
      or (last saved_state.Database<State>.state returned state and not is_wanted(state, job.value))
  }

  // Nor does a try that fails give the job up, whatever the relay said.
  claim never uses jobs.give_up except [jobs.require_sent]
  claim before jobs.require_sent(verdict) { verdict is not :give_up(_, _) }

  address = recipient(database.state(), job.value) else return
  to = smtp.Address.parse_international(address) else panic("a confirmed address is valid")
  sent = mailer.send(to, "You're over your disk quota", text(job.value), key: job.idempotency_key)
  jobs.require_sent(match sent {
    // A relay words a full mailbox or a sending limit as it does a bad address, and those pass.
    :give_up(refusal, _) => :retry(put_off(refusal, 10m))
    else => sent
  })
}

// A warning is wanted until its user falls below their rearm level, takes their address away or is
// removed.
spec fn is_wanted(state: State, warning: Warning) -> Bool {
  state.quotas.row(warning.user) is some(quota)
    and quota.grace_deadline == some(warning.deadline)
    and state.accounts.row(warning.user)?.address is not none
}

fn recipient(state: State, warning: Warning) -> Text? {
  claim (result is not none) == is_wanted(state, warning)
  claim if result is not none { result == state.accounts.row(warning.user)?.address }

  if state.quotas.get(warning.user)?.grace_deadline != some(warning.deadline) { return none }
  state.accounts.get(warning.user)?.address
}

fn text(warning: Warning) -> Text {
  Warning { user, used_bytes, limits, deadline } = warning
  hard_limit = if used_bytes >= limits.hard_bytes {
    "You can't write now, because you've also reached your hard limit of"
  } else {
    "You'll be blocked at once if you reach your hard limit of"
  }

  """
    The account {user} is using {size(used_bytes)}, which is over its soft limit of {size(limits.soft_bytes)}.

    {hard_limit} {size(limits.hard_bytes)}.

    Your grace period ends at {deadline}. From then on, you can't write while you're over the soft limit.

    Clean up to below {size(limits.rearm_bytes)} to clear that deadline. Until you do, you won't get another warning or another grace period.
    """
}

fn size(bytes: Int) -> Text {
  "{printf.format_size(bytes, :binary)} ({bytes.with_commas()} bytes)"
}
