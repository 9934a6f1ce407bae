// The warning mails. Each is saved as a job in the change that earned it, so a crash or a relay
// that's down can't lose it.
import json { Json }
import printf
import smtp
import server/http
import server/jobs
import server/saved_state { Tx }
import ./mailer { Letter, Mailer }
import ./quota { Quota }
import ./state { database, State }

// This says which crossing is to be mailed. The words are written when it's sent.
data Warning { user: Text, deadline: Moment }

Warning is Json {
  is_saved = true
  removed = ["used_bytes", "limits"]
}

data Warnings {}

Warnings is jobs.Queue {
  name = "warnings"
  Value = Warning
}

fn Warning.new(user: Str, quota: Quota) -> Warning {
  claim result.user == user and some(result.deadline) == quota.grace_deadline

  deadline = quota.grace_deadline else panic("a crossing sets a deadline")
  Warning { user, deadline }
}

pub fn queue(edit tx: Tx, user: Str, quota: Quota) {
  claim jobs.Queue.add.calls.size == 1

  // A claim can't read the value that's added, so this one asks how it was made.
  claim before jobs.Queue.add(_, _, _, _) { Warning.new(user, quota) returned _ }

  Warnings {}.add(edit tx, user, Warning(user, quota))
}

pub fn add_sender(edit router: http.Router<Text>, mailer: Mailer) {
  from mailer

  // There won't be another warning, so this one is tried for as long as it applies.
  router.background(() => {
    Warnings {}.run_calls(database, :one_peer, job => send(mailer, job), jobs.Options {
      give_up: :not_ever,
    })
  })
}

fn send(mailer: Mailer, job: jobs.Job<Warning>) {
  // A try mails this warning, at most once, as its user's quota and address are now.
  claim Mailer.send.calls.size <= 1
  claim before Mailer.send(_, letter, _) {
    last saved_state.Database<State>.state returned state
      and last Clock.now returned now
      and is_wanted(state, job.value)
      and state.accounts.row(job.value.user)?.address is some(confirmed)
      and smtp.Address.parse_international(confirmed) == some(letter.to)
      and state.quotas.row(job.value.user) is some(quota)
      and letter.subject == subject(quota)
      and letter.text == text(job.value, quota, now)
      and letter.key == job.idempotency_key
  }

  // The job ends only once the relay has the mail, or it's no longer wanted.
  claim if succeeds {
    Mailer.send returned :done(_)
      or (last saved_state.Database<State>.state returned state and not is_wanted(state, job.value))
  }

  // Nor does a try that fails give the job up, whatever the relay said.
  claim never uses jobs.give_up except [jobs.require_sent]
  claim before jobs.require_sent(verdict) { verdict is not :give_up(_, _) }

  draft = draft_of(job.value, database.state(), Clock.now()) else return
  to = smtp.Address.parse_international(draft.address) else panic("a confirmed address is valid")
  key = job.idempotency_key
  letter = Letter { kind: :warning, to, subject: draft.subject, text: draft.text, key }
  jobs.require_sent(mailer.send(letter, is_still_true: () => {
    draft_of(job.value, database.state(), Clock.now()) == some(draft)
  }))
}

// A warning is wanted until its user falls below their rearm level, takes their address away or is
// removed.
spec fn is_wanted(state: State, warning: Warning) -> Bool {
  state.quotas.row(warning.user) is some(quota)
    and quota.grace_deadline == some(warning.deadline)
    and state.accounts.row(warning.user)?.address is not none
}

data Draft { address: Text, subject: Text, text: Text }

fn draft_of(warning: Warning, state: State, now: Moment) -> Draft? {
  claim (result is not none) == is_wanted(state, warning)

  quota = try state.quotas.get(warning.user)
  if quota.grace_deadline != some(warning.deadline) { return none }
  address = try state.accounts.get(warning.user)?.address
  Draft { address, subject: subject(quota), text: text(warning, quota, now) }
}

fn subject(quota: Quota) -> Text {
  if quota.used_bytes > quota.limits.soft_bytes {
    "You're over your disk quota"
  } else {
    "You were over your disk quota"
  }
}

fn text(warning: Warning, quota: Quota, now: Moment) -> Text {
  """
    {usage_sentence(warning.user, quota)}

    {writing_sentence(quota, now)}

    {deadline_sentence(warning.deadline, now)} From then on, you're blocked whenever you're over the soft limit.

    {clearing_sentence(quota)} Until it's cleared, you won't get another warning or another grace period.
    """
}

fn usage_sentence(user: Str, quota: Quota) -> Text {
  (used, soft) = (size(quota.used_bytes), size(quota.limits.soft_bytes))
  if quota.used_bytes > quota.limits.soft_bytes {
    "The account {user} is using {used}, which is over its soft limit of {soft}."
  } else {
    "The account {user} is using {used}, which is no longer over its soft limit of {soft}."
  }
}

fn writing_sentence(quota: Quota, now: Moment) -> Text {
  hard = size(quota.limits.hard_bytes)
  match quota.standing(now) {
    :within_quota =>
      "You can write now, but you'll be blocked at once if you reach your hard limit of {hard}."
    :in_grace => "You can write until your deadline, but you'll be blocked at once if you reach your hard limit of {hard}."
    :grace_expired => "You can't write now, because your grace has ended, though you're below your hard limit of {hard}."
    :at_hard_limit => "You can't write now, because you've reached your hard limit of {hard}."
  }
}

fn deadline_sentence(deadline: Moment, now: Moment) -> Text {
  if now < deadline {
    "Your grace period ends at {deadline}."
  } else {
    "Your grace period ended at {deadline}."
  }
}

fn clearing_sentence(quota: Quota) -> Text {
  if quota.limits.rearm_bytes == 0 {
    "Cleaning up can't clear that deadline, so ask an admin about clearing it."
  } else {
    "That deadline stays until you clean up to below {size(quota.limits.rearm_bytes)}."
  }
}

fn size(bytes: Int) -> Text {
  "{printf.format_size(bytes, :binary)} ({bytes.with_commas()} bytes)"
}
