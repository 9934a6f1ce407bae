// Sends all of this service's mail, and decides what happens to one that the relay refuses.
import error { Verdict }
import logging
import settings
import smtp
import server/jobs
import server/mail

pub type Mailer { relay: mail.Relay, sender: smtp.Address }

pub fn from_settings() -> Mailer {
  sender = settings.parsed("MAIL_FROM", text => smtp.Address.parse(text), "an email address")
    else fail settings.invalid("MAIL_FROM", "it isn't set")

  // The library allows a relay without TLS only on this machine.
  var relay = if settings.bool("SMTP_TLS") else true {
    mail.relay("SMTP")
  } else {
    mail.relay_plain("SMTP")
  }

  if settings.has("SMTP_LOGIN") { relay = relay.with_login_from_env("SMTP_LOGIN") }
  Mailer { relay, sender }
}

pub type Kind = code | warning

// A mailbox may hide a second letter with the same `key`, so give one only if one copy is as good
// as another.
pub data Letter { kind: Kind, to: smtp.Address, subject: Text, text: Text, key: Text = "" }

// Makes one try, for a job. A relay can be slow, so `is_still_true` is asked just before the mail's
// last line. If it says no, the relay discards the mail, and the job starts again at once.
pub fn Mailer.send(
  self,
  letter: Letter,
  is_still_true: fn() -> Bool = always_true,
) -> Verdict<Text> {
  claim never uses network except [mail.try_send_smtp_if]
  claim mail.try_send_smtp_if.calls.size <= 1
  claim if result is :done(_) { mail.try_send_smtp_if returned :done(_) }
  claim if letter.kind is :warning { result is not :give_up(_, _) }
  claim before mail.try_send_smtp_if(_, key, sent, _, _, _) {
    sent.to.map(mailbox => mailbox.address) == [letter.to]
      and sent.cc.is_empty()
      and sent.bcc.is_empty()
      and sent.subject == letter.subject
      and sent.text == letter.text
      and key == letter.key
  }

  message = smtp.Mail {
    sender: smtp.Mailbox { name: "Disk quotas", address: @sender },
    to: [smtp.Mailbox { name: "", address: letter.to }],
    subject: letter.subject,
    text: letter.text,
  }

  var is_stale = false
  verdict = mail.try_send_smtp_if(@relay, letter.key, message, () => {
    is_stale = not is_still_true()
    not is_stale
  })

  if is_stale { return :retry(jobs.again_in(0s)) }

  // A queue slows down while its jobs fail, and pauses at a 530, which the library takes for a
  // refused login. That suits an outage, but one mail's refusal mustn't do either. So such a job
  // gives up, or uses `again_in`, which doesn't count as failing.
  (refusal, reason) = refusal_in(verdict) else return verdict
  wait = wait_after(refusal, letter.kind) else return :give_up(reason, none)
  logging.warn("a mail will be tried again in {wait}: {reason}")
  :retry(jobs.again_in(wait))
}

pub fn always_true() -> Bool { true }

type Refusal = temporary | permanent

// How long a refused mail waits for its next try, or none if it's dropped. A warning never is,
// since a relay words a full mailbox or a sending limit as it does a bad address, and those pass.
table wait_after(refusal: Refusal, kind: Kind) -> Duration? {
  :temporary | _        => 5m
  :permanent | :warning => 10m
  :permanent | :code    => none
}

// Returns how and why the relay refused just this mail. It's none if the mail was taken, or if the
// trouble is with the relay or the login.
fn refusal_in(verdict: Verdict<Text>) -> (Refusal, error.Error)? {
  match verdict {
    :give_up(reason, _) => (:permanent, reason)

    // Past the sender, only a 530 is `:busy`, and its code is lost if the relay then hangs up.
    :busy(reason) if Ending(reason).is_past_sender => (:permanent, reason)
    :retry(reason) => match Ending(reason) {
      Ending { is_past_sender: true, code: some(400..=499) } => (:temporary, reason)
      Ending { is_past_sender: true, code: some(500..=599) } => (:permanent, reason)
      else => none
    }
    :busy(_) | :done(_) | :outcome_unknown(_) => none
  }
}

// How a failed try ended. Once it's past the sender, the relay knows the recipient.
data Ending { is_past_sender: Bool, code: Int? }

// The library says this only in an error's words, as in "(450 4.2.0 at recipients)". None of those
// are the relay's own.
fn Ending.new(failure: error.Error) -> Ending {
  words = failure.reason.unquoted()
  detail = words.cut('(').1 else ""
  stages = ["at recipients", "at data", "at end_of_data"]
  Ending {
    is_past_sender: stages.any(stage => detail.contains(stage)),
    code: detail.cut(' ').0.to_int(),
  }
}
