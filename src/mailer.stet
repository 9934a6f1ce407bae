// The relay and the sender's address, for all of this service's mail.
import error { Verdict }
import logging
import settings
import smtp
import server/jobs
import server/mail

pub type Mailer { relay: mail.Relay, sender: smtp.Address }

pub fn from_settings() -> Mailer {
  sender = settings.parsed("MAIL_FROM", text => smtp.Address.parse(text), "an email address")
    else fail settings.invalid("MAIL_FROM", "it isn't set")

  // The library allows a relay without TLS only on this machine.
  var relay = if settings.bool("SMTP_TLS") else true {
    mail.relay("SMTP")
  } else {
    mail.relay_plain("SMTP")
  }

  if settings.has("SMTP_LOGIN") { relay = relay.with_login_from_env("SMTP_LOGIN") }
  Mailer { relay, sender }
}

// Makes one try, for a job. Mailboxes may hide a second mail with the same `key`, so pass "" unless
// one copy is as good as another. A relay can be slow, so `is_still_true` is asked just before the
// mail's last line. If it says no, the relay discards the mail, and the job starts again at once.
pub fn Mailer.send(
  self,
  to: smtp.Address,
  subject: Str,
  text: Str,
  key: Str,
  is_still_true: fn() -> Bool,
) -> Verdict<Text> {
  claim never uses network except [mail.try_send_smtp_if]
  claim mail.try_send_smtp_if.calls.size <= 1
  claim if result is :done(_) { mail.try_send_smtp_if returned :done(_) }
  claim before mail.try_send_smtp_if(_, sent_key, sent, _, _, _) {
    sent.to.map(mailbox => mailbox.address) == [to]
      and sent.cc.is_empty()
      and sent.bcc.is_empty()
      and sent.subject == subject
      and sent.text == text
      and sent_key == key
  }

  message = smtp.Mail {
    sender: smtp.Mailbox { name: "Disk quotas", address: @sender },
    to: [smtp.Mailbox { name: "", address: to }],
    subject,
    text,
  }

  var is_stale = false
  verdict = mail.try_send_smtp_if(@relay, key, message, () => {
    is_stale = not is_still_true()
    not is_stale
  })

  if is_stale { :retry(jobs.again_in(0s)) } else { sparing_others(verdict) }
}

// A queue slows down while its jobs fail, and pauses at a 530, which the library takes for a
// refused login. That suits an outage, but one recipient's refusal mustn't do either.
fn sparing_others(take verdict: Verdict<Text>) -> Verdict<Text> {
  (:retry(refusal) | :busy(refusal)) = verdict else return verdict
  ending = ending_past_sender(refusal) else return verdict

  // Past the sender, only a 530 is `:busy`, and its code is lost if the relay then hangs up.
  code = if verdict is :busy(_) { some(530) } else { ending.cut(' ').0.to_int() }
  match code {
    some(400..=499) => :retry(put_off(refusal, 5m))
    some(500..=599) => :give_up(refusal, none)
    else => verdict
  }
}

// Returns how a try ended, as in "450 4.2.0 at recipients)", if the relay knew the recipient by
// then. A verdict says that only in its words, none of which are the relay's own.
fn ending_past_sender(failure: error.Error) -> Text? {
  reason = failure.reason.unquoted()
  ending = try reason.cut('(').1
  stages = ["at recipients", "at data", "at end_of_data"]
  if stages.any(stage => ending.contains(stage)) { ending } else { none }
}

// Returns what a job fails with to be tried again later, while its queue keeps its pace.
pub fn put_off(refusal: error.Error, wait: Duration) -> error.Error {
  logging.warn("a mail will be tried again in {wait}: {refusal}")
  jobs.again_in(wait)
}
