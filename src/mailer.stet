// The relay and the sender's address, for all of this service's mail.
import error { Verdict }
import settings
import smtp
import server/mail

pub type Mailer { relay: mail.Relay, sender: smtp.Address }

pub fn from_settings() -> Mailer {
  sender = settings.parsed("MAIL_FROM", text => smtp.Address.parse(text), "an email address")
    else fail settings.invalid("MAIL_FROM", "it isn't set")

  // The library allows a relay without TLS only on this machine.
  var relay = if settings.bool("SMTP_TLS") else true {
    mail.relay("SMTP")
  } else {
    mail.relay_plain("SMTP")
  }

  if settings.has("SMTP_LOGIN") { relay = relay.with_login_from_env("SMTP_LOGIN") }
  Mailer { relay, sender }
}

// Makes one try, for a job. Pass a `key` only if every try sends the same text, and mailboxes can
// then hide a second copy.
pub fn Mailer.send(
  self,
  to: smtp.Address,
  subject: Str,
  text: Str,
  key: Str = "",
) -> Verdict<Text> {
  claim never uses network except [mail.try_send_smtp]
  claim mail.try_send_smtp.calls.size <= 1
  claim if result is :done(_) { mail.try_send_smtp returned :done(_) }
  claim before mail.try_send_smtp(_, sent_key, sent, _, _) {
    sent.to.map(mailbox => mailbox.address) == [to]
      and sent.cc.is_empty()
      and sent.bcc.is_empty()
      and sent.text == text
      and sent_key == key
  }

  message = smtp.Mail {
    sender: smtp.Mailbox { name: "Disk quotas", address: @sender },
    to: [smtp.Mailbox { name: "", address: to }],
    subject,
    text,
  }

  mail.try_send_smtp(@relay, key, message)
}
