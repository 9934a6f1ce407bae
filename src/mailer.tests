// test/relay_login.py sends mail through a relay that checks the login.
import server/scenarios { run_command, send_sigterm }
import ./lab { with_server }

with scenarios

test "the server won't start with a login that it would send without TLS, or to another host" {
  (given, reason) = each(
    ("SMTP_TLS=false SMTP_LOGIN=quotas:secret@127.0.0.1", "without TLS"),
    ("SMTP_LOGIN=quotas:secret@other.example", "host"),
  )

  with_server(() => {
    send_sigterm()
    ended = run_command(given)
    expect ended.exit_code == 1 and ended.stderr.contains(reason)
  })
}
