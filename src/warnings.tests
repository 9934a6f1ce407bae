import tasks
import server/scenarios { checkpoint, last_as_reply, power_loss, set_peer, start, wait }
import ./lab { Cast, give_address, log_in, report, report_in_turn, with_confirmed_ann }
import ./quota { ByteCount, Limits }

test "hovering sends one mail, and falling below the rearm level allows another" with scenarios {
  with_confirmed_ann(Cast { fs1, .. } => {
    ann = log_in("ann")
    since = checkpoint()
    report_in_turn(fs1, "ann", [100, 101, 99, 102, 80, 250, 101])
    mails = since.outgoing_calls("MAIL ann@example.com")
    expect mails.size == 1
    for fact in [
      "(101 bytes)",
      "(80 bytes)",
      "blocked at once",
      ann.get("/me").text_at("grace_deadline"),
    ] {
      expect last_as_reply(mails).body.contains(fact)
    }

    report_in_turn(fs1, "ann", [79, 200, 99, 101])
    expect since.outgoing_calls("MAIL").size == 2
    expect last_as_reply(since.outgoing_calls("MAIL")).body.contains("You can't write now")
  })
}

test "servers that take a user over soft together send one mail" with scenarios {
  with_confirmed_ann(Cast { admin, fs1, .. } => {
    servers = [fs1, lab.add_server(admin, "fs2"), lab.add_server(admin, "fs3")]
    since = checkpoint()
    _ = simulate(only: [], () => tasks.map(servers, server => report(server, "ann", 60)))
    wait(10s)
    expect since.outgoing_calls("MAIL").size == 1
  })
}

test "lowering soft below a user's usage warns them" with scenarios {
  with_confirmed_ann(Cast { admin, fs1, .. } => {
    since = checkpoint()
    report_in_turn(fs1, "ann", [90])
    for soft in [70, 60] { _ = lab.set_limits(admin, "ann", 50, soft, 200) }
    wait(10s)
    expect since.outgoing_calls("MAIL").size == 1
  })
}

test "an unconfirmed address gets no warning, even once it's confirmed" with scenarios {
  with_confirmed_ann(Cast { fs1, .. } => {
    ann = log_in("ann")
    _ = ann.delete("/me/address")
    code = lab.mailed_code(ann, "new@example.com")
    since = checkpoint()
    report_in_turn(fs1, "ann", [101])
    expect lab.confirm(ann, "new@example.com", code).text_at("standing") == "in_grace"
    report_in_turn(fs1, "ann", [102])
    expect since.outgoing_calls("MAIL").is_empty()

    report_in_turn(fs1, "ann", [0, 101])
    expect since.outgoing_calls("MAIL new@example.com").size == 1
  })
}

test "a warning outlasts a long outage and a power loss, unless it's out of date" with scenarios {
  with_confirmed_ann(Cast { fs1, .. } => {
    set_peer("smtp", :down)
    report_in_turn(fs1, "ann", [101, 0, 102])
    wait(100h, jumps: 10)
    power_loss()
    start([])

    since = checkpoint()
    set_peer("smtp", :ok)
    wait(30m, jumps: 10)
    mails = since.outgoing_calls("MAIL")
    expect mails.size == 1 and last_as_reply(mails).body.contains("(102 bytes)")
  })
}

test "a waiting warning isn't sent once its address or its user has gone" with scenarios {
  with_confirmed_ann(Cast { admin, fs1, .. } => {
    ann = log_in("ann")
    set_peer("smtp", :down)
    report_in_turn(fs1, "ann", [101])
    removal = if each(true, false) { ann.delete("/me/address") } else { admin.delete("/users/ann") }
    expect removal.status() == 204

    since = checkpoint()
    set_peer("smtp", :ok)
    wait(30m, jumps: 10)
    expect since.outgoing_calls("MAIL").is_empty()
  })
}

test "a waiting warning goes to the address that its user has when it's sent" with scenarios {
  with_confirmed_ann(Cast { fs1, .. } => {
    ann = log_in("ann")
    code = lab.mailed_code(ann, "new@example.com")
    set_peer("smtp", :down)
    report_in_turn(fs1, "ann", [101])
    expect lab.confirm(ann, "new@example.com", code).status() == 200

    since = checkpoint()
    set_peer("smtp", :ok)
    wait(30m, jumps: 10)
    expect since.outgoing_calls("MAIL").size == 1
    expect since.places_reached("(101 bytes)") == [:mail("new@example.com")]
  })
}

test "a waiting warning doesn't pass to the next user with that name" with scenarios {
  with_confirmed_ann(Cast { admin, fs1, .. } => {
    code = lab.mailed_code(lab.add_user(admin, "bo"), "new@example.com")
    set_peer("smtp", :down)
    report_in_turn(fs1, "ann", [101])
    expect admin.delete("/users/ann").status() == 204
    expect lab.confirm(lab.add_user(admin, "ann"), "new@example.com", code).status() == 200
    report_in_turn(fs1, "ann", [102])

    since = checkpoint()
    set_peer("smtp", :ok)
    wait(30m, jumps: 10)
    expect since.outgoing_calls("MAIL").size == 1
    expect since.places_reached("(102 bytes)") == [:mail("new@example.com")]
  })
}

test "whatever fails, a crossing is mailed, and any copy has the same id" with scenarios {
  set_time_limit(2m)
  with_confirmed_ann(Cast { fs1, .. } => {
    since = checkpoint()
    simulate(() => {
      _ = report(fs1, "ann", 101)
      wait(1s)
    })

    report_in_turn(fs1, "ann", [101])
    wait(20m, jumps: 10)
    ids = since.outgoing_calls("MAIL").map(call => last_as_reply([call]).header("message-id"))
    expect ids.first() is some(first) and ids.all(id => id == first)
  })
}

test "a warning gives each limit its own name" {
  limits = Limits { rearm_bytes: 1 << 20, soft_bytes: 2 << 20, hard_bytes: 4 << 20 }
  warning = Warning { user: "ann", deadline: Moment.epoch() }
  now = Moment.epoch() - 168h
  quota = Quota(limits).updated(limits, 3 << 20, now)
  for fact in [
    "ann is using 3.0 MiB (3,145,728 bytes)",
    "soft limit of 2.0 MiB (2,097,152 bytes)",
    "if you reach your hard limit of 4.0 MiB (4,194,304 bytes)",
    "ends at 1970-01-01T00:00:00.000Z",
    "below 1.0 MiB (1,048,576 bytes)",
  ] {
    expect text(warning, quota, now).contains(fact)
  }
}

// Returns the words of a warning for a crossing at the epoch, as they'd be some time later.
fn words_for(rearm_bytes: ByteCount, used_bytes: ByteCount, delay: Duration) -> Text {
  limits = Limits { rearm_bytes, soft_bytes: 100, hard_bytes: 200, grace_seconds: 3_600 }
  crossed = Quota(limits).updated(limits, 150, Moment.epoch())
  now = Moment.epoch() + delay
  text(Warning("ann", crossed), crossed.updated(limits, used_bytes, now), now)
}

test "a warning reads word for word as it should, in each standing" {
  expect words_for(80, 150, 0s) == """
    The account ann is using 150 B (150 bytes), which is over its soft limit of 100 B (100 bytes).

    You can write until your deadline, but you'll be blocked at once if you reach your hard limit of 200 B (200 bytes).

    Your grace period ends at 1970-01-01T01:00:00.000Z. From then on, you're blocked whenever you're over the soft limit.

    That deadline stays until you clean up to below 80 B (80 bytes). Until it's cleared, you won't get another warning or another grace period.
    """

  expect words_for(0, 100, 1h) == """
    The account ann is using 100 B (100 bytes), which is no longer over its soft limit of 100 B (100 bytes).

    You can write now, but you'll be blocked at once if you reach your hard limit of 200 B (200 bytes).

    Your grace period ended at 1970-01-01T01:00:00.000Z. From then on, you're blocked whenever you're over the soft limit.

    Cleaning up can't clear that deadline, so ask an admin about clearing it. Until it's cleared, you won't get another warning or another grace period.
    """

  expect words_for(80, 150, 1h).lines()[2]
    == "You can't write now, because your grace has ended, though you're below your hard limit of 200 B (200 bytes)."
  expect words_for(80, 200, 0s).lines()[2]
    == "You can't write now, because you've reached your hard limit of 200 B (200 bytes)."
}

test "a warning that an older build queued can still be read" {
  limits = lab.limits_json(80, 100, 200)
  saved =
    "\{\"user\":\"ann\",\"used_bytes\":250,\"limits\":{limits},\"deadline\":\"{Moment.epoch()}\"}"
  expect json.decode_saved<Warning>(saved) == Warning { user: "ann", deadline: Moment.epoch() }
}

test "a warning goes to the mailbox that got the code, however it's spelled" with scenarios {
  with_confirmed_ann(Cast { fs1, .. } => {
    ann = log_in("ann")
    email =
      each("A..B@Example.com", "ann+x@example.com", "ÜNÏ@BÜCHER.example", "ann@BÜCHER.example")
    since = checkpoint()
    expect ann.post("/me/address/code", json.object().put("email", email).finish()).status() == 202
    wait(20s)
    code = last_as_reply(since.outgoing_calls("MAIL")).body.lines()[2]
    expect lab.confirm(ann, "ann@example.com", code).status() == 403
    expect lab.confirm(ann, email, code).status() == 200

    report_in_turn(fs1, "ann", [101])
    expect since.places_reached(code) is [:mail(_)]
    expect since.places_reached("(101 bytes)") == since.places_reached(code)
  })
}

// Brings the relay back, and returns the one mail that the address then gets.
fn delayed_warning(since: scenarios.Checkpoint, address: Str) -> scenarios.Reply {
  set_peer("smtp", :ok)
  wait(15m, jumps: 15)
  mails = since.outgoing_calls("MAIL {address}")
  expect mails.size == 1
  last_as_reply(mails)
}

test "a delayed warning has the limits that were raised meanwhile" with scenarios {
  with_confirmed_ann(Cast { admin, fs1, .. } => {
    since = checkpoint()
    set_peer("smtp", :down)
    report_in_turn(fs1, "ann", [250])
    _ = lab.set_limits(admin, "ann", 80, 1_000, 2_000)

    mail = delayed_warning(since, "ann@example.com")
    for untrue in ["(100 bytes)", "(200 bytes)", "can't write", "You're over"] {
      expect not mail.contains(untrue)
    }

    for fact in [
      "is using 250 B",
      "no longer over its soft limit of 1000 B (1,000 bytes)",
      "You can write",
      "deadline stays until you clean up to below 80 B",
    ] {
      expect mail.body.contains(fact)
    }
  })
}

test "a delayed warning says that grace has ended, and none asks for less than 0" with scenarios {
  with_confirmed_ann(Cast { admin, fs1, .. } => {
    for user in ["bo", "cy"] {
      give_address(lab.add_user(admin, user), "{user}@example.com")
    }

    _ = admin.put("/users/bo", lab.limits_json(80, 100, 200, grace: 2))
    _ = lab.set_limits(admin, "cy", 0, 100, 200)
    since = checkpoint()
    set_peer("smtp", :down)
    _ = lab.report_json(fs1, `{"bo":150,"cy":150}`)
    wait(3s)
    _ = report(fs1, "bo", 160)

    his = delayed_warning(since, "bo@example.com").body
    for fact in ["is using 160 B", "grace period ended", "You can't write"] {
      expect his.contains(fact)
    }

    hers = delayed_warning(since, "cy@example.com").body
    expect hers.contains("You can write until your deadline") and hers.contains("ask an admin")
    expect not hers.contains("below")
  })
}

// Checks all that a warning says against what Ann is shown now.
fn expect_true(mail: Str) {
  me = log_in("ann").get("/me")
  (used, soft) = (me.int_at("used_bytes"), me.int_at("limits.soft_bytes"))
  (rearm, hard) = (me.int_at("limits.rearm_bytes"), me.int_at("limits.hard_bytes"))
  for (name, bytes) in [("using", used), ("soft limit of", soft), ("hard limit of", hard)] {
    expect mail.contains("{name} {bytes} B ({bytes} bytes)")
  }

  may_write = me.json_at("may_write") == "true"
  deadline = me.text_at("grace_deadline")
  has_passed = deadline <= "{lab.now()}"
  for (words, is_true) in [
    ("You're over", used > soft),
    ("is over its soft limit", used > soft),
    ("no longer over its soft limit", used <= soft),
    ("You can write", may_write),
    ("You can't write", not may_write),
    ("until your deadline", me.text_at("standing") == "in_grace"),
    ("you've reached your hard limit", used >= hard),
    ("ends at {deadline}", not has_passed),
    ("ended at {deadline}", has_passed),
    ("below {rearm} B", rearm > 0),
    ("ask an admin", rearm == 0),
  ] {
    expect (words, mail.contains(words)) == (words, is_true)
  }
}

// None of these takes Ann below her rearm level, so her warning is still wanted.
type Level = Int where 0 <= it <= 4
type Meanwhile = use(Level) | set_limits(Level) | pass_deadline

fn Cast.apply(self, change: Meanwhile) {
  match change {
    :use(level) => _ = report(@fs1, "ann", [80, 100, 101, 150, 200][level])
    :set_limits(level) => {
      (rearm, soft, hard) =
        [(0, 100, 200), (80, 150, 150), (70, 900, 990), (0, 1, 100), (50, 90, 300)][level]
      _ = lab.set_limits(@admin, "ann", rearm, soft, hard)
    }
    :pass_deadline => scenarios.move_clock(1h)
  }
}

test "whatever changes while a warning waits, it's true when it's sent" (changes: [Meanwhile; 3])
    with scenarios {
  set_time_limit(2m)
  with_confirmed_ann(cast => {
    since = checkpoint()
    set_peer("smtp", each(:down, :status(550)))
    report_in_turn(cast.fs1, "ann", [120])
    for change in changes { cast.apply(change) }
    mail = delayed_warning(since, "ann@example.com")
    expect_true("{mail.header("subject")}\n{mail.body}")
  })
}

test "a slow relay isn't given a warning that has stopped being true" with scenarios {
  with_confirmed_ann(cast => {
    lab.take_over_relay()
    _ = report(cast.fs1, "ann", 120)
    for reply in ["220 relay", "250 relay", "250 ok", "250 ok"] { _ = lab.say_as_relay(reply) }
    cast.apply(each(:use(3), :set_limits(2), :pass_deadline))
    expect not lab.say_as_relay("354 go on").ends_with("\r\n.\r\n")

    expect lab.calls_relay_within(1s)
    for reply in ["250 relay", "250 ok", "250 ok"] { _ = lab.say_as_relay(reply) }
    mail = lab.say_as_relay("354 go on")
    expect mail.ends_with("\r\n.\r\n")
    expect_true(mail.replace("=\r\n", ""))  // A long line is sent in pieces.
  })
}

test "a copy keeps its Message-ID, though its words have changed" with scenarios {
  with_confirmed_ann(cast => {
    lab.take_over_relay()
    _ = report(cast.fs1, "ann", 120)
    var ids = Set<Text>()
    for level in [3, 4] {
      expect lab.calls_relay_within(1m)  // This hangs up before the last copy was confirmed.
      for reply in ["250 relay", "250 ok", "250 ok"] { _ = lab.say_as_relay(reply) }
      mail = lab.say_as_relay("354 go on")
      expect_true(mail.replace("=\r\n", ""))
      for line in mail.lines() {
        if line.starts_with("Message-ID:") { ids.add(line) }
      }

      cast.apply(:use(level))
    }

    expect ids.size == 1
  })
}

test "raising soft without rearm keeps an old deadline, and earns no new warning" with scenarios {
  with_confirmed_ann(Cast { admin, fs1, .. } => {
    ann = log_in("ann")
    _ = admin.put("/users/ann", lab.limits_json(80, 100, 200, grace: 2))
    since = checkpoint()
    _ = report(fs1, "ann", 150)
    deadline = ann.get("/me").text_at("grace_deadline")
    wait(3s)

    raised = lab.set_limits(admin, "ann", 80, 1_000, 2_000)
    expect raised.text_at("standing") == "within_quota"
    expect raised.text_at("grace_deadline") == deadline
    expect report(fs1, "ann", 1_001).text_at("decisions.0.standing") == "grace_expired"
    wait(10s)
    expect since.outgoing_calls("MAIL").size == 1
  })
}
