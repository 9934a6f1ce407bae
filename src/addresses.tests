import server/scenarios { anonymous, checkpoint, move_clock, wait }
import ./lab { add_user, log_in, mailed_code, with_server }

test "an address counts once its own code comes back, which works once" with scenarios {
  with_server(() => {
    admin = log_in("root")
    (ann, bo) = (add_user(admin, "ann"), add_user(admin, "bo"))
    since = checkpoint()
    code = mailed_code(ann, "Ann@Example.com")
    expect since.places_reached(code) == [:mail("ann@example.com")]
    expect lab.confirm(ann, "ann@example.com", "k7qm-2x9d-ht4b").status() == 403
    expect lab.confirm(ann, "victim@example.com", code).status() == 403
    expect ann.get("/me").json_at("address") == "null"

    expect lab.confirm(ann, "Ann@Example.com", code).text_at("address") == "ann@example.com"
    expect lab.confirm(bo, "ann@example.com", code).status() == 403
    expect bo.get("/me").json_at("address") == "null"
  })
}

test "the old address stays until a new one is confirmed in time, or it's removed" with scenarios {
  with_server(() => {
    ann = add_user(log_in("root"), "ann")
    _ = lab.confirm(ann, "old@example.com", mailed_code(ann, "old@example.com"))
    code = mailed_code(ann, "new@example.com")
    move_clock(61m)
    expect lab.confirm(ann, "new@example.com", code).status() == 403
    expect ann.get("/me").text_at("address") == "old@example.com"

    expect ann.delete("/me/address").status() == 204
    expect ann.get("/me").json_at("address") == "null"
  })
}

test "even with the right code, only a user can confirm an address" with scenarios {
  with_server(() => {
    admin = log_in("root")
    ann = add_user(admin, "ann")
    code = mailed_code(ann, "ann@example.com")
    expect lab.confirm(lab.add_server(admin, "ann"), "ann@example.com", code).status() == 401
    expect lab.confirm(anonymous(), "ann@example.com", code).status() == 401
    expect lab.confirm(admin, "ann@example.com", code).status() == 404
    expect ann.get("/me").json_at("address") == "null"
    expect lab.confirm(ann, "ann@example.com", code).status() == 200
  })
}

test "a code is mailed only to a real address, and only for a user" with scenarios {
  with_server(() => {
    admin = log_in("root")
    ann = add_user(admin, "ann")
    for email in [
      "",
      "ann",
      "a@example.com, b@example.com",
      "a@example.com\r\nBcc: b@example.com",
    ] {
      expect ann.post("/me/address/code", json.object().put("email", email).finish()).status()
        == 400
    }

    expect admin.post("/me/address/code", `{"email":"root@example.com"}`).status() == 404
  })
}

test "one user can't flood a mailbox with codes, or use up everyone else's" with scenarios {
  with_server(() => {
    admin = log_in("root")
    (ann, bo) = (add_user(admin, "ann"), add_user(admin, "bo"))
    since = checkpoint()
    for tag in 0..700 { _ = lab.ask_for_code(bo, "victim+{tag}@example.com") }
    expect lab.ask_for_code(ann, "ann@example.com").status() == 202

    wait(1m)
    expect since.outgoing_calls("MAIL ann@example.com").size == 1
    expect since.outgoing_calls("MAIL").size == 11
  })
}

type Asker = ann | bo | cy
type Burst = Int where 1 <= it <= 12

test "whatever others ask for, a user gets ten codes an hour" (bursts: [(Asker, Burst); 6])
    with scenarios {
  with_server(() => {
    admin = log_in("root")
    for asker in Asker.all { _ = add_user(admin, asker.name) }
    var asked = Map<Asker, Int>()
    since = checkpoint()
    for (asker, burst) in bursts {
      session = log_in(asker.name)  // A new session doesn't bring a new allowance.
      for _ in 0..burst {
        asked.increment(asker)
        reply = lab.ask_for_code(session, "{asker.name}+{asked[asker]}@example.com")
        expect reply.status() == if asked[asker] <= 10 { 202 } else { 429 }
      }
    }

    wait(1m)
    expect since.outgoing_calls("MAIL").size == asked.values().sum(count => min(count, 10))
    wait(1h, jumps: 2)
    for asker in Asker.all {
      lab.give_address(log_in(asker.name), "{asker.name}@example.com")
    }
  })
}

test "users who share an IP address don't share an allowance of codes" with scenarios {
  set_time_limit(2m)
  with_server(() => {
    admin = log_in("root")
    for number in 0..70 {
      user = add_user(admin, "user{number}")
      for tag in 0..10 {
        expect lab.ask_for_code(user, "user{number}+{tag}@example.com").status() == 202
      }
    }
  })
}

test "accounts that share a mailbox confirm it one after the other, and each is warned there"
    with scenarios {
  with_server(() => {
    admin = log_in("root")
    (ann, bo) = (add_user(admin, "ann"), add_user(admin, "bo"))
    (hers, his) = (mailed_code(ann, "pi@lab.example"), mailed_code(bo, "pi@lab.example"))
    expect lab.confirm(ann, "pi@lab.example", hers).status() == 200
    expect lab.confirm(bo, "pi@lab.example", his).status() == 403
    lab.give_address(bo, "pi@lab.example")

    since = checkpoint()
    _ = lab.report_json(lab.add_server(admin, "fs1"), `{"ann":150,"bo":150}`)
    wait(10s)
    mails = since.outgoing_calls("MAIL pi@lab.example")
    expect mails.size == 2
    for user in ["ann", "bo"] {
      expect mails.count(mail => mail.contains("The account {user} is")) == 1
    }
  })
}

test "ending a user's password leaves their address" with scenarios {
  with_server(() => {
    admin = log_in("root")
    lab.give_address(add_user(admin, "ann"), "ann@example.com")
    expect admin.delete("/users/ann/password").status() == 204

    since = checkpoint()
    _ = lab.report(lab.add_server(admin, "fs1"), "ann", 150)
    wait(10s)
    expect since.places_reached("(150 bytes)") == [:mail("ann@example.com")]
    expect lab.let_in(admin, "ann").get("/me").text_at("address") == "ann@example.com"
  })
}
