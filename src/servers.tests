import tasks
import server/scenarios
import ./lab { log_in, with_server }

test "a key is shown once, and is listed until it's revoked" with scenarios {
  with_server(() => {
    admin = log_in("root")
    (first, second) = (lab.add_key(admin, "fs1"), lab.add_key(admin, "fs1"))
    listed = admin.get("/servers")
    expect listed.int_at("servers.size") == 1 and listed.int_at("servers.0.keys.size") == 2
    expect not listed.contains(first.text_at("key"))

    expect admin.delete("/servers/fs2/keys/{first.text_at("id")}").status() == 404
    expect admin.delete("/servers/fs1/keys/{first.text_at("id")}").status() == 204
    expect admin.get("/servers").text_at("servers.0.keys.0.id") == second.text_at("id")
  })
}

test "making a key takes the admin's password" with scenarios {
  with_server(() => {
    admin = log_in("root")
    expect admin.post("/servers/fs1/keys", `{"password":"a wrong guess"}`).status() == 403
    expect admin.get("/servers").int_at("servers.size") == 0
  })
}

test "a file server's key can't do an admin's work" with scenarios {
  with_server(() => {
    fs1 = lab.add_server(log_in("root"), "fs1")
    expect lab.set_limits(fs1, "ann", 80, 100, 200).status() == 401
    expect lab.add_key(fs1, "fs2").status() == 401
  })
}

test "removing a server ends its keys, and frees what users had on it" with scenarios {
  with_server(() => {
    admin = log_in("root")
    _ = lab.set_limits(admin, "ann", 80, 100, 200)
    (fs1, fs2) = (lab.add_server(admin, "fs1"), lab.add_server(admin, "fs2"))
    _ = lab.report(fs1, "ann", 190)
    _ = lab.report(fs2, "ann", 10)

    expect admin.delete("/servers/fs1").status() == 204
    expect lab.report(fs1, "ann", 190).status() == 401
    ann = admin.get("/users/ann")
    expect ann.int_at("used_bytes") == 10 and ann.json_at("grace_deadline") == "null"
    expect admin.delete("/servers/fs1").status() == 404
  })
}

test "a new name that differs from a server's only in case is refused" with scenarios {
  with_server(() => {
    admin = log_in("root")
    _ = lab.add_key(admin, "fs1")
    listed = admin.get("/servers").body
    refused = lab.add_key(admin, "FS1")
    expect refused.status() == 409 and refused.text_at("message").contains("fs1")
    expect admin.post("/servers/FS1/keys", `{"password":"a wrong guess"}`).status() == 403
    expect admin.get("/servers").body == listed

    for server in ["fs1", "fs2"] { expect lab.add_key(admin, server).status() == 201 }
    expect admin.delete("/servers/fs1").status() == 204
    expect lab.add_key(admin, "FS1").status() == 201
    expect admin.get("/servers").int_at("servers.0.keys.size") == 1
  })
}

type Letter = a | b
type Spelling = [(Letter, Bool); 2]  // each letter, and whether it's a capital

test "however its name is typed, a server is added once" (typed: [Spelling; 6]) with scenarios {
  with_server(() => {
    admin = log_in("root")
    names = typed.map(
      letters => letters
        .map(((letter, is_capital)) => {
          if is_capital { letter.name.upper_ascii() } else { copy letter.name }
        })
        .join("@")
    )
    var added = Map<Text, Text>()  // by its lower case
    for name in names {
      first = added.get_or_insert(name.lower_ascii(), name)
      reply = lab.add_key(admin, name)
      expect reply.status() == if name == first { 201 } else { 409 }
      expect name == first or reply.text_at("message").contains(first)
    }

    expect admin.get("/servers").int_at("servers.size") == added.size
  })
}

test "two spellings that are sent at once add one server" with scenarios {
  with_server(() => {
    admin = log_in("root")
    replies = simulate(only: [], () => tasks.map(["fs1", "FS1"], name => lab.add_key(admin, name)))
    expect replies.map(reply => reply.status()).sorted() == [201, 409]
    expect admin.get("/servers").int_at("servers.size") == 1
  })
}

test "a server is listed with its key's label, and with when a report last arrived, if one has"
    with scenarios {
  with_server(() => {
    admin = log_in("root")
    made = admin.post("/servers/fs1/keys", `{"password":"root password","label":"rack 2"}`)
    fs1 = scenarios.as_user("fs1").with_login(made, token_at: "key")
    expect admin.get("/servers").text_at("servers.0.keys.0.label") == "rack 2"
    expect not admin.get("/servers").contains("last_report_at")

    expect lab.report(fs1, "ann", 5, lab.now() + 10m).status() == 400
    expect not admin.get("/servers").contains("last_report_at")

    sent_at = lab.now()
    expect lab.report(fs1, "ann", 5, sent_at - 1h).status() == 200
    answered_at = lab.now()
    scenarios.wait(1m)
    shown = admin.get("/servers").text_at("servers.0.last_report_at")
    expect "{sent_at}" <= shown and shown <= "{answered_at}"
  })
}
