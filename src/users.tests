import server/scenarios { anonymous }
import ./lab { log_in, with_server }

test "limits are refused unless rearm < soft <= hard" with scenarios {
  with_server(() => {
    admin = log_in("root")
    for (rearm, soft, hard) in [(100, 100, 200), (101, 100, 200), (80, 100, 99), (-1, 100, 200)] {
      expect lab.set_limits(admin, "ann", rearm, soft, hard).status() == 400
    }

    expect lab.set_limits(admin, "ann", 99, 100, 100).status() == 201
    expect lab.set_limits(admin, "ann", 0, 1, (1 << 53) - 1).status() == 200
    expect lab.set_limits(admin, "ann", 0, 1, 1 << 53).status() == 400
  })
}

test "grace is a week unless the admin says otherwise" with scenarios {
  with_server(() => {
    reply = log_in("root").put("/users/ann", `{"rearm_bytes":1,"soft_bytes":2,"hard_bytes":3}`)
    expect reply.int_at("limits.grace_seconds") == 604_800
  })
}

test "setting limits takes an admin and a login name" with scenarios {
  with_server(() => {
    expect lab.set_limits(anonymous(), "ann", 80, 100, 200).status() == 401
    expect lab.set_limits(log_in("root"), "ann%0Abo", 80, 100, 200).status() == 400
    expect lab.set_limits(log_in("root"), "ann%20bo", 80, 100, 200).status() == 404
  })
}

test "an admin sees each user's usage and deadline, a page at a time" with scenarios {
  with_server(() => {
    admin = log_in("root")
    for user in ["bo", "ann"] { _ = lab.set_limits(admin, user, 80, 100, 200) }
    _ = lab.report(lab.add_server(admin, "fs1"), "ann", 150)

    first = admin.get("/users?limit=1")
    expect first.text_at("users.0.servers.0.server") == "fs1"
    expect first.int_at("users.0.used_bytes") == 150
    expect first.is_time_near("users.0.grace_deadline", 1h)
    rest = admin.get("/users?from={first.text_at("next")}")
    expect rest.text_at("users.0.user") == "bo" and rest.json_at("next") == "null"
  })
}

test "a name that's used again starts with no usage and no deadline" with scenarios {
  with_server(() => {
    admin = log_in("root")
    fs1 = lab.add_server(admin, "fs1")
    for user in ["ann", "anna"] {
      _ = lab.set_limits(admin, user, 80, 100, 200)
      _ = lab.report(fs1, user, 150)
    }

    expect admin.delete("/users/ann").status() == 204
    expect admin.get("/users/ann").status() == 404 and admin.delete("/users/ann").status() == 404
    again = lab.set_limits(admin, "ann", 80, 100, 200)
    expect again.int_at("servers.size") == 0 and again.json_at("grace_deadline") == "null"
    expect admin.get("/users/anna").int_at("servers.size") == 1
  })
}

test "a grace period is from 0 seconds to ten years" with scenarios {
  with_server(() => {
    admin = log_in("root")
    for (grace, status) in [(-1, 400), (315_360_001, 400), (315_360_000, 201), (0, 200)] {
      expect admin.put("/users/ann", lab.limits_json(80, 100, 200, grace)).status() == status
    }
  })
}

test "a page has 50 users, unless its limit is another from 1 to 200" with scenarios {
  with_server(() => {
    admin = log_in("root")
    for i in 0..51 { _ = lab.set_limits(admin, "user{i}", 80, 100, 200) }
    expect admin.get("/users").int_at("users.size") == 50
    expect admin.get("/users?limit=200").int_at("users.size") == 51
    for limit in [0, 201] { expect admin.get("/users?limit={limit}").status() == 400 }
  })
}
