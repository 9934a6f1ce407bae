import server/scenarios { anonymous }
import ./lab { log_in, with_server }

test "limits are refused unless rearm < soft <= hard" with scenarios {
  with_server(() => {
    admin = log_in("root")
    for (rearm, soft, hard) in [(100, 100, 200), (101, 100, 200), (80, 100, 99), (-1, 100, 200)] {
      expect lab.set_limits(admin, "ann", rearm, soft, hard).status() == 400
    }

    expect lab.set_limits(admin, "ann", 99, 100, 100).status() == 201
    expect lab.set_limits(admin, "ann", 0, 1, (1 << 53) - 1).status() == 200
    expect lab.set_limits(admin, "ann", 0, 1, 1 << 53).status() == 400
  })
}

test "grace is a week unless the admin says otherwise" with scenarios {
  with_server(() => {
    reply = log_in("root").put("/users/ann", `{"rearm_bytes":1,"soft_bytes":2,"hard_bytes":3}`)
    expect reply.int_at("limits.grace_seconds") == 604_800
  })
}

test "setting limits takes an admin and a login name" with scenarios {
  with_server(() => {
    expect lab.set_limits(anonymous(), "ann", 80, 100, 200).status() == 401
    expect lab.set_limits(log_in("root"), "ann%0Abo", 80, 100, 200).status() == 400
    expect lab.set_limits(log_in("root"), "ann%20bo", 80, 100, 200).status() == 404
  })
}
