import tasks
import server/scenarios { anonymous, move_clock, power_loss, start }
import ./lab { Cast, report, standing, with_users }

test "grace runs out without another report, and a power loss doesn't restart it" with scenarios {
  with_users(["ann"], Cast { fs1, .. } => {
    expect report(fs1, "ann", 101).json_at("decisions.0")
      == `{"user":"ann","may_write":true,"standing":"in_grace"}`
    move_clock(59m)
    power_loss()
    start([])
    expect standing(fs1, "ann") == "in_grace"

    move_clock(1m)
    expect fs1.get("/decisions").json_at("decisions.0")
      == `{"user":"ann","may_write":false,"standing":"grace_expired"}`
    expect report(fs1, "ann", 100).json_at("decisions.0.may_write") == "true"
    expect report(fs1, "ann", 101).json_at("decisions.0.may_write") == "false"
  })
}

test "usage is the sum of each server's latest figure" with scenarios {
  with_users(["ann"], Cast { fs1, fs2, .. } => {
    for _ in 0..3 { _ = report(fs1, "ann", 100) }
    expect standing(fs2, "ann") == "within_quota"
    _ = report(fs2, "ann", 100)
    expect standing(fs1, "ann") == "at_hard_limit"
    _ = report(fs1, "ann", 0)
    expect standing(fs2, "ann") == "within_quota"
  })
}

test "servers that report at the same time are both counted" with scenarios {
  with_users(["ann"], Cast { fs1, fs2, .. } => {
    _ = simulate(only: [], () => tasks.map([fs1, fs2], server => report(server, "ann", 100)))
    expect standing(fs1, "ann") == "at_hard_limit"
  })
}

test "a late report is ignored, but only beside its own server's" with scenarios {
  with_users(["ann"], Cast { fs1, fs2, .. } => {
    earlier = lab.now() - 1m
    _ = report(fs1, "ann", 150)
    late = report(fs1, "ann", 0, earlier)
    expect late.json_at("outdated") == `["ann"]`
    expect late.text_at("decisions.0.standing") == "in_grace"
    expect report(fs2, "ann", 50, earlier).text_at("decisions.0.standing") == "at_hard_limit"
    expect report(fs2, "ann", 49, earlier).text_at("decisions.0.standing") == "in_grace"
  })
}

test "a report from the future or with a bad figure is refused" with scenarios {
  with_users(["ann"], Cast { fs1, .. } => {
    expect report(fs1, "ann", 150, lab.now() + 6m).text_at("error") == "clock_ahead"
    expect report(fs1, "ann", -1).status() == 400
    expect lab.report_json(fs1, `{"ann":150,"ann":160}`).status() == 400
    expect standing(fs1, "ann") == "within_quota"
    expect report(fs1, "ann", 150, lab.now() + 4m).status() == 200
  })
}

test "accounts without a quota are named, and don't spoil the report" with scenarios {
  with_users(["ann"], Cast { fs1, .. } => {
    reply = lab.report_json(fs1, `{"#1001":5,"ann":150,"bo":5}`)
    expect reply.json_at("unknown") == `["#1001","bo"]` and reply.int_at("decisions.size") == 1
    expect standing(fs1, "ann") == "in_grace"
    expect fs1.get("/decisions/bo").status() == 404
    expect report(fs1, "x".repeat(10_000), 5).int_at("unknown.size") == 1
  })
}

test "new limits apply at once, and a longer grace doesn't move a deadline" with scenarios {
  with_users(["ann"], Cast { admin, fs1, .. } => {
    _ = report(fs1, "ann", 90)
    _ = lab.set_limits(admin, "ann", 50, 60, 200)
    expect standing(fs1, "ann") == "in_grace"
    _ = admin.put("/users/ann", `{"rearm_bytes":50,"soft_bytes":60,"hard_bytes":200}`)
    move_clock(1h)
    expect standing(fs1, "ann") == "grace_expired"

    _ = lab.set_limits(admin, "ann", 91, 100, 200)
    expect report(fs1, "ann", 101).text_at("decisions.0.standing") == "in_grace"
  })
}

test "only a live key may report or ask" with scenarios {
  with_users(["ann"], Cast { admin, fs1, .. } => {
    key_id = admin.get("/servers").text_at("servers.0.keys.0.id")
    _ = admin.delete("/servers/fs1/keys/{key_id}")
    for client in [anonymous(), admin, fs1] {
      expect report(client, "ann", 150).status() == 401
      expect client.get("/decisions").status() == 401
      expect client.get("/decisions/ann").status() == 401
    }
  })
}

test "a report that races its server's or its user's removal leaves nothing behind" with scenarios {
  with_users(["ann"], Cast { admin, fs1, fs2, .. } => {
    _ = report(fs2, "ann", 10)
    is_server = each(true, false)
    (reported, removed) = simulate(
      only: [],
      () => tasks.all(
        () => report(fs1, "ann", 150),
        () => admin.delete(if is_server { "/servers/fs1" } else { "/users/ann" }),
      ),
    )

    expect removed.status() == 204
    expect reported.status() == 200 or (is_server and reported.status() == 401)
    ann = lab.set_limits(admin, "ann", 80, 100, 200)
    expect ann.int_at("used_bytes") == (if is_server { 10 } else { 0 })
    expect ann.json_at("grace_deadline") == "null"
    expect admin.get("/servers").int_at("servers.size") == (if is_server { 1 } else { 2 })
  })
}

test "a late report that races a newer one never wins" with scenarios {
  with_users(["ann"], Cast { admin, fs1, .. } => {
    now = lab.now()
    replies = simulate(
      only: [],
      () => tasks.map([0, 1, 2], age => report(fs1, "ann", 50 + age, now - 1s * age)),
    )
    expect replies.all(reply => reply.status() == 200) and replies[0].json_at("outdated") == "[]"
    expect admin.get("/users/ann").int_at("used_bytes") == 50
  })
}
