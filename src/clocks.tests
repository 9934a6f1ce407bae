// Scenes in which a clock runs fast, and is then put right.
import server/scenarios { TestClient, kill, move_clock, start }
import ./lab { Cast, report_complete, report_json, with_users }

with scenarios

fn used(admin: TestClient, user: Str) -> Int { admin.get("/users/{user}").int_at("used_bytes") }

test "reports count again once a clock that was a day fast is put right" {
  with_users(["ann", "bo", "cy"], Cast { admin, fs1, .. } => {
    move_clock(24h)
    _ = report_complete(fs1, `{"ann":250,"cy":50}`)
    deadline = admin.get("/users/ann").text_at("grace_deadline")
    move_clock(-24h)
    if each(true, false) {
      kill()
      start([])
    }

    expect used(admin, "ann") == 250
    expect admin.get("/users/ann").text_at("grace_deadline") == deadline

    now = lab.now()
    receipt = report_complete(fs1, `{"ann":0,"bo":500}`, now)
    expect receipt.json_at("outdated") == "[]" and receipt.json_at("cleared") == `["cy"]`
    expect lab.standing(fs1, "ann") == "within_quota" and lab.standing(fs1, "bo") == "at_hard_limit"
    expect admin.get("/users/ann").json_at("grace_deadline") == "null"

    expect report_json(fs1, `{"ann":250,"cy":50}`, now - 1m).json_at("outdated") == `["ann","cy"]`
    expect used(admin, "ann") == 0 and used(admin, "cy") == 0
  })
}

test "a report from four minutes ahead still makes the next one late" {
  with_users(["ann", "bo", "cy"], Cast { admin, fs1, .. } => {
    _ = report_json(fs1, `{"ann":250}`, lab.now() + 4m)
    expect report_json(fs1, `{"ann":0}`).json_at("outdated") == `["ann"]`
    expect used(admin, "ann") == 250
  })
}

test "a fast figure counts until it's replaced, and its deadline stays where it was" {
  with_users(["ann", "bo", "cy"], Cast { admin, fs1, .. } => {
    move_clock(24h)
    _ = report_complete(fs1, `{"ann":150,"cy":50}`)
    deadline = admin.get("/users/ann").text_at("grace_deadline")
    move_clock(-24h)

    expect report_json(fs1, `{"ann":160,"bo":5}`).json_at("outdated") == "[]"
    expect ["ann", "bo", "cy"].map(user => used(admin, user)) == [160, 5, 50]
    expect admin.get("/users/ann").text_at("grace_deadline") == deadline
  })
}

test "a fast time that nothing has replaced makes reports late as the clock catches up with it" {
  with_users(["ann", "bo", "cy"], Cast { admin, fs1, .. } => {
    move_clock(24h)
    fast_time = lab.now()
    _ = report_complete(fs1, `{"ann":250,"cy":50}`, fast_time)
    move_clock(-24h)

    for (offset, bytes, outdated, usage) in [
      (-6m, 10, "[]", 10),
      (-4m, 20, `["ann"]`, 10),
      (1m, 30, "[]", 30),
    ] {
      move_clock(fast_time + offset - lab.now())
      expect lab.report(fs1, "ann", bytes).json_at("outdated") == outdated
      expect used(admin, "ann") == usage
    }

    expect report_complete(fs1, `{"ann":30}`).json_at("cleared") == `["cy"]`
  })
}
