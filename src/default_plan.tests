import json
import tasks
import server/scenarios { TestClient, anonymous, kill, start }
import ./lab { report, report_json, with_server }

with scenarios

// The plan `student` is 80/100/200, and there's no default yet. The scene gets the admin and fs1.
fn with_plan(scene: fn(TestClient, TestClient)) {
  with_server(() => {
    admin = lab.log_in("root")
    _ = lab.set_plan(admin, "student", 80, 100, 200)
    scene(admin, lab.add_server(admin, "fs1"))
  })
}

test "the default is shown as it was set, even after a crash, until it's cleared" {
  with_plan((admin, _) => {
    expect admin.get("/default-plan").status() == 404
    expect admin.put("/default-plan", `{"plan":"student"}`).body == `{"plan":"student","except":[]}`

    setting = `{"plan":"student","except":["root","host$","daemon"]}`
    reply = admin.put("/default-plan", setting)
    expect reply.status() == 200 and reply.body == setting
    expect lab.set_default(admin, "nope").status() == 404
    kill()
    start([])
    expect admin.get("/default-plan").body == setting

    for _ in 0..2 { expect admin.delete("/default-plan").status() == 204 }
    expect admin.get("/default-plan").status() == 404
  })
}

test "the default may leave out 1,000 of the longest names, and no more" {
  with_plan((admin, _) => {
    names = List.filled_by(1_001, i => i.zero_pad(64))
    expect lab.set_default(admin, "student", names[..1_000]).int_at("except.size") == 1_000
    expect lab.set_default(admin, "student", names).status() == 400
  })
}

test "the default plan can't be deleted" {
  with_plan((admin, _) => {
    _ = lab.set_plan(admin, "staff", 800, 1_000, 2_000)
    _ = lab.set_default(admin, "student")
    expect admin.delete("/plans/student").status() == 409
    _ = lab.set_default(admin, "staff")
    expect admin.delete("/plans/student").status() == 204
  })
}

test "only an admin sees or changes the default" {
  with_plan((admin, fs1) => {
    _ = lab.set_default(admin, "student")
    for (client, status) in [(lab.add_user(admin, "ann"), 403), (fs1, 401), (anonymous(), 401)] {
      expect client.get("/default-plan").status() == status
      expect lab.set_default(client, "student").status() == status
      expect client.delete("/default-plan").status() == status
    }
  })
}

test "a report adds new names on the default plan, and their figures count at once" {
  with_plan((admin, fs1) => {
    _ = lab.set_limits(admin, "di", 70, 100, 200)
    _ = lab.set_default(admin, "student", ["root"])
    kill()
    start([])

    receipt = report_json(fs1, `{"eve":150,"root":500,"gone":0,"host$":5,"di":90}`)
    expect receipt.json_at("added") == `["eve"]`
    expect receipt.json_at("unknown") == `["root","gone","host$"]`
    expect receipt.json_at("decisions.0") == `{"user":"eve","may_write":true,"standing":"in_grace"}`
    expect report(fs1, "eve", 150).json_at("added") == "[]"

    eve = lab.let_in(admin, "eve").get("/me")
    expect eve.text_at("plan") == "student" and eve.int_at("used_bytes") == 150
    expect eve.json_at("limits") == lab.limits_json(80, 100, 200)
    di = admin.get("/users/di")
    expect di.json_at("plan") == "null" and di.int_at("limits.rearm_bytes") == 70
  })
}

test "names are added in byte order, and case matters in the exceptions" {
  with_plan((admin, fs1) => {
    _ = lab.set_default(admin, "student", ["root"])
    receipt = report_json(fs1, `{"b":1,"root":1,"a9":1,"a10":1,"_":1,"Root":1,"...":1}`)
    expect receipt.json_at("added") == `["...","Root","_","a10","a9","b"]`
  })
}

test "a report adds no name that an admin couldn't" {
  with_plan((admin, fs1) => {
    _ = lab.set_default(admin, "student")
    for name in ["", ".", "..", "a b", "a/b", "zoë", "x".repeat(65), "x".repeat(10_000)] {
      expect report(fs1, name, 5).json_at("unknown") == "[{json.quote(name)}]"
    }

    expect admin.get("/users").int_at("users.size") == 0
  })
}

test "a refused report adds nobody, and nor does asking for a decision" {
  with_plan((admin, fs1) => {
    _ = lab.set_default(admin, "student")
    expect report(fs1, "fay", 5, lab.now() + 1h).status() == 400
    expect report_json(fs1, `{"fay":5,"gus":-1}`).status() == 400
    expect fs1.get("/decisions/fay").status() == 404
    expect admin.get("/users").int_at("users.size") == 0
  })
}

test "changing or clearing the default affects no existing user" {
  with_plan((admin, fs1) => {
    _ = lab.set_plan(admin, "staff", 800, 1_000, 2_000)
    _ = lab.set_default(admin, "student")
    _ = report(fs1, "eve", 150)
    _ = lab.set_default(admin, "staff", each(["eve"], []))
    expect report(fs1, "eve", 150).text_at("decisions.0.standing") == "in_grace"

    _ = admin.delete("/default-plan")
    expect report(fs1, "fay", 5).body
      == `{"decisions":[],"added":[],"unknown":["fay"],"outdated":[],"cleared":[],"no_room":[]}`
    expect admin.get("/users/eve").text_at("plan") == "student"
  })
}

test "a removed user is added afresh" {
  with_plan((admin, fs1) => {
    ann = lab.add_user(admin, "ann")
    lab.give_address(ann, "ann@example.com")
    _ = lab.set_default(admin, "student")
    _ = report(fs1, "ann", 150)
    _ = admin.delete("/users/ann")

    expect report(fs1, "ann", 90).json_at("added") == `["ann"]`
    again = admin.get("/users/ann")
    expect again.json_at("grace_deadline") == "null" and again.json_at("address") == "null"
    expect ann.get("/me").status() == 401
  })
}

test "if only some new names fit, the first are added, and the rest of the report is taken" {
  set_time_limit(2m)
  with_plan((admin, fs1) => {
    _ = lab.set_default(admin, "student")
    _ = lab.enroll(admin, "ann", "student")
    others = List.filled_by(9_998, i => "user{i}")
    expect report_json(fs1, lab.each_using(others, 1)).int_at("added.size") == 9_998

    receipt = report_json(fs1, `{"zed":5,"yan":5,"ann":7}`)
    expect receipt.status() == 200
    expect receipt.json_at("added") == `["yan"]` and receipt.json_at("unknown") == `["zed"]`
    expect admin.get("/users/ann").int_at("used_bytes") == 7
    expect report(fs1, "zed", 5).json_at("unknown") == `["zed"]`
    expect lab.enroll(admin, "zed", "student").status() == 409
  })
}

test "servers that report a new name at the same time add it once, and are both counted" {
  with_plan((admin, fs1) => {
    servers = [fs1, lab.add_server(admin, "fs2")]
    _ = lab.set_default(admin, "student")
    receipts = simulate(only: [], () => tasks.map(servers, server => report(server, "eve", 60)))
    expect receipts.map(receipt => receipt.int_at("added.size")).sorted() == [0, 1]
    expect admin.get("/users/eve").int_at("used_bytes") == 120
  })
}

// Makes `student` the default, except for root, and adds users on it until `room` places are left.
fn fill_up(admin: TestClient, fs1: TestClient, room: Int) {
  _ = lab.set_default(admin, "student", ["root"])
  users = List.filled_by(10_000 - room, i => "user{i}")
  expect report_json(fs1, lab.each_using(users, 1)).int_at("added.size") == users.size
}

fn warnings_logged(since: scenarios.Checkpoint) -> List<Text> {
  since.log_lines().filter(line => line.lower_ascii().contains("warn"))
}

test "the reply names those for whom there was no room, and the log counts them" {
  set_time_limit(2m)
  with_plan((admin, fs1) => {
    fill_up(admin, fs1, room: 1)
    since = scenarios.checkpoint()
    used_bytes = `{"zed":5,"eve":999,"dan":1,"nil":0,"root":9,"host$":9}`
    receipt = report_json(fs1, used_bytes)
    expect receipt.json_at("added") == `["dan"]` and receipt.json_at("no_room") == `["eve","zed"]`
    expect receipt.json_at("unknown") == `["zed","eve","nil","root","host$"]`

    _ = admin.delete("/default-plan")
    expect report_json(fs1, used_bytes).json_at("no_room") == "[]"
    expect warnings_logged(since) is [line] and line.contains("no room for 2 new users")
  })
}

type Newcomer = zed | eve | dan | root | invalid
type Room = Int where 0 <= it <= 3

// Each round is a report of some names, with whether each uses anything.
test "a name that's left without a quota is either not meant to have one, or is in no_room" (
  room: Room,
  rounds: [[(Newcomer, Bool); 4]; 4],
) {
  set_time_limit(3m)
  with_plan((admin, fs1) => {
    fill_up(admin, fs1, room)
    for round in rounds {
      var used_bytes = Map<Text, Int>()
      for (newcomer, uses_any) in round {
        name = if newcomer is :invalid { "a b" } else { newcomer.name }
        used_bytes[name] = if uses_any { 5 } else { 0 }
      }

      since = scenarios.checkpoint()
      receipt = report_json(fs1, json.encode(used_bytes))
      missed = ["dan", "eve", "zed"].filter(name => {
        used_bytes.get(name) == some(5) and admin.get("/users/{name}").status() == 404
      })

      expect receipt.json_at("no_room") == json.encode(missed)
      expect missed.all(name => receipt.json_at("unknown").contains(name))
      logged = warnings_logged(since)
      expect logged.size == if missed.is_empty() { 0 } else { 1 }
      expect logged.all(line => line.contains("no room for {missed.size} new"))
    }
  })
}
