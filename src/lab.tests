// Steps that the scenes share. A scene runs the real server on a simulated network, disk and clock.
import json
import server/scenarios {
  Reply, TestClient, anonymous, as_user, becomes_true, checkpoint, last_as_reply,
  mail_relay_address,
}
import ./main

pub fn with_server(scene: fn()) {
  settings: List<Text> = [
    "ADMIN_NAME=root",
    "ADMIN_PASSWORD=root password",
    "MAIL_FROM=quotas@lab.example",
    "SMTP={mail_relay_address("smtp")}",
  ]
  scenarios.run(main.main, settings: settings, scene)
}

// The admin and two file servers. `since` is from when the scene began, after its set-up.
pub data Cast { admin: TestClient, fs1: TestClient, fs2: TestClient, since: scenarios.Checkpoint }

// The users have limits of 80, 100 and 200 bytes, and haven't been invited.
pub fn with_users(users: [Text], scene: fn(Cast)) {
  with_server(() => {
    admin = log_in("root")
    for user in users { _ = set_limits(admin, user, 80, 100, 200) }
    (fs1, fs2) = (add_server(admin, "fs1"), add_server(admin, "fs2"))
    scene(Cast { admin, fs1, fs2, since: checkpoint() })
  })
}

// Ann has those limits too, but has joined and confirmed ann@example.com.
pub fn with_confirmed_ann(others: [Text] = [], scene: fn(Cast)) {
  with_users(others, cast => {
    give_address(add_user(cast.admin, "ann"), "ann@example.com")
    scene(Cast { ..cast, since: checkpoint() })
  })
}

pub fn try_login(name: Str, password: Str) -> Reply {
  anonymous().post("/login", json.object().put("name", name).put("password", password).finish())
}

pub fn log_in(name: Str) -> TestClient {
  as_user(name).with_login(try_login(name, "{name} password"))
}

// Restarts the server with that admin in its settings, and logs them in.
pub fn add_admin(name: Str) -> TestClient {
  scenarios.start(["ADMIN_NAME={name}", "ADMIN_PASSWORD={name} password"])
  log_in(name)
}

pub fn remove_admin(caller: TestClient, password: Str, name: Str) -> Reply {
  body = json.object().put("password", password).finish()
  caller.post("/admins/{name.percent_encode()}/removal", body)
}

pub fn limits_json(rearm: Int, soft: Int, hard: Int, grace: Int = 3_600) -> Text {
  levels = json.object().put("rearm_bytes", rearm).put("soft_bytes", soft).put("hard_bytes", hard)
  levels.put("grace_seconds", grace).finish()
}

// The grace period is an hour, here and for a plan.
pub fn set_limits(admin: TestClient, user: Str, rearm: Int, soft: Int, hard: Int) -> Reply {
  admin.put("/users/{user}", limits_json(rearm, soft, hard))
}

pub fn set_plan(admin: TestClient, plan: Str, rearm: Int, soft: Int, hard: Int) -> Reply {
  admin.put("/plans/{plan}", limits_json(rearm, soft, hard))
}

pub fn enroll(admin: TestClient, user: Str, plan: Str) -> Reply {
  admin.put("/users/{user}", json.object().put("plan", plan).finish())
}

pub fn set_default(admin: TestClient, plan: Str, except: [Text] = []) -> Reply {
  admin.put("/default-plan", json.object().put("plan", plan).put("except", except).finish())
}

pub fn add_key(admin: TestClient, server: Str) -> Reply {
  admin.post("/servers/{server}/keys", `{"password":"root password"}`)
}

// Returns a client that signs in as that file server.
pub fn add_server(admin: TestClient, server: Str) -> TestClient {
  as_user(server).with_login(add_key(admin, server), token_at: "key")
}

pub fn now() -> Moment { Moment.from_ms(checkpoint().at) }

// Sends a report that was measured at `at`, or else now. `used_bytes` is a JSON object, and
// `complete` is JSON too, so that a scene can send a bad one.
pub fn report_json(
  server: TestClient,
  used_bytes: Str,
  at: Moment? = none,
  complete: Str? = none,
) -> Reply {
  var fields = "\"measured_at\":\"{at else now()}\",\"used_bytes\":{used_bytes}"
  if complete is some(value) { fields.add(",\"complete\":{value}") }
  server.post("/reports", "\{{fields}}")
}

pub fn report_complete(server: TestClient, used_bytes: Str, at: Moment? = none) -> Reply {
  report_json(server, used_bytes, at, complete: "true")
}

pub fn report(server: TestClient, user: Str, bytes: Int, at: Moment? = none) -> Reply {
  report_json(server, each_using([user], bytes), at)
}

// Returns a report's `used_bytes`, in which all of the names have the same figure.
pub fn each_using(names: [Text], bytes: Int) -> Text {
  json.encode(Map.of(names, name => (copy name, bytes)))
}

// Reports the user's figures one after another, with time for any mail to go out.
pub fn report_in_turn(server: TestClient, user: Str, figures: [Int]) {
  for bytes in figures {
    expect report(server, user, bytes).status() == 200
    scenarios.wait(5s)
  }
}

pub fn standing(server: TestClient, user: Str) -> Text {
  server.get("/decisions/{user}").text_at("standing")
}

pub fn invite(admin: TestClient, user: Str) -> Reply { admin.post("/users/{user}/invitation", "") }

pub fn join(user: Str, code: Str) -> Reply {
  anonymous()
    .post("/join", json.object().put("code", code).put("password", "{user} password").finish())
}

// Adds a user whose limits are 80, 100 and 200 bytes, and logs them in.
pub fn add_user(admin: TestClient, user: Str) -> TestClient {
  _ = set_limits(admin, user, 80, 100, 200)
  let_in(admin, user)
}

// Invites a user who has a quota, and logs them in.
pub fn let_in(admin: TestClient, user: Str) -> TestClient {
  expect join(user, invite(admin, user).text_at("code")).status() == 204
  log_in(user)
}

pub fn ask_for_code(user: TestClient, email: Str) -> Reply {
  user.post("/me/address/code", json.object().put("email", email).finish())
}

// Asks for a code, and reads it from the mail.
pub fn mailed_code(user: TestClient, email: Str) -> Text {
  since = checkpoint()
  expect ask_for_code(user, email).status() == 202
  inbox = "MAIL {email.lower_ascii()}"
  expect becomes_true(20s, () => not since.outgoing_calls(inbox).is_empty())
  last_as_reply(since.outgoing_calls(inbox)).body.lines()[2]
}

pub fn confirm(user: TestClient, email: Str, code: Str) -> Reply {
  user.put("/me/address", json.object().put("email", email).put("code", code).finish())
}

pub fn give_address(user: TestClient, email: Str) {
  expect confirm(user, email, mailed_code(user, email)).status() == 200
}

// Restarts the server with the scene itself as its relay, to answer it a step at a time.
pub fn take_over_relay() {
  scenarios.start(["SMTP=127.0.0.1:2525", "SMTP_TLS=false"])
  scenarios.listen_at("relay", 2525)
}

// Returns what the server says next.
pub fn say_as_relay(reply: Str) -> Text { scenarios.write_bytes("relay", "{reply}\r\n", 1s).body }

// Hangs up, and greets the server if it connects again in time.
pub fn calls_relay_within(time: Duration) -> Bool {
  scenarios.listen_at("relay", 2525)
  scenarios.write_bytes("relay", "220 relay\r\n", time).body.starts_with("EHLO")
}
