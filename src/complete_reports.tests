// Scenes in which a file server says that its report is complete.
import json
import tasks
import server/scenarios { Reply, kill, power_loss, start, wait }
import ./lab { Cast, report_complete, report_json, with_confirmed_ann, with_server }

with scenarios

fn Cast.view(self, user: Str) -> Reply { @admin.get("/users/{user}") }

fn Cast.all_views(self) -> Text { @admin.get("/users").body }

fn Cast.deadline(self, user: Str) -> Text { @view(user).json_at("grace_deadline") }

// Sums up a user's view, as in "150 in_grace fs1 fs2".
fn Cast.summary(self, user: Str) -> Text {
  view = @view(user)
  var summary = "{view.int_at("used_bytes")} {view.text_at("standing")}"
  for at in 0..view.int_at("servers.size") { summary.add(" {view.text_at("servers.{at}.server")}") }
  summary
}

// Gives any mail time to go out.
fn Cast.warning_count(self) -> Int {
  wait(10s)
  @since.outgoing_calls("MAIL").size
}

// Returns each decision, as in "ann in_grace".
fn decisions(receipt: Reply) -> List<Text> {
  List.filled_by(receipt.int_at("decisions.size"), at => {
    "{receipt.text_at("decisions.{at}.user")} {receipt.text_at("decisions.{at}.standing")}"
  })
}

test "users who move to another server, clean up and come back are counted as they go" {
  with_confirmed_ann(["bo", "cy"], cast => {
    Cast { admin, fs1, fs2, .. } = cast

    // Other reports clear nobody.
    for receipt in [
      report_json(fs1, `{"ann":150,"bo":90,"cy":10}`),
      report_json(fs2, `{"bo":30}`),
      report_json(fs1, `{"cy":10}`),
      report_json(fs1, `{"cy":10}`, complete: "false"),
    ] {
      expect receipt.json_at("cleared") == "[]"
    }

    expect cast.summary("ann") == "150 in_grace fs1" and cast.warning_count() == 1
    expect cast.summary("bo") == "120 in_grace fs1 fs2"
    (anns_deadline, bos_deadline) = (cast.deadline("ann"), cast.deadline("bo"))

    // Ann moves to fs2.
    _ = report_json(fs2, `{"ann":150,"bo":30}`)
    expect cast.summary("ann") == "300 at_hard_limit fs1 fs2"
    moved = report_complete(fs1, `{"bo":90,"cy":10}`)
    expect moved.json_at("cleared") == `["ann"]`
    expect decisions(moved) == ["bo in_grace", "cy within_quota", "ann in_grace"]
    expect moved.json_at("decisions.2.may_write") == "true"
    expect cast.summary("ann") == "150 in_grace fs2" and cast.deadline("ann") == anns_deadline
    expect cast.warning_count() == 1
    again = report_complete(fs1, `{"bo":90,"cy":10}`)
    expect again.json_at("cleared") == "[]"
    expect decisions(again) == ["bo in_grace", "cy within_quota"]

    // Ann and Bo delete all that they have on fs2.
    expect report_complete(fs2, `{"cy":5}`).json_at("cleared") == `["ann","bo"]`
    expect cast.summary("ann") == "0 within_quota" and cast.deadline("ann") == "null"
    expect cast.summary("bo") == "90 within_quota fs1" and cast.deadline("bo") == bos_deadline
    expect cast.summary("cy") == "15 within_quota fs1 fs2"
    views = cast.all_views()
    kill()
    start([])
    expect cast.all_views() == views

    // Ann comes back.
    _ = report_json(fs1, `{"ann":120}`)
    expect cast.summary("ann") == "120 in_grace fs1" and cast.deadline("ann") != anns_deadline
    expect cast.warning_count() == 2

    // The default plan takes a complete report's new names.
    _ = lab.set_plan(admin, "student", 30, 50, 120)
    _ = lab.set_default(admin, "student", ["root"])
    mixed = report_complete(fs1, `{"eve":5,"root":9,"ann":120,"cy":10}`)
    expect mixed.json_at("added") == `["eve"]` and mixed.json_at("unknown") == `["root"]`
    expect mixed.json_at("cleared") == `["bo"]`
    expect cast.summary("bo") == "0 within_quota" and cast.deadline("bo") == "null"
    expect cast.view("bo").json_at("limits") == lab.limits_json(80, 100, 200)
    expect cast.view("bo").json_at("plan") == "null"
  })
}

test "a refused report clears nobody, and an empty one is refused only if it's complete" {
  with_confirmed_ann(["bo", "cy"], cast => {
    _ = report_json(cast.fs1, `{"ann":120,"bo":90,"cy":10}`)
    views = cast.all_views()
    for refused in [
      report_complete(cast.fs1, "\{}"),
      report_complete(cast.fs1, `{"cy":-1}`),
      report_complete(cast.fs1, `{"cy":10,"cy":10}`),
      report_complete(cast.fs1, `{"cy":10}`, lab.now() + 6m),
      report_json(cast.fs1, `{"cy":10}`, complete: `"yes"`),
      report_json(cast.fs1, `{"cy":10}`, complete: "1"),
      report_json(cast.fs1, `{"cy":10}`, complete: "null"),
    ] {
      expect refused.status() == 400
    }

    expect report_json(cast.fs1, "\{}").status() == 200
    expect report_json(cast.fs1, "\{}", complete: "false").status() == 200
    expect cast.all_views() == views
  })
}

test "a figure of 0 is removed too, but its user isn't listed" {
  with_confirmed_ann(["bo", "cy"], cast => {
    _ = report_json(cast.fs1, `{"ann":0,"bo":90,"cy":10}`)
    receipt = report_complete(cast.fs1, `{"bo":0}`)
    expect receipt.json_at("cleared") == `["cy"]`
    expect decisions(receipt) == ["bo within_quota", "cy within_quota"]
    expect cast.summary("ann") == "0 within_quota" and cast.summary("bo") == "0 within_quota fs1"
  })
}

test "users are cleared in byte order and keep their plan, even if no listed name has a quota" {
  with_confirmed_ann(["bo", "cy"], Cast { admin, fs1, .. } => {
    _ = lab.set_plan(admin, "student", 30, 50, 120)
    _ = lab.set_default(admin, "student", ["root"])
    _ = report_json(fs1, `{"b":1,"a9":1,"a10":1,"a":1,"_":1,"Root":1}`)
    expect report_complete(fs1, `{"root":9}`).json_at("cleared")
      == `["Root","_","a","a10","a9","b"]`
    expect admin.get("/users?plan=student").int_at("users.size") == 6
  })
}

test "a late complete report clears only the figures that aren't newer than it" {
  with_confirmed_ann(["bo", "cy"], cast => {
    now = lab.now()
    for age, user in ["ann", "bo", "cy"] { _ = lab.report(cast.fs1, user, 150, now - 1ms * age) }
    late = report_complete(cast.fs1, `{"root":9}`, now - 1ms)
    expect late.json_at("cleared") == `["bo","cy"]` and late.json_at("outdated") == "[]"
    expect cast.summary("ann") == "150 in_grace fs1"
  })
}

test "a late report doesn't bring back a cleared figure, even after a restart or a new key" {
  with_confirmed_ann(["bo", "cy"], cast => {
    now = lab.now()
    _ = report_json(cast.fs1, `{"ann":150,"cy":10}`, now - 3m)
    expect cast.warning_count() == 1
    _ = report_complete(cast.fs1, `{"cy":10}`, now - 1m)
    _ = report_complete(cast.fs1, `{"cy":10}`, now - 4m)
    _ = report_json(cast.fs1, `{"cy":10}`)
    kill()
    start([])

    // Bo had no figure to clear, but the complete report says as much of him.
    fs1 = lab.add_server(cast.admin, "fs1")
    late = report_json(fs1, `{"ann":150,"bo":250}`, now - 2m, complete: each("true", "false"))
    expect late.json_at("outdated") == `["ann","bo"]` and late.json_at("cleared") == "[]"
    expect decisions(late) == ["ann within_quota", "bo within_quota"]
    expect cast.summary("ann") == "0 within_quota" and cast.warning_count() == 1

    // A report with the same time counts, and so does an older one from another server.
    _ = report_json(fs1, `{"ann":50}`, now - 1m)
    _ = report_json(cast.fs2, `{"ann":5}`, now - 2m)
    expect cast.summary("ann") == "55 within_quota fs1 fs2"
  })
}

test "a report from before a complete one adds a new user, but not their figure" {
  with_confirmed_ann(["bo", "cy"], cast => {
    _ = lab.set_plan(cast.admin, "student", 80, 100, 200)
    _ = lab.set_default(cast.admin, "student")
    _ = report_complete(cast.fs1, `{"cy":10}`)
    late = lab.report(cast.fs1, "eve", 250, lab.now() - 1m)
    expect late.json_at("added") == `["eve"]` and late.json_at("outdated") == `["eve"]`
    expect cast.summary("eve") == "0 within_quota"
  })
}

test "a new server isn't bound by a complete report from a removed one with its name" {
  with_confirmed_ann(["bo", "cy"], cast => {
    _ = report_complete(cast.fs1, `{"cy":10}`, lab.now() + 4m)
    _ = cast.admin.delete("/servers/fs1")
    _ = lab.report(lab.add_server(cast.admin, "fs1"), "ann", 50)
    expect cast.summary("ann") == "50 within_quota fs1"
  })
}

test "reports that race end as they would in the order in which they were measured" {
  with_confirmed_ann(["bo", "cy"], cast => {
    now = lab.now()
    _ = report_json(cast.fs1, `{"ann":10,"bo":10,"cy":10}`, now - 4m)
    _ = simulate(
      only: [],
      () => tasks.all(
        () => report_json(cast.fs1, `{"ann":20,"bo":20}`, now - 3m),
        () => report_complete(cast.fs1, `{"cy":30}`, now - 2m),
        () => report_json(cast.fs1, `{"bo":40}`, now - 1m),
        () => report_complete(cast.fs2, `{"ann":5}`, now - 3m),
      ),
    )

    expect cast.summary("ann") == "5 within_quota fs2"
    expect cast.summary("bo") == "40 within_quota fs1"
    expect cast.summary("cy") == "30 within_quota fs1"
  })
}

test "whatever fails, a complete report is saved whole or not at all" {
  set_time_limit(2m)
  with_confirmed_ann(["bo", "cy"], cast => {
    earlier = lab.now() - 1m
    _ = report_json(cast.fs1, `{"ann":50,"bo":150,"cy":10}`, earlier)
    views = cast.all_views()
    reply = simulate(() => report_complete(cast.fs1, `{"cy":20}`))
    power_loss()
    start([])

    was_saved = cast.all_views() != views
    expect was_saved or reply.end is not :status(200)
    if was_saved {
      expect ["ann", "bo", "cy"].map(user => cast.summary(user))
        == ["0 within_quota", "0 within_quota", "20 within_quota fs1"]
    }

    expect lab.report(cast.fs1, "ann", 50, earlier).int_at("outdated.size")
      == if was_saved { 1 } else { 0 }
  })
}

test "one report clears 9,999 users" {
  set_time_limit(2m)
  with_server(() => {
    admin = lab.log_in("root")
    fs1 = lab.add_server(admin, "fs1")
    _ = lab.set_plan(admin, "student", 80, 100, 200)
    _ = lab.set_default(admin, "student")
    users = List.filled_by(10_000, i => i.zero_pad(4))
    _ = report_json(fs1, lab.each_using(users, 90))

    receipt = report_complete(fs1, `{"0000":90}`)
    expect receipt.status() == 200 and receipt.json_at("cleared") == json.encode(users[1..])
    expect receipt.int_at("decisions.size") == 10_000
  })
}

test "a report may be at most 1 MiB, even if its names have no quota" {
  set_time_limit(2m)
  with_confirmed_ann(["bo", "cy"], cast => {
    _ = lab.report(cast.fs1, "ann", 150)
    names = List.filled_by(50_000, i => i.zero_pad(8))
    expect report_complete(cast.fs1, lab.each_using(names, 1_000_000_000)).status() == 413
    expect cast.summary("ann") == "150 in_grace fs1"

    receipt = report_complete(cast.fs1, lab.each_using(names[..40_000], 1_000_000_000))
    expect receipt.status() == 200 and receipt.int_at("unknown.size") == 40_000
    expect receipt.json_at("cleared") == `["ann"]`
  })
}
