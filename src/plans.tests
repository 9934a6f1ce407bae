import tasks
import server/scenarios {
  Checkpoint, Reply, TestClient, anonymous, checkpoint, move_clock, power_loss, start, wait,
}
import ./lab { enroll, log_in, set_plan, with_server }

with scenarios

fn plan_names(admin: TestClient) -> List<Text> {
  json.decode<PlanList>(admin.get("/plans").body).plans.map(shown => copy shown.plan)
}

data Class { admin: TestClient, fs1: TestClient, logins: Map<Text, TestClient>, since: Checkpoint }

// Ann, Bo and Cy are on the plan `student`, which is 80/100/200, and Di has the same limits of her
// own. They use 150, 90, 40 and 90 bytes, and each has confirmed an address.
fn with_class(scene: fn(Class)) {
  with_server(() => {
    admin = log_in("root")
    fs1 = lab.add_server(admin, "fs1")
    _ = set_plan(admin, "student", 80, 100, 200)
    _ = admin.put("/plans/staff", lab.limits_json(800, 1_000, 2_000, grace: 604_800))
    for user in ["ann", "bo", "cy"] { expect enroll(admin, user, "student").status() == 201 }
    expect lab.set_limits(admin, "di", 80, 100, 200).status() == 201

    var logins = Map<Text, TestClient>()
    for user in ["ann", "bo", "cy", "di"] {
      logins[user] = lab.let_in(admin, user)
      lab.give_address(logins[user], "{user}@example.com")
    }

    since = checkpoint()
    expect lab.report_json(fs1, `{"ann":150,"bo":90,"cy":40,"di":90}`).json_at("added") == "[]"
    scene(Class { admin, fs1, logins, since })
  })
}

// These three give a value for each of Ann, Bo, Cy and Di.
fn Class.fields(self, path: Str) -> List<Text> {
  @logins.map((_, login) => login.get("/me").json_at(path).trim_chars("\""))
}

fn Class.standings(self) -> List<Text> { @logins.map((user, _) => lab.standing(@fs1, user)) }

fn Class.warning_counts(self) -> List<Int> {
  wait(10s)
  @logins.map((user, _) => @since.outgoing_calls("MAIL {user}@example.com").size)
}

fn Class.tighten(self) -> Reply {
  @admin.put("/plans/student", lab.limits_json(30, 50, 120, grace: 7_200))
}

test "a plan is checked as a user's limits are, and its grace is a week unless it says" {
  with_server(() => {
    admin = log_in("root")
    student = set_plan(admin, "student", 80, 100, 200)
    staff = admin.put("/plans/staff", `{"rearm_bytes":800,"soft_bytes":1000,"hard_bytes":2000}`)
    expect student.status() == 201 and staff.status() == 201
    expect student.body
      == `{"plan":"student","limits":{"rearm_bytes":80,"soft_bytes":100,"hard_bytes":200,"grace_seconds":3600},"users":0}`
    expect staff.int_at("limits.grace_seconds") == 604_800

    for (rearm, soft, hard) in [(100, 100, 200), (80, 100, 99), (-1, 100, 200), (0, 1, 1 << 53)] {
      expect set_plan(admin, "student", rearm, soft, hard).status() == 400
    }

    expect admin.get("/plans").body == "\{\"plans\":[{staff.body},{student.body}]}"
    changed = set_plan(admin, "student", 30, 50, 120)
    expect changed.status() == 200 and changed.int_at("limits.soft_bytes") == 50
  })
}

test "plans are named as users are, listed in byte order, and can be deleted" {
  with_server(() => {
    admin = log_in("root")
    for plan in ["b", "a", "_", "B", "10", "9"] {
      expect set_plan(admin, plan, 80, 100, 200).status() == 201
    }

    for plan in ["a%20b", "x".repeat(65)] {
      expect set_plan(admin, plan, 80, 100, 200).status() == 404
    }

    expect admin.delete("/plans/b").status() == 204 and admin.delete("/plans/b").status() == 404
    expect plan_names(admin) == ["10", "9", "B", "_", "a"]
  })
}

test "there can be 100 plans" {
  with_server(() => {
    admin = log_in("root")
    for i in 0..100 {
      expect set_plan(admin, "plan{i}", 80, 100, 200).status() == 201
    }

    expect set_plan(admin, "one-more", 80, 100, 200).status() == 409
    expect set_plan(admin, "plan0", 30, 50, 120).status() == 200
    expect plan_names(admin).size == 100
  })
}

test "only an admin manages plans" {
  with_server(() => {
    admin = log_in("root")
    _ = set_plan(admin, "student", 80, 100, 200)
    (ann, fs1) = (lab.add_user(admin, "ann"), lab.add_server(admin, "fs1"))
    for (client, status) in [(ann, 403), (fs1, 401), (anonymous(), 401)] {
      expect client.get("/plans").status() == status
      expect set_plan(client, "student", 30, 50, 120).status() == status
      expect client.post("/plans/student/preview", lab.limits_json(30, 50, 120)).status() == status
      expect client.delete("/plans/student").status() == status
    }
  })
}

test "a user on a plan has its limits, and is shown its name" {
  with_class(class => {
    expect class.fields("plan") == ["student", "student", "student", "null"]
    expect class.standings() == ["in_grace", "within_quota", "within_quota", "within_quota"]
    expect class.warning_counts() == [1, 0, 0, 0]
    expect class.admin.get("/plans").int_at("plans.1.users") == 3
  })
}

test "a user isn't added on a plan that doesn't exist, or with both a plan and limits" {
  with_class((Class { admin, .. }) => {
    for plan in ["nope", "Student", "", "no such", "x".repeat(10_000)] {
      expect enroll(admin, "ed", plan).status() == 404
    }

    for body in [
      `{"plan":"student","rearm_bytes":80,"soft_bytes":100,"hard_bytes":200}`,
      `{"plan":"student","grace_seconds":604800}`,
      `{"plan":null}`,
      `{}`,
      `[]`,
    ] {
      expect admin.put("/users/ed", body).status() == 400
    }

    expect admin.get("/users/ed").status() == 404
  })
}

test "changing a plan acts on its users as new limits do, and on nobody else" {
  with_class(class => {
    deadline = class.fields("grace_deadline")[0]
    changed = class.tighten()
    expect changed.status() == 200 and changed.int_at("users") == 3
    expect class.admin.get("/users/bo").is_time_near("grace_deadline", 2h)
    expect class.fields("grace_deadline")[0] == deadline
    expect class.fields("limits.soft_bytes") == ["50", "50", "50", "100"]
    expect class.standings() == ["at_hard_limit", "in_grace", "within_quota", "within_quota"]
    expect class.warning_counts() == [1, 1, 0, 0]
  })
}

test "changing a plan back and forth moves no deadline, and warns nobody again" {
  with_class(class => {
    _ = class.tighten()
    deadlines = class.fields("grace_deadline")
    for (rearm, soft, hard) in [(80, 100, 200), (30, 50, 120), (80, 100, 200)] {
      expect set_plan(class.admin, "student", rearm, soft, hard).status() == 200
      expect class.warning_counts() == [1, 1, 0, 0] and class.fields("grace_deadline") == deadlines
    }

    expect class.standings() == ["in_grace", "within_quota", "within_quota", "within_quota"]
  })
}

test "limits of their own take a user off their plan, and keep their deadline" {
  with_class(class => {
    _ = class.tighten()
    _ = set_plan(class.admin, "student", 80, 100, 200)
    deadlines = class.fields("grace_deadline")
    expect lab.set_limits(class.admin, "bo", 80, 100, 200).json_at("plan") == "null"
    expect class.fields("grace_deadline") == deadlines and deadlines[1] != "null"
    expect class.tighten().int_at("users") == 2
    expect class.fields("limits.soft_bytes") == ["50", "100", "50", "100"]
  })
}

test "a move between plans acts as new limits do, and a plan with a user can't be deleted" {
  with_class(class => {
    admin = class.admin
    expect class.warning_counts() == [1, 0, 0, 0]
    moved = enroll(admin, "ann", "staff")
    expect moved.status() == 200 and moved.json_at("grace_deadline") == "null"
    expect admin.delete("/plans/staff").status() == 409

    wait(10m)
    expect enroll(admin, "ann", "student").is_time_near("grace_deadline", 1h)
    expect class.warning_counts() == [2, 0, 0, 0]
    expect admin.delete("/plans/staff").status() == 204
  })
}

test "a removed user leaves their plan" {
  with_class((Class { admin, .. }) => {
    for user in ["ann", "bo", "cy"] { expect admin.delete("/users/{user}").status() == 204 }
    expect admin.delete("/plans/student").status() == 204
  })
}

test "a plan's users are listed a page at a time" {
  with_class((Class { admin, .. }) => {
    _ = set_plan(admin, "students", 80, 100, 200)
    _ = enroll(admin, "bea", "students")
    listed = admin.get("/users?plan=student")
    expect listed.int_at("users.size") == 3 and listed.json_at("next") == "null"
    for at, user in ["ann", "bo", "cy"] { expect listed.text_at("users.{at}.user") == user }

    first = admin.get("/users?plan=student&limit=2")
    rest = admin.get("/users?plan=student&limit=2&from={first.text_at("next")}")
    expect first.int_at("users.size") == 2 and rest.int_at("users.size") == 1
    expect rest.text_at("users.0.user") == "cy" and rest.json_at("next") == "null"

    expect admin.get("/users?plan=staff").body == `{"users":[],"next":null}`
    for plan in ["nope", "", "no%20such"] { expect admin.get("/users?plan={plan}").status() == 404 }
  })
}

// Returns the numbers of students, of those who'd start grace and of those who'd be blocked.
fn Class.preview(self, limits: Str) -> (Int, Int, Int) {
  reply = @admin.post("/plans/student/preview", limits)
  (reply.int_at("users"), reply.int_at("would_start_grace"), reply.int_at("would_be_blocked"))
}

test "a preview counts who would start grace or be blocked, and changes nothing" {
  with_class(class => {
    views = ["/users", "/plans"].map(path => class.admin.get(path).body)
    expect class.admin.post(
      "/plans/student/preview",
      lab.limits_json(30, 50, 120, grace: 7_200),
    ).body == `{"users":3,"would_start_grace":1,"would_be_blocked":1}`
    expect class.warning_counts() == [1, 0, 0, 0]
    expect ["/users", "/plans"].map(path => class.admin.get(path).body) == views

    expect class.admin.post("/plans/student/preview", lab.limits_json(50, 50, 120)).status() == 400
    expect class.admin.post("/plans/nope/preview", lab.limits_json(30, 50, 120)).status() == 404
  })
}

test "a preview counts a user in both, and not one who is blocked already" {
  with_class(class => {
    expect class.preview(lab.limits_json(10, 20, 90)) == (3, 2, 2)
    expect class.preview(lab.limits_json(30, 50, 200, grace: 0)) == (3, 1, 1)
    expect class.preview(lab.limits_json(30, 90, 90)) == (3, 0, 2)

    move_clock(1h)
    expect class.preview(lab.limits_json(30, 50, 120)) == (3, 1, 0)

    // Ann may write again, but her deadline has passed, so a lower soft limit blocks her at once.
    _ = lab.report(class.fs1, "ann", 95)
    expect class.preview(lab.limits_json(80, 94, 200)) == (3, 0, 1)
  })
}

test "whatever fails, a change to a plan reaches all of its users or none" {
  set_time_limit(2m)
  with_class(class => {
    expect class.warning_counts() == [1, 0, 0, 0]
    reply = simulate(() => class.tighten())
    power_loss()
    start([])

    soft = class.admin.get("/plans").json_at("plans.1.limits.soft_bytes")
    expect soft == "50" or (soft == "100" and reply.end is not :status(200))
    expect class.fields("limits.soft_bytes") == [soft, soft, soft, "100"]
    expect (class.fields("grace_deadline")[1] == "null") == (soft == "100")
    wait(20m, jumps: 10)
    expect class.since.outgoing_calls("MAIL bo@example.com").is_empty() == (soft == "100")
  })
}

test "users who join or leave a plan as it changes end with the right limits" {
  with_class(class => {
    _ = lab.set_default(class.admin, "student")
    _ = simulate(
      only: [],
      () => tasks.all(
        () => class.tighten(),
        () => enroll(class.admin, "di", "student"),
        () => lab.set_limits(class.admin, "cy", 60, 70, 200),
        () => lab.report(class.fs1, "eve", 60),
      ),
    )

    expect class.fields("limits.soft_bytes") == ["50", "50", "70", "50"]
    expect class.warning_counts() == [1, 1, 0, 1]
    expect lab.standing(class.fs1, "eve") == "in_grace"
  })
}

test "a plan isn't deleted from under a user or the default" {
  with_server(() => {
    admin = log_in("root")
    _ = set_plan(admin, "student", 80, 100, 200)
    path = each("/users/ann", "/default-plan")
    (used, deleted) = simulate(
      only: [],
      () => tasks.all(
        () => admin.put(path, `{"plan":"student"}`),
        () => admin.delete("/plans/student"),
      ),
    )

    if plan_names(admin).is_empty() {
      expect deleted.status() == 204 and used.status() == 404 and admin.get(path).status() == 404
    } else {
      expect deleted.status() == 409 and admin.get(path).text_at("plan") == "student"
    }
  })
}
