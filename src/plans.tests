import server/scenarios { TestClient, anonymous }
import ./lab { log_in, set_plan, with_server }

with scenarios

fn plan_names(admin: TestClient) -> List<Text> {
  json.decode<PlanList>(admin.get("/plans").body).plans.map(shown => copy shown.plan)
}

test "a plan is checked as a user's limits are, and its grace is a week unless it says" {
  with_server(() => {
    admin = log_in("root")
    student = set_plan(admin, "student", 80, 100, 200)
    staff = admin.put("/plans/staff", `{"rearm_bytes":800,"soft_bytes":1000,"hard_bytes":2000}`)
    expect student.status() == 201 and staff.status() == 201
    expect student.body
      == `{"plan":"student","limits":{"rearm_bytes":80,"soft_bytes":100,"hard_bytes":200,"grace_seconds":3600}}`
    expect staff.int_at("limits.grace_seconds") == 604_800

    for (rearm, soft, hard) in [(100, 100, 200), (80, 100, 99), (-1, 100, 200), (0, 1, 1 << 53)] {
      expect set_plan(admin, "student", rearm, soft, hard).status() == 400
    }

    expect admin.get("/plans").body == "\{\"plans\":[{staff.body},{student.body}]}"
    changed = set_plan(admin, "student", 30, 50, 120)
    expect changed.status() == 200 and changed.int_at("limits.soft_bytes") == 50
  })
}

test "plans are named as users are, listed in byte order, and can be deleted" {
  with_server(() => {
    admin = log_in("root")
    for plan in ["b", "a", "_", "B", "10", "9"] {
      expect set_plan(admin, plan, 80, 100, 200).status() == 201
    }

    for plan in ["a%20b", "x".repeat(65)] {
      expect set_plan(admin, plan, 80, 100, 200).status() == 404
    }

    expect admin.delete("/plans/b").status() == 204 and admin.delete("/plans/b").status() == 404
    expect plan_names(admin) == ["10", "9", "B", "_", "a"]
  })
}

test "there can be 100 plans" {
  with_server(() => {
    admin = log_in("root")
    for i in 0..100 {
      expect set_plan(admin, "plan{i}", 80, 100, 200).status() == 201
    }

    expect set_plan(admin, "one-more", 80, 100, 200).status() == 409
    expect set_plan(admin, "plan0", 30, 50, 120).status() == 200
    expect plan_names(admin).size == 100
  })
}

test "only an admin manages plans" {
  with_server(() => {
    admin = log_in("root")
    _ = set_plan(admin, "student", 80, 100, 200)
    (ann, fs1) = (lab.add_user(admin, "ann"), lab.add_server(admin, "fs1"))
    for (client, status) in [(ann, 403), (fs1, 401), (anonymous(), 401)] {
      expect client.get("/plans").status() == status
      expect set_plan(client, "student", 30, 50, 120).status() == status
      expect client.delete("/plans/student").status() == status
    }
  })
}
