import server/scenarios { TestClient, anonymous, kill, start }
import ./lab { with_server }

with scenarios

// The plan `student` is 80/100/200, and there's no default yet. The scene gets the admin and fs1.
fn with_plan(scene: fn(TestClient, TestClient)) {
  with_server(() => {
    admin = lab.log_in("root")
    _ = lab.set_plan(admin, "student", 80, 100, 200)
    scene(admin, lab.add_server(admin, "fs1"))
  })
}

test "the default is shown as it was set, even after a crash, until it's cleared" {
  with_plan((admin, _) => {
    expect admin.get("/default-plan").status() == 404
    expect admin.put("/default-plan", `{"plan":"student"}`).body == `{"plan":"student","except":[]}`

    setting = `{"plan":"student","except":["root","host$","daemon"]}`
    reply = admin.put("/default-plan", setting)
    expect reply.status() == 200 and reply.body == setting
    expect lab.set_default(admin, "nope").status() == 404
    kill()
    start([])
    expect admin.get("/default-plan").body == setting

    for _ in 0..2 { expect admin.delete("/default-plan").status() == 204 }
    expect admin.get("/default-plan").status() == 404
  })
}

test "the default may leave out 1,000 of the longest names, and no more" {
  with_plan((admin, _) => {
    names = List.filled_by(1_001, i => i.zero_pad(64))
    expect lab.set_default(admin, "student", names[..1_000]).int_at("except.size") == 1_000
    expect lab.set_default(admin, "student", names).status() == 400
  })
}

test "the default plan can't be deleted" {
  with_plan((admin, _) => {
    _ = lab.set_plan(admin, "staff", 800, 1_000, 2_000)
    _ = lab.set_default(admin, "student")
    expect admin.delete("/plans/student").status() == 409
    _ = lab.set_default(admin, "staff")
    expect admin.delete("/plans/student").status() == 204
  })
}

test "only an admin sees or changes the default" {
  with_plan((admin, fs1) => {
    _ = lab.set_default(admin, "student")
    for (client, status) in [(lab.add_user(admin, "ann"), 403), (fs1, 401), (anonymous(), 401)] {
      expect client.get("/default-plan").status() == status
      expect lab.set_default(client, "student").status() == status
      expect client.delete("/default-plan").status() == status
    }
  })
}
