// Tests of the whole server: who may call each route, and how it behaves over generated steps.
import json
import server/access_test { Customer }
import server/request_search
import server/scenarios { as_user }
import ./lab { with_server }

// Each customer's set-up has two admins to remove, and only a restart can add one.
fn with_spare_admins(scene: fn()) {
  with_server(() => {
    for name in access_test.names {
      for prefix in ["former", "leaving"] { _ = lab.add_admin("{prefix}-{name}") }
    }

    scene()
  })
}

// A customer is one user. The next two tests find each route by themselves, including new ones.
fn set_up_customer(name: Str) -> Customer {
  admin = lab.log_in("root")
  server = lab.add_server(admin, "fs-{name}")
  passwords =
    json.object().put("old_password", "{name} password").put("password", "{name} password")
  user = as_user(name).with_login(lab.add_user(admin, name).put("/me/password", passwords.finish()))
  spare = lab.log_in(name)
  lab.give_address(user, "{name}@example.com")
  _ = lab.set_plan(admin, "standard", 80, 100, 200)
  _ = lab.enroll(admin, name, "standard")
  _ = lab.set_default(admin, "standard", ["root"])
  for bytes in [150, 90] { _ = lab.report(server, name, bytes) }
  _ = lab.remove_admin(admin, "root password", "former-{name}")
  removal =
    admin.new_request("POST", "/admins/leaving-{name}/removal", `{"password":"root password"}`)

  Customer {
    people: [user],
    staff: [admin, server],
    staff_only: [
      "/admins/*", "/plans/*", "/default-plan", "/users/*", "/servers/*", "/reports",
      "/decisions/*",
    ],
    refused: [(server, "/* except /reports /decisions/* /join /login /healthz")],
    leavers: [
      (spare, spare.new_request("POST", "/logout", "")),
      (lab.log_in("leaving-{name}"), removal),
    ],
  }
}

test "each route keeps users apart, and refuses the wrong kind of caller" with scenarios {
  set_time_limit(5m)
  access_test.run(with_spare_admins, set_up_customer, [:shared_input("POST /join", "code")])
}

test "no sequence of requests breaks a rule" (seed: request_search.Seed) with scenarios {
  set_time_limit(5m)
  request_search.run(with_spare_admins, seed, set_up_customer)
}
