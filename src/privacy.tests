// Plays a scene with and without a secret, and compares all that outsiders are sent.
import server/scenarios { anonymous }
import server/two_worlds
import ./lab { with_server }

with scenarios

test "only a user and the admins learn of that user's address" {
  set_time_limit(5m)
  two_worlds.run(with_server, worlds => {
    admin = lab.log_in("root")
    (ann, bo) = (lab.add_user(admin, "ann"), lab.add_user(admin, "bo"))
    fs1 = lab.add_server(admin, "fs1")
    code = lab.mailed_code(ann, "ann@example.com")
    _ = worlds.secretly(
      owner: ann,
      outsiders: [bo, fs1, anonymous()],
      () => lab.confirm(ann, "ann@example.com", code),
    )

    _ = lab.report(fs1, "ann", 150)
    lab.give_address(bo, "ann@example.com")
  })
}

test "a user learns nothing of another's usage or limits" {
  set_time_limit(5m)
  is_usage = each(true, false)
  two_worlds.run(with_server, worlds => {
    admin = lab.log_in("root")
    (anna, ann) = (lab.add_user(admin, "anna"), lab.add_user(admin, "ann"))
    fs1 = lab.add_server(admin, "fs1")
    _ = lab.report(fs1, "ann", 90)
    _ = worlds.secretly(owner: anna, outsiders: [ann, anonymous()], () => {
      if is_usage { lab.report(fs1, "anna", 150) } else { lab.set_limits(admin, "anna", 1, 2, 3) }
    })
  })
}

test "a user doesn't learn who else is on their plan" {
  set_time_limit(5m)
  two_worlds.run(with_server, worlds => {
    admin = lab.log_in("root")
    (anna, ann) = (lab.add_user(admin, "anna"), lab.add_user(admin, "ann"))
    _ = lab.set_plan(admin, "student", 30, 50, 120)
    _ = lab.enroll(admin, "ann", "student")
    _ = worlds.secretly(owner: anna, outsiders: [ann, anonymous()], () => {
      lab.enroll(admin, "anna", "student")
    })
  })
}
