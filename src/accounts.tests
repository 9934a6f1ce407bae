import server/scenarios { anonymous, as_user, day, move_clock }
import ./lab { add_user, with_server }

test "an invitation works once, for a week, and only the newest" with scenarios {
  with_server(() => {
    admin = lab.log_in("root")
    expect lab.invite(admin, "ann").status() == 404
    _ = lab.set_limits(admin, "ann", 80, 100, 200)

    expired = lab.invite(admin, "ann").text_at("code")
    move_clock(day * 8)
    expect lab.join("ann", expired).status() == 403

    replaced = lab.invite(admin, "ann").text_at("code")
    newest = lab.invite(admin, "ann").text_at("code")
    expect lab.join("ann", replaced).status() == 403
    expect lab.join("ann", newest).status() == 204
    expect lab.join("ann", newest).status() == 403
    expect lab.log_in("ann").get("/me").text_at("user") == "ann"
  })
}

test "a user is invited again only once an admin has removed their password" with scenarios {
  with_server(() => {
    admin = lab.log_in("root")
    ann = add_user(admin, "ann")
    expect lab.invite(admin, "ann").status() == 409 and ann.get("/me").status() == 200

    expect admin.delete("/users/ann/password").status() == 204
    code = lab.invite(admin, "ann").text_at("code")
    expect ann.get("/me").status() == 401
    expect anonymous().post("/login", `{"name":"ann","password":"ann password"}`).status() == 401
    expect lab.join("ann", code).status() == 204
    expect lab.log_in("ann").get("/me").status() == 200
  })
}

test "an invitation can't open an admin's account, or that of a similar name" with scenarios {
  with_server(() => {
    admin = lab.log_in("root")
    for user in ["root", "ann", "Ann"] { _ = lab.set_limits(admin, user, 80, 100, 200) }
    expect lab.invite(admin, "root").status() == 409

    code = lab.invite(admin, "ann").text_at("code")
    expect lab.invite(admin, "Ann").status() == 409
    expect lab.join("ann", code).status() == 204
    expect lab.invite(admin, "Ann").status() == 409

    expect admin.delete("/users/root").status() == 204
    expect admin.get("/me").status() == 404
  })
}

test "a removed user's session doesn't pass to the next with that name" with scenarios {
  with_server(() => {
    admin = lab.log_in("root")
    first = add_user(admin, "ann")
    expect admin.delete("/users/ann").status() == 204
    expect add_user(admin, "ann").get("/me").status() == 200
    expect first.get("/me").status() == 401
  })
}

test "a new password takes the old one, and ends the old sessions" with scenarios {
  with_server(() => {
    ann = add_user(lab.log_in("root"), "ann")
    guess = `{"old_password":"a wrong guess","password":"another password"}`
    expect ann.put("/me/password", guess).status() == 403
    changed =
      ann.put("/me/password", `{"old_password":"ann password","password":"another password"}`)
    expect ann.get("/me").status() == 401
    expect as_user("ann").with_login(changed).get("/me").status() == 200
  })
}
