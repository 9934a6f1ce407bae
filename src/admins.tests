import tasks
import server/scenarios { TestClient, anonymous, as_user, kill, power_loss, start }
import ./lab { add_admin, log_in, remove_admin, with_server }

with scenarios

fn admin_names(admin: TestClient) -> List<Text> {
  json.decode<AdminList>(admin.get("/admins").body).admins.map(each_admin => copy each_admin.name)
}

fn login_status(name: Str, password: Str) -> Int { lab.try_login(name, password).status() }

// Root set this lab up, and Pat became an admin later. There's also a user called root.
data Handover { root: TestClient, pat: TestClient, ann: TestClient, fs1: TestClient, bo_code: Text }

fn with_handover(scene: fn(Handover)) {
  with_server(() => {
    root = log_in("root")
    fs1 = lab.add_server(root, "fs1")
    ann = lab.add_user(root, "ann")
    for user in ["bo", "root"] { _ = lab.set_limits(root, user, 80, 100, 200) }
    bo_code = lab.invite(root, "bo").text_at("code")
    expect lab.report(fs1, "root", 150).status() == 200
    scene(Handover { root, pat: add_admin("pat"), ann, fs1, bo_code })
  })
}

test "admins are listed in order of name, whatever its case, and users aren't" {
  with_server(() => {
    root = log_in("root")
    _ = lab.add_user(root, "ann")
    _ = lab.set_limits(root, "bo", 80, 100, 200)
    expect lab.invite(root, "bo").status() == 201

    pat = add_admin("pat")
    for admin in [pat, root] {
      expect admin.get("/admins").body == `{"admins":[{"name":"pat"},{"name":"root"}]}`
    }

    expect add_admin("Quinn").get("/admins").text_at("admins.1.name") == "Quinn"
  })
}

test "only an admin lists or removes admins" {
  with_handover((Handover { pat, ann, fs1, .. }) => {
    for (client, status) in [(ann, 403), (fs1, 401), (anonymous(), 401)] {
      expect client.get("/admins").status() == status
      expect remove_admin(client, "ann password", "root").status() == status
    }

    expect admin_names(pat) == ["pat", "root"]
  })
}

test "a refused removal removes nobody" {
  with_handover((Handover { root, pat, ann, bo_code, .. }) => {
    for password in ["a wrong guess", "root password"] {
      expect remove_admin(pat, password, "root").status() == 403
    }

    expect pat.post("/admins/root/removal", `{}`).status() == 400
    for name in ["pat", "PAT"] {
      expect remove_admin(pat, "pat password", name).status() == 409
    }

    for name in ["ann", "bo", "nobody", "x".repeat(4_000)] {
      expect remove_admin(pat, "pat password", name).status() == 404
    }

    for admin in [pat, root] { expect admin_names(admin) == ["pat", "root"] }
    expect ann.get("/me").status() == 200 and lab.join("bo", bo_code).status() == 204
  })
}

test "a removed admin's sessions and password end at once" {
  with_handover((Handover { root, pat, .. }) => {
    spare = log_in("root")
    expect remove_admin(pat, "pat password", "ROOT").status() == 204
    for session in [root, spare] { expect session.get("/users").status() == 401 }
    expect login_status("root", "root password") == 401
    expect admin_names(pat) == ["pat"]
    expect remove_admin(pat, "pat password", "root").status() == 404
  })
}

test "a restart with a removed admin's name doesn't bring them back" {
  with_handover((Handover { root, pat, .. }) => {
    expect remove_admin(pat, "pat password", "root").status() == 204
    if each(true, false) { kill() } else { power_loss() }
    for name in ["root", "ROOT"] {
      start(["ADMIN_NAME={name}", "ADMIN_PASSWORD=root password"])
      expect login_status(name, "root password") == 401 and root.get("/users").status() == 401
      expect admin_names(pat) == ["pat"]
    }
  })
}

test "what a removed admin did stays" {
  with_handover((Handover { pat, ann, fs1, bo_code, .. }) => {
    lab.give_address(ann, "ann@example.com")
    (users, servers) = (pat.get("/users"), pat.get("/servers"))
    expect remove_admin(pat, "pat password", "root").status() == 204
    expect pat.get("/users").body == users.body and pat.get("/servers").body == servers.body

    expect lab.report(fs1, "ann", 150).text_at("decisions.0.standing") == "in_grace"
    expect ann.get("/me").status() == 200 and lab.join("bo", bo_code).status() == 204
  })
}

test "a user with a removed admin's name keeps their quota, and joins as an ordinary user" {
  with_handover((Handover { root, pat, .. }) => {
    deadline = pat.get("/users/root").text_at("grace_deadline")
    expect remove_admin(pat, "pat password", "root").status() == 204
    start(["ADMIN_NAME=root", "ADMIN_PASSWORD=root password"])

    invitation = lab.invite(pat, "root")
    expect invitation.status() == 201
    joining =
      json.object().put("code", invitation.text_at("code")).put("password", "a new password")
    expect anonymous().post("/join", joining.finish()).status() == 204

    start([])  // The settings still name root.
    login = lab.try_login("root", "a new password")
    user = as_user("the user root").with_login(login)
    own = user.get("/me")
    expect own.int_at("used_bytes") == 150 and own.text_at("grace_deadline") == deadline
    expect user.get("/admins").status() == 403
    expect login_status("root", "root password") == 401 and root.get("/me").status() == 401
    expect remove_admin(pat, "pat password", "root").status() == 404
  })
}

test "an admin is removed by any spelling that they can log in with, and none brings them back" {
  (name, spelling) = each(
    ("Pat", " pAT "),
    ("pat+it@lab.example", "PAT+IT@Lab.Example"),
    ("Zoë", "ZOË"),
    ("Σας", "ΣΑΣ"),
    ("Zoë Li", "ZOE\u{308} LI"),
    ("50%?#", "50%?#"),
  )

  with_server(() => {
    root = log_in("root")
    start(["ADMIN_NAME={name}", "ADMIN_PASSWORD=their password"])
    expect login_status(spelling, "their password") == 200
    expect remove_admin(root, "root password", spelling).status() == 204

    start(["ADMIN_NAME={spelling}"])
    expect login_status(spelling, "their password") == 401 and admin_names(root) == ["root"]
  })
}

test "of two admins who remove each other at the same moment, exactly one is left" {
  with_server(() => {
    names = ["root", "pat"]
    admins = [log_in("root"), add_admin("pat")]
    replies = simulate(only: [], () => tasks.map_index(2, at => {
      remove_admin(admins[at], "{names[at]} password", names[1 - at])
    }))

    winner = if replies[0].status() == 204 { 0 } else { 1 }
    loser = 1 - winner
    expect replies[winner].status() == 204

    // It's 403 if they had been signed in by the time that they were removed.
    expect replies[loser].status() is 401 | 403
    expect admin_names(log_in(names[winner])) == [names[winner]]
    expect login_status(names[loser], "{names[loser]} password") == 401
  })
}

test "a login or a new password that races its admin's removal leaves them no way in" {
  with_server(() => {
    (root, pat) = (log_in("root"), add_admin("pat"))
    is_login = each(true, false)
    (raced, removed) = simulate(
      only: [],
      () => tasks.all(
        () => if is_login {
          lab.try_login("root", "root password")
        } else {
          root.put("/me/password", `{"old_password":"root password","password":"a new password"}`)
        },
        () => remove_admin(pat, "pat password", "root"),
      ),
    )

    expect removed.status() == 204 and admin_names(pat) == ["pat"]
    expect raced.status() is 200 | 401 | 403
    if raced.status() == 200 {
      expect as_user("root").with_login(raced).get("/users").status() == 401
    }

    for password in ["root password", "a new password"] {
      expect login_status("root", password) == 401
    }
  })
}

test "through crashes and a bad disk, a removal is whole, and lasts once it's been confirmed" {
  with_server(() => {
    (root, zoe) = (log_in("root"), add_admin("Zoë"))
    reply = simulate(() => remove_admin(root, "root password", "Zoë"))
    start([])
    was_removed = admin_names(root) == ["root"]
    if reply.end is :status(204) { expect was_removed }

    start(["ADMIN_NAME=ZOË"])
    expect zoe.get("/users").status() == if was_removed { 401 } else { 200 }
    expect login_status("Zoë", "Zoë password") == if was_removed { 401 } else { 200 }
  })
}

test "an admin isn't added under a user's name, even once that user has been removed" {
  with_server(() => {
    root = log_in("root")
    pat = lab.add_user(root, "pat")
    start(["ADMIN_NAME=pat"])
    expect admin_names(root) == ["root"]
    expect pat.get("/me").status() == 200 and pat.get("/admins").status() == 403

    expect root.delete("/users/pat").status() == 204
    start(["ADMIN_NAME=pat"])
    expect admin_names(root) == ["root"]
  })
}
