import server/scenarios { anonymous }
import ./lab { add_admin, log_in, with_server }

with scenarios

test "admins are listed in order of name, whatever its case, and users aren't" {
  with_server(() => {
    root = log_in("root")
    _ = lab.add_user(root, "ann")
    _ = lab.set_limits(root, "bo", 80, 100, 200)
    expect lab.invite(root, "bo").status() == 201

    pat = add_admin("pat")
    for admin in [pat, root] {
      expect admin.get("/admins").body == `{"admins":[{"name":"pat"},{"name":"root"}]}`
    }

    expect add_admin("Quinn").get("/admins").text_at("admins.1.name") == "Quinn"
  })
}

test "only an admin lists admins" {
  with_server(() => {
    root = log_in("root")
    (ann, fs1) = (lab.add_user(root, "ann"), lab.add_server(root, "fs1"))
    for (client, status) in [(ann, 403), (fs1, 401), (anonymous(), 401)] {
      expect client.get("/admins").status() == status
    }
  })
}
