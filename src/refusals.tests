// Scenes in which the relay refuses some recipients, and takes the rest.
import json
import server/scenarios { Behavior, PeerResponse, TestClient, checkpoint, set_peer_behavior, wait }
import ./lab { with_server }

with scenarios

fn answer(address: Str, response: PeerResponse) {
  set_peer_behavior("smtp", Behavior { response, path: address }, optional: true)
}

// Adds users who have each confirmed their name at lab.example.
fn add_users(admin: TestClient, count: Int) -> List<Text> {
  users = List.filled_by(count, i => "user{i.zero_pad(2)}")
  for user in users {
    lab.give_address(lab.add_user(admin, user), "{user}@lab.example")
  }

  users
}

fn report_each(server: TestClient, users: [Text], bytes: Int) {
  used_bytes = json.encode(Map.of(users, user => (copy user, bytes)))
  expect lab.report_all(server, used_bytes).status() == 200
}

test "five warnings that get 530 hold up none of the other 35, and are sent later" {
  set_time_limit(2m)
  with_server(() => {
    admin = lab.log_in("root")
    fs1 = lab.add_server(admin, "fs1")
    users = add_users(admin, 40)
    for user in users[..5] { answer("{user}@lab.example", :status(530)) }

    since = checkpoint()
    report_each(fs1, users, 150)
    wait(10s)
    expect since.outgoing_calls("MAIL").size == 35
    for user in users[5..] {
      expect since.outgoing_calls("MAIL {user}@lab.example").size == 1
    }

    for user in users[..5] { answer("{user}@lab.example", :ok) }
    wait(9m)
    expect since.outgoing_calls("MAIL").size == 35
    for time in [2m, 1h] {
      wait(time, jumps: 12)
      for user in users {
        expect since.outgoing_calls("MAIL {user}@lab.example").size == 1
      }
    }
  })
}

test "five codes that get 530 are dropped, and hold up no other" {
  with_server(() => {
    admin = lab.log_in("root")
    ann = lab.add_user(admin, "ann")
    since = checkpoint()
    for i in 0..5 {
      answer("x{i}@outside.example", :status(530))
      expect lab.ask_for_code(lab.add_user(admin, "x{i}"), "x{i}@outside.example").status() == 202
    }

    wait(5s)
    expect lab.ask_for_code(ann, "ann@lab.example").status() == 202
    wait(10s)
    expect since.outgoing_calls("MAIL ann@lab.example").size == 1

    wait(2h, jumps: 24)
    for i in 0..5 {
      expect since.outgoing_calls("RCPT x{i}@outside.example").size == 1
    }
  })
}
