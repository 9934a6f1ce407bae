// Scenes in which the relay refuses mail, either all of it or that of some recipients.
import server/scenarios {
  Behavior, PeerResponse, TestClient, checkpoint, set_peer, set_peer_behavior, wait,
}
import ./lab { Cast, report_in_turn, with_confirmed_ann, with_server }

with scenarios

fn answer(address: Str, response: PeerResponse) {
  set_peer_behavior("smtp", Behavior { response, path: address }, optional: true)
}

// Adds users who have each confirmed their name at lab.example.
fn add_users(admin: TestClient, count: Int) -> List<Text> {
  users = List.filled_by(count, i => "user{i.zero_pad(2)}")
  for user in users {
    lab.give_address(lab.add_user(admin, user), "{user}@lab.example")
  }

  users
}

fn report_together(server: TestClient, users: [Text], bytes: Int) {
  expect lab.report_json(server, lab.each_using(users, bytes)).status() == 200
}

test "a warning that a full mailbox refused is sent once there's room" {
  with_confirmed_ann(Cast { fs1, .. } => {
    set_peer("smtp", :status(552))
    report_in_turn(fs1, "ann", [101])

    since = checkpoint()
    set_peer("smtp", :ok)
    wait(2h, jumps: 20)
    expect since.outgoing_calls("MAIL ann@example.com").size == 1
  })
}

test "however the relay refuses a warning, it's sent once the relay will take it" {
  set_time_limit(2m)
  with_confirmed_ann(Cast { fs1, .. } => {
    for code in 400..=599 {
      since = checkpoint()
      set_peer("smtp", :status(code))
      report_in_turn(fs1, "ann", [0, 101])
      set_peer("smtp", :ok)
      wait(2h, jumps: 2)
      expect since.outgoing_calls("MAIL").size == 1
    }
  })
}

test "a refused warning is tried every ten minutes, and holds up no other" {
  with_confirmed_ann(Cast { admin, fs1, .. } => {
    lab.give_address(lab.add_user(admin, "bo"), "bo@example.com")
    since = checkpoint()
    set_peer("smtp", :status(550))
    report_in_turn(fs1, "ann", [101])
    wait(25m, jumps: 25)
    expect since.outgoing_calls("RCPT ann@example.com").size == 3

    set_peer("smtp", :ok)
    _ = lab.report(fs1, "bo", 101)
    wait(5s)
    expect since.outgoing_calls("MAIL bo@example.com").size == 1
  })
}

test "five warnings that get 530 hold up none of the other 35, and are sent later" {
  set_time_limit(2m)
  with_server(() => {
    admin = lab.log_in("root")
    fs1 = lab.add_server(admin, "fs1")
    users = add_users(admin, 40)
    for user in users[..5] { answer("{user}@lab.example", :status(530)) }

    since = checkpoint()
    report_together(fs1, users, 150)
    wait(10s)
    expect since.outgoing_calls("MAIL").size == 35
    for user in users[5..] {
      expect since.outgoing_calls("MAIL {user}@lab.example").size == 1
    }

    for user in users[..5] { answer("{user}@lab.example", :ok) }
    wait(9m)
    expect since.outgoing_calls("MAIL").size == 35
    for time in [2m, 1h] {
      wait(time, jumps: 12)
      for user in users {
        expect since.outgoing_calls("MAIL {user}@lab.example").size == 1
      }
    }
  })
}

test "five codes that get 530 are dropped, and hold up no other" {
  with_server(() => {
    admin = lab.log_in("root")
    ann = lab.add_user(admin, "ann")
    since = checkpoint()
    for i in 0..5 {
      answer("x{i}@outside.example", :status(530))
      expect lab.ask_for_code(lab.add_user(admin, "x{i}"), "x{i}@outside.example").status() == 202
    }

    wait(5s)
    expect lab.ask_for_code(ann, "ann@lab.example").status() == 202
    wait(10s)
    expect since.outgoing_calls("MAIL ann@lab.example").size == 1

    wait(2h, jumps: 24)
    for i in 0..5 {
      expect since.outgoing_calls("RCPT x{i}@outside.example").size == 1
    }
  })
}

// Any reply with which a relay can turn a recipient down, for now or for good.
type Refusal = Int where 400 <= it <= 599

test "however others are refused, my mail goes at once" (refusals: [Refusal; 3]) {
  set_time_limit(2m)
  with_server(() => {
    admin = lab.log_in("root")
    fs1 = lab.add_server(admin, "fs1")
    others = add_users(admin, 24)
    zoe = lab.add_user(admin, "zoe")
    lab.give_address(zoe, "zoe@lab.example")
    for at, user in others {
      answer("{user}@lab.example", :status(refusals[at % 3]))
      expect lab.ask_for_code(lab.log_in(user), "{user}@lab.example").status() == 202
    }

    // Her mail goes behind their first tries, and then beside their later ones.
    for pause in [0s, 5m, 299s] {
      wait(pause)
      since = checkpoint()
      report_together(fs1, ["zoe"], 0)
      report_together(fs1, others + ["zoe"], 150)
      expect lab.ask_for_code(zoe, "new@lab.example").status() == 202
      wait(500ms)
      expect since.outgoing_calls("MAIL zoe@lab.example").size == 1
      expect since.outgoing_calls("MAIL new@lab.example").size == 1
    }
  })
}

test "whatever the refusal, it holds up nobody, and its mail is dropped or tried again in time" {
  set_time_limit(3m)
  with_server(() => {
    admin = lab.log_in("root")
    fs1 = lab.add_server(admin, "fs1")
    users = add_users(admin, 2)
    for refusal in 400..=599 {
      outside = "{refusal}@outside.example"
      for address in [outside, "user00@lab.example"] { answer(address, :status(refusal)) }
      since = checkpoint()
      expect lab.ask_for_code(lab.log_in("user00"), outside).status() == 202
      report_together(fs1, users[..1], 150)
      wait(1s)
      report_together(fs1, users, 150)
      wait(500ms)
      expect since.outgoing_calls("MAIL user01@lab.example").size == 1

      // A 4xx only puts a mail off, as greylisting does, so that's tried again in five minutes.
      for address in [outside, "user00@lab.example"] { answer(address, :ok) }
      wait(6m)
      for address in [outside, "user00@lab.example"] {
        expect since.outgoing_calls("MAIL {address}").size == if refusal < 500 { 1 } else { 0 }
      }

      wait(5m)
      expect since.outgoing_calls("MAIL user00@lab.example").size == 1
      expect since.outgoing_calls("MAIL {outside}").size == if refusal < 500 { 1 } else { 0 }
      report_together(fs1, users, 0)
    }
  })
}

test "a code that the relay keeps putting off is given up after an hour" {
  with_server(() => {
    ann = lab.add_user(lab.log_in("root"), "ann")
    answer("ann@lab.example", :status(450))
    expect lab.ask_for_code(ann, "ann@lab.example").status() == 202
    wait(75m, jumps: 75)

    since = checkpoint()
    wait(2h, jumps: 24)
    expect since.outgoing_calls("").is_empty()
  })
}

test "a 530 pauses the queue and keeps its mail, unless the relay knows the recipient" {
  with_server(() => {
    ann = lab.add_user(lab.log_in("root"), "ann")
    lab.take_over_relay()
    expect lab.ask_for_code(ann, "ann@lab.example").status() == 202

    // These answer the connection, EHLO, MAIL, RCPT and DATA.
    replies: List<Str> = ["220 relay", "250 relay", "250 ok", "250 ok", "354 go on"]
    step = each(0, 2, 3, 4, 5)
    for reply in replies[..step] { _ = lab.say_as_relay(reply) }
    _ = lab.say_as_relay("530 5.7.0 Authentication required")
    expect not lab.calls_relay_within(50s)
    expect lab.calls_relay_within(20m) == (step < 3)
  })
}

test "a 530 drops its code even if the relay hangs up on the commands that follow" {
  with_server(() => {
    ann = lab.add_user(lab.log_in("root"), "ann")
    lab.take_over_relay()
    expect lab.ask_for_code(ann, "ann@lab.example").status() == 202
    _ = lab.say_as_relay("220 relay")
    expect lab.say_as_relay("250-relay\r\n250 PIPELINING").contains("DATA")
    _ = lab.say_as_relay("250 ok\r\n530 5.7.0 Authentication required")
    expect not lab.calls_relay_within(20m)
  })
}

test "a refused warning is still tried in ten minutes if the clock is set back" {
  with_server(() => {
    admin = lab.log_in("root")
    users = add_users(admin, 1)
    scenarios.move_clock(24h)
    answer("user00@lab.example", :status(530))
    report_together(lab.add_server(admin, "fs1"), users, 150)
    wait(5s)
    scenarios.move_clock(-24h)
    if each(true, false) { scenarios.start([]) }

    since = checkpoint()
    answer("user00@lab.example", :ok)
    wait(11m, jumps: 11)
    expect since.outgoing_calls("MAIL user00@lab.example").size == 1
  })
}
