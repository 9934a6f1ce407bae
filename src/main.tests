// Tests of the whole server: who may call each route, and how it behaves over generated steps.
import json
import server/access_test { Customer }
import server/request_search
import server/scenarios { as_user, checkpoint, kill, move_clock, start, wait }
import ./lab { with_server }

// A customer is one user. The next two tests find each route by themselves, including new ones.
fn set_up_customer(name: Str) -> Customer {
  admin = lab.log_in("root")
  server = lab.add_server(admin, "fs-{name}")
  passwords =
    json.object().put("old_password", "{name} password").put("password", "{name} password")
  user = as_user(name).with_login(lab.add_user(admin, name).put("/me/password", passwords.finish()))
  spare = lab.log_in(name)
  lab.give_address(user, "{name}@example.com")
  for bytes in [150, 90] { _ = lab.report(server, name, bytes) }

  Customer {
    people: [user],
    staff: [admin, server],
    staff_only: ["/users/*", "/servers/*", "/reports", "/decisions/*"],
    refused: [(server, "/* except /reports /decisions/* /join /login /healthz")],
    leavers: [(spare, spare.new_request("POST", "/logout", ""))],
  }
}

test "each route keeps users apart, and refuses the wrong kind of caller" with scenarios {
  set_time_limit(5m)
  access_test.run(with_server, set_up_customer, [:shared_input("POST /join", "code")])
}

test "no sequence of requests breaks a rule" (seed: request_search.Seed) with scenarios {
  set_time_limit(5m)
  request_search.run(with_server, seed, set_up_customer)
}

// With these, sums land on each limit and on both sides of it.
type Few = Int where 0 <= it <= 4
type Step = report_first(Few) | report_second(Few) | set_limits(Few) | pass_time | restart

const levels: List<(Int, Int, Int)> = [(2, 4, 7), (1, 2, 2), (3, 4, 5), (0, 3, 8), (5, 6, 9)]

// This is written from the spec's words, and shares nothing with the server.
type Model {
  levels: (Int, Int, Int),
  figures: [Int; 2] = [0, 0],
  minute: Int = 0,
  is_armed: Bool = true,
  crossed_at: Int = 0,
  warnings: Int = 0,
}

fn Model.used(self) -> Int { @figures[0] + @figures[1] }

fn Model.settle(edit self) {
  (rearm, soft, _) = @levels
  if @used() < rearm { @is_armed = true }
  if @used() > soft and @is_armed {
    @is_armed = false
    @crossed_at = @minute
    @warnings += 1
  }
}

fn Model.is_refused(self) -> Bool {
  (_, soft, hard) = @levels
  @used() >= hard or (@used() > soft and @minute >= @crossed_at + 60)
}

test "decisions and mail agree with a plain model" (steps: [Step; 24]) with scenarios {
  set_time_limit(5m)
  with_server(() => {
    admin = lab.log_in("root")
    lab.give_address(lab.add_user(admin, "ann"), "ann@example.com")
    (fs1, fs2) = (lab.add_server(admin, "fs1"), lab.add_server(admin, "fs2"))
    _ = lab.set_limits(admin, "ann", 2, 4, 7)
    var model = Model { levels: (2, 4, 7) }
    since = checkpoint()
    for step in steps {
      match step {
        :report_first(bytes) => {
          _ = lab.report(fs1, "ann", bytes)
          model.figures[0] = bytes
        }
        :report_second(bytes) => {
          _ = lab.report(fs2, "ann", bytes)
          model.figures[1] = bytes
        }
        :set_limits(choice) => {
          (rearm, soft, hard) = levels[choice]
          _ = lab.set_limits(admin, "ann", rearm, soft, hard)
          model.levels = levels[choice]
        }
        :pass_time => {
          move_clock(40m)
          model.minute += 40
        }
        :restart => {
          kill()
          start([])
        }
      }

      model.settle()
      wait(1s)
      expect fs1.get("/decisions/ann").json_at("may_write") == "{not model.is_refused()}"
      expect since.outgoing_calls("MAIL ann@example.com").size == model.warnings
    }
  })
}
