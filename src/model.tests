// Compares the whole server with a plain model, over generated steps.
import json
import server/scenarios { Reply, TestClient, as_user, checkpoint, kill, move_clock, start, wait }
import ./lab { with_server }

// One name begins with the other, which a lookup by prefix would confuse.
type User = ann | anna
type Plan = lab | labs
type Server = fs1 | fs2

// With these, sums land on each limit and on both sides of it.
type Few = Int where 0 <= it <= 4

data Levels { rearm: Int, soft: Int, hard: Int }

const levels: List<Levels> = [(2, 4, 7), (1, 2, 2), (3, 4, 5), (0, 3, 8), (5, 6, 9)].map(
  ((rearm, soft, hard)) => Levels { rearm, soft, hard }
)

// A figure that's `age` steps old may be later than the server's last, or tie with it.
type Age = Int where 0 <= it <= 3

// Reports have the most cases, so that they're the commonest step.
type Step =
  | report_one(Server, User, Few)
  | report_both(Server, Few, Few)
  | report_old(Server, User, Few, Age)
  | report_complete(Server, User, Few, Age)
  | set_limits(User, Few)
  | pass_time
  | toggle_clocks
  | manage(PlanStep)
  | upset(Upset)

type PlanStep =
  | set_plan(Plan, Few)
  | enroll(User, Plan)
  | remove_plan(Plan)
  | set_default(Plan?, User?)  // with the one name in `except`, if any

type Upset =
  | remove_user(User)
  | replace_server(Server)
  | toggle_address(User)
  | replace_admin
  | restart

// By this much, the service's and the file servers' clocks are either all fast, or all right. It's
// little enough that the time can catch up with a figure from a fast clock.
const fast_minutes = 200

data Figure { bytes: Int, measured: Int }  // `measured` is in milliseconds.

// The model is written from SPEC.md and NOTES.md, and shares nothing with the server.
type Person {
  levels: Levels,
  plan: Plan? = none,
  figures: Map<Server, Figure> = Map(),
  address: Text? = none,
  crossed_at: Int? = none,  // in minutes, if they haven't been below the rearm level since
}

fn Person.used(self) -> Int { @figures.values().sum(figure => figure.bytes) }

fn Person.standing(self, minute: Int) -> Text {
  if @used() >= @levels.hard { return "at_hard_limit" }
  if @used() <= @levels.soft { return "within_quota" }
  if @crossed_at is some(crossed) and minute < crossed + 60 { "in_grace" } else { "grace_expired" }
}

fn Person.may_write(self, minute: Int) -> Bool {
  @standing(minute) == "within_quota" or @standing(minute) == "in_grace"
}

type Model {
  people: Map<User, Person> = Map(),
  plans: Map<Plan, Levels> = Map(),
  default: Plan? = none,
  left_out: User? = none,
  complete_reports: Map<Server, Int> = Map(),  // when the newest from each was measured
  minute: Int = 0,                             // by the service's clock
  warnings: List<(User, Text)> = [],           // whom each was about, and where it went
}

// Returns whether a time that was saved makes a report late, at that minute.
fn makes_late(saved: Int?, measured: Int, minute: Int) -> Bool {
  saved is some(time) and measured < time and time <= (minute + 5) * 60_000
}

// Returns false if the user has a quota and the figure is outdated.
fn Model.report(edit self, server: Server, user: User, figure: Figure) -> Bool {
  edit person = @people.get(user) else return true
  for saved in [person.figures.get(server)?.measured, @complete_reports.get(server)] {
    if makes_late(saved, figure.measured, @minute) { return false }
  }

  person.figures[server] = figure
  true
}

// Takes a report's word that only `listed` have anything on that server, and returns who lost by
// it.
fn Model.complete(edit self, server: Server, listed: [User], measured: Int) -> List<User> {
  minute = @minute
  if not makes_late(@complete_reports.get(server), measured, minute) {
    @complete_reports[server] = measured
  }

  var cleared = List<User>()
  for user in User.all.filter(user => not listed.has(user)) {
    edit person = @people.get(user) else continue
    used = person.used()
    person.figures.retain(
      (holder, figure) => holder != server or makes_late(figure.measured, measured, minute)
    )
    if person.used() < used { cleared.push(user) }
  }

  cleared
}

// Returns whether a report of that figure adds the user.
fn Model.admit(edit self, user: User, bytes: Int) -> Bool {
  plan = @default else return false
  if @people.has(user) or @left_out == some(user) or bytes == 0 { return false }
  @people[user] = Person { levels: @plans[plan], plan }
  true
}

fn Model.users_on(self, plan: Plan) -> List<User> {
  User.all.filter(user => @people.get(user)?.plan == some(plan))
}

fn Model.settle(edit self) {
  for user in User.all {
    edit person = @people.get(user) else continue
    if person.used() < person.levels.rearm { person.crossed_at = none }
    if person.used() > person.levels.soft and person.crossed_at is none {
      person.crossed_at = @minute
      if person.address is some(address) { @warnings.push((user, address)) }
    }
  }
}

// The running server's callers, beside the model of it.
type Trial {
  admin: TestClient,
  admin_name: Text = "root",
  began: Moment,
  servers: Map<Server, TestClient> = Map(),
  logins: Map<User, TestClient> = Map(),
  model: Model = Model {},
  step_count: Int = 0,
  clock_lead: Int = 0,  // in minutes
}

fn Trial.take_step(edit self, step: Step) {
  @step_count += 1
  match step {
    :report_one(server, user, bytes) => @report(server, [(user, bytes)])
    :report_both(server, first, second) => @report(server, [(:ann, first), (:anna, second)])
    :report_old(server, user, bytes, age) => @report(server, [(user, bytes)], age)
    :report_complete(server, user, bytes, age) =>
      @report(server, [(user, bytes)], age, is_complete: true)
    :set_limits(user, choice) => @set_limits(user, levels[choice])
    :pass_time => {
      move_clock(40m)
      @model.minute += 40
    }
    :toggle_clocks => {
      change = if @clock_lead == 0 { fast_minutes } else { -fast_minutes }
      move_clock(1m * change)
      @clock_lead += change
      @model.minute += change
    }
    :manage(:set_plan(plan, choice)) => @set_plan(plan, levels[choice])
    :manage(:enroll(user, plan)) => @enroll(user, plan)
    :manage(:remove_plan(plan)) => @remove_plan(plan)
    :manage(:set_default(plan, left_out)) => @set_default(plan, left_out)
    :upset(:remove_user(user)) => @remove_user(user)
    :upset(:replace_server(server)) => @replace_server(server)
    :upset(:toggle_address(user)) => @toggle_address(user)
    :upset(:replace_admin) => @replace_admin()
    :upset(:restart) => {
      kill()
      start([])
    }
  }

  @model.settle()
}

fn Trial.report(
  edit self,
  server: Server,
  figures: [(User, Int)],
  age: Int = 0,
  is_complete: Bool = false,
) {
  measured = @clock_lead * 60_000 + @step_count - age
  var used_bytes = json.object(), added = List<Text>(), outdated = List<Text>()
  for (user, bytes) in figures {
    used_bytes = used_bytes.put(user.name, bytes)
    if @model.admit(user, bytes) { added.push(user.name) }
    if not @model.report(server, user, Figure { bytes, measured }) { outdated.push(user.name) }
  }

  users = figures.map(((user, _)) => user)
  cleared: List<User> = if is_complete { @model.complete(server, users, measured) } else { [] }
  @model.settle()
  complete: Str? = if is_complete { "true" } else { none }
  receipt =
    lab.report_json(@servers[server], used_bytes.finish(), @began + 1ms * measured, complete)
  unknown = users.filter(user => not @model.people.has(user))
  expect receipt.json_at("unknown") == json.encode(unknown.map(user => copy user.name))
  expect receipt.json_at("added") == json.encode(added)
  expect receipt.json_at("outdated") == json.encode(outdated)
  expect receipt.json_at("cleared") == json.encode(cleared.map(user => copy user.name))
  @check_decisions(receipt, users + cleared)
}

fn Trial.set_limits(edit self, user: User, new: Levels) {
  reply = lab.set_limits(@admin, user.name, new.rearm, new.soft, new.hard)
  expect reply.status() == if @model.people.has(user) { 200 } else { 201 }
  edit person = @model.people.get_or_insert(user, Person { levels: new })
  person.levels = new
  person.plan = none
}

// Previews the change first, and compares that with what the change then does to the model.
fn Trial.set_plan(edit self, plan: Plan, new: Levels) {
  earlier = copy @model
  body = lab.limits_json(new.rearm, new.soft, new.hard)
  preview = @admin.post("/plans/{plan.name}/preview", body)
  reply = @admin.put("/plans/{plan.name}", body)

  users = @model.users_on(plan)
  @model.plans[plan] = new
  for user in users { @model.people[user].levels = new }
  @model.settle()

  expect reply.int_at("users") == users.size
  if not earlier.plans.has(plan) {
    expect preview.status() == 404 and reply.status() == 201
    return
  }

  changes = users.map(user => (copy earlier.people[user], copy @model.people[user]))
  expect reply.status() == 200 and preview.int_at("users") == users.size
  expect preview.int_at("would_start_grace")
    == changes.count(((was, now)) => was.crossed_at is none and now.crossed_at is not none)
  expect preview.int_at("would_be_blocked") == changes.count(
    ((was, now)) => was.may_write(@model.minute) and not now.may_write(@model.minute)
  )
}

fn Trial.enroll(edit self, user: User, plan: Plan) {
  reply = lab.enroll(@admin, user.name, plan.name)
  new = @model.plans.get(plan) else {
    expect reply.status() == 404
    return
  }

  expect reply.status() == if @model.people.has(user) { 200 } else { 201 }
  edit person = @model.people.get_or_insert(user, Person { levels: new })
  person.levels = new
  person.plan = plan
}

fn Trial.remove_plan(edit self, plan: Plan) {
  status = @admin.delete("/plans/{plan.name}").status()
  if @model.default == some(plan) or not @model.users_on(plan).is_empty() {
    expect status == 409
  } else {
    expect status == if @model.plans.swap_remove(plan) is none { 404 } else { 204 }
  }
}

fn Trial.set_default(edit self, default: Plan?, left_out: User?) {
  if default is some(plan) {
    except: List<Text> = if left_out is some(user) { [user.name] } else { [] }
    status = lab.set_default(@admin, plan.name, except).status()
    expect status == if @model.plans.has(plan) { 200 } else { 404 }
    if status == 404 { return }
  } else {
    expect @admin.delete("/default-plan").status() == 204
  }

  @model.default = default
  @model.left_out = left_out
}

fn Trial.remove_user(edit self, user: User) {
  was_there = @model.people.swap_remove(user) is not none
  expect @admin.delete("/users/{user.name}").status() == if was_there { 204 } else { 404 }
  if @logins.swap_remove(user) is some(login) { expect login.get("/me").status() == 401 }
}

// Removes a file server, and adds another with its name.
fn Trial.replace_server(edit self, server: Server) {
  expect @admin.delete("/servers/{server.name}").status() == 204
  for user in User.all {
    if edit @model.people.get(user) is some(person) { _ = person.figures.swap_remove(server) }
  }

  _ = @model.complete_reports.swap_remove(server)
  successor = lab.add_server(@admin, server.name)
  expect lab.report(@servers[server], "ann", 4).status() == 401
  @servers[server] = successor
}

// Adds an admin, who removes the last one. That changes nothing in the model.
fn Trial.replace_admin(edit self) {
  name = "admin{@step_count}"
  start(["ADMIN_NAME={name}"])  // They get the password that root had, which `lab.add_key` sends.
  successor = as_user(name).with_login(lab.try_login(name, "root password"))
  expect lab.remove_admin(successor, "root password", @admin_name).status() == 204
  expect @admin.get("/users").status() == 401
  @admin = successor
  @admin_name = name
}

// Removes the user's address if they have one, and otherwise confirms a new one.
fn Trial.toggle_address(edit self, user: User) {
  edit person = @model.people.get(user) else return
  if not @logins.has(user) {
    expect lab.join(user.name, lab.invite(@admin, user.name).text_at("code")).status() == 204
    @logins[user] = lab.log_in(user.name)
  }

  if person.address.take() is not none {
    expect @logins[user].delete("/me/address").status() == 204
  } else {
    address = "{user.name}{@step_count}@example.com"
    lab.give_address(@logins[user], address)
    person.address = address
    wait(10m, jumps: 1)  // so that no run of steps uses up a user's codes for the hour
    @model.minute += 10
  }
}

// Checks a reply that should decide for those of `users` who have quotas.
fn Trial.check_decisions(self, reply: Reply, users: [User]) {
  known = users.filter(user => @model.people.has(user))
  expect reply.int_at("decisions.size") == known.size
  for at, user in known { @check_standing(reply, "decisions.{at}.", user) }
}

fn Trial.check_standing(self, reply: Reply, path: Str, user: User) {
  standing = @model.people[user].standing(@model.minute)
  may_write = @model.people[user].may_write(@model.minute)
  expect reply.text_at("{path}user") == user.name and reply.text_at("{path}standing") == standing
  expect reply.json_at("{path}may_write") == "{may_write}"
}

fn Trial.check_user(self, user: User) {
  view = @admin.get("/users/{user.name}")
  decision = @servers[Server.fs2].get("/decisions/{user.name}")
  person = @model.people.get(user) else {
    expect view.status() == 404 and decision.status() == 404
    return
  }

  for reply in [view, decision] { @check_standing(reply, "", user) }
  Levels { rearm, soft, hard } = person.levels
  expect view.json_at("limits") == lab.limits_json(rearm, soft, hard)
  expect view.json_at("plan") == (person.plan.map(plan => json.quote(plan.name)) else "null")
  expect view.int_at("used_bytes") == person.used()
  expect view.int_at("servers.size") == person.figures.size
  expect (view.json_at("grace_deadline") == "null") == (person.crossed_at is none)
  expect view.json_at("address") == (person.address.map(address => json.quote(address)) else "null")
  if @logins.get(user) is some(login) { expect login.get("/me").body == view.body }
}

test "decisions, views and mail agree with a plain model" (steps: [Step; 48]) with scenarios {
  set_time_limit(5m)
  with_server(() => {
    var trial = Trial { admin: lab.log_in("root"), began: lab.now() }
    for server in Server.all {
      trial.servers[server] = lab.add_server(trial.admin, server.name)
    }

    for user in User.all {
      trial.set_limits(user, levels[0])
      trial.toggle_address(user)
    }

    for plan in Plan.all { trial.set_plan(plan, levels[0]) }
    trial.enroll(:anna, :lab)
    trial.set_default(:lab, none)

    since = checkpoint()
    for step in steps {
      trial.take_step(step)
      wait(1s)
      trial.check_decisions(trial.servers[Server.fs1].get("/decisions"), User.all)
      for user in User.all { trial.check_user(user) }

      expected = trial.model.warnings
      expect since.outgoing_calls("MAIL").count(mail => mail.contains("soft limit"))
        == expected.size
      for (user, address) in expected {
        mails = since.outgoing_calls("MAIL {address}")
        expect mails.count(mail => mail.contains("The account {user.name} is"))
          == expected.count(((_, to)) => to == address)
      }
    }
  })
}
