// These tests break each rule in `State.rules` on purpose. The routes never do, so nothing else
// would notice if a rule were weakened or removed.
import server/members { Members }
import server/scenarios { anonymous, main_host, send_sigterm }
import ./lab

with scenarios

const limits = Limits { rearm_bytes: 80, soft_bytes: 100, hard_bytes: 200 }
const start = Moment.epoch()
const later = Moment.epoch() + 1h

// Gives the user a new quota with this usage, all of it on fs1, as if they had no history.
fn put_fresh_usage(edit state: State, user: Str, bytes: ByteCount, at: Moment) {
  state.quotas.put(user, Quota(limits).updated(limits, bytes, at))
  state.figures.put((user, "fs1"), Figure { bytes, measured_at: at })
}

// Adds to the user's usage, and leaves their figures alone.
fn charge(edit state: State, user: Str, bytes: Int) {
  quota = state.quota_of(user)
  state.quotas.put(user, quota.updated(limits, quota.used_bytes + bytes, later))
}

// Says that the newest complete report from fs1 was measured then.
fn note_complete(edit state: State, at: Moment?) {
  state.servers.put("fs1", FileServer { complete_at: at })
}

// The keys of the file servers fs1 and fs2, and the admin's id. Only a running server can make one.
data Keys { members: Members, caller_ids: Map<Text, Text> }

fn with_keys(scene: fn(Keys)) {
  lab.with_server(() => {
    admin = lab.log_in("root")
    var caller_ids = Map<Text, Text>()
    caller_ids["admin"] = lab.try_login("root", "root password").text_at("id")
    for server in ["fs1", "fs2"] {
      caller_ids[server] = "key:{lab.add_key(admin, server).text_at("id")}"
    }

    send_sigterm()
    members = main_host().run_function(() => {
      with saved_state.Store = database.open() { copy database.members().value }
    })

    scene(Keys { members, caller_ids })
  })
}

// Returns whether the rules let `caller` make this edit, by default an hour after Ann went above
// soft. The caller is "admin", a file server's name, or else an id.
fn Keys.allow(self, caller: Str, now: Moment = later, make_edit: fn(edit State)) -> Bool {
  var before = State {}
  put_fresh_usage(edit before, "ann", 150, start)
  put_fresh_usage(edit before, "bo", 0, start)

  // Older data may have names that differ only in case, and those servers go on working.
  for server in ["fs1", "FS1", "fs2"] { before.servers.put(server, FileServer {}) }
  note_complete(edit before, start - 1m)
  before.add_account("ann", "ann's id")
  before.note_removed_admin("kim", start)
  for plan in ["student", "spare"] { before.plans.put(plan, Plan { limits }) }
  before.set_default_plan(DefaultPlan { plan: "student", except: ["root"] })
  before.enrollments.put("ann", Enrollment { plan: "student" })

  role = if caller == "admin" { admin_role } else { 0 }
  var after = copy before
  var tx = saved_state.fake_tx(@caller_ids.get(caller) else caller, now, role)
  tx.members = copy @members
  make_edit(edit after)
  saved_state.run_rules(before, after, edit tx)
  tx.broken_rule is none
}

test "only an admin changes limits" {
  with_keys(keys => {
    caller = each("admin", "ann's id", "fs1", "")
    roomier = Limits { ..limits, hard_bytes: 300 }
    expect (caller == "admin") == keys.allow(caller, state => {
      state.quotas.put("ann", state.quota_of("ann").updated(roomier, 150, later))
    })

    expect (caller == "admin") == keys.allow(caller, state => state.quotas.remove("bo"))
  })
}

test "only an admin changes a plan" {
  with_keys(keys => {
    caller = each("admin", "ann's id", "fs1", "")
    roomier = Plan { limits: Limits { ..limits, hard_bytes: 300 } }
    expect (caller == "admin") == keys.allow(caller, state => state.plans.put("new", roomier))
    expect (caller == "admin") == keys.allow(caller, state => state.plans.put("spare", roomier))
    expect (caller == "admin") == keys.allow(caller, state => state.plans.remove("spare"))
  })
}

test "only an admin changes the default plan" {
  with_keys(keys => {
    caller = each("admin", "ann's id", "fs1", "")
    default = each(DefaultPlan { plan: "student" }, DefaultPlan { plan: "spare", except: ["root"] })
    expect (caller == "admin") == keys.allow(caller, state => state.set_default_plan(default))
    expect (caller == "admin") == keys.allow(caller, state => state.clear_default_plan())
  })
}

test "only an admin changes a user's plan" {
  with_keys(keys => {
    caller = each("admin", "ann's id", "fs1", "")
    expect (caller == "admin") == keys.allow(caller, state => state.enrollments.remove("ann"))
    user = each("ann", "bo")
    expect (caller == "admin")
      == keys.allow(caller, state => state.enrollments.put(user, Enrollment { plan: "spare" }))
  })
}

// Adds Cy, with whatever plan and limits are given.
fn add_cy(edit state: State, plan: Text?, given: Limits = limits) {
  state.quotas.put("cy", Quota(given))
  if plan is some(name) { state.enrollments.put("cy", Enrollment { plan: name }) }
}

test "only an admin or a file server adds a user, and a file server only on the default plan" {
  with_keys(keys => {
    caller = each("admin", "ann's id", "fs1", "key:unknown", "")
    expect (caller == "admin" or caller == "fs1")
      == keys.allow(caller, state => add_cy(edit state, "student"))
    expect (caller == "admin") == keys.allow(caller, state => add_cy(edit state, "spare"))
    expect (caller == "admin") == keys.allow(caller, state => add_cy(edit state, none))
    expect not keys.allow("fs1", state => {
      add_cy(edit state, "student", Limits { ..limits, hard_bytes: 300 })
    })

    expect not keys.allow("fs1", state => state.enrollments.put("cy", Enrollment {
      plan: "student",
    }))
  })
}

test "a deadline can't be moved, cleared early or set to another time" {
  with_keys(keys => {
    expect keys.allow("fs1", state => put_fresh_usage(edit state, "ann", 79, later))
    expect not keys.allow("fs1", state => put_fresh_usage(edit state, "ann", 80, later))
    expect not keys.allow("fs1", state => put_fresh_usage(edit state, "ann", 150, later))
    expect keys.allow("fs1", state => put_fresh_usage(edit state, "bo", 150, later))
    expect not keys.allow("fs1", state => put_fresh_usage(edit state, "bo", 150, start))
  })
}

test "only a file server's own key reports its figures, and only an admin removes them at will" {
  with_keys(keys => {
    caller = each("admin", "ann's id", "fs1", "fs2", "key:unknown", "")
    expect (caller == "fs1")
      == keys.allow(caller, state => put_fresh_usage(edit state, "bo", 5, later))
    expect (caller == "admin") == keys.allow(caller, state => state.figures.remove(("bo", "fs1")))
    expect (caller == "fs1") == keys.allow(caller, state => note_complete(edit state, later))
  })
}

test "a user's usage moves by as much as their own figures do" {
  with_keys(keys => {
    figure = Figure { bytes: 5, measured_at: later }
    expect not keys.allow("fs1", state => state.figures.put(("bo", "fs1"), figure))
    expect not keys.allow("fs1", state => charge(edit state, "bo", 5))

    charged = each("ann", "bo")
    expect (charged == "bo") == keys.allow("fs1", state => {
      state.figures.put(("bo", "fs1"), figure)
      charge(edit state, charged, 5)
    })
  })
}

test "usage can't pass from one user to another, or outlast its user or its figure" {
  with_keys(keys => {
    expect not keys.allow("fs1", state => {
      charge(edit state, "ann", -5)
      charge(edit state, "bo", 5)
    })

    expect not keys.allow("admin", state => state.quotas.remove("ann"))
    expect not keys.allow("admin", state => state.figures.remove(("ann", "fs1")))
    expect keys.allow("admin", state => state.remove_user("ann"))
  })
}

test "an older figure never replaces a newer one" {
  with_keys(keys => {
    expect not keys.allow("fs1", state => put_fresh_usage(edit state, "bo", 5, start - 1ms))
  })
}

test "a file server clears only its own figures, by a complete report that's at least as new" {
  with_keys(keys => {
    (caller, at) = (each("ann's id", "fs1", "fs2", ""), each(start - 1ms, start, later))
    expect (caller == "fs1" and at >= start) == keys.allow(caller, state => {
      note_complete(edit state, at)
      state.figures.remove(("bo", "fs1"))
    })

    expect not keys.allow("fs2", state => {
      state.servers.put("fs2", FileServer { complete_at: later })
      state.figures.remove(("bo", "fs1"))
    })
  })
}

test "a late report never undoes a complete one" {
  with_keys(keys => {
    at = start - 1m + each(-1ms, 0ms)
    expect (at == start - 1m) == keys.allow("fs1", state => note_complete(edit state, at))
    expect not keys.allow("fs1", state => note_complete(edit state, none))
    expect (at == start - 1m) == keys.allow("fs1", state => {
      add_cy(edit state, "student")
      put_fresh_usage(edit state, "cy", 5, at)
    })
  })
}

test "a saved time gives way to an older one only if it's more than five minutes ahead" {
  with_keys(keys => {
    lead = each(5m, 5m + 1ms)
    expect (lead > 5m)
      == keys.allow("fs1", start - lead, state => put_fresh_usage(edit state, "bo", 5, start - 1ms))
    expect (lead > 5m)
      == keys.allow("fs1", start - lead, state => state.figures.remove(("bo", "fs1")))

    now = start - 1m - lead
    expect (lead > 5m) == keys.allow("fs1", now, state => note_complete(edit state, now))
    expect (lead > 5m) == keys.allow("fs1", now, state => put_fresh_usage(edit state, "bo", 5, now))
  })
}

test "only a user changes their address" {
  with_keys(keys => {
    caller = each("admin", "ann's id", "bo's id", "fs1", "")
    expect (caller == "ann's id")
      == keys.allow(caller, state => state.set_address("ann", "a@example.com"))
  })
}

test "only an admin adds or removes an account, and it keeps its owner" {
  with_keys(keys => {
    caller = each("admin", "ann's id", "bo's id", "fs1", "")
    expect (caller == "admin") == keys.allow(caller, state => state.add_account("bo", "bo's id"))
    expect (caller == "admin") == keys.allow(caller, state => state.accounts.remove("ann"))
    expect not keys.allow(caller, state => state.accounts.put("ann", Account { member: "bo's id" }))
  })
}

test "only an admin adds or removes a file server" {
  with_keys(keys => {
    caller = each("admin", "ann's id", "fs1", "")
    expect (caller == "admin")
      == keys.allow(caller, state => state.servers.put("fs3", FileServer {}))
    expect (caller == "admin") == keys.allow(caller, state => state.servers.remove("fs2"))
  })
}

test "a new file server's name differs from the others by more than case" {
  with_keys(keys => {
    for name in ["Fs1", "fS2", "FS3", "fs10"] {
      expect (name == "FS3" or name == "fs10")
        == keys.allow("admin", state => state.servers.put(name, FileServer {}))
    }

    expect not keys.allow("admin", state => {
      for name in ["nas", "NAS"] { state.servers.put(name, FileServer {}) }
    })
  })
}

test "servers that already differ only in case can each get a key" {
  var state = State {}
  for server in ["fs1", "FS1"] { state.servers.insert(server, FileServer {}) }
  state.add_server_if_new(each("fs1", "FS1"))
  expect state.add_server_if_new("Fs1") fails error.Error { status: 409, .. }
  expect state.servers.size() == 2
}

test "only an admin removes an admin, and it's for good" {
  with_keys(keys => {
    caller = each("admin", "ann's id", "fs1", "")
    expect (caller == "admin")
      == keys.allow(caller, state => state.note_removed_admin("pat", later))
    expect not keys.allow(caller, state => state.removed_admins.remove("kim"))
  })
}

test "an admin is still one after their own change" {
  with_keys(keys => {
    admin_id = keys.caller_ids["admin"]
    var tx = saved_state.fake_tx(admin_id, later, admin_role)
    tx.members = copy keys.members
    fate = each("stays", "is removed", "is demoted")
    if fate == "is removed" {
      members.remove_account(edit tx, admin_id, members.allowed_by_app(), database)
    } else if fate == "is demoted" {
      members.set_role(edit tx, admin_id, 0, members.allowed_by_app(), database)
    }

    saved_state.run_rules(State {}, State {}, edit tx)
    expect (tx.broken_rule is none) == (fate == "stays")
  })
}

test "there are at most 10,000 users and 100 file servers" {
  with_keys(keys => {
    extra = each(0, 1)
    expect (extra == 0) == keys.allow("admin", state => {
      for i in 2..10_000 + extra { state.quotas.put("{i}", Quota(limits)) }
    })

    expect (extra == 0) == keys.allow("admin", state => {
      for i in 3..100 + extra { state.servers.put("{i}", FileServer {}) }
    })
  })
}
