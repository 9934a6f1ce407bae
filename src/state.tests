// These tests break each rule in `State.rules` on purpose. The routes never do, so nothing else
// would notice if a rule were weakened or removed.

const limits = Limits { rearm_bytes: 80, soft_bytes: 100, hard_bytes: 200 }
const start = Moment.epoch()
const later = Moment.epoch() + 1h

// Gives the user a new quota with this usage, as if they had no history.
fn restart(edit state: State, user: Str, bytes: ByteCount, at: Moment) {
  state.quotas.put(user, Quota(limits).updated(limits, bytes, at))
  state.figures.put((user, "fs1"), Figure { bytes, measured_at: at })
}

// Adds to the user's usage, and leaves their figures alone.
fn charge(edit state: State, user: Str, bytes: Int) {
  quota = state.quota_of(user)
  state.quotas.put(user, quota.updated(limits, quota.used_bytes + bytes, later))
}

// Returns whether the rules let `caller` make this edit, an hour after Ann went above soft.
fn is_allowed(caller: Str, make_edit: fn(edit State)) -> Bool {
  var before = State {}
  restart(edit before, "ann", 150, start)
  restart(edit before, "bo", 0, start)
  before.add_account("ann", "ann's id")

  role = if caller == "admin" { admin_role } else { 0 }
  var after = copy before, tx = saved_state.fake_tx(caller, later, role)
  make_edit(edit after)
  saved_state.run_rules(before, after, edit tx)
  tx.broken_rule is none
}

test "only an admin changes limits" {
  caller = each("admin", "ann's id", "key:1", "")
  roomier = Limits { ..limits, hard_bytes: 300 }
  expect (caller == "admin") == is_allowed(caller, state => {
    state.quotas.put("ann", state.quota_of("ann").updated(roomier, 150, later))
  })

  expect (caller == "admin") == is_allowed(caller, state => state.quotas.remove("bo"))
}

test "a deadline can't be moved, cleared early or set to another time" {
  expect is_allowed("key:1", state => restart(edit state, "ann", 79, later))
  expect not is_allowed("key:1", state => restart(edit state, "ann", 80, later))
  expect not is_allowed("key:1", state => restart(edit state, "ann", 150, later))
  expect is_allowed("key:1", state => restart(edit state, "bo", 150, later))
  expect not is_allowed("key:1", state => restart(edit state, "bo", 150, start))
}

test "only a file server reports usage, and only an admin removes it" {
  caller = each("admin", "ann's id", "key:1", "")
  expect (caller == "key:1") == is_allowed(caller, state => restart(edit state, "bo", 5, later))
  expect (caller == "admin") == is_allowed(caller, state => state.figures.remove(("bo", "fs1")))
}

test "a user's usage moves by as much as their own figures do" {
  figure = Figure { bytes: 5, measured_at: later }
  expect not is_allowed("key:1", state => state.figures.put(("bo", "fs1"), figure))
  expect not is_allowed("key:1", state => charge(edit state, "bo", 5))

  charged = each("ann", "bo")
  expect (charged == "bo") == is_allowed("key:1", state => {
    state.figures.put(("bo", "fs1"), figure)
    charge(edit state, charged, 5)
  })
}

test "usage can't pass from one user to another, or outlast its user or its figure" {
  expect not is_allowed("key:1", state => {
    charge(edit state, "ann", -5)
    charge(edit state, "bo", 5)
  })

  expect not is_allowed("admin", state => state.quotas.remove("ann"))
  expect not is_allowed("admin", state => state.figures.remove(("ann", "fs1")))
  expect is_allowed("admin", state => state.remove_user("ann"))
}

test "an older figure never replaces a newer one" {
  expect not is_allowed("key:1", state => restart(edit state, "bo", 5, start - 1ms))
}

test "only a user changes their address" {
  caller = each("admin", "ann's id", "bo's id", "key:1", "")
  expect (caller == "ann's id")
    == is_allowed(caller, state => state.set_address("ann", "a@example.com"))
}

test "there are at most 10,000 users and 100 file servers" {
  extra = each(0, 1)
  expect (extra == 0) == is_allowed("admin", state => {
    for i in 2..10_000 + extra { state.quotas.put("{i}", Quota(limits)) }
  })

  expect (extra == 0) == is_allowed("admin", state => {
    for i in 0..100 + extra { state.servers.put("{i}", FileServer {}) }
  })
}
