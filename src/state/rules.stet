// The rules that every change to the stored data has to follow. In each, `was` and `new` are one
// row before and after the change, or none if it isn't there.
part of state

pub State is saved_state.Stored {
  keeps_members = true
  keeps_jobs = true

  // This runs after every change, whichever route made it. If a rule is broken, nothing is saved.
  fn rules(before: State, after: State, edit tx: Tx) {
    // A new table won't compile until it's listed here.
    State {
      quotas: _,
      figures: _,
      accounts: _,
      servers: _,
      removed_admins: _,
      plans: _,
      enrollments: _,
      default_plans: _,
    } = after

    reporter = server_of_caller(before, tx)
    quota_rules(before, after, edit tx, reporter)
    plan_rules(before, after, edit tx)
    account_rules(before, after, edit tx)
    admin_rules(before, after, edit tx)
    server_rules(before, after, edit tx)
    report_rules(before, after, edit tx, reporter)
    size_rules(after, edit tx)

    if not tx.skips_proof {
      proved require if before.adds_up() { after.adds_up() }
      proved require if before.has_no_orphans() { after.has_no_orphans() }
      proved require if before.follows_plans() { after.follows_plans() }
    }
  }
}

fn is_by_admin(tx: Tx) -> Bool { tx.role >= admin_role }

// `reporter` is the file server that's making the change, if any.
fn quota_rules(before: State, after: State, edit tx: Tx, reporter: Text?) {
  by_admin = is_by_admin(tx)
  adders_allowed = by_admin
    or reporter is not none
    or after.quotas.all_changes(before.quotas, (_, was, _) => was is not none)
  tx.guard_rule("only an admin or a file server adds a user", adders_allowed)

  limits_allowed = by_admin or after.quotas.all_changes(before.quotas, (user, was, new) => {
    if was is some(earlier) { return new?.limits == some(earlier.limits) }
    plan = before.default_plan_name() else return false
    after.enrollments.get(user)?.plan == some(plan)
      and new?.limits == before.plans.get(plan)?.limits
  })

  limits_rule = tx.keeps_rule(
    "only an admin changes limits, or adds a user off the default plan",
    limits_allowed,
  )
  proved require limits_rule

  deadlines_fair = after.quotas.all_changes(before.quotas, (_, was, new) => {
    if new is some(quota) { is_fair_deadline(was?.grace_deadline, quota, tx.now) } else { true }
  })

  deadline_rule =
    tx.keeps_rule("a deadline is set once, and ends below the rearm level", deadlines_fair)
  proved require deadline_rule

  tx.guard_rule(
    "a user's usage moves by as much as their own figures do",
    usage_follows_figures(before, after),
  )
}

fn plan_rules(before: State, after: State, edit tx: Tx) {
  by_admin = is_by_admin(tx)
  plans_allowed = after.plans.all_changes(before.plans, (_, _, _) => by_admin)
    and after.default_plans.all_changes(before.default_plans, (_, _, _) => by_admin)
  plan_rule = tx.keeps_rule("only an admin changes a plan or the default", plans_allowed)
  proved require plan_rule

  moves_allowed = after.enrollments.all_changes(before.enrollments, (user, _, _) => {
    by_admin or (not before.quotas.has(user) and after.quotas.has(user))
  })

  enrollment_rule = tx.keeps_rule("only an admin changes a user's plan", moves_allowed)
  proved require enrollment_rule
}

fn account_rules(before: State, after: State, edit tx: Tx) {
  // Otherwise someone could take over a user's account, and then change their address.
  owners_stay = after.accounts.all_changes(before.accounts, (_, was, new) => {
    was?.member == new?.member or (is_by_admin(tx) and (was is none or new is none))
  })

  owner_rule =
    tx.keeps_rule("only an admin adds or removes an account, and it keeps its owner", owners_stay)
  proved require owner_rule

  addresses_allowed = after.accounts.all_changes(before.accounts, (_, was, new) => {
    new is none or new?.address == was?.address or was?.member == some(tx.user_id)
  })

  address_rule = tx.keeps_rule("only a user changes their address", addresses_allowed)
  proved require address_rule
}

fn admin_rules(before: State, after: State, edit tx: Tx) {
  by_admin = is_by_admin(tx)
  removals_allowed = after.removed_admins.all_changes(before.removed_admins, (_, _, new) => {
    by_admin and new is not none
  })

  removal_rule =
    tx.keeps_rule("only an admin removes an admin, and it's for good", removals_allowed)
  proved require removal_rule

  // Only an admin removes one, so this leaves at least one without counting them at each change.
  stays_admin = not by_admin or (tx.members.get(tx.user_id)?.role else 0) >= admin_role
  tx.guard_rule("an admin is still one after their own change", stays_admin)
}

fn server_rules(before: State, after: State, edit tx: Tx) {
  same_servers =
    after.servers.all_changes(before.servers, (_, was, new) => (was is none) == (new is none))
  tx.guard_rule("only an admin adds or removes a file server", is_by_admin(tx) or same_servers)

  // Servers from before this rule may differ only in case, so it asks only about new ones.
  names_differ = after.servers.all_changes(before.servers, (server, was, _) => {
    was is not none
      or after.servers.all()
        .keys()
        .all(other => other == server or other.lower_ascii() != server.lower_ascii())
  })

  tx.guard_rule("a new file server's name differs from the others by more than case", names_differ)
}

fn report_rules(before: State, after: State, edit tx: Tx, reporter: Text?) {
  by_admin = is_by_admin(tx)
  own_figures = after.figures.all_changes(before.figures, ((_, server), _, new) => {
    reporter == some(server) or (by_admin and new is none)
  })

  own_times = after.servers.all_changes(before.servers, (server, was, new) => {
    new is none or new?.complete_at == was?.complete_at or reporter == some(server)
  })

  tx.guard_rule("only a file server's own key reports its figures", own_figures and own_times)

  // A complete report counts as a figure for everyone on its server.
  figures_advance = after.figures.all_changes(before.figures, ((_, server), was, new) => {
    match (was, new) {
      (_, some(later)) => gives_way(before.complete_at(server), later.measured_at, tx.now)
        and gives_way(was?.measured_at, later.measured_at, tx.now)
      (some(removed), none) => by_admin
        or (after.complete_at(server) is some(complete_at)
          and gives_way(removed.measured_at, complete_at, tx.now))
      (none, none) => true
    }
  })

  figure_rule = tx.keeps_rule(
    "an older figure never replaces a newer one, unless that is far ahead",
    figures_advance,
  )
  proved require figure_rule

  times_advance = after.servers.all_changes(before.servers, (_, was, new) => {
    earlier = was?.complete_at else return true
    new is none or (new?.complete_at is some(later) and gives_way(earlier, later, tx.now))
  })

  time_rule = tx.keeps_rule(
    "a server's newest complete report gets no older, unless it's far ahead",
    times_advance,
  )
  proved require time_rule
}

// An honest request can break these, so each has a message for its 409.
fn size_rules(after: State, edit tx: Tx) {
  tx.guard_rule(
    "there are at most 10,000 users",
    after.quotas.size() <= max_users,
    message: "There are too many users.",
  )

  tx.guard_rule(
    "there are at most 100 file servers",
    after.servers.size() <= max_servers,
    message: "There are too many file servers.",
  )

  tx.guard_rule(
    "there are at most 100 plans",
    after.plans.size() <= max_plans,
    message: "There are too many plans.",
  )
}

// Whether what was saved with that time may be replaced by something that was measured at this one.
// It avoids `is_newer` and `max_clock_lead` on purpose, since it checks the code that uses them.
fn gives_way(saved: Moment?, measured_at: Moment, now: Moment) -> Bool {
  time = saved else return true
  time <= measured_at or time > now + 5m
}

// Returns the file server whose key the change is made with. It doesn't trust the route to say.
fn server_of_caller(state: State, tx: Tx) -> Text? {
  key_id = try tx.caller_id.strip_prefix("key:")  // That's how server/api_keys names a team's key.
  for server in state.servers.all().keys() {
    if api_keys.list(tx.members, :team(server)).any(key => key.id == key_id) { return server }
  }

  none
}

// This reads only the rows that changed, since a full report would have a million figures to add
// up.
fn usage_follows_figures(before: State, after: State) -> Bool {
  var unexplained = Map<Text, Int>()  // bytes, by user
  _ = after.quotas.all_changes(before.quotas, (user, was, new) => {
    unexplained[user] = (new?.used_bytes else 0) - (was?.used_bytes else 0)
    true
  })

  _ = after.figures.all_changes(before.figures, ((user, _), was, new) => {
    unexplained.get_or_insert(user, 0) -= (new?.bytes else 0) - (was?.bytes else 0)
    true
  })

  unexplained.all((_, bytes) => bytes == 0)
}

// This is the spec's rule, stated apart from `Quota.updated`, which it checks.
fn is_fair_deadline(earlier: Moment?, quota: Quota, now: Moment) -> Bool {
  match (earlier, quota.grace_deadline) {
    (none, none) => true
    (none, some(deadline)) => quota.used_bytes > quota.limits.soft_bytes
      and deadline == now + Duration.from_seconds(quota.limits.grace_seconds)
    (some(first), some(second)) => first == second
    (some(_), none) => quota.used_bytes < quota.limits.rearm_bytes
  }
}

spec fn are_fair_deadlines(before: State, after: State, now: Moment) -> Bool {
  every user: Text {
    if after.quotas.row(user) is some(quota) {
      is_fair_deadline(before.quotas.row(user)?.grace_deadline, quota, now)
    }
  }
}
