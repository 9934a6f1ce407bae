// The rules that every change to the stored data has to follow.
part of state

pub State is saved_state.Stored {
  keeps_members = true
  keeps_jobs = true

  // This runs after every change, whichever route made it. If a rule is broken, nothing is saved.
  fn rules(before: State, after: State, edit tx: Tx) {
    // A new table won't compile until it's listed here.
    State {
      quotas,
      figures,
      accounts,
      servers,
      removed_admins,
      plans,
      enrollments,
      default_plans,
    } = after

    by_admin = tx.role >= admin_role

    limits_kept = by_admin or quotas.all_changes(before.quotas, (user, was, now) => {
      if was is some(earlier) { return now?.limits == some(earlier.limits) }
      plan = before.default_plan_name() else return false
      enrollments.get(user)?.plan == some(plan) and now?.limits == before.plans.get(plan)?.limits
    })

    kept_limits = tx.keeps_rule(
      "only an admin changes limits, or adds a user off the default plan",
      limits_kept,
    )
    proved require kept_limits

    plans_kept = plans.all_changes(before.plans, (_, _, _) => by_admin)
      and default_plans.all_changes(before.default_plans, (_, _, _) => by_admin)
    kept_plans = tx.keeps_rule("only an admin changes a plan or the default", plans_kept)
    proved require kept_plans

    enrollments_kept = enrollments.all_changes(before.enrollments, (user, _, _) => {
      by_admin or (not before.quotas.has(user) and quotas.has(user))
    })

    kept_enrollments = tx.keeps_rule("only an admin changes a user's plan", enrollments_kept)
    proved require kept_enrollments

    // Otherwise someone could take over a user's account, and then change their address.
    owners_kept = accounts.all_changes(before.accounts, (_, was, now) => {
      was?.member == now?.member or (by_admin and (was is none or now is none))
    })

    kept_owners =
      tx.keeps_rule("only an admin adds or removes an account, and it keeps its owner", owners_kept)
    proved require kept_owners

    servers_kept =
      servers.all_changes(before.servers, (_, was, now) => (was is none) == (now is none))
    tx.guard_rule("only an admin adds or removes a file server", by_admin or servers_kept)

    // Servers from before this rule may differ only in case, so it asks only about new ones.
    names_differ = servers.all_changes(before.servers, (server, was, _) => {
      was is not none
        or servers.all()
          .keys()
          .all(other => other == server or other.lower_ascii() != server.lower_ascii())
    })

    tx.guard_rule(
      "a new file server's name differs from the others by more than case",
      names_differ,
    )

    removals_kept =
      removed_admins.all_changes(before.removed_admins, (_, _, now) => by_admin and now is not none)
    kept_removals =
      tx.keeps_rule("only an admin removes an admin, and it's for good", removals_kept)
    proved require kept_removals

    // Only an admin removes one, so this leaves at least one without counting them at each change.
    stays_admin = not by_admin or (tx.members.get(tx.user_id)?.role else 0) >= admin_role
    tx.guard_rule("an admin is still one after their own change", stays_admin)

    deadlines_hold = quotas.all_changes(before.quotas, (_, was, now) => {
      if now is some(quota) { is_fair_deadline(was?.grace_deadline, quota, tx.now) } else { true }
    })

    kept_deadlines =
      tx.keeps_rule("a deadline is set once, and ends below the rearm level", deadlines_hold)
    proved require kept_deadlines

    reporter = server_of_caller(before, tx)
    reported = figures.all_changes(before.figures, ((_, server), _, now) => {
      reporter == some(server) or (by_admin and now is none)
    })
      and servers.all_changes(before.servers, (server, was, now) => {
        now is none or now?.complete_at == was?.complete_at or reporter == some(server)
      })

    tx.guard_rule("only a file server's own key reports its figures", reported)

    added_fairly = by_admin
      or reporter is not none
      or quotas.all_changes(before.quotas, (_, was, _) => was is not none)
    tx.guard_rule("only an admin or a file server adds a user", added_fairly)

    adds_up = usage_follows_figures(before, after)
    tx.guard_rule("a user's usage moves by as much as their own figures do", adds_up)

    own_address = accounts.all_changes(before.accounts, (_, was, now) => {
      now is none or now?.address == was?.address or was?.member == some(tx.user_id)
    })

    kept_addresses = tx.keeps_rule("only a user changes their address", own_address)
    proved require kept_addresses

    // A complete report counts as a figure for everyone on its server.
    in_order = figures.all_changes(before.figures, ((_, server), was, now) => match (was, now) {
      (_, some(later)) => gives_way(before.complete_at(server), later.measured_at, tx.now)
        and gives_way(was?.measured_at, later.measured_at, tx.now)
      (some(removed), none) => by_admin
        or (after.complete_at(server) is some(complete_at)
          and gives_way(removed.measured_at, complete_at, tx.now))
      (none, none) => true
    })

    kept_order = tx.keeps_rule(
      "an older figure never replaces a newer one, unless that is far ahead",
      in_order,
    )
    proved require kept_order

    times_advance = servers.all_changes(before.servers, (_, was, now) => {
      earlier = was?.complete_at else return true
      now is none or (now?.complete_at is some(later) and gives_way(earlier, later, tx.now))
    })

    kept_times = tx.keeps_rule(
      "a server's newest complete report gets no older, unless it's far ahead",
      times_advance,
    )
    proved require kept_times

    tx.guard_rule(
      "there are at most 10,000 users",
      quotas.size() <= max_users,
      message: "There are too many users.",
    )

    tx.guard_rule(
      "there are at most 100 file servers",
      servers.size() <= max_servers,
      message: "There are too many file servers.",
    )

    tx.guard_rule(
      "there are at most 100 plans",
      plans.size() <= max_plans,
      message: "There are too many plans.",
    )

    if not tx.skips_proof {
      proved require if before.adds_up() { after.adds_up() }
      proved require if before.has_no_orphans() { after.has_no_orphans() }
      proved require if before.follows_plans() { after.follows_plans() }
    }
  }
}

// Whether what was saved with that time may be replaced by something that was measured at this one.
// It avoids `is_newer` and `max_clock_lead` on purpose, since it checks the code that uses them.
fn gives_way(saved: Moment?, measured_at: Moment, now: Moment) -> Bool {
  time = saved else return true
  time <= measured_at or time > now + 5m
}

// Returns the file server whose key the change is made with. It doesn't trust the route to say.
fn server_of_caller(state: State, tx: Tx) -> Text? {
  key_id = try tx.caller_id.strip_prefix("key:")  // That's how server/api_keys names a team's key.
  for server in state.servers.all().keys() {
    if api_keys.list(tx.members, :team(server)).any(key => key.id == key_id) { return server }
  }

  none
}

// This reads only the rows that changed, since a full report would have a million figures to add
// up.
fn usage_follows_figures(before: State, after: State) -> Bool {
  var unexplained = Map<Text, Int>()  // bytes, by user
  _ = after.quotas.all_changes(before.quotas, (user, was, now) => {
    unexplained[user] = (now?.used_bytes else 0) - (was?.used_bytes else 0)
    true
  })

  _ = after.figures.all_changes(before.figures, ((user, _), was, now) => {
    unexplained.get_or_insert(user, 0) -= (now?.bytes else 0) - (was?.bytes else 0)
    true
  })

  unexplained.all((_, bytes) => bytes == 0)
}

// This is the spec's rule, stated apart from `Quota.updated`, which it checks.
fn is_fair_deadline(earlier: Moment?, quota: Quota, now: Moment) -> Bool {
  match (earlier, quota.grace_deadline) {
    (none, none) => true
    (none, some(deadline)) => quota.used_bytes > quota.limits.soft_bytes
      and deadline == now + Duration.from_seconds(quota.limits.grace_seconds)
    (some(first), some(second)) => first == second
    (some(_), none) => quota.used_bytes < quota.limits.rearm_bytes
  }
}

spec fn are_fair_deadlines(before: State, after: State, now: Moment) -> Bool {
  every user: Text {
    if after.quotas.row(user) is some(quota) {
      is_fair_deadline(before.quotas.row(user)?.grace_deadline, quota, now)
    }
  }
}
