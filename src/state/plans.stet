// The changes to plans, to who is on them, and to which is the default.
part of state

const max_plans = 100
const default_key = "default"

// This takes any text, even one that's too long to be a key.
pub fn State.has_plan(self, text: Str) -> Bool { is_name(text) and @plans.has(text) }

// The plan has to exist.
pub fn State.limits_of_plan(self, plan: Str) -> Limits {
  @plans.get(plan)?.limits else panic("the plan exists")
}

pub fn State.users_on(self, plan: Str) -> List<Text> {
  claim every user: Text {
    result.has(user) == (@enrollments.row(user)?.plan == some(plan))
  }

  @enrollments.all_with_key(it => it.plan, plan).keys()
}

pub fn State.count_users_on(self, plan: Str) -> Int { @enrollments.count_by(it => it.plan, plan) }

// Adds the plan if it's new. Its users get the limits in the same change, so a crash can't part
// them.
pub fn State.set_plan(edit self, edit tx: Tx, plan: Name, limits: Limits) {
  claim @plans.row(plan)?.limits == some(limits) and @plans.differs_only_at(old @plans, plan)
  claim every user: Text {
    @quotas.row(user) == (old self).quota_after_plan(user, plan, limits, tx.now)
  }

  claim if (old self).adds_up() { @adds_up() }

  @plans.put(plan, Plan { limits })
  users = @users_on(plan)
  for done, user in users {
    invariant every other: Text {
      @quotas.row(other)
        == if users[..done].has(other) {
          (old self).quota_after_plan(other, plan, limits, tx.now)
        } else {
          (old @quotas).row(other)
        }
    }

    invariant if (old self).adds_up() { @adds_up() }

    @update_quota(edit tx, user, limits, @quota_of(user).used_bytes)
  }
}

// A plan's new limits act on each of its users as their own would, and on nobody else.
spec fn State.quota_after_plan(self, user: Str, plan: Str, limits: Limits, now: Moment) -> Quota? {
  quota = try @quotas.row(user)
  if @enrollments.row(user)?.plan != some(plan) { return quota }
  quota.updated(limits, quota.used_bytes, now)
}

// Returns false, and changes nothing, if the plan is in use.
pub fn State.remove_plan(edit self, plan: Str) -> Bool {
  if @count_users_on(plan) > 0 or @default_plan_name() == some(plan) { return false }
  @plans.remove(plan)
  true
}

// Puts a new or an existing user on the plan, which has to exist.
pub fn State.enroll(edit self, edit tx: Tx, user: Name, plan: Str) {
  @enrollments.put(user, Enrollment { plan })
  @apply_limits(edit tx, user, @limits_of_plan(plan))
}

pub fn State.default_plan(self) -> DefaultPlan? { @default_plans.get(default_key) }

// This doesn't copy the names in `except`, so the rules can call it for each new user.
fn State.default_plan_name(self) -> Text? {
  @default_plans.read(default_key, default => copy default.plan)
}

// The plan has to exist.
pub fn State.set_default_plan(edit self, default: DefaultPlan) {
  @default_plans.put(default_key, default)
}

pub fn State.clear_default_plan(edit self) { @default_plans.remove(default_key) }
