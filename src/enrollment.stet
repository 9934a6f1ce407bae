// The changes to plans, and to who is on them.
part of state

const max_plans = 100
const default_key = "default"

// This takes any text, even one that's too long to be a key.
pub fn State.has_plan(self, text: Str) -> Bool { is_name(text) and @plans.has(text) }

// The plan has to exist.
pub fn State.limits_of_plan(self, plan: Str) -> Limits {
  @plans.get(plan)?.limits else panic("the plan exists")
}

pub fn State.users_on(self, plan: Str) -> List<Text> {
  @enrollments.all_with_key(it => it.plan, plan).keys()
}

pub fn State.count_users_on(self, plan: Str) -> Int { @enrollments.count_by(it => it.plan, plan) }

// Adds the plan if it's new. Its users get the limits in the same change, so a crash can't part
// them.
pub fn State.set_plan(edit self, edit tx: Tx, plan: Name, limits: Limits) {
  @plans.put(plan, Plan { limits })
  for user in @users_on(plan) {
    @update_quota(edit tx, user, limits, @quota_of(user).used_bytes)
  }
}

// Returns false, and changes nothing, if the plan is in use.
pub fn State.remove_plan(edit self, plan: Str) -> Bool {
  if @count_users_on(plan) > 0 or @default_plan()?.plan == some(plan) { return false }
  @plans.remove(plan)
  true
}

// Puts a new or an existing user on the plan, which has to exist.
pub fn State.enroll(edit self, edit tx: Tx, user: Name, plan: Str) {
  @enrollments.put(user, Enrollment { plan })
  @apply_limits(edit tx, user, @limits_of_plan(plan))
}

pub fn State.default_plan(self) -> DefaultPlan? { @default_plans.get(default_key) }

// The plan has to exist.
pub fn State.set_default_plan(edit self, default: DefaultPlan) {
  @default_plans.put(default_key, default)
}

pub fn State.clear_default_plan(edit self) { @default_plans.remove(default_key) }
