// The changes to plans, and to who is on them.
part of state

const max_plans = 100
const default_key = "default"

// This takes any text, even one that's too long to be a key.
pub fn State.has_plan(self, text: Str) -> Bool { is_name(text) and @plans.has(text) }

// The plan has to exist.
pub fn State.limits_of_plan(self, plan: Str) -> Limits {
  @plans.get(plan)?.limits else panic("the plan exists")
}

pub fn State.users_on(self, plan: Str) -> List<Text> {
  @enrollments.all_with_key(it => it.plan, plan).keys()
}

pub fn State.count_users_on(self, plan: Str) -> Int { @enrollments.count_by(it => it.plan, plan) }

// Adds the plan if it's new. Its users get the limits in the same change, so a crash can't part
// them.
pub fn State.set_plan(edit self, edit tx: Tx, plan: Name, limits: Limits) {
  @plans.put(plan, Plan { limits })
  for user in @users_on(plan) {
    @update_quota(edit tx, user, limits, @quota_of(user).used_bytes)
  }
}

// Returns false, and changes nothing, if the plan is in use.
pub fn State.remove_plan(edit self, plan: Str) -> Bool {
  if @count_users_on(plan) > 0 or @default_plan_name() == some(plan) { return false }
  @plans.remove(plan)
  true
}

// Puts a new or an existing user on the plan, which has to exist.
pub fn State.enroll(edit self, edit tx: Tx, user: Name, plan: Str) {
  @enrollments.put(user, Enrollment { plan })
  @apply_limits(edit tx, user, @limits_of_plan(plan))
}

pub fn State.default_plan(self) -> DefaultPlan? { @default_plans.get(default_key) }

// This doesn't copy the names in `except`, so the rules can call it for each new user.
fn State.default_plan_name(self) -> Text? {
  @default_plans.read(default_key, default => copy default.plan)
}

// The plan has to exist.
pub fn State.set_default_plan(edit self, default: DefaultPlan) {
  @default_plans.put(default_key, default)
}

pub fn State.clear_default_plan(edit self) { @default_plans.remove(default_key) }

// Puts a report's new names on the default plan, if there is one, and returns them in order.
pub fn State.add_newcomers(edit self, edit tx: Tx, used_bytes: Map<Text, ByteCount>) -> List<Text> {
  default = @default_plan() else return []
  newcomers = @newcomers(used_bytes, default.except)
  for user in newcomers { @enroll(edit tx, user, default.plan) }
  newcomers
}

fn State.newcomers(self, used_bytes: Map<Text, ByteCount>, except: [Text]) -> List<Text> {
  left_out = Set.of(except)
  var names = List<Text>()
  for name, bytes in used_bytes {
    // File servers go on reporting 0 for an account that has been emptied.
    if bytes > 0 and is_name(name) and not @quotas.has(name) and not left_out.has(name) {
      names.push(name)
    }
  }

  names.sort()
  names.truncate(max_users - @quotas.size())
  names
}
