// The changes to plans, and to who is on them.
part of state

const max_plans = 100
const default_key = "default"

// This takes any text, even one that's too long to be a key.
pub fn State.has_plan(self, text: Str) -> Bool { is_name(text) and @plans.has(text) }

// The plan has to exist.
pub fn State.limits_of_plan(self, plan: Str) -> Limits {
  @plans.get(plan)?.limits else panic("the plan exists")
}

pub fn State.users_on(self, plan: Str) -> List<Text> {
  claim every user: Text {
    result.has(user) == (@enrollments.row(user)?.plan == some(plan))
  }

  @enrollments.all_with_key(it => it.plan, plan).keys()
}

pub fn State.count_users_on(self, plan: Str) -> Int { @enrollments.count_by(it => it.plan, plan) }

// Adds the plan if it's new. Its users get the limits in the same change, so a crash can't part
// them.
pub fn State.set_plan(edit self, edit tx: Tx, plan: Name, limits: Limits) {
  claim @plans.row(plan)?.limits == some(limits) and @plans.differs_only_at(old @plans, plan)
  claim every user: Text {
    @quotas.row(user) == (old self).quota_after_plan(user, plan, limits, tx.now)
  }

  claim if (old self).adds_up() { @adds_up() }

  @plans.put(plan, Plan { limits })
  users = @users_on(plan)
  for done, user in users {
    invariant every other: Text {
      @quotas.row(other)
        == if users[..done].has(other) {
          (old self).quota_after_plan(other, plan, limits, tx.now)
        } else {
          (old @quotas).row(other)
        }
    }

    invariant if (old self).adds_up() { @adds_up() }

    @update_quota(edit tx, user, limits, @quota_of(user).used_bytes)
  }
}

// A plan's new limits act on each of its users as their own would, and on nobody else.
spec fn State.quota_after_plan(self, user: Str, plan: Str, limits: Limits, now: Moment) -> Quota? {
  quota = try @quotas.row(user)
  if @enrollments.row(user)?.plan != some(plan) { return quota }
  quota.updated(limits, quota.used_bytes, now)
}

// Returns false, and changes nothing, if the plan is in use.
pub fn State.remove_plan(edit self, plan: Str) -> Bool {
  if @count_users_on(plan) > 0 or @default_plan_name() == some(plan) { return false }
  @plans.remove(plan)
  true
}

// Puts a new or an existing user on the plan, which has to exist.
pub fn State.enroll(edit self, edit tx: Tx, user: Name, plan: Str) {
  @enrollments.put(user, Enrollment { plan })
  @apply_limits(edit tx, user, @limits_of_plan(plan))
}

pub fn State.default_plan(self) -> DefaultPlan? { @default_plans.get(default_key) }

// This doesn't copy the names in `except`, so the rules can call it for each new user.
fn State.default_plan_name(self) -> Text? {
  @default_plans.read(default_key, default => copy default.plan)
}

// The plan has to exist.
pub fn State.set_default_plan(edit self, default: DefaultPlan) {
  @default_plans.put(default_key, default)
}

pub fn State.clear_default_plan(edit self) { @default_plans.remove(default_key) }

// A report's new names that belong on the default plan. Each list is in order.
pub data Newcomers { added: List<Text> = [], no_room: List<Text> = [] }

// Puts a report's new names on the default plan, if there is one, for as long as there's room.
pub fn State.add_newcomers(edit self, edit tx: Tx, used_bytes: Map<Text, ByteCount>) -> Newcomers {
  claim if @default_plans.row(default_key) is some(default) {
    result == (old self).newcomers(used_bytes, default.except)
  } else {
    result.added.is_empty() and result.no_room.is_empty()
  }

  claim every user: Text {
    if result.added.has(user) {
      (old @quotas).row(user) is none
        and @default_plans.row(default_key) is some(default)
        and @enrollments.row(user)?.plan == some(default.plan)
        and @plans.row(default.plan) is some(plan)
        and @quotas.row(user) == some(Quota(plan.limits))
    } else {
      @quotas.row(user) == (old @quotas).row(user)
        and @enrollments.row(user) == (old @enrollments).row(user)
    }
  }

  claim if (old self).adds_up() { @adds_up() }

  default = @default_plan() else return Newcomers {}
  newcomers = @newcomers(used_bytes, default.except)
  for done, user in newcomers.added {
    invariant every other: Text {
      if newcomers.added[..done].has(other) {
        @enrollments.row(other)?.plan == some(default.plan)
          and @plans.row(default.plan) is some(plan)
          and @quotas.row(other) == some(Quota(plan.limits))
      } else {
        @quotas.row(other) == (old @quotas).row(other)
          and @enrollments.row(other) == (old @enrollments).row(other)
      }
    }

    invariant if (old self).adds_up() { @adds_up() }

    @enroll(edit tx, user, default.plan)
  }

  newcomers
}

fn State.newcomers(self, used_bytes: Map<Text, ByteCount>, except: [Text]) -> Newcomers {
  claim every name in result.added { @may_be_added(name, used_bytes, except) }
  claim result.added.is_sorted() and @quotas.size() + result.added.size <= max_users

  // A name is left out only for want of room, and never in favor of a later one.
  claim every name: Text {
    if @may_be_added(name, used_bytes, except) and not result.added.has(name) {
      @quotas.size() + result.added.size == max_users
        and every added in result.added { added <= name }
    }
  }

  // Just those are in `no_room`.
  claim result.no_room.is_sorted()
  claim every name: Text {
    result.no_room.has(name)
      == (@may_be_added(name, used_bytes, except) and not result.added.has(name))
  }

  names = @candidates(used_bytes, except)
  fitting = min(names.size, max_users - @quotas.size())
  Newcomers { added: copy names[..fitting], no_room: copy names[fitting..] }
}

// Returns, in order, the names that a report would add if there were room for them all.
fn State.candidates(self, used_bytes: Map<Text, ByteCount>, except: [Text]) -> List<Text> {
  claim every name: Text { result.has(name) == @may_be_added(name, used_bytes, except) }
  claim result.is_sorted() and every name: Text { result.count(other => other == name) <= 1 }

  left_out = Set.of(except)
  var names = List<Text>()
  for name, bytes in used_bytes {
    // File servers go on reporting 0 for an account that has been emptied.
    if bytes > 0 and is_name(name) and not @quotas.has(name) and not left_out.has(name) {
      names.push(name)
    }
  }

  names.sort()
  names
}

spec fn State.may_be_added(
  self,
  name: Str,
  used_bytes: Map<Text, ByteCount>,
  except: [Text],
) -> Bool {
  (used_bytes.get(name) else 0) != 0
    and @quotas.row(name) is none
    and is_name(name)
    and every left_out in except { left_out != name }
}
