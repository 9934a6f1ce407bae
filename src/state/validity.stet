// What the tables say of each other, in every State that's saved. `State.rules` proves that every
// change keeps it true. Nothing here runs.
part of state

// Each user's usage is the sum of their own figures.
spec fn State.adds_up(self) -> Bool {
  every user: Text {
    (@quotas.row(user)?.used_bytes else 0) == @figures_total(user)
  }
}

spec fn State.figures_total(self, user: Str) -> Int {
  @figures.entries().sum((((owner, _), figure)) => if owner == user { figure.bytes } else { 0 })
}

// A removed user or file server leaves nothing behind for the next one with that name.
spec fn State.has_no_orphans(self) -> Bool {
  (every user: Text {
    if @accounts.row(user) is not none { @quotas.row(user) is not none }
  })
    and every key: (Text, Text) {
      if @figures.row(key) is not none {
        @quotas.row(key.0) is not none and @servers.row(key.1) is not none
      }
    }
}

// A user on a plan has exactly its limits, and a plan that's in use exists.
spec fn State.follows_plans(self) -> Bool {
  (every user: Text {
    if @enrollments.row(user) is some(enrollment) {
      @plans.row(enrollment.plan) is some(plan) and @quotas.row(user)?.limits == some(plan.limits)
    }
  })
    and if @default_plans.row(default_key) is some(default) { @plans.row(default.plan) is not none }
}

pub proof fn new_state_is_valid() {
  claim State {}.adds_up() and State {}.has_no_orphans() and State {}.follows_plans()
}
