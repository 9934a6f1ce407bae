// The changes to plans, and to who is on them.
part of state

const max_plans = 100

// This takes any text, even one that's too long to be a key.
pub fn State.has_plan(self, text: Str) -> Bool { is_name(text) and @plans.has(text) }

// The plan has to exist.
pub fn State.limits_of_plan(self, plan: Str) -> Limits {
  @plans.get(plan)?.limits else panic("the plan exists")
}

// Adds the plan if it's new.
pub fn State.set_plan(edit self, plan: Name, limits: Limits) { @plans.put(plan, Plan { limits }) }

pub fn State.remove_plan(edit self, plan: Str) { @plans.remove(plan) }
