// The rules of one user's quota. Nothing here reads the clock or the store.
import json { Json }
import server/store

// The top of the range is the largest integer that every JSON reader keeps exactly, about 9 PB.
pub type ByteCount = Int where 0 <= it < 1 << 53

pub type GraceSeconds = Int where 0 <= it <= 10 * 365 * 86_400

pub data Limits {
  rearm_bytes: ByteCount,
  soft_bytes: ByteCount,
  hard_bytes: ByteCount,
  grace_seconds: GraceSeconds = 7 * 86_400,
}
  where rearm_bytes < soft_bytes <= hard_bytes,
    "must have rearm_bytes below soft_bytes, and soft_bytes at most hard_bytes"

pub Limits is Json

// A sum over several file servers, so it may be more than a ByteCount.
pub type Usage = Int where it >= 0

pub type Quota {
  pub readonly limits: Limits,
  pub readonly used_bytes: Usage,

  // This is the whole of the hysteresis. A quota without a deadline is armed, so going above soft
  // sets one and earns a warning. The deadline then stays, even after it has passed, until usage is
  // below the rearm level.
  pub readonly grace_deadline: Moment?,
}
  claim if @used_bytes > @limits.soft_bytes { @grace_deadline is not none }
  claim if @used_bytes < @limits.rearm_bytes { @grace_deadline is none }

pub Quota is store.Row

pub fn Quota.new(limits: Limits) -> Quota {
  claim result.limits == limits and result.used_bytes == 0 and result.grace_deadline is none

  Quota { limits, used_bytes: 0, grace_deadline: none }
}

// Returns the quota once its limits or its usage have changed.
pub fn Quota.updated(self, limits: Limits, used_bytes: Usage, now: Moment) -> Quota {
  claim result.limits == limits and result.used_bytes == used_bytes
  claim if @grace_deadline is not none and used_bytes >= limits.rearm_bytes {
    result.grace_deadline == @grace_deadline
  }

  claim if @grace_deadline is none and used_bytes <= limits.soft_bytes {
    result.grace_deadline is none
  }

  claim if @grace_deadline is none and used_bytes > limits.soft_bytes {
    result.grace_deadline == some(now + Duration.from_seconds(limits.grace_seconds))
  }

  var grace_deadline = @grace_deadline
  if used_bytes < limits.rearm_bytes {
    grace_deadline = none
  } else if used_bytes > limits.soft_bytes and grace_deadline is none {
    grace_deadline = now + Duration.from_seconds(limits.grace_seconds)
  }

  Quota { limits, used_bytes, grace_deadline }
}

// Returns whether the step from `earlier` to this quota earns the user a warning.
pub fn Quota.has_crossed_since(self, earlier: Quota) -> Bool {
  claim if result {
    earlier.used_bytes <= earlier.limits.soft_bytes and @grace_deadline is not none
  }

  earlier.grace_deadline is none and @grace_deadline is not none
}

pub type Standing = within_quota | in_grace | grace_expired | at_hard_limit

pub fn Quota.standing(self, now: Moment) -> Standing {
  spec is_between = @limits.soft_bytes < @used_bytes < @limits.hard_bytes
  claim never panics
  claim match result {
    :within_quota => @used_bytes <= @limits.soft_bytes and @used_bytes < @limits.hard_bytes
    :in_grace => is_between and @grace_deadline is some(deadline) and now < deadline
    :grace_expired => is_between and @grace_deadline is some(deadline) and now >= deadline
    :at_hard_limit => @used_bytes >= @limits.hard_bytes
  }

  if @used_bytes >= @limits.hard_bytes { return :at_hard_limit }
  if @used_bytes <= @limits.soft_bytes { return :within_quota }
  deadline = @grace_deadline else panic("usage above soft has a deadline")
  if now < deadline { :in_grace } else { :grace_expired }
}

pub fn Quota.may_write(self, now: Moment) -> Bool {
  claim never panics
  claim result
    == not (@used_bytes >= @limits.hard_bytes
      or (@used_bytes > @limits.soft_bytes
        and @grace_deadline is some(deadline)
        and now >= deadline))

  match @standing(now) {
    :within_quota | :in_grace => true
    :grace_expired | :at_hard_limit => false
  }
}

pub data Impact { starts_grace: Bool, blocks: Bool }

// Returns what new limits would do now. It keeps the new quota back, so that no caller can save it.
pub fn Quota.impact_of(self, limits: Limits, now: Moment) -> Impact {
  spec is_over_soft = @used_bytes > limits.soft_bytes
  spec deadline = @grace_deadline else (now + Duration.from_seconds(limits.grace_seconds))
  claim result.starts_grace == (is_over_soft and @grace_deadline is none)
  claim result.blocks
    == (@may_write(now)
      and (@used_bytes >= limits.hard_bytes or (is_over_soft and now >= deadline)))

  changed = @updated(limits, @used_bytes, now)
  Impact {
    starts_grace: changed.has_crossed_since(self),
    blocks: @may_write(now) and not changed.may_write(now),
  }
}
