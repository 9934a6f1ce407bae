// What a user can count on over any run of reports and changes of limits. These are only proved,
// and never run.
import ./quota { Limits, Quota, Usage }

pub data Reading { limits: Limits, used_bytes: Usage, at: Moment }

spec fn replayed(start: Quota, readings: [Reading]) -> Quota {
  last = readings.last() else return start
  replayed(start, readings[..readings.size - 1]).updated(last.limits, last.used_bytes, last.at)
}

spec fn warning_count(start: Quota, readings: [Reading]) -> Int {
  if readings.size == 0 { return 0 }
  earlier = readings[..readings.size - 1]
  is_warned = replayed(start, readings).has_crossed_since(replayed(start, earlier))
  warning_count(start, earlier) + if is_warned { 1 } else { 0 }
}

// However long usage hovers without going below the rearm level, it earns one warning if it ever
// goes above soft, and it can't win a later deadline.
pub proof fn hovering_warns_once(start: Quota, readings: [Reading]) {
  require every reading in readings { reading.used_bytes >= reading.limits.rearm_bytes }

  claim if start.grace_deadline is not none {
    warning_count(start, readings) == 0
      and replayed(start, readings).grace_deadline == start.grace_deadline
  }

  claim if start.grace_deadline is none {
    if any reading in readings { reading.used_bytes > reading.limits.soft_bytes } {
      warning_count(start, readings) == 1 and replayed(start, readings).grace_deadline is not none
    } else {
      warning_count(start, readings) == 0 and replayed(start, readings).grace_deadline is none
    }
  }

  if readings.size > 0 { hovering_warns_once(start, readings[..readings.size - 1]) }
}

// Nobody is warned who isn't above their soft limit.
pub proof fn no_false_alarm(quota: Quota, reading: Reading) {
  require reading.used_bytes <= reading.limits.soft_bytes

  claim not quota.updated(reading.limits, reading.used_bytes, reading.at).has_crossed_since(quota)
}

// What someone is told of their standing never contradicts whether they may write.
pub proof fn standing_explains_refusal(quota: Quota, now: Moment) {
  claim quota.may_write(now) == (quota.standing(now) is :within_quota | :in_grace)
}

// Waiting never lifts a block.
pub proof fn time_never_unblocks(quota: Quota, now: Moment, later: Moment) {
  require now <= later

  claim if quota.may_write(later) { quota.may_write(now) }
}

// A fall in usage, as when a figure is cleared, never blocks or warns anyone, or moves their
// deadline.
pub proof fn falling_harms_nobody(quota: Quota, used_bytes: Usage, now: Moment) {
  require used_bytes <= quota.used_bytes

  spec fallen = quota.updated(quota.limits, used_bytes, now)
  claim not fallen.has_crossed_since(quota)
  claim fallen.grace_deadline is none or fallen.grace_deadline == quota.grace_deadline
  claim if quota.may_write(now) { fallen.may_write(now) }
}

// Getting under soft lets a user write again, whatever came before.
pub proof fn cleaning_up_unblocks(quota: Quota, used_bytes: Usage, at: Moment, now: Moment) {
  require used_bytes < quota.limits.soft_bytes

  claim quota.updated(quota.limits, used_bytes, at).may_write(now)
}

// Getting under the rearm level earns a new warning and a whole new grace period next time.
pub proof fn rearming_starts_afresh(quota: Quota, low: Reading, high: Reading, now: Moment) {
  require low.used_bytes < low.limits.rearm_bytes
  require high.limits.soft_bytes < high.used_bytes < high.limits.hard_bytes

  spec rearmed = replayed(quota, [low])
  spec crossed = rearmed.updated(high.limits, high.used_bytes, high.at)
  claim crossed.has_crossed_since(rearmed)
  claim crossed.may_write(now) == (now < high.at + Duration.from_seconds(high.limits.grace_seconds))
}

// Being moved to other limits and back, as by a slip with a plan, costs a user who is in grace
// nothing, and wins them nothing, unless those limits rearm them.
pub proof fn undoing_a_change_restores(quota: Quota, other: Limits, at: Moment, later: Moment) {
  require quota.grace_deadline is not none and quota.used_bytes >= other.rearm_bytes

  spec moved = quota.updated(other, quota.used_bytes, at)
  spec restored = moved.updated(quota.limits, quota.used_bytes, later)
  claim restored == quota
  claim not moved.has_crossed_since(quota) and not restored.has_crossed_since(moved)
}

// Raising limits never blocks anyone, or starts their grace.
pub proof fn raising_limits_harms_nobody(quota: Quota, raised: Limits, now: Moment) {
  require raised.soft_bytes >= quota.limits.soft_bytes
  require raised.hard_bytes >= quota.limits.hard_bytes

  spec changed = quota.updated(raised, quota.used_bytes, now)
  claim not changed.has_crossed_since(quota)
  claim if quota.may_write(now) { changed.may_write(now) }
}
