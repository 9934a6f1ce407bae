const limits = Limits { rearm_bytes: 80, soft_bytes: 100, hard_bytes: 200, grace_seconds: 600 }

fn minute(n: Int) -> Moment { Moment.epoch() + 1m * n }

// Takes one reading a minute, from minute 0, and returns the quota and the minutes of its warnings.
fn replay(usages: [Usage], given: Limits = limits) -> (Quota, List<Int>) {
  var quota = Quota(given), warned = List<Int>()
  for at, used in usages {
    next = quota.updated(given, used, minute(at))
    if next.has_crossed_since(quota) { warned.push(at) }
    quota = next
  }

  (quota, warned)
}

test "hovering earns one warning, and keeps the first deadline" {
  (quota, warned) = replay([100, 101, 99, 101, 80, 150, 250, 101])
  expect warned == [1] and quota.grace_deadline == minute(11)
}

test "falling below the rearm level starts afresh" {
  (quota, warned) = replay([101, 79, 100, 101])
  expect warned == [0, 3] and quota.grace_deadline == minute(13)
}

test "grace ends exactly at its deadline" {
  (quota, _) = replay([101])
  expect quota.standing(minute(10) - 1us) == :in_grace
  expect quota.standing(minute(10)) == :grace_expired
}

test "after grace, a user may write at soft but not above it" {
  expect replay([101, 100]).0.standing(minute(60)) == :within_quota
  expect replay([101, 100, 101]).0.standing(minute(60)) == :grace_expired
}

test "the hard limit refuses at once, even when it equals soft" {
  expect replay([199]).0.may_write(minute(0))
  expect replay([200]).0.standing(minute(0)) == :at_hard_limit
  (quota, warned) = replay([100], Limits { ..limits, hard_bytes: 100 })
  expect not quota.may_write(minute(0)) and warned == []
}

test "a rearm level of 0 never rearms" {
  expect replay([101, 0, 101], Limits { ..limits, rearm_bytes: 0 }).1 == [0]
}

test "a grace period of 0 refuses from the crossing" {
  expect not replay([101], Limits { ..limits, grace_seconds: 0 }).0.may_write(minute(0))
}
