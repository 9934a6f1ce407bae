// The changes to one figure, each of which moves its user's usage by as much.
part of state

// Returns false, and changes nothing, if the user's saved figure is newer, and isn't from a fast
// clock. The caller has to rule out a newer complete report, which makes a figure late too.
fn State.record_figure(edit self, edit tx: Tx, user: Str, server: Str, figure: Figure) -> Bool {
  claim if (old self).adds_up() { @adds_up() }
  claim @quotas.differs_only_at(old @quotas, user)
  claim if @quotas.row(user) is some(quota) {
    is_fair_deadline((old @quotas).row(user)?.grace_deadline, quota, tx.now)
  }

  previous = @figures.get((user, server))
  if previous is some(known) and is_newer(known.measured_at, figure.measured_at, tx.now) {
    return false
  }

  @figures.put((user, server), figure)
  growth = figure.bytes - (previous?.bytes else 0)
  if growth != 0 { @add_usage(edit tx, user, growth) }
  true
}

// `figure` is the one that's saved for that user and server.
fn State.drop_figure(edit self, edit tx: Tx, user: Str, server: Str, figure: Figure) {
  @figures.remove((user, server))
  @add_usage(edit tx, user, -figure.bytes)
}

// Keeps a user's usage equal to the sum of their figures. `max_servers` of the largest fit in an
// Int.
fn State.add_usage(edit self, edit tx: Tx, user: Str, growth: Int) {
  quota = @quota_of(user)
  @update_quota(edit tx, user, quota.limits, quota.used_bytes + growth)
}
