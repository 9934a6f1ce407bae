// What a file server's report does to the figures.
part of state

// Records the figures of the users who have quotas, and returns those whose figures were outdated.
pub fn State.record_report(
  edit self,
  edit tx: Tx,
  server: Str,
  measured_at: Moment,
  used_bytes: Map<Text, ByteCount>,
) -> List<Text> {
  // Each figure for a user is kept, unless it's late, and no other changes.
  claim every key: (Text, Text) {
    @figures.row(key) == (old self).figure_after(key, server, measured_at, used_bytes, tx.now)
  }

  claim every user: Text {
    (@quotas.row(user) is none) == ((old @quotas).row(user) is none)
  }

  claim every user: Text {
    if not used_bytes.has(user) { @quotas.row(user) == (old @quotas).row(user) }
  }

  claim every name: Text {
    @servers.row(name)?.complete_at == (old @servers).row(name)?.complete_at
  }

  claim are_fair_deadlines(old self, self, tx.now)
  claim if (old self).adds_up() { @adds_up() }

  @servers.put(server, FileServer { last_report_at: tx.now, complete_at: @complete_at(server) })
  is_superseded = @complete_at(server) is some(saved) and is_newer(saved, measured_at, tx.now)
  var outdated = List<Text>()
  for user, bytes in used_bytes {
    // A report names each user once, so no quota takes two steps in one change.
    invariant every other: Text {
      if _rest.has(other) or not used_bytes.has(other) {
        @quotas.row(other) == (old @quotas).row(other)
      }
    }

    invariant every other: Text {
      (@quotas.row(other) is none) == ((old @quotas).row(other) is none)
    }

    invariant every key: (Text, Text) {
      @figures.row(key)
        == if _rest.has(key.0) {
          (old @figures).row(key)
        } else {
          (old self).figure_after(key, server, measured_at, used_bytes, tx.now)
        }
    }

    invariant if (old self).adds_up() { @adds_up() }

    if not @has_user(user) { continue }
    if is_superseded or not @record_figure(edit tx, user, server, Figure { bytes, measured_at }) {
      outdated.push(user)
    }
  }

  outdated
}

// The figure that a report should leave under this user and server.
spec fn State.figure_after(
  self,
  key: (Text, Text),
  server: Str,
  measured_at: Moment,
  used_bytes: Map<Text, ByteCount>,
  now: Moment,
) -> Figure? {
  known = @figures.row(key)
  bytes = used_bytes.get(key.0) else return known
  is_outdated = is_late(measured_at, known?.measured_at, now)
    or is_late(measured_at, @servers.row(server)?.complete_at, now)
  if key.1 == server and @has_user(key.0) and not is_outdated {
    Figure { bytes, measured_at }
  } else {
    known
  }
}

fn State.complete_at(self, server: Str) -> Moment? { @servers.get(server)?.complete_at }

// Returns false, and changes nothing, if the user's saved figure is newer, and isn't from a fast
// clock. The caller has to rule out a newer complete report, which makes a figure late too.
fn State.record_figure(edit self, edit tx: Tx, user: Str, server: Str, figure: Figure) -> Bool {
  claim if (old self).adds_up() { @adds_up() }
  claim @quotas.differs_only_at(old @quotas, user)
  claim if @quotas.row(user) is some(quota) {
    is_fair_deadline((old @quotas).row(user)?.grace_deadline, quota, tx.now)
  }

  previous = @figures.get((user, server))
  if previous is some(known) and is_newer(known.measured_at, figure.measured_at, tx.now) {
    return false
  }

  @figures.put((user, server), figure)
  growth = figure.bytes - (previous?.bytes else 0)
  if growth != 0 { @add_usage(edit tx, user, growth) }
  true
}

// Removes that server's figures for the users whom its complete report leaves out, and returns
// those who lost more than 0, in order.
pub fn State.clear_unlisted(
  edit self,
  edit tx: Tx,
  server: Str,
  measured_at: Moment,
  used_bytes: Map<Text, ByteCount>,
) -> List<Text> {
  spec was = old self

  // Just the figures that are left out are removed, and each user's quota follows.
  claim every key: (Text, Text) {
    @figures.row(key)
      == if was.is_left_out(key, server, measured_at, used_bytes, tx.now) {
        none
      } else {
        was.figures.row(key)
      }
  }

  claim every user: Text {
    @quotas.row(user) == was.quota_after_clearing(user, server, measured_at, used_bytes, tx.now)
  }

  claim result.is_sorted()
  claim every user: Text {
    result.has(user)
      == ((was.figures.row((user, server))?.bytes else 0) > 0
        and @figures.row((user, server)) is none)
  }

  claim @servers.differs_only_at(was.servers, server)
  spec saved = was.servers.row(server)?.complete_at
  claim @servers.row(server)?.complete_at
    == if is_late(measured_at, saved, tx.now) { saved } else { some(measured_at) }

  claim if was.adds_up() { @adds_up() }

  previous = @complete_at(server) else measured_at
  newest = if is_newer(previous, measured_at, tx.now) { previous } else { measured_at }
  if not @servers.update(server, row => { row.complete_at = newest }) {
    panic("the server has reported")
  }

  var cleared = List<Text>()
  users = @quotas.all().keys()
  for done, user in users {
    invariant every key: (Text, Text) {
      @figures.row(key)
        == if users[..done].has(key.0)
            and was.is_left_out(key, server, measured_at, used_bytes, tx.now) {
              none
            } else {
              was.figures.row(key)
            }
    }

    invariant every other: Text {
      @quotas.row(other)
        == if users[..done].has(other) {
          was.quota_after_clearing(other, server, measured_at, used_bytes, tx.now)
        } else {
          was.quotas.row(other)
        }
    }

    invariant every other: Text {
      cleared.has(other)
        == ((was.figures.row((other, server))?.bytes else 0) > 0
          and @figures.row((other, server)) is none)
    }

    invariant cleared.is_sorted()
    invariant every earlier in cleared {
      every i in done..users.size { earlier <= users[i] }
    }

    invariant if was.adds_up() { @adds_up() }

    if used_bytes.has(user) { continue }
    figure = @figures.get((user, server)) else continue
    if is_newer(figure.measured_at, measured_at, tx.now) { continue }
    @figures.remove((user, server))
    @add_usage(edit tx, user, -figure.bytes)
    if figure.bytes > 0 { cleared.push(user) }
  }

  cleared
}

// Whether a complete report should remove the figure under this user and server.
spec fn State.is_left_out(
  self,
  key: (Text, Text),
  server: Str,
  measured_at: Moment,
  used_bytes: Map<Text, ByteCount>,
  now: Moment,
) -> Bool {
  key.1 == server
    and @quotas.row(key.0) is not none
    and not used_bytes.has(key.0)
    and @figures.row(key) is some(figure)
    and not is_late(measured_at, figure.measured_at, now)
}

// Losing a figure acts on a user's quota as any other fall in their usage would.
spec fn State.quota_after_clearing(
  self,
  user: Str,
  server: Str,
  measured_at: Moment,
  used_bytes: Map<Text, ByteCount>,
  now: Moment,
) -> Quota? {
  quota = try @quotas.row(user)
  if not @is_left_out((user, server), server, measured_at, used_bytes, now) { return quota }
  figure = try @figures.row((user, server))
  quota.updated(quota.limits, try Usage.of(quota.used_bytes - figure.bytes), now)
}
