// The stored data, and the changes that routes make to it.
part enrollment, rules, validity

import error
import json { Json }
import unicode
import server/api_keys
import server/saved_state { Tx }
import server/store
import ./quota { ByteCount, Limits, Quota, Usage }
import ./warnings

pub const admin_role = 1
pub const max_users = 10_000
const max_servers = 100

// A time from further ahead than this would shut out the true figures that follow it.
pub const max_clock_lead = 5m

const name_characters = ascii_set_where(c => c.is_letter() or c.is_digit() or "._-@".has(c))

// A user's login name on the file servers, or a plan's or a file server's name.
pub type Name = Text where is_name(it), "must be 1 to 64 letters, digits or . _ - @"

// No path can name "." or "..", so an admin could never remove such a user if a report added one.
fn is_name(text: Str) -> Bool {
  1 <= text.size <= 64
    and text.bytes.all(c => name_characters.has(c))
    and text != "."
    and text != ".."
}

pub data FileServer {
  last_report_at: Moment? = none,

  // When its newest complete report was measured, by its own clock. A cleared figure leaves no row,
  // so this is what keeps a late report from bringing one back.
  complete_at: Moment? = none,
}

// How much one user has on one file server, and when that was measured, by that server's clock.
pub data Figure { bytes: ByteCount, measured_at: Moment }

// A user has one once they've been invited. `member` is their id in server/members, and
// `address` is where their warnings go, which they've confirmed.
pub data Account { member: Text, address: Text? = none }
pub data AccountIndexes { member: store.Index<Text> }

pub AccountIndexes is store.Indexes<Text, Account> {
  fn add_keys(edit self, _user: Text, account: Account) { @member.add_unique(account.member) }
}

pub data Plan { limits: Limits }

// A user has one while they're on a plan. Their quota then holds a copy of its limits.
pub data Enrollment { plan: Text }
pub data EnrollmentIndexes { plan: store.Index<Text> }

pub EnrollmentIndexes is store.Indexes<Text, Enrollment> {
  fn add_keys(edit self, _user: Text, enrollment: Enrollment) { @plan.add(enrollment.plan) }
}

// These are any text, as the names in a report are.
pub type Exceptions = List<Text> where it.size <= 1_000, "may have at most 1,000 names"

// Reports add new users on `plan`, unless they're in `except`.
pub data DefaultPlan { plan: Text, except: Exceptions = [] }
pub DefaultPlan is Json

data RemovedAdmin { removed_at: Moment }

pub type State {
  pub readonly quotas: store.Table<Text, Quota> = store.Table(),            // by user
  pub readonly figures: store.Table<(Text, Text), Figure> = store.Table(),  // by user and server
  // by user
  pub readonly accounts: store.Table<Text, Account, store.InMemory, AccountIndexes> = store.Table(),
  pub servers: store.Table<Text, FileServer> = store.Table(),
  removed_admins: store.Table<Text, RemovedAdmin> = store.Table(),  // by `unicode.name_key`
  pub readonly plans: store.Table<Text, Plan> = store.Table(),
  // by user
  pub readonly enrollments: store.Table<Text, Enrollment, store.InMemory, EnrollmentIndexes> =
    store.Table(),
  // This has at most one row. As a plain field, it would be copied by every change.
  default_plans: store.Table<Text, DefaultPlan> = store.Table(),
}

pub State is store.Tables

pub const database = saved_state.Database<State>.new()

// This takes any text, even one that's too long to be a key.
pub fn State.has_user(self, text: Str) -> Bool {
  claim result == (is_name(text) and @quotas.row(text) is not none)

  is_name(text) and @quotas.has(text)
}

// The user has to have a quota.
pub fn State.quota_of(self, user: Str) -> Quota {
  @quotas.get(user) else panic("the user has a quota")
}

pub fn State.user_of(self, member_id: Str) -> Text? {
  (user, _) = try @accounts.find(it => it.member, member_id)
  user
}

pub fn State.add_account(edit self, user: Str, member_id: Str) {
  @accounts.insert(user, Account { member: member_id })
}

// The user has to have an account.
pub fn State.set_address(edit self, user: Str, address: Text?) {
  if not @accounts.update(user, account => { account.address = address }) {
    panic("the user has an account")
  }
}

pub fn State.is_removed_admin(self, name: Str) -> Bool {
  @removed_admins.has(unicode.name_key(name))
}

pub fn State.note_removed_admin(edit self, name: Str, now: Moment) {
  @removed_admins.put(unicode.name_key(name), RemovedAdmin { removed_at: now })
}

// Gives the user limits of their own, which takes them off any plan.
pub fn State.set_limits(edit self, edit tx: Tx, user: Name, limits: Limits) {
  claim @quotas.row(user)?.limits == some(limits) and @quotas.differs_only_at(old @quotas, user)
  claim identical(@figures, old @figures)
  claim if (old self).adds_up() { @adds_up() }

  @enrollments.remove(user)
  @apply_limits(edit tx, user, limits)
}

// Adds the user if they're new.
fn State.apply_limits(edit self, edit tx: Tx, user: Str, limits: Limits) {
  if not @quotas.has(user) { @quotas.insert(user, Quota(limits)) }
  @update_quota(edit tx, user, limits, @quota_of(user).used_bytes)
}

// Records the figures of the users who have quotas, and returns those whose figures were outdated.
pub fn State.record_report(
  edit self,
  edit tx: Tx,
  server: Str,
  measured_at: Moment,
  used_bytes: Map<Text, ByteCount>,
) -> List<Text> {
  // Each figure for a user is kept, unless that server has sent a newer one, and no other changes.
  claim every key: (Text, Text) {
    @figures.row(key) == (old self).figure_after(key, server, measured_at, used_bytes, tx.now)
  }

  claim every user: Text {
    (@quotas.row(user) is none) == ((old @quotas).row(user) is none)
  }

  claim every user: Text {
    if not used_bytes.has(user) { @quotas.row(user) == (old @quotas).row(user) }
  }

  claim every name: Text {
    @servers.row(name)?.complete_at == (old @servers).row(name)?.complete_at
  }

  claim are_fair_deadlines(old self, self, tx.now)
  claim if (old self).adds_up() { @adds_up() }

  @servers.put(server, FileServer { last_report_at: tx.now, complete_at: @complete_at(server) })
  is_superseded = @complete_at(server) is some(saved) and is_newer(saved, measured_at, tx.now)
  var outdated = List<Text>()
  for user, bytes in used_bytes {
    // A report names each user once, so no quota takes two steps in one change.
    invariant every other: Text {
      if _rest.has(other) or not used_bytes.has(other) {
        @quotas.row(other) == (old @quotas).row(other)
      }
    }

    invariant every other: Text {
      (@quotas.row(other) is none) == ((old @quotas).row(other) is none)
    }

    invariant every key: (Text, Text) {
      @figures.row(key)
        == if _rest.has(key.0) {
          (old @figures).row(key)
        } else {
          (old self).figure_after(key, server, measured_at, used_bytes, tx.now)
        }
    }

    invariant if (old self).adds_up() { @adds_up() }

    if not @has_user(user) { continue }
    if is_superseded or not @record_figure(edit tx, user, server, Figure { bytes, measured_at }) {
      outdated.push(user)
    }
  }

  outdated
}

// The figure that a report should leave under this user and server.
spec fn State.figure_after(
  self,
  key: (Text, Text),
  server: Str,
  measured_at: Moment,
  used_bytes: Map<Text, ByteCount>,
  now: Moment,
) -> Figure? {
  known = @figures.row(key)
  bytes = used_bytes.get(key.0) else return known
  is_late = (known is some(figure) and measured_at < figure.measured_at <= now + 5m)
    or (@servers.row(server)?.complete_at is some(complete_at)
      and measured_at < complete_at <= now + 5m)
  if key.1 == server and @has_user(key.0) and not is_late {
    Figure { bytes, measured_at }
  } else {
    known
  }
}

fn State.complete_at(self, server: Str) -> Moment? { @servers.get(server)?.complete_at }

// Returns whether a saved time makes a report late. One that would be refused now can only have
// come from a clock that was fast, and has since been put right.
fn is_newer(saved: Moment, measured_at: Moment, now: Moment) -> Bool {
  measured_at < saved <= now + max_clock_lead
}

// Returns false, and changes nothing, if the server has already sent a newer figure. Of two with
// the same time, the later to arrive wins, since a server may only count whole seconds.
fn State.record_figure(edit self, edit tx: Tx, user: Str, server: Str, figure: Figure) -> Bool {
  claim if (old self).adds_up() { @adds_up() }
  claim @quotas.differs_only_at(old @quotas, user)
  claim if @quotas.row(user) is some(quota) {
    is_fair_deadline((old @quotas).row(user)?.grace_deadline, quota, tx.now)
  }

  previous = @figures.get((user, server))
  if previous is some(known) and is_newer(known.measured_at, figure.measured_at, tx.now) {
    return false
  }

  @figures.put((user, server), figure)
  growth = figure.bytes - (previous?.bytes else 0)
  if growth != 0 { @add_usage(edit tx, user, growth) }
  true
}

// Removes that server's figures for the users whom its complete report leaves out, and returns
// those who lost more than 0, in order.
pub fn State.clear_unlisted(
  edit self,
  edit tx: Tx,
  server: Str,
  measured_at: Moment,
  used_bytes: Map<Text, ByteCount>,
) -> List<Text> {
  spec was = old self

  // Just the figures that are left out are removed, and each user's quota follows.
  claim every key: (Text, Text) {
    @figures.row(key)
      == if was.is_left_out(key, server, measured_at, used_bytes, tx.now) {
        none
      } else {
        was.figures.row(key)
      }
  }

  claim every user: Text {
    @quotas.row(user) == was.quota_after_clearing(user, server, measured_at, used_bytes, tx.now)
  }

  claim result.is_sorted()
  claim every user: Text {
    result.has(user)
      == ((was.figures.row((user, server))?.bytes else 0) > 0
        and @figures.row((user, server)) is none)
  }

  claim @servers.differs_only_at(was.servers, server)
  claim @servers.row(server)?.complete_at == some(
    if was.servers.row(server)?.complete_at is some(saved) and measured_at < saved <= tx.now + 5m {
      saved
    } else {
      measured_at
    }
  )

  claim if was.adds_up() { @adds_up() }

  previous = @complete_at(server) else measured_at
  newest = if is_newer(previous, measured_at, tx.now) { previous } else { measured_at }
  if not @servers.update(server, row => { row.complete_at = newest }) {
    panic("the server has reported")
  }

  var cleared = List<Text>()
  users = @quotas.all().keys()
  for done, user in users {
    invariant every key: (Text, Text) {
      @figures.row(key)
        == if users[..done].has(key.0)
            and was.is_left_out(key, server, measured_at, used_bytes, tx.now) {
              none
            } else {
              was.figures.row(key)
            }
    }

    invariant every other: Text {
      @quotas.row(other)
        == if users[..done].has(other) {
          was.quota_after_clearing(other, server, measured_at, used_bytes, tx.now)
        } else {
          was.quotas.row(other)
        }
    }

    invariant every other: Text {
      cleared.has(other)
        == ((was.figures.row((other, server))?.bytes else 0) > 0
          and @figures.row((other, server)) is none)
    }

    invariant cleared.is_sorted()
    invariant every earlier in cleared {
      every i in done..users.size { earlier <= users[i] }
    }

    invariant if was.adds_up() { @adds_up() }

    if used_bytes.has(user) { continue }
    figure = @figures.get((user, server)) else continue
    if is_newer(figure.measured_at, measured_at, tx.now) { continue }
    @figures.remove((user, server))
    @add_usage(edit tx, user, -figure.bytes)
    if figure.bytes > 0 { cleared.push(user) }
  }

  cleared
}

// Whether a complete report should remove the figure under this user and server.
spec fn State.is_left_out(
  self,
  key: (Text, Text),
  server: Str,
  measured_at: Moment,
  used_bytes: Map<Text, ByteCount>,
  now: Moment,
) -> Bool {
  key.1 == server
    and @quotas.row(key.0) is not none
    and not used_bytes.has(key.0)
    and @figures.row(key) is some(figure)
    and (figure.measured_at <= measured_at or figure.measured_at > now + 5m)
}

// Losing a figure acts on a user's quota as any other fall in their usage would.
spec fn State.quota_after_clearing(
  self,
  user: Str,
  server: Str,
  measured_at: Moment,
  used_bytes: Map<Text, ByteCount>,
  now: Moment,
) -> Quota? {
  quota = try @quotas.row(user)
  if not @is_left_out((user, server), server, measured_at, used_bytes, now) { return quota }
  figure = try @figures.row((user, server))
  quota.updated(quota.limits, try Usage.of(quota.used_bytes - figure.bytes), now)
}

pub fn State.remove_user(edit self, user: Str) {
  claim @quotas.row(user) is none and @quotas.differs_only_at(old @quotas, user)
  claim @accounts.row(user) is none and @accounts.differs_only_at(old @accounts, user)
  claim if (old self).adds_up() { @adds_up() }

  // A new table has to be listed.
  State {
    quotas: _,
    figures: _,
    accounts: _,
    servers: _,
    removed_admins: _,
    plans: _,
    enrollments: _,
    default_plans: _,
  } = self

  @quotas.remove(user)
  @accounts.remove(user)
  @enrollments.remove(user)
  keys = @figures.keys_in(:under(user))
  for done, key in keys {
    invariant every other: Text {
      if other != user { @figures_total(other) == (old self).figures_total(other) }
    }

    invariant every i in 0..done { @figures.row(keys[i]) is none }

    @figures.remove(key)
  }

  prove every ((owner, _), _) in @figures.entries() { owner != user }
}

// Fails with 409 at a slip in the case of a server's name, which would count its users twice.
pub fn State.add_server_if_new(edit self, server: Name) {
  if @servers.has(server) { return }
  for existing in @servers.all().keys() {
    if existing.equals_no_case_ascii(server) {
      // That's a Name, which an admin chose, so it's safe in a reply and in the log.
      message = error.any_text("That name differs only in case from the file server {existing}")
      fail error.conflict(message, code: "name_taken")
    }
  }

  @servers.insert(server, FileServer {})
}

// What users had on that server no longer counts against them.
pub fn State.remove_server(edit self, edit tx: Tx, server: Str) {
  claim @servers.row(server) is none
  claim every key: (Text, Text) {
    if key.1 != server { @figures.row(key) == (old @figures).row(key) }
  }

  claim if (old self).adds_up() { @adds_up() }
  claim if (old self).has_no_orphans() { @has_no_orphans() }

  @servers.remove(server)
  users = @quotas.all().keys()
  for done, user in users {
    invariant every i in 0..done { @figures.row((users[i], server)) is none }
    invariant every key: (Text, Text) {
      @figures.row(key) is none or @figures.row(key) == (old @figures).row(key)
    }

    invariant every other: Text {
      (@quotas.row(other) is none) == ((old @quotas).row(other) is none)
    }

    figure = @figures.get((user, server)) else continue
    @figures.remove((user, server))
    @add_usage(edit tx, user, -figure.bytes)
  }
}

// Keeps a user's usage equal to the sum of their figures. `max_servers` of the largest fit in an
// Int.
fn State.add_usage(edit self, edit tx: Tx, user: Str, growth: Int) {
  quota = @quota_of(user)
  @update_quota(edit tx, user, quota.limits, quota.used_bytes + growth)
}

// Every change to a quota comes through here, so that no crossing goes without its warning.
fn State.update_quota(edit self, edit tx: Tx, user: Str, limits: Limits, used_bytes: Usage) {
  spec is_crossing =
    (old @quotas).row(user)?.grace_deadline is none and used_bytes > limits.soft_bytes
  spec has_address = (old @accounts).row(user)?.address is not none
  claim if is_crossing and has_address {
    warnings.queue.calls.size == 1
  } else {
    warnings.queue never called
  }

  claim before warnings.queue(_, warned, quota) {
    warned == user and quota.used_bytes == used_bytes
  }

  // A warning is about the quota that's saved, or its sender would drop it as out of date.
  claim every warnings.queue(_, _, quota) returned _ { @quotas.row(user) == some(quota) }

  earlier = @quota_of(user)
  quota = earlier.updated(limits, used_bytes, tx.now)
  if quota.has_crossed_since(earlier) and @accounts.get(user)?.address is not none {
    warnings.queue(edit tx, user, quota)
  }

  @quotas.put(user, quota)
}
