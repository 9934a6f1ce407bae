// The stored tables, and the changes to one user's quota. The other changes, and the rules that
// they all have to pass, are in state/.
part state/accounts, state/figures, state/new_users, state/plans, state/reports, state/servers
part state/report_specs, state/rules, state/validity

import error
import json { Json }
import unicode
import server/api_keys
import server/saved_state { Tx }
import server/store
import ./lateness { is_late, is_newer }
import ./naming { Name, is_name }
import ./quota { ByteCount, Limits, Quota, Usage }
import ./warnings

pub const admin_role = 1
pub const max_users = 10_000

pub data FileServer {
  last_report_at: Moment? = none,

  // When its newest complete report was measured, by its own clock. A cleared figure leaves no row,
  // so this is what keeps a late report from bringing one back.
  complete_at: Moment? = none,
}

// How much one user has on one file server, and when that was measured, by that server's clock.
pub data Figure { bytes: ByteCount, measured_at: Moment }

// A user has one once they've been invited. `member` is their id in server/members, and
// `address` is where their warnings go, which they've confirmed.
pub data Account { member: Text, address: Text? = none }
pub data AccountIndexes { member: store.Index<Text> }

pub AccountIndexes is store.Indexes<Text, Account> {
  fn add_keys(edit self, _user: Text, account: Account) { @member.add_unique(account.member) }
}

pub data Plan { limits: Limits }

// A user has one while they're on a plan. Their quota then holds a copy of its limits.
pub data Enrollment { plan: Text }
pub data EnrollmentIndexes { plan: store.Index<Text> }

pub EnrollmentIndexes is store.Indexes<Text, Enrollment> {
  fn add_keys(edit self, _user: Text, enrollment: Enrollment) { @plan.add(enrollment.plan) }
}

// These are any text, as the names in a report are.
pub type Exceptions = List<Text> where it.size <= 1_000, "may have at most 1,000 names"

// Reports add new users on `plan`, unless they're in `except`.
pub data DefaultPlan { plan: Text, except: Exceptions = [] }
pub DefaultPlan is Json

data RemovedAdmin { removed_at: Moment }

pub type State {
  pub readonly quotas: store.Table<Text, Quota> = store.Table(),            // by user
  pub readonly figures: store.Table<(Text, Text), Figure> = store.Table(),  // by user and server
  // by user
  pub readonly accounts: store.Table<Text, Account, store.InMemory, AccountIndexes> = store.Table(),
  pub servers: store.Table<Text, FileServer> = store.Table(),
  removed_admins: store.Table<Text, RemovedAdmin> = store.Table(),  // by `unicode.name_key`
  pub readonly plans: store.Table<Text, Plan> = store.Table(),
  // by user
  pub readonly enrollments: store.Table<Text, Enrollment, store.InMemory, EnrollmentIndexes> =
    store.Table(),
  // This has at most one row. As a plain field, it would be copied by every change.
  default_plans: store.Table<Text, DefaultPlan> = store.Table(),
}

pub State is store.Tables

pub const database = saved_state.Database<State>.new()

// This takes any text, even one that's too long to be a key.
pub fn State.has_user(self, text: Str) -> Bool {
  claim result == (is_name(text) and @quotas.row(text) is not none)

  is_name(text) and @quotas.has(text)
}

// The user has to have a quota.
pub fn State.quota_of(self, user: Str) -> Quota {
  @quotas.get(user) else panic("the user has a quota")
}

// Gives the user limits of their own, which takes them off any plan.
pub fn State.set_own_limits(edit self, edit tx: Tx, user: Name, limits: Limits) {
  claim @quotas.row(user)?.limits == some(limits) and @quotas.differs_only_at(old @quotas, user)
  claim identical(@figures, old @figures)
  claim if (old self).adds_up() { @adds_up() }

  @enrollments.remove(user)
  @apply_limits(edit tx, user, limits)
}

// Adds the user if they're new.
fn State.apply_limits(edit self, edit tx: Tx, user: Str, limits: Limits) {
  if not @quotas.has(user) { @quotas.insert(user, Quota(limits)) }
  @update_quota(edit tx, user, limits, @quota_of(user).used_bytes)
}

pub fn State.remove_user(edit self, user: Str) {
  claim @quotas.row(user) is none and @quotas.differs_only_at(old @quotas, user)
  claim @accounts.row(user) is none and @accounts.differs_only_at(old @accounts, user)
  claim if (old self).adds_up() { @adds_up() }

  // A new table has to be listed.
  State {
    quotas: _,
    figures: _,
    accounts: _,
    servers: _,
    removed_admins: _,
    plans: _,
    enrollments: _,
    default_plans: _,
  } = self

  @quotas.remove(user)
  @accounts.remove(user)
  @enrollments.remove(user)
  keys = @figures.keys_in(:under(user))
  for done, key in keys {
    invariant every other: Text {
      if other != user { @figures_total(other) == (old self).figures_total(other) }
    }

    invariant every i in 0..done { @figures.row(keys[i]) is none }

    @figures.remove(key)
  }

  prove every ((owner, _), _) in @figures.entries() { owner != user }
}

// Every change to a quota comes through here, so that no crossing goes without its warning.
fn State.update_quota(edit self, edit tx: Tx, user: Str, limits: Limits, used_bytes: Usage) {
  spec is_crossing =
    (old @quotas).row(user)?.grace_deadline is none and used_bytes > limits.soft_bytes
  spec has_address = (old @accounts).row(user)?.address is not none
  claim if is_crossing and has_address {
    warnings.queue.calls.size == 1
  } else {
    warnings.queue never called
  }

  claim before warnings.queue(_, warned, quota) {
    warned == user and quota.used_bytes == used_bytes
  }

  // A warning is about the quota that's saved, or its sender would drop it as out of date.
  claim every warnings.queue(_, _, quota) returned _ { @quotas.row(user) == some(quota) }

  earlier = @quota_of(user)
  quota = earlier.updated(limits, used_bytes, tx.now)
  if quota.has_crossed_since(earlier) and @accounts.get(user)?.address is not none {
    warnings.queue(edit tx, user, quota)
  }

  @quotas.put(user, quota)
}
