// The stored data, and the rules that every change to it has to follow.
import server/saved_state { Tx }
import server/store
import ./quota { Limits, Quota }

pub const admin_role = 1
const max_users = 10_000
const max_servers = 100

const name_characters = ascii_set_where(c => c.is_letter() or c.is_digit() or "._-@".has(c))

// A user's login name on the file servers, or a file server's name.
pub type Name = Text where is_name(it), "must be 1 to 64 letters, digits or . _ - @"

fn is_name(text: Str) -> Bool {
  1 <= text.size <= 64 and text.bytes.all(c => name_characters.has(c))
}

pub data FileServer { last_report_at: Moment? = none }

pub type State {
  pub quotas: store.Table<Text, Quota> = store.Table(),  // by user
  pub servers: store.Table<Text, FileServer> = store.Table(),
}

pub State is store.Tables

pub const database = saved_state.Database<State>.new()

// Adds the user if they're new.
pub fn State.set_limits(edit self, tx: Tx, user: Name, limits: Limits) {
  quota = @quotas.get(user) else Quota(limits)
  @quotas.put(user, quota.updated(limits, quota.used_bytes, tx.now))
}

pub State is saved_state.Stored {
  keeps_members = true

  // This runs after every change, whichever route made it. If a rule is broken, nothing is saved.
  fn rules(before: State, after: State, edit tx: Tx) {
    State { quotas, servers } = after  // A new table won't compile until it's listed here.
    by_admin = tx.role >= admin_role

    limits_kept = quotas.all_changes(before.quotas, (_, was, now) => was?.limits == now?.limits)
    tx.guard_rule("only an admin changes limits", by_admin or limits_kept)

    tx.guard_rule(
      "there are at most 10,000 users",
      quotas.size() <= max_users,
      message: "There are too many users.",
    )

    tx.guard_rule(
      "there are at most 100 file servers",
      servers.size() <= max_servers,
      message: "There are too many file servers.",
    )
  }
}
