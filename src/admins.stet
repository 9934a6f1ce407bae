// Adding an admin from the settings, and the routes by which admins see and remove each other.
import error
import json { Json }
import unicode
import server/account
import server/http { Request, Response, Staff }
import server/members
import server/verbs { Verbs }
import ./state { admin_role, database }

pub fn add_routes(edit router: http.Router<Text>) {
  router.read("GET /admins", list)
  router.with(members.slow, group => { group.write("POST /admins/:admin/removal", remove) })
}

// The library adds each name only once, but for that it takes "Zoë" and "ZOË" to be two names,
// where a login takes them to be one. It logs a refusal, and the server starts without that admin.
pub fn add_from_settings() {
  members.add_admin_from_env_with(
    "ADMIN_NAME",
    "ADMIN_PASSWORD",
    database,
    role: admin_role,
    (draft, admin) => {
      if draft.state.is_removed_admin(admin.name) { fail error.conflict(code: "removed_admin") }
    },
  )
}

data AdminView { name: Text }
data AdminList is Json { admins: List<AdminView> }

fn list(_: Staff<Text>, request: Request) -> AdminList {
  all_members = database.members()
  database.read(request, _ => {
    admins = all_members.list().items.filter(member => member.role >= admin_role)
    in_order = admins.sorted_by(admin => unicode.name_key(admin.name))
    AdminList { admins: in_order.map(admin => AdminView { name: admin.name }) }
  })
}

// The password is asked for so that a stolen session can't shut the other admins out.
data Removal is Json { password: account.Password }

// An admin's name needn't be a `Name`, since the settings take any that the library does.
fn remove(caller: Staff<Text>, request: Request, admin: Str, removal: Removal) -> Response {
  claim before members.remove_account(_, _, _, _) {
    members.confirm_password(_, _, removal.password, _) returned _
  }

  members.confirm_password(request, http.caller_of_staff(caller), removal.password, database)
  database.write(request, caller, (state, tx) => {
    // Only the admin who was named goes, who is never the caller or a user.
    claim before members.remove_account(_, id, _, _) {
      (old tx).members.by_name(admin) is some(named)
        and id == named.id
        and named.role >= admin_role
        and id != (old tx).user_id
    }

    claim if succeeds { members.remove_account returned _ }
    claim identical(state.quotas, (old state).quotas)
      and identical(state.figures, (old state).figures)
    claim identical(state.accounts, (old state).accounts)
      and identical(state.servers, (old state).servers)

    leaver = error.found(tx.members.by_name(admin))
    if leaver.role < admin_role { fail error.not_found() }
    if leaver.id == tx.user_id { fail error.conflict(code: "own_account") }

    // `as_staff` doesn't cover another admin. The library refuses this change if the caller has
    // been removed meanwhile, so two admins can't remove each other.
    members.remove_account(edit tx, leaver.id, members.allowed_by_app(), database)
    state.note_removed_admin(leaver.name, tx.now)
    http.empty(204)
  })
}
